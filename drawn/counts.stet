// Draws spectra of counts, whose uncertainties are their square roots, and checks that the default
// options find their three bells at full size.
import math
import nonneg
import random
import ./check { Check }
import ./tables { labeled }

const middles = [8.0, 20.0, 31.0]

pub fn checks() -> List<Check> {
  var rng = random.new(1)
  check_bells(0.5, edit rng) + check_bells(0.8, edit rng)
}

// This is Knuth's method, or a normal distribution where that's as good.
fn count_near(mean: F64, edit rng: random.Rng) -> F64 {
  if mean > 100.0 { return (mean + mean.sqrt() * rng.normal()).round() }
  var count = 0.0, product = rng.float()
  while product > (-mean).exp() {
    product *= rng.float()
    count += 1.0
  }

  count
}

// `absent` is the chance that a row lacks a bell.
fn spectra(absent: F64, edit rng: random.Rng) -> List<List<F64>> {
  List.filled_by(60, _ => {
    amounts = middles.map(_ => if rng.chance(absent) { 0.0 } else { rng.float() })
    List.filled_by(40, column => {
      bells = middles.map(middle => 10_000.0 * (-(F64(column) - middle).powi(2) / 8.0).exp())
      count_near(math.dot(amounts, bells), edit rng)
    })
  })
}

// Whether the parts hold all of the counts, and whether there are three of them.
fn finds_bells(absent: F64, edit rng: random.Rng) -> (Bool, Bool) {
  counts = spectra(absent, edit rng)
  table = labeled(counts.map(row => row.map(count => some(count))))
  given = counts.map(row => row.map(count => max(count.sqrt(), 1.0)))
  parts = nonneg.find_weighted_parts(table, given, [], edit rng).factors.parts
  held = math.sum_of(parts, part => part.size) / math.sum_of(counts, row => math.sum(row))
  ((held - 1.0).abs() <= 0.01, parts.size == 3)
}

fn check_bells(absent: F64, edit rng: random.Rng) -> List<Check> {
  pairs = List.filled_by(20, _ => finds_bells(absent, edit rng))
  kind = "spectra that lack a bell {absent} of the time"
  [
    Check { title: "{kind} keep their counts", outcomes: pairs.map(pair => pair.0), pass_mark: 20 },
    Check { title: "{kind} get three parts", outcomes: pairs.map(pair => pair.1), pass_mark: 15 },
  ]
}

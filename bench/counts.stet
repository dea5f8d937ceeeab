// Draws spectra of counts, whose uncertainties are their square roots, and checks that the default
// options find their three bells at full size.
import math
import nonneg
import random
import ./drawn { labeled }

const draws = 20
const middles = [8.0, 20.0, 31.0]

// This is Knuth's method, or a normal distribution where that's as good.
fn count_near(mean: F64, edit rng: random.Rng) -> F64 {
  if mean > 100.0 { return (mean + mean.sqrt() * rng.normal()).round() }
  var count = 0.0, product = rng.float()
  while product > (-mean).exp() {
    product *= rng.float()
    count += 1.0
  }

  count
}

// `absent` is the chance that a row lacks a bell.
fn spectra(absent: F64, edit rng: random.Rng) -> List<List<F64>> {
  List.filled_by(60, _ => {
    amounts = middles.map(_ => if rng.chance(absent) { 0.0 } else { rng.float() })
    List.filled_by(40, column => {
      bells = middles.map(middle => 10_000.0 * (-(F64(column) - middle).powi(2) / 8.0).exp())
      count_near(math.dot(amounts, bells), edit rng)
    })
  })
}

fn finds_bells(absent: F64, edit rng: random.Rng) -> Bool {
  var whole = 0, three = 0
  for _ in 0..draws {
    counts = spectra(absent, edit rng)
    table = labeled(counts.map(row => row.map(count => some(count))))
    given = counts.map(row => row.map(count => max(count.sqrt(), 1.0)))
    parts = nonneg.find_weighted_parts(table, given, [], edit rng).factors.parts
    held = math.sum_of(parts, part => part.size) / math.sum_of(counts, row => math.sum(row))
    if (held - 1.0).abs() <= 0.01 { whole += 1 }
    if parts.size == 3 { three += 1 }
  }

  Console.print("of {draws} spectra, {whole} kept their counts and {three} got three parts")
  whole == draws and three >= 15
}

fn main() -> u8 {
  var rng = random.new(1)
  results = [0.5, 0.8].map(absent => finds_bells(absent, edit rng))
  if results.all(is_right => is_right) { 0 } else { 1 }
}

// Checks that with uncertainties, the default options find the planted parts in four kinds of drawn
// table: columns in mixed units, spectra with spikes, a large table, and tables with one tall
// spike.
import math
import nonneg { Uncertainties, WeightedFactors }
import random
import ./check { Check }
import ./tables { between, labeled, mixed_units }

pub fn checks() -> List<Check> {
  var rng = random.new(1)
  check_units_and_spikes(edit rng) + [check_large(edit rng), check_tall_spike(edit rng)]
}

fn factored(cells: [List<F64?>], given: Uncertainties, edit rng: random.Rng) -> WeightedFactors {
  nonneg.find_weighted_parts(labeled(cells), given, [], edit rng)
}

fn finds_mixed_units(edit rng: random.Rng) -> Bool {
  values = mixed_units(edit rng)
  cells = values.map(row => row.map(value => some(value)))
  given = values.map(row => row.map(value => value / 10.0))
  factored(cells, given, edit rng).factors.parts.size == 4
}

fn three_bells(edit rng: random.Rng) -> List<F64> {
  var weights = List.filled(120, 0.0)
  for _ in 0..3 {
    (middle, spread) = (between(0.0, 119.0, edit rng), between(2.0, 6.0, edit rng))
    height = between(0.3, 1.0, edit rng)
    for column, edit weight in weights {
      weight += height * (-((F64(column) - middle) / spread).powi(2) / 2.0).exp()
    }
  }

  weights
}

fn finds_spikes(edit rng: random.Rng) -> Bool {
  patterns = List.filled_by(3, _ => three_bells(edit rng))
  var cells: List<List<F64?>> = List.filled_by(40, _ => {
    amounts = List.filled_by(3, _ => rng.float())
    List.filled_by(120, column => {
      value = math.dot(amounts, patterns.map(weights => weights[column])) + 0.01 * rng.normal()
      if rng.chance(0.05) { none } else { some(max(value, 0.0)) }
    })
  })

  spikes = rng.sample(List.filled_by(40 * 120, at => at), 3)
  for at in spikes { cells[at / 120][at % 120] = 30.0 }

  found = factored(cells, List.filled(40, List.filled(120, 0.01)), edit rng)
  first = found.quality.outliers.first_items(3).map(outlier => outlier.row * 120 + outlier.column)
  found.factors.parts.size == 3 and first.sorted() == spikes.sorted()
}

// The two kinds of table are drawn in turn.
fn check_units_and_spikes(edit rng: random.Rng) -> List<Check> {
  pairs = List.filled_by(20, _ => (finds_mixed_units(edit rng), finds_spikes(edit rng)))
  (mixed, spiked) = (pairs.map(pair => pair.0), pairs.map(pair => pair.1))
  [
    Check { title: "tables in mixed units get their parts", outcomes: mixed, pass_mark: 18 },
    Check { title: "spectra get their parts and their spikes", outcomes: spiked, pass_mark: 16 },
  ]
}

// There are 60,000 cells, some a hundred times as noisy as others, and every tenth row has a spike.
fn finds_large(edit rng: random.Rng) -> Bool {
  columns = List.filled_by(200, _ => List.filled_by(5, _ => rng.float().powi(3)))
  given = List.filled_by(300, _ => columns.map(_ => (10.0).pow(between(-3.0, -1.0, edit rng))))
  cells: List<List<F64?>> = List.filled_by(300, row => {
    amounts = List.filled_by(5, _ => rng.float())
    List.filled_by(200, column => {
      if row == 10 * column { return 20.0 }
      value = math.dot(amounts, columns[column]) + given[row][column] * rng.normal()
      if rng.chance(0.1) { none } else { some(max(value, 0.0)) }
    })
  })

  found = factored(cells, given, edit rng)
  found.factors.parts.size == 5
    and found.quality.outliers.first_items(30).count(outlier => outlier.value == 20.0) == 30
    and found.quality.column_misfits[30..].all(misfit => misfit is some(each) and 0.7 < each < 1.3)
}

fn check_large(edit rng: random.Rng) -> Check {
  outcomes: List<Bool> = [finds_large(edit rng)]
  Check { title: "a large table gets its parts, spikes and misfits", outcomes, pass_mark: 1 }
}

// The spike outweighs a whole part, so it may get one of its own.
fn survives_tall_spike(edit rng: random.Rng) -> Bool {
  columns = List.filled_by(20, _ => List.filled_by(3, _ => 1.7 * rng.float().powi(2)))
  exact = List.filled_by(60, _ => {
    amounts = List.filled_by(3, _ => rng.float())
    columns.map(weights => math.dot(amounts, weights))
  })

  given = exact.map(row => row.map(value => 0.02 + 0.03 * value))
  var cells: List<List<F64?>> = List.filled_by(60, row => {
    List.filled_by(20, at => some(max(exact[row][at] + given[row][at] * rng.normal(), 0.0)))
  })

  cells[rng.below(60)][rng.below(20)] = 300.0
  found = factored(cells, given, edit rng)
  3 <= found.factors.parts.size <= 4
    and found.quality.outliers.count(outlier => outlier.value != 300.0) <= 2
}

fn check_tall_spike(edit rng: random.Rng) -> Check {
  outcomes = List.filled_by(20, _ => survives_tall_spike(edit rng))
  Check { title: "tables with one tall spike keep their parts", outcomes, pass_mark: 18 }
}

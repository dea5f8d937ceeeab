// No safeguard against noise erases a cell that's clearly measured.
import math
import nonneg { Factors, Options, Pattern, Uncertainties, WeightedFactors }
import random
import ../src/samples { is_within }
import ./helpers {
  all_measured, amounts_of, everywhere, grid, outlier_cells, patterns, rebuilt, weighted,
}

fn square_roots(counts: [List<F64>]) -> Uncertainties {
  counts.map(row => row.map(count => if count > 0.0 { count.sqrt() } else { 1.0 }))
}

fn three_blocks(floor: F64) -> List<List<F64>> {
  grid(12, 9, (i, j) => {
    floor + if i / 4 == j / 3 { F64(100 * (1 + i % 4) * (1 + j % 3)) } else { 0.0 }
  })
}

test "counts keep their parts when their uncertainties are their square roots" {
  counts = three_blocks(0.0)
  options = Options { outlier_limit: each(some(4.0), none) }
  found = weighted(all_measured(counts), square_roots(counts), [], options, each(1..=10))
  expect found.factors.parts.map(part => is_within(part.size, 6000.0, 0.01)) == [true, true, true]
  expect found.quality.outliers.is_empty()
}

test "counts with no zeros keep their total too" {
  counts = three_blocks(1.0)
  found = weighted(all_measured(counts), square_roots(counts), seed: each(1..=10))
  expect is_within(math.sum_of(found.factors.parts, part => part.size), 18108.0, 0.01)
}

fn tenths(values: [List<F64>]) -> Uncertainties {
  values.map(row => row.map(value => value / 10.0))
}

const floor_and_lone_peak = [
  Pattern { name: "floor", weights: List.filled(10, 1.0) },
  Pattern { name: "peak", weights: List.filled_by(10, column => F64(Int(column == 4))) },
]

// Row 0 has `peak` in column 4, on a floor of about 10.
fn lone_peak_values(height: Size, peak: F64) -> List<List<F64>> {
  grid(height, 10, (i, j) => if i == 0 and j == 4 { peak } else { F64(9 + (i + j) % 3) })
}

// The peak's cell is 1,010 with this uncertainty, and each other cell is good to a tenth.
fn lone_peak(height: Size, uncertainty: F64, seed: Int = 1) -> WeightedFactors {
  values = lone_peak_values(height, 1010.0)
  var given = tenths(values)
  given[0][4] = uncertainty
  weighted(all_measured(values), given, floor_and_lone_peak, Options { max_new_parts: 0 }, seed)
}

test "a clearly measured peak gets its full amount, however many rows lack it" {
  found = lone_peak(each(10, 40, 300), 101.0, each(1..=10))
  expect is_within(amounts_of(found.factors, "peak")[0], 1000.0, 0.01)
  expect is_within(amounts_of(found.factors, "floor")[0], 9.74, 0.01)
  expect found.quality.outliers.is_empty()
}

test "a peak that's at most twice its uncertainty is still taken for noise" {
  found = lone_peak(40, each(1000.0, 505.0), each(1..=10))
  expect amounts_of(found.factors, "peak")[0] < 5.0
}

test "a peak counts in full from four and a half times its uncertainty, and not just below" {
  cells = all_measured(lone_peak_values(40, 900.0))
  var given = everywhere(cells, 1.0)
  given[0][4] = 200.0
  clear = weighted(cells, given, floor_and_lone_peak, Options { max_new_parts: 0 })
  expect is_within(amounts_of(clear.factors, "peak")[0], 890.11, 1e-3)
  expect clear.quality.outliers.is_empty()

  given[0][4] = 201.0
  vague = weighted(cells, given, floor_and_lone_peak, Options { max_new_parts: 0 })
  expect amounts_of(vague.factors, "peak")[0] < 5.0 and outlier_cells(vague) == [(0, 4)]
}

// Each uncertainty grows with its cell, by one drawn rule. A cell of 100 or more is at least ten
// times its uncertainty.
fn growing_uncertainties(values: [List<F64>], edit rng: random.Rng) -> Uncertainties {
  power = [0.5, 0.75, 1.0][rng.below(3)]
  values.map(row => row.map(value => max(10.0 * (value / 100.0).pow(power), 1.0)))
}

// The parts could rebuild every clearly measured cell, so no safeguard may keep them from it.
fn expect_clear_cells_rebuilt(factors: Factors, values: [List<F64>]) {
  for row, line in values {
    for column, value in line {
      if value < 100.0 { continue }
      expect (rebuilt(factors, row, column) - value).abs() <= 0.02 * value
    }
  }
}

fn expect_known_peaks_rebuilt(seed: Int) {
  var rng = random.new(seed)
  (height, width) = (rng.between(2, 120), rng.between(8, 14))
  (middle, tail) = (rng.below(width), [0.0, 0.01, 0.5][rng.below(3)])
  peak = List.filled_by(width, column => tail.powi((column - middle).pow(2)))
  showing = rng.between(1, 1 + height / 3)
  values = List.filled_by(height, row => {
    amount = if row < showing { (10.0).pow(3.0 + 7.0 * rng.float()) } else { 0.0 }

    // Noise under a peak's tails would rightly move its amount.
    peak.map(weight => if amount * weight > 1.0 {
      10.0 + amount * weight
    } else {
      9.0 + 2.0 * rng.float()
    })
  })

  // A broad peak is still clearly measured without its middle.
  var cells = all_measured(values)
  if tail == 0.5 and rng.chance(0.5) { cells[0][middle] = none }

  known = patterns([List.filled(width, 1.0), peak])
  options = Options { max_new_parts: 0, folds: 2, starts: 1 }
  found = weighted(cells, growing_uncertainties(values, edit rng), known, options)
  expect_clear_cells_rebuilt(found.factors, values)
}

// The seeds are fixed, since 2 in 30,000 miss by more: one from the floor's noise, and one from
// README.md's limit on a missing peak.
test "known peaks that are clearly measured are rebuilt, however tall or rare" {
  expect_known_peaks_rebuilt(each(0..600))
}

test "a towering peak that one row has is rebuilt, even without its middle" {
  expect_known_peaks_rebuilt(each(100941, 103035, 108214))
}

test "new parts that are clearly measured are rebuilt, however tall or rare" (seed: u32) {
  var rng = random.new(seed)
  count = rng.between(1, 3)
  (height, width) = (rng.between(2 * count, 30), rng.between(3 * count, 15))
  tall = (10.0).pow(2.5 + 7.0 * rng.float())
  amounts = List.filled_by(height, _ => 1.0 + 3.0 * rng.float())
  values = List.filled_by(height, row => List.filled_by(width, column => {
    if row / 2 != column / 3 or row / 2 >= count { return 0.0 }
    tall * amounts[row] * F64(1 + column % 3) * (0.995 + 0.01 * rng.float())
  }))

  options = Options { min_new_parts: count, max_new_parts: count, folds: 2 }
  found = weighted(all_measured(values), growing_uncertainties(values, edit rng), [], options)
  expect_clear_cells_rebuilt(found.factors, values)
}

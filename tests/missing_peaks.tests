// A known peak that's missing or very uncertain is guessed from its tails, and not from noise.
import nonneg { Options, Pattern }
import random
import ../src/cells { Cells }
import ../src/samples { Planted, is_within }
import ./helpers {
  amounts_of, everywhere, factored, floor_and_peak, rebuilt, under_a_peak, weighted,
}

test "a known pattern's peak may be missing, and still counts toward its size" {
  peak = Pattern { name: "peak", weights: [1000.0, 1.0, 1.0] }
  factors = factored([[none, 2.0, 2.0], [0.0, 0.0, 0.0]], [peak], Options { max_new_parts: 0 })
  expect (factors.recipes[0].amounts[0] - 2.0).abs() < 1e-5
  expect factors.parts[0].size.round() == 2004.0
}

test "noise isn't taken for a huge amount of a known pattern whose peak is missing" {
  known = [
    Pattern { name: "floor", weights: [1.0, 1.0, 1.0, 1.0, 1.0] },
    Pattern { name: "peak", weights: [0.0, 1e-5, 1.0, 1e-5, 0.0] },
  ]

  cells: Cells = [
    [1.01, 0.99, 2.0, 1.0, 0.99],
    [2.0, 2.01, 2.5, 1.98, 2.01],
    [1.49, 1.5, 3.0, 1.51, 1.51],
    [0.99, 1.01, none, 1.01, 1.0],
  ]

  factors = factored(cells, known, Options { max_new_parts: 0 })
  expect rebuilt(factors, 3, 2) < 3.0
  expect factors.parts[0].known_name == "floor" and factors.trials[0].error < 0.2
}

test "a missing peak gets the same amount, whether it's listed before the floor or after" {
  floor = Pattern { name: "floor", weights: [1.0, 1.0, 1.0, 1.0, 1.0] }
  peak = Pattern { name: "peak", weights: [0.0, 0.01, 1.0, 0.01, 0.0] }
  cells: Cells = [
    [1.1, 0.9, 2.0, 1.0, 0.9],
    [2.0, 2.1, 2.5, 1.8, 2.1],
    [1.4, 1.5, 3.0, 1.6, 1.6],
    [0.9, 2.1, none, 2.1, 1.0],
  ]

  factors = factored(cells, each([floor, peak], [peak, floor]), Options { max_new_parts: 0 })
  expect is_within(amounts_of(factors, "peak")[3], 112.74, 1e-4)
}

// Two broad parts and a peak in column 8, whose neighbors have `tail` of its weight.
fn with_peak(tail: F64, edit rng: random.Rng) -> (Planted, Pattern) {
  broad = Planted.new(20, 16, 2, edit rng)
  weights = List.filled_by(16, column => tail.powi((column - 8) * (column - 8)))
  planted = Planted {
    patterns: broad.patterns + [weights],
    amounts: broad.amounts.map(amounts => amounts + [rng.float()]),
  }

  (planted, Pattern { name: "peak", weights })
}

// No planted cell is over 3.
test "however sharp a known peak is, noise gives no wild estimate, error or number of parts" {
  var rng = random.new(each(0..3))
  (planted, peak) = with_peak(each(1e-1, 1e-2, 1e-3, 1e-4, 1e-6, 1e-9), edit rng)
  var cells = planted.cells(0.0, 0.01, edit rng)
  for row in 0..20 by 4 { cells[row][8] = none }

  factors = factored(cells, [peak])
  expect factors.parts.size == 3 and factors.trials[2].error < 0.2
  for row in 0..20 { expect rebuilt(factors, row, 8) < 3.0 }
}

test "a missing peak is still found from tails that stand above the noise, however tall it is" {
  var rng = random.new(each(0..3))
  height = each(10.0, 1000.0)
  var (planted, peak) = with_peak(0.1, edit rng)
  planted.amounts[5][2] = height
  var cells = planted.cells(0.0, 0.01, edit rng)
  cells[5][8] = none

  factors = factored(cells, [peak], Options { min_new_parts: 2, max_new_parts: 2 })
  expect (rebuilt(factors, 5, 8) / planted.value(5, 8) - 1.0).abs() < 0.05
}

test "a very uncertain cell under a known peak doesn't let noise pass for a huge amount" {
  var given = everywhere(under_a_peak, 0.1)
  vague = each(1e6, 10.0, 100.0, 1e3, 1e4, F64.max_value())
  for row in each(3, 1)..4 { given[row][2] = vague }
  found = weighted(under_a_peak, given, floor_and_peak, Options { max_new_parts: 0 })
  expect amounts_of(found.factors, "peak").all(amount => amount < 5.0)
}

test "uncertainties that are far too small don't let noise pass for a missing peak" {
  var cells = copy under_a_peak
  cells[3][2] = none
  given = everywhere(cells, each(1e-2, 1e-3, 1e-6))
  found = weighted(cells, given, floor_and_peak, Options { max_new_parts: 0 })
  expect amounts_of(found.factors, "peak")[3] < 5.0 and found.factors.trials[0].error < 0.2
}

// No planted cell is over 3.
test "however sharp a known peak is, junk in very uncertain cells gives no wild estimate" {
  var rng = random.new(each(0..2))
  (planted, peak) = with_peak(each(1e-2, 1e-4, 1e-9), edit rng)
  var cells = planted.cells(0.0, 0.01, edit rng)
  var given = everywhere(cells, 0.01)
  vague = each(1e3, 1e9)
  for row in 0..20 by 4 {
    cells[row][8] = vague * rng.float()
    given[row][8] = vague
  }

  factors = weighted(cells, given, [peak], Options { max_new_parts: 3, starts: 1 }).factors
  expect factors.parts.size == 3 and factors.trials[2].error < 0.2
  for row in 0..20 { expect rebuilt(factors, row, 8) < 3.0 }
}

// Outliers: how hard they pull, how they're listed, and that a spike doesn't cost a real part.
import math
import nonneg { Options, Pattern, WeightedFactors }
import random
import ../src/cells { Cells }
import ../src/samples { Planted, are_within, is_within }
import ./helpers {
  all_measured, amounts_of, everywhere, floor_and_peak, grid, leveled, leveled_with_share, levels,
  outlier_cells, under_a_peak, weighted,
}

const spiked: Cells = [[10.0, 10.0, 10.0, 10.0, 100.0]]

test "a spike pulls no harder than a cell at the limit, and is listed" {
  found = leveled(spiked, everywhere(spiked, 1.0))
  expect are_within(levels(found.factors), [11.0], 1e-3)
  expect are_within([found.factors.trials[0].error], [0.68095], 1e-3)
  [outlier] = found.quality.outliers else panic("there's one outlier")
  expect outlier.row == 0 and outlier.row_label == "r0"
  expect outlier.column == 4 and outlier.column_label == "c4"
  expect outlier.value == 100.0
    and are_within([outlier.estimate, outlier.residual], [11.0, 89.0], 1e-3)
}

test "the outlier limit can be changed or turned off" {
  wider = leveled(spiked, everywhere(spiked, 1.0), 8.0)
  expect are_within(levels(wider.factors), [12.0], 1e-3)
  expect are_within(wider.quality.outliers.map(outlier => some(outlier.residual)), [88.0], 1e-3)

  off = leveled(spiked, everywhere(spiked, 1.0), none)
  expect are_within(levels(off.factors), [28.0], 1e-3)
    and are_within(off.quality.row_misfits, [36.0], 1e-3)
  expect off.quality.outliers.is_empty()
}

test "the outlier limit works with a share, and can be turned off" {
  cells: Cells = [[10.0, 20.0], [10.0, 40.0]]
  found = leveled_with_share(cells, 0.1)
  expect are_within(found.column_uncertainties, [1.0, 3.0], 1e-3)
  expect are_within(levels(found.factors), [11.0, 11.333], 1e-3)
  [outlier] = found.quality.outliers else panic("there's one outlier")
  expect outlier.row == 1 and outlier.column == 1 and outlier.value == 40.0
  expect are_within([outlier.estimate, outlier.residual], [11.333, 9.556], 1e-3)

  off = leveled_with_share(cells, 0.1, none)
  expect are_within(levels(off.factors), [11.0, 13.0], 1e-3) and off.quality.outliers.is_empty()
}

test "a spike's miss in a trial is capped, unless the limit is off" {
  cells: Cells = [[10.0, 10.0, 10.0, 10.0, 5000.0]]
  found = leveled(cells, everywhere(cells, 1.0))
  expect are_within(levels(found.factors), [11.0], 1e-3)
  expect found.factors.trials[0].error == 0.95746
  expect outlier_cells(found) == [(0, 4)]
  expect is_within(found.quality.outliers[0].residual, 4989.0, 1e-3)

  off = leveled(cells, everywhere(cells, 1.0), none)
  expect are_within(levels(off.factors), [1008.0], 1e-3) and off.factors.trials[0].error == 1.98016
}

test "with a share, a miss in a trial is capped too, unless the limit is off" {
  found = leveled_with_share([[10.0, 40.0]], 0.1)
  expect are_within(found.column_uncertainties, [1.0, 4.0], 1e-3)
  expect are_within(levels(found.factors), [11.0], 1e-3)
  expect found.factors.trials[0].error == 0.875
  [outlier] = found.quality.outliers else panic("there's one outlier")
  expect outlier.column == 1 and is_within(outlier.residual, 7.25, 1e-3)

  off = leveled_with_share([[10.0, 40.0]], 0.1, none)
  expect are_within(levels(off.factors), [11.765], 1e-3) and off.factors.trials[0].error == 1.875
}

test "outliers on both sides are listed, furthest first" {
  cells: Cells = spiked + [[200.0, 200.0, 0.0, 200.0, 200.0]] + spiked
  found = leveled(cells, everywhere(cells, 1.0))
  expect are_within(levels(found.factors), [11.0, 199.0, 11.0], 1e-3)
  expect outlier_cells(found) == [(1, 2), (0, 4), (2, 4)]
  expect are_within(
    found.quality.outliers.map(each => some(each.residual)),
    [-199.0, 89.0, 89.0],
    1e-3,
  )
  expect are_within(
    [found.quality.row_misfits[1], found.quality.column_misfits[4]],
    [89.0, 72.67],
    1e-3,
  )
}

// What a row costs if each of its cells is estimated as `level`, by README.md's rule with a limit
// of 4. It's written apart from `cost_of`, so that one slip can't change both.
fn cost_at(level: F64, values: [F64], uncertainties: [F64]) -> F64 {
  math.sum_of_pairs(values, uncertainties, (value, uncertainty) => {
    distance = ((value - level) / uncertainty).abs()
    if distance > 4.0 { 8.0 * distance - 16.0 } else { distance * distance }
  })
}

fn expect_lowest_cost(seed: u32) {
  var rng = random.new(seed)
  given = List.filled_by(rng.between(2, 9), _ => (10.0).pow(2.0 * rng.float() - 1.0))
  values = given.map(uncertainty => {
    noise = if rng.chance(0.3) { 100.0 } else { uncertainty }
    (50.0 + noise * rng.normal()).abs()
  })

  level = leveled([values.map(value => some(value))], [given]).factors.recipes[0].amounts[0]
  for factor in [0.999, 1.001] {
    expect cost_at(level, values, given) <= cost_at(level * factor, values, given) * (1.0 + 1e-6)
  }
}

test "a row's amount has the lowest cost, however many of its cells are outliers" (seed: u32) {
  expect_lowest_cost(seed)
}

test "a row's amount has the lowest cost, even if its outliers' pulls nearly cancel" {
  expect_lowest_cost(2024446653)
}

test "a spike in one row doesn't shrink a peak that another row's tails show" {
  cells: Cells = under_a_peak.first_items(3).map(row => row)
    + [[0.9, 2.1, none, 2.1, 1.0], [1.0, 1.0, 1.0, 1.0, each(1.0, 100.0, 1e6)]]
  known = [floor_and_peak[0], Pattern { name: "peak", weights: [0.0, 0.01, 1.0, 0.01, 0.0] }]
  found = weighted(cells, everywhere(cells, 0.1), known, Options { max_new_parts: 0 })
  expect 90.0 < amounts_of(found.factors, "peak")[3] < 115.0
}

test "a very precise table is fitted as closely as it allows, even with a spike" {
  var rng = random.new(each(0..3))
  planted = Planted {
    patterns: List.filled_by(3, _ => List.filled_by(16, _ => rng.float().powi(3))),
    amounts: List.filled_by(20, _ => List.filled_by(3, _ => rng.float())),
  }

  var cells = planted.cells(0.1, 0.0, edit rng)
  cells[7][7] = planted.value(7, 7) + 0.5
  three = Options { min_new_parts: 3, max_new_parts: 3, folds: 2 }
  found = weighted(cells, everywhere(cells, 1e-10), [], three)
  expect found.factors.is_settled and outlier_cells(found)[0] == (7, 7)
  for outlier in found.quality.outliers {
    expect (outlier.estimate - planted.value(outlier.row, outlier.column)).abs() < 1e-5
  }
}

fn spiked_pair(height: F64, seed: Int) -> WeightedFactors {
  var cells =
    all_measured(grid(12, 8, (i, j) => F64((1 + i % 5) * (1 + j % 3) + (3 * i % 7) * (j % 4))))
  cells[3][4] = height
  weighted(cells, everywhere(cells, 0.1), seed: seed)
}

test "one spike doesn't cost a real part, or make outliers of sound cells" {
  found = spiked_pair(999.0, each(1..=10))
  expect found.factors.parts.size >= 2 and outlier_cells(found).all(cell => cell == (3, 4))
}

test "however tall a spike is, and wherever it is, the sound cells are still rebuilt" {
  var rng = random.new(each(0..24))
  count = rng.between(2, 3)
  planted = Planted {
    patterns: List.filled_by(count, _ => List.filled_by(16, _ => rng.float().powi(2))),
    amounts: List.filled_by(30, _ => List.filled_by(count, _ => rng.float())),
  }

  var cells = planted.cells(0.05, 0.01, edit rng)
  spike = (rng.below(30), rng.below(16))
  cells[spike.0][spike.1] = (10.0).pow(1.0 + 9.0 * rng.float())
  found = weighted(cells, everywhere(cells, 0.01), [], Options { max_new_parts: count + 1 })
  expect found.factors.parts.size >= count

  // The spike still pulls like a cell at the limit, which can take a noisy cell over it.
  expect outlier_cells(found).count(cell => cell != spike) <= 2
}

test "a few very tall spikes don't cost a real part either" {
  var rng = random.new(each(0..4))
  var cells = Planted.new(40, 16, 2, edit rng).cells(0.0, 0.01, edit rng)
  for at in 1..=3 { cells[10 * at][4 * at] = 1e6 }
  found = weighted(cells, everywhere(cells, 0.01), [], Options { max_new_parts: 3 })
  expect found.factors.parts.size >= 2 and found.quality.outliers.size <= 5
}

test "a tall part that few rows have is still found, though its misses are capped" {
  var rng = random.new(each(0..4))
  planted = Planted.new(40, 12, 1, edit rng)
  var cells = planted.cells(0.0, 0.1, edit rng)
  for row in 5..8 {
    for column in 5..9 {
      cells[row][column] = planted.value(row, column) + F64(10 * row * column)
    }
  }

  found = weighted(cells, everywhere(cells, 0.1), [], Options { max_new_parts: 3 })
  expect found.factors.parts.size >= 2 and found.quality.outliers.is_empty()
}

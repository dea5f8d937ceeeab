import math
import random
import ./folds { deal, measured_in }
import ./samples { Planted }

fn plan_for(width: Size, known: List<Pattern> = []) -> Plan {
  Plan { width, known, seed: 7, starts: 2, max_rounds: 500 }
}

test "a trial fit is the same, bit for bit, whatever its hidden cells hold" (seed: u32) {
  var rng = random.new(seed)
  cells = Planted.new(6, 5, 2, edit rng).cells(0.1, 0.1, edit rng)
  folds = deal(measured_in(cells), 5, 3, edit rng)
  var changed = copy cells
  for row, line in folds {
    for column, fold in line {
      if fold == 1 { changed[row][column] = 1e200 * rng.float() }
    }
  }

  plan = plan_for(5)
  expect trial_fits(cells, folds, 1, plan, [1, 2]) == trial_fits(changed, folds, 1, plan, [1, 2])
  expect trial_fits(cells, folds, 0, plan, [1, 2]) != trial_fits(changed, folds, 0, plan, [1, 2])
}

// One part estimates a hidden corner of [[a, b], [c, d]] from the other three, as a = b * c / d.
test "the error is that of the estimates of the hidden cells" {
  folds: Folds = [[0, 1], [2, 3]]
  misses = [6.0 / 4.0 - 1.0, 4.0 / 3.0 - 2.0, 4.0 / 2.0 - 3.0, 6.0 / 1.0 - 4.0]
  expected = (math.sum_of(misses, miss => miss.abs()) / 10.0).round_to(5)
  trials = judge([[1.0, 2.0], [3.0, 4.0]], folds, 4, plan_for(2), [1])
  expect trials == [Trial { part_count: 1, error: expected }]
}

// A known pattern of ones estimates a hidden cell as the mean of the rest of its row. A new part
// would fit this table exactly.
test "the trial fits use the known patterns" {
  cells: Cells = [[1.0, 2.0, 3.0], [2.0, 4.0, 6.0], [none, 6.0, 9.0]]
  folds: Folds = [[0, 1, 2], [1, 2, 0], [none, 0, 1]]
  plan = plan_for(3, [Pattern { name: "flat", weights: [1.0, 1.0, 1.0] }])
  expected = ((1.5 + 0.0 + 1.5 + 3.0 + 0.0 + 3.0 + 3.0 + 3.0) / 33.0).round_to(5)
  expect judge(cells, folds, 3, plan, [1]) == [Trial { part_count: 1, error: expected }]
  expect plan.error(cells, folds, 3, 1) == expected
}

test "the planted number of parts is judged best" {
  count = each(1, 2, 3)
  var rng = random.new(count)
  cells = Planted.new(24, 20, count, edit rng).cells(0.1, each(0.0, 0.02), edit rng)
  trials = judge(cells, deal(measured_in(cells), 20, 5, edit rng), 5, plan_for(20), [1, 2, 3, 4])
  expect best_trial(trials).part_count == count
}

test "a tie goes to the fewer parts, in any order" {
  var trials = [(1, 0.5), (2, 0.25), (3, 0.25), (4, 0.3)].map(((part_count, error)) => Trial {
    part_count,
    error,
  })

  if each(false, true) { trials.reverse() }
  expect best_trial(trials).part_count == 2
}

test "a trial fit is the same, bit for bit, whatever its hidden cells' uncertainties are" (
  seed: u32,
) {
  var rng = random.new(seed)
  cells = Planted.new(6, 5, 2, edit rng).cells(0.1, 0.1, edit rng)
  folds = deal(measured_in(cells), 5, 3, edit rng)
  given = cells.map(row => row.map(_ => 0.01 + 0.1 * rng.float()))
  var changed = copy given
  for row, line in folds {
    for column, fold in line {
      if fold == 1 { changed[row][column] = (10.0).powi(rng.between(-300, 300)) }
    }
  }

  a = Plan { ..plan_for(5), max_rounds: 20, source: :given(given) }
  b = Plan { ..a, source: :given(changed) }
  expect trial_fits(cells, folds, 1, a, [1, 2]) == trial_fits(cells, folds, 1, b, [1, 2])
  expect trial_fits(cells, folds, 0, a, [1, 2]) != trial_fits(cells, folds, 0, b, [1, 2])
}

// The others' weighted means are 24, 13.6 and 12. At one scale a cell over its uncertainty
// overflows, and at another it vanishes.
test "with uncertainties, the error is the hidden residuals' total over the cells'" {
  (scale, spread) = each((1.0, 1.0), (1e300, 1e-300), (1e-300, 1e300))
  cells: Cells = [[10.0 * scale, 20.0 * scale, none, 28.0 * scale]]
  folds: Folds = [[0, 1, none, 2]]
  plan = Plan {
    ..plan_for(4, [Pattern { name: "flat", weights: [1.0, 1.0, 1.0, 1.0] }]),
    source: :given([[spread, 2.0 * spread, F64.nan(), 2.0 * spread]]),
  }

  expected = ((14.0 + 6.4 / 2.0 + 16.0 / 2.0) / (10.0 + 10.0 + 14.0)).round_to(5)
  expect judge(cells, folds, 3, plan, [1]) == [Trial { part_count: 1, error: expected }]
  expect plan.error(cells, folds, 3, 1) == expected
}

test "with a share, no hidden cell reaches a trial fit through its column's mean" (seed: u32) {
  var rng = random.new(seed)
  cells = Planted.new(6, 5, 2, edit rng).cells(0.1, 0.1, edit rng)
  folds = deal(measured_in(cells), 5, 3, edit rng)
  var changed = copy cells
  for row, line in folds {
    for column, fold in line {
      if fold == 1 {
        changed[row][column] = [some(0.0), some(9.0), some(1e200), none][rng.below(4)]
      }
    }
  }

  plan = Plan { ..plan_for(5), max_rounds: 20, source: :share(0.1), outlier_limit: 4.0 }
  expect trial_fits(cells, folds, 1, plan, [1, 2]) == trial_fits(changed, folds, 1, plan, [1, 2])
  expect trial_fits(cells, folds, 0, plan, [1, 2]) != trial_fits(changed, folds, 0, plan, [1, 2])
}

// The first fold leaves means of 10, 20 and 40, so it estimates the 30 as the weighted mean
// (4 * 20 + 50) / 5, and the 0 as (16 * 10 + 30) / 17. The second leaves one cell in each row. The
// whole table's means are 20, 10 and 40.
test "with a share, a trial is fitted by the means that it sees, and judged by the whole table's" {
  cells: Cells = [[30.0, 20.0, 50.0], [10.0, 0.0, 30.0]]
  folds: Folds = [[0, 1, 1], [1, 0, 1]]
  plan = Plan {
    ..plan_for(3, [Pattern { name: "flat", weights: [1.0, 1.0, 1.0] }]),
    source: :share(0.5),
  }

  first = (30.0 - 26.0) / 20.0 + 190.0 / 17.0 / 10.0
  second = 10.0 / 10.0 + 20.0 / 40.0 + 10.0 / 20.0 + 30.0 / 40.0
  expected = ((first + second) / 6.0).round_to(5)
  expect judge(cells, folds, 2, plan, [1]) == [Trial { part_count: 1, error: expected }]
  expect plan.error(cells, folds, 2, 1) == expected
}

// A flat pattern estimates each of two cells as the other, and every uncertainty is the same.
fn error_of_pair(low: F64, high: F64, uncertainty: F64, outlier_limit: Limit?) -> F64 {
  plan = Plan {
    ..plan_for(2, [Pattern { name: "flat", weights: [1.0, 1.0] }]),
    source: :given([[uncertainty, uncertainty]]),
    outlier_limit,
  }

  judge([[low, high]], [[0, 1]], 2, plan, [1])[0].error
}

test "a miss beyond the limit is capped, on any scale, and so is its cell in the total" {
  (low, high, missed, total) = each(
    // Within the limit, it counts in full.
    (1.0, 4.0, 3.0 + 3.0, 5.0),
    // The cap is the limit, or the mean of the cells but the largest.
    (1.0, 51.0, 4.0 + 50.0, 52.0),
    (10.0, 60.0, 10.0 + 50.0, 70.0),
    // An estimate that's too low counts for up to a hundred times that.
    (10.0, 1e9, 10.0 + 1000.0, 10.0 + 1010.0),
  )

  scale = each(1.0, 1e-290, 1e290)
  expect error_of_pair(low * scale, high * scale, scale, 4.0) == (missed / total).round_to(5)
}

expect error_of_pair(10.0, 1e9, 1.0, none) == 2.0

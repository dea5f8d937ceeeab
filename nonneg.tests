import math
import ./src/samples { Planted, are_within, is_within }
import ./tests/helpers {
  all_measured, amounts_of, distance, everywhere, factored, floor_and_peak, grid, labeled, leveled,
  leveled_with_share, levels, patterns, rebuilt, under_a_peak, weighted,
}

test "the planted parts are found, and the recipes rebuild even the missing cells" {
  var rng = random.new(each(0..3))
  planted = Planted.new(24, 18, 3, edit rng)
  var cells = planted.cells(0.0, 0.0, edit rng)
  for row in 3..24 { cells[row][3 + rng.below(15)] = none }

  factors = factored(cells, options: Options { max_new_parts: 4 })
  expect factors.parts.size == 3 and factors.is_settled
  expect factors.trials.map(trial => trial.part_count) == [1, 2, 3, 4]
  expect factors.trials[2].error == 0.0
  for pattern in planted.patterns {
    expect factors.parts.any(part => distance(part.pattern, pattern) < 1e-5)
  }

  for row in 0..24 {
    for column in 0..18 {
      expect (rebuilt(factors, row, column) - planted.value(row, column)).abs() < 1e-5
    }
  }
}

test "a known pattern is credited with its amounts, and only the other is sought" {
  var rng = random.new(4)
  planted = Planted.new(20, 14, 2, edit rng)
  lamp = Pattern { name: "lamp", weights: planted.patterns[0].map(weight => weight * 50.0) }
  factors = factored(planted.cells(0.05, 0.005, edit rng), [lamp])
  expect factors.parts.size == 2
  expect factors.parts.any(part => distance(part.pattern, planted.patterns[1]) < 0.01)

  at = factors.parts.find_where(part => part.known_name == "lamp") else panic("it's a part")
  expect factors.parts[at].pattern == lamp.weights
  for row, recipe in factors.recipes {
    expect (recipe.amounts[at] * 50.0 - planted.amounts[row][0]).abs() < 0.03
  }
}

test "one row can be unmixed into known patterns, and an unused one still comes back" {
  known = [
    Pattern { name: "absent", weights: [9.0, 0.0, 0.0, 0.0, 0.0, 0.0] },
    Pattern { name: "flat", weights: [1.0, 1.0, 1.0, 1.0, 1.0, 1.0] },
    Pattern { name: "ramp", weights: [0.0, 1.0, 2.0, 3.0, 4.0, 5.0] },
  ]

  factors = factored([[2.0, 5.0, 8.0, none, 14.0, 17.0]], known)
  expect factors.parts.map(part => part.known_name else "new") == ["ramp", "flat", "absent"]
  expect factors.recipes[0].amounts.map(amount => amount.round_to(6)) == [3.0, 2.0, 0.0]
}

test "a known pattern of zeros gets no amounts, and leaves the new part alone" {
  blank = Pattern { name: "blank", weights: [0.0, 0.0, 0.0] }
  factors = factored([[1.0, 2.0, 3.0], [2.0, 4.0, 6.0], [3.0, 6.0, 9.0]], [blank])
  expect factors.parts.map(part => part.known_name else "new") == ["new", "blank"]
  expect factors.recipes.map(recipe => recipe.amounts[0].round_to(6)) == [6.0, 12.0, 18.0]
  expect factors.recipes.all(recipe => recipe.amounts[1] == 0.0)
}

test "labels and names needn't be unique" {
  table = Table {
    columns: ["same", "same"],
    rows: [Row { label: "same", cells: [1.0, 2.0] }, Row { label: "same", cells: [3.0, 5.0] }],
  }

  known = [
    Pattern { name: "same", weights: [1.0, 0.0] },
    Pattern { name: "same", weights: [0.0, 1.0] },
  ]
  var rng = random.new(1)
  factors = find_parts(table, known, edit rng, Options { max_new_parts: 0 })
  expect factors.parts.map(part => part.pattern) == [[0.0, 1.0], [1.0, 0.0]]
  expect factors.recipes.map(recipe => recipe.amounts.map(amount => amount.round_to(6)))
    == [[2.0, 1.0], [5.0, 3.0]]
}

test "a known pattern's peak may be missing, and still counts toward its size" {
  peak = Pattern { name: "peak", weights: [1000.0, 1.0, 1.0] }
  factors = factored([[none, 2.0, 2.0], [0.0, 0.0, 0.0]], [peak], Options { max_new_parts: 0 })
  expect (factors.recipes[0].amounts[0] - 2.0).abs() < 1e-5
  expect factors.parts[0].size.round() == 2004.0
}

test "noise isn't taken for a huge amount of a known pattern whose peak is missing" {
  known = [
    Pattern { name: "floor", weights: [1.0, 1.0, 1.0, 1.0, 1.0] },
    Pattern { name: "peak", weights: [0.0, 1e-5, 1.0, 1e-5, 0.0] },
  ]

  cells: Cells = [
    [1.01, 0.99, 2.0, 1.0, 0.99],
    [2.0, 2.01, 2.5, 1.98, 2.01],
    [1.49, 1.5, 3.0, 1.51, 1.51],
    [0.99, 1.01, none, 1.01, 1.0],
  ]

  factors = factored(cells, known, Options { max_new_parts: 0 })
  expect rebuilt(factors, 3, 2) < 3.0
  expect factors.parts[0].known_name == "floor" and factors.trials[0].error < 0.2
}

test "a missing peak gets the same amount, whether it's listed before the floor or after" {
  floor = Pattern { name: "floor", weights: [1.0, 1.0, 1.0, 1.0, 1.0] }
  peak = Pattern { name: "peak", weights: [0.0, 0.01, 1.0, 0.01, 0.0] }
  cells: Cells = [
    [1.1, 0.9, 2.0, 1.0, 0.9],
    [2.0, 2.1, 2.5, 1.8, 2.1],
    [1.4, 1.5, 3.0, 1.6, 1.6],
    [0.9, 2.1, none, 2.1, 1.0],
  ]

  factors = factored(cells, each([floor, peak], [peak, floor]), Options { max_new_parts: 0 })
  expect is_within(amounts_of(factors, "peak")[3], 112.74, 1e-4)
}

// Each of three peaks is missing from a row of its own, so each has a guess to pay for. Rounding
// can decide whether a fit's last round is kept, so the amounts needn't match to the last digit.
test "the order of the known patterns changes no amount" (seed: u32) {
  var rng = random.new(seed)
  var known = List.filled_by(3, at => {
    tail = 0.01 + 0.1 * rng.float()
    weights = List.filled_by(9, column => tail.powi((column - 3 * at - 1).pow(2)))
    Pattern { name: "k{at}", weights }
  })

  planted = Planted {
    patterns: known.map(pattern => pattern.weights),
    amounts: List.filled_by(6, _ => List.filled_by(3, _ => 10.0 * rng.float())),
  }

  var cells = planted.cells(0.0, 0.1, edit rng)
  for at in 0..3 { cells[at][3 * at + 1] = none }

  options = Options { max_new_parts: 0, folds: 2, starts: 1 }
  given = factored(cells, known, options)
  rng.shuffle(edit known)
  shuffled = factored(cells, known, options)
  for pattern in known {
    for row, amount in amounts_of(given, pattern.name) {
      expect (amounts_of(shuffled, pattern.name)[row] - amount).abs() < 1e-4 * max(amount, 1.0)
    }
  }
}

// Two broad parts and a peak in column 8, whose neighbors have `tail` of its weight.
fn with_peak(tail: F64, edit rng: random.Rng) -> (Planted, Pattern) {
  broad = Planted.new(20, 16, 2, edit rng)
  weights = List.filled_by(16, column => tail.powi((column - 8) * (column - 8)))
  planted = Planted {
    patterns: broad.patterns + [weights],
    amounts: broad.amounts.map(amounts => amounts + [rng.float()]),
  }

  (planted, Pattern { name: "peak", weights })
}

// No planted cell is over 3.
test "however sharp a known peak is, noise gives no wild estimate, error or number of parts" {
  var rng = random.new(each(0..3))
  (planted, peak) = with_peak(each(1e-1, 1e-2, 1e-3, 1e-4, 1e-6, 1e-9), edit rng)
  var cells = planted.cells(0.0, 0.01, edit rng)
  for row in 0..20 by 4 { cells[row][8] = none }

  factors = factored(cells, [peak])
  expect factors.parts.size == 3 and factors.trials[2].error < 0.2
  for row in 0..20 { expect rebuilt(factors, row, 8) < 3.0 }
}

test "a missing peak is still found from tails that stand above the noise, however tall it is" {
  var rng = random.new(each(0..3))
  height = each(10.0, 1000.0)
  var (planted, peak) = with_peak(0.1, edit rng)
  planted.amounts[5][2] = height
  var cells = planted.cells(0.0, 0.01, edit rng)
  cells[5][8] = none

  factors = factored(cells, [peak], Options { min_new_parts: 2, max_new_parts: 2 })
  expect (rebuilt(factors, 5, 8) / planted.value(5, 8) - 1.0).abs() < 0.05
}

// The first column is blank in the trial that hides its one cell.
test "a known pattern that lies in a blank column isn't credited with another part" {
  outside = Pattern { name: "outside", weights: [1.0, each(1e-20, 1e-308), 0.0] }
  cells: Cells = [[0.0, 1.0, 2.0], [none, 2.0, 4.0], [none, 3.0, 6.0]]
  factors = factored(cells, [outside], Options { min_new_parts: 1, max_new_parts: 1 })
  expect factors.parts.map(part => part.size.round_to(3)) == [18.0, 0.0]
  expect factors.trials[0].error == 0.0
}

// The least ridge lets a tail stand for a peak that's up to about a million times as tall. Only the
// first row measures the rare columns, so each of them is blank in one trial.
test "however faint a known pattern's measured weights are, sizes stay bounded" (seed: u32) {
  var rng = random.new(seed)
  width = rng.between(2, 6)
  is_rare = List.filled_by(width, column => column > 0 and rng.chance(0.4))
  cells: Cells = List.filled_by(rng.between(2, 5), row => {
    is_rare.map(rare => if rare and row > 0 { none } else { some(rng.float()) })
  })

  known = List.filled_by(rng.between(1, 2), at => Pattern {
    name: "k{at}",
    weights: List.filled_by(width, _ => (0.1).powi(rng.below(18).pow(2))),
  })

  options = Options { min_new_parts: 1, max_new_parts: 2, folds: 2, starts: 1, max_rounds: 30 }
  total = math.sum_of(cells, row => math.sum_of(row, cell => cell else 0.0))
  factors = factored(cells, known, options)
  expect factors.parts[0].size < 1e7 * total and factors.trials.all(trial => trial.error < 1e7)
}

test "a table of zeros ties everywhere, and gets the fewest parts" {
  factors = factored(List.filled(3, List.filled(3, some(0.0))))
  expect factors.trials.map(trial => trial.error) == [0.0, 0.0, 0.0]
  expect factors.parts.map(part => part.size) == [0.0]
}

test "a single cell is its own part" {
  factors = factored([[7.0]])
  expect factors.parts.size == 1 and (rebuilt(factors, 0, 0) - 7.0).abs() < 1e-6
}

test "a blank row and a blank column get zeros, and change nothing else" {
  var rng = random.new(5)
  cells = Planted.new(10, 8, 2, edit rng).cells(0.1, 0.05, edit rng)
  var padded = cells.map(row => row + [none])
  padded.push(List.filled(9, none))

  two = Options { min_new_parts: 2, max_new_parts: 2 }
  (plain, blank) = (factored(cells, options: two), factored(padded, options: two))
  expect blank.recipes[10].amounts == [0.0, 0.0] and blank.parts.all(part => part.pattern[8] == 0.0)
  for row in 0..10 {
    for column in 0..8 {
      expect (rebuilt(blank, row, column) - rebuilt(plain, row, column)).abs() < 1e-9
    }
  }
}

test "rows that share no measured column can still be one part" {
  factors = factored([
    [1.0, 2.0, 3.0, none, none, none],
    [2.0, 4.0, 6.0, none, none, none],
    [3.0, 6.0, 9.0, none, none, none],
    [none, none, none, 4.0, 2.0, 2.0],
    [none, none, none, 6.0, 3.0, 3.0],
    [none, none, none, 8.0, 4.0, 4.0],
  ])

  expect factors.parts.size == 1
  expect (rebuilt(factors, 0, 0) - 1.0).abs() < 1e-5 and (rebuilt(factors, 3, 3) - 4.0).abs() < 1e-5
}

test "the same random numbers give the same answer" {
  var rng = random.new(6)
  cells = Planted.new(8, 6, 2, edit rng).cells(0.1, 0.05, edit rng)
  expect factored(cells) == factored(cells)
}

test "other random numbers give other trials" {
  var rng = random.new(6)
  table = labeled(Planted.new(8, 6, 2, edit rng).cells(0.1, 0.05, edit rng))
  options = Options { max_new_parts: 1 }
  first = find_parts(table, [], edit rng, options)
  expect find_parts(table, [], edit rng, options).trials != first.trials
}

// A flat pattern estimates a hidden cell as the mean of the cells that are left. With each cell
// hidden on its own, the misses add up to 32 / 3. However two folds pair the cells, they add up to
// 8 or 16.
test "`folds` sets how much is hidden at a time" {
  folds = each(2, 4, 9)
  flat = Pattern { name: "flat", weights: [1.0, 1.0, 1.0, 1.0] }
  factors = factored([[4.0, 4.0, 0.0, 0.0]], [flat], Options { max_new_parts: 0, folds })
  error = factors.trials[0].error
  expect if folds == 2 { error == 1.0 or error == 2.0 } else { error == 1.33333 }
}

// The sum of the squares of what the recipes miss.
fn squared_error(factors: Factors, cells: Cells) -> F64 {
  var total = 0.0
  for row, line in cells {
    for column, cell in line {
      if cell is some(value) { total += (rebuilt(factors, row, column) - value).powi(2) }
    }
  }

  total
}

test "more `starts` find a closer fit" {
  var rng = random.new(7)
  cells = Planted.new(12, 10, 6, edit rng).cells(0.1, 0.05, edit rng)
  one = Options { min_new_parts: 4, max_new_parts: 4, starts: 1, max_rounds: 2 }
  few = factored(cells, options: one)
  many = factored(cells, options: Options { ..one, starts: 20 })
  expect squared_error(many, cells) < 0.9 * squared_error(few, cells)
  expect many.trials != few.trials
}

test "a fit that `max_rounds` cuts short is worse, and isn't settled" {
  var rng = random.new(7)
  cells = Planted.new(12, 10, 3, edit rng).cells(0.1, 0.01, edit rng)
  three = Options { min_new_parts: 3, max_new_parts: 3 }
  whole = factored(cells, options: three)
  short = factored(cells, options: Options { ..three, max_rounds: 2 })
  expect whole.is_settled and not short.is_settled
  expect squared_error(whole, cells) < 0.9 * squared_error(short, cells)
  expect whole.trials[0].error < short.trials[0].error
}

test "`leading_columns` sets how many of a part's heaviest columns are listed" {
  count = each(0, 1, 6, 9)
  known = [Pattern { name: "k", weights: [1.0, 7.0, 0.0, 3.0, 6.0, 2.0, 5.0, 4.0] }]
  options = Options { max_new_parts: 0, leading_columns: count }
  part = factored([List.filled(8, some(1.0))], known, options).parts[0]
  expect part.leading_columns.map(leader => leader.column)
    == [1, 4, 6, 7, 3, 5, 0].first_items(count)
}

expect Options {} == Options {
  min_new_parts: 0,
  max_new_parts: 8,
  folds: 5,
  starts: 3,
  max_rounds: 500,
  leading_columns: 5,
  outlier_limit: 4.0,
}

// The claims say nothing of a call in which the functions that they name don't return.
test "the errors and the parts are those that the claims describe" (seed: u32) {
  var rng = random.new(seed)
  table = labeled(Planted.new(6, 5, 2, edit rng).cells(0.1, 0.1, edit rng))
  known = List.filled_by(rng.below(3), at => {
    Pattern { name: "k{at}", weights: List.filled_by(5, _ => rng.float()) }
  })

  options = Options {
    max_new_parts: 2,
    folds: rng.between(2, 6),
    starts: rng.between(1, 3),
    max_rounds: rng.between(1, 12),
    leading_columns: rng.below(7),
  }

  drawn = table.rows.map(row => row.cells.map(_ => 0.01 + 0.1 * rng.float()))
  sources: List<Source?> = [none, Source.given(of_measured(table, drawn)), Source.share(0.1)]
  given = sources[rng.below(3)]
  start = copy rng
  factors = match given {
    none => find_parts(table, known, edit rng, options)
    some(:given(_)) => find_weighted_parts(table, drawn, known, edit rng, options).factors
    some(:share(share)) => find_parts_with_share(table, share, known, edit rng, options).factors
  }

  for trial in factors.trials {
    expect trial.error == held_out_error(table, given, known, start, options, trial.part_count)
  }

  fit = final_fit(table, given, known, start, options, factors.parts.size)
  expect factors.is_settled == fit.is_settled
  for place, entry in report.entries(fit, table.columns, known, options.leading_columns) {
    expect factors.parts[place] == entry.part
    expect factors.recipes.map(recipe => recipe.amounts[place]) == entry.amounts
  }
}

test "huge limits are cut to what the table can use" {
  options = Options { max_new_parts: 1 << 56, folds: Int.max_value(), leading_columns: 1 << 56 }
  expect factored([[1.0, 2.0], [2.0, 4.0]], options: options).trials.size == 2
}

test "each cell counts by its uncertainty, on any scale" {
  scale = each(1.0, 1e200, 1e-200)
  found = leveled([[10.0 * scale, 20.0 * scale]], [[scale, 3.0 * scale]])
  expect are_within(levels(found.factors), [11.0 * scale], 1e-3)
  expect is_within(found.factors.parts[0].size, 22.0 * scale, 1e-4)

  // The first cell's estimate is 10 too high, which counts as the cap of 20 / 3.
  expect found.factors.trials[0].error == 0.6
  expect are_within(found.quality.residuals[0], [-1.0, 3.0], 1e-3)
  expect are_within(found.quality.row_misfits, [2.236], 1e-3)
  expect are_within(found.quality.column_misfits, [1.0, 3.0], 1e-3)
  expect found.quality.outliers.is_empty()
}

test "without uncertainties, the cells count alike and the limit does nothing" {
  options = Options { max_new_parts: 0, outlier_limit: each(some(4.0), some(0.1), none) }
  factors = factored([[10.0, 20.0]], patterns([[1.0, 1.0]]), options)
  expect is_within(factors.recipes[0].amounts[0], 15.0, 1e-4) and factors.trials[0].error == 0.66667
}

test "a missing cell has no residual, and its uncertainty is ignored" {
  cells: Cells = [[10.0, none, 20.0], [none, none, none]]
  found = leveled(cells, [[1.0, F64.nan(), 3.0], [0.0, -1.0, 5.0]])
  expect are_within(levels(found.factors), [11.0, 0.0], 1e-3)
    and is_within(found.factors.parts[0].size, 33.0, 1e-4)
  expect found.factors.trials[0].error == 0.6
  expect are_within(found.quality.residuals[0], [-1.0, none, 3.0], 1e-3)
  expect found.quality.row_misfits[1] is none and found.quality.column_misfits[1] is none
  expect found == leveled(cells, [[1.0, 1e-300, 3.0], [1e-300, 1e-300, 1e-300]])
}

test "a very uncertain cell under a known peak doesn't let noise pass for a huge amount" {
  var given = everywhere(under_a_peak, 0.1)
  vague = each(1e6, 10.0, 100.0, 1e3, 1e4, F64.max_value())
  for row in each(3, 1)..4 { given[row][2] = vague }
  found = weighted(under_a_peak, given, floor_and_peak, Options { max_new_parts: 0 })
  expect amounts_of(found.factors, "peak").all(amount => amount < 5.0)
}

test "uncertainties that are far too small don't let noise pass for a missing peak" {
  var cells = copy under_a_peak
  cells[3][2] = none
  given = everywhere(cells, each(1e-2, 1e-3, 1e-6))
  found = weighted(cells, given, floor_and_peak, Options { max_new_parts: 0 })
  expect amounts_of(found.factors, "peak")[3] < 5.0 and found.factors.trials[0].error < 0.2
}

test "a cell that's pinned to its value leaves the rest of its row to settle the amounts" {
  cells: Cells = [[5.0, 2.0, 3.0, 8.0, 7.0], [5.0, 4.0, 1.0, 6.0, 9.0]]
  var given = everywhere(cells, 0.1)
  tiny = each(1e-9, 1e-200)
  for row in 0..each(1, 2) { given[row][0] = tiny }
  known = patterns([[1.0, 1.0, 0.0, 1.0, 2.0], [1.0, 0.0, 1.0, 2.0, 1.0]])
  found = weighted(cells, given, known, Options { max_new_parts: 0 })
  expect are_within(levels(found.factors), [2.0, 4.0], 1e-3)
}

test "a very precise column doesn't outweigh cells that are barely above their noise" {
  cells: Cells = [[0.5, 0.1, 0.4], [0.5, 0.4, 0.1]]
  given: Uncertainties = List.filled(2, [each(1e-5, 1e-9), 0.1, 0.1])
  known = patterns([[1.0, 1.0, 0.0], [1.0, 0.0, 1.0]])
  found = weighted(cells, given, known, Options { max_new_parts: 0 })
  expect is_within(rebuilt(found.factors, 0, 1), 0.1, 0.01)
    and is_within(rebuilt(found.factors, 0, 2), 0.4, 0.01)
}

// No planted cell is over 3.
test "however sharp a known peak is, junk in very uncertain cells gives no wild estimate" {
  var rng = random.new(each(0..2))
  (planted, peak) = with_peak(each(1e-2, 1e-4, 1e-9), edit rng)
  var cells = planted.cells(0.0, 0.01, edit rng)
  var given = everywhere(cells, 0.01)
  vague = each(1e3, 1e9)
  for row in 0..20 by 4 {
    cells[row][8] = vague * rng.float()
    given[row][8] = vague
  }

  factors = weighted(cells, given, [peak], Options { max_new_parts: 3, starts: 1 }).factors
  expect factors.parts.size == 3 and factors.trials[2].error < 0.2
  for row in 0..20 { expect rebuilt(factors, row, 8) < 3.0 }
}

// This stops building if `Factors` gains a field, or `find_parts` a way to fail.
test "a program that names every field and every problem still builds" {
  count = {
    Factors { parts, recipes: _, trials: _, is_settled: _ } = factored([[1.0]])
    parts.size
  } catch problem {
    match problem {
      :nothing_measured | :no_part_count | :too_large => -1
      :row_size(at) | :pattern_size(at) | :barely_measured(at) => -at
      :bad_cell(at, _) | :bad_weight(at, _) => -at
    }
  }

  expect count == 1
}

// This stops building if `WeightedFactors` gains a field, or `find_weighted_parts` a way to fail.
test "a program that names all that comes with its own uncertainties still builds" {
  count = {
    WeightedFactors { factors, quality: found } = weighted([[1.0]], [[1.0]])
    Quality { residuals: _, row_misfits: _, column_misfits: _, outliers: _ } = found
    factors.parts.size
  } catch failure {
    match failure {
      Problem(_) | UncertaintyProblem(:uncertainty_shape) => -1
      UncertaintyProblem(:bad_uncertainty(at, _)) => -at
    }
  }

  expect count == 1
}

test "a column's uncertainty is the share times its mean, on any scale" {
  scale = each(1.0, 1e200, 1e-200)
  found = leveled_with_share([[10.0 * scale, 20.0 * scale], [10.0 * scale, 40.0 * scale]], 0.5)
  expect are_within(found.column_uncertainties, [5.0 * scale, 15.0 * scale], 1e-3)
  expect are_within(levels(found.factors), [11.0 * scale, 13.0 * scale], 1e-3)
  expect is_within(found.factors.parts[0].size, 48.0 * scale, 1e-4)
  expect are_within(found.quality.residuals[0], [-0.2, 0.6], 1e-3)
  expect are_within(found.quality.residuals[1], [-0.6, 1.8], 1e-3)
  expect found.quality.outliers.is_empty()
}

test "a column with no measured cell has no uncertainty" {
  found = leveled_with_share([[10.0, none, 20.0], [none, none, none], [10.0, none, 40.0]], 0.5)
  expect found.column_uncertainties == [5.0, none, 15.0]
  expect are_within(levels(found.factors), [11.0, 0.0, 13.0], 1e-3)
    and is_within(found.factors.parts[0].size, 72.0, 1e-4)
}

test "a zero counts in its column's mean" {
  found = leveled_with_share([[0.0, 30.0], [20.0, 30.0]], 0.5)
  expect found.column_uncertainties == [5.0, 15.0]
    and are_within(levels(found.factors), [3.0, 21.0], 1e-3)
}

test "a column of zeros takes the smallest of the other uncertainties" {
  found = leveled_with_share([[10.0, 0.0, 20.0], [10.0, 0.0, 40.0]], 0.5)
  expect found.column_uncertainties == [5.0, 5.0, 15.0]
  expect are_within(levels(found.factors), [5.789, 6.842], 1e-3)
}

test "a table of zeros has uncertainties of 1" {
  found = leveled_with_share([[0.0, 0.0], [0.0, 0.0]], 0.5)
  expect found.column_uncertainties == [1.0, 1.0] and levels(found.factors) == [0.0, 0.0]
  expect found.quality.residuals == [[0.0, 0.0], [0.0, 0.0]]
}

// This goes by the parts that the search finds, before they're assessed. It's here because
// the files in tests/ can't call `search`.
pub fn has_overflowing_residual(
  cells: Cells,
  share: Share,
  known: [Pattern],
  options: Options,
) -> Bool fails Problem {
  var rng = random.new(1)
  factors = search(labeled(cells), Source.share(share), known, edit rng, options)
  for column, listed in column_means.uncertainties(cells, cells[0].size, share) {
    spread = listed else continue
    for row, line in cells {
      value = line[column] else continue
      if not ((value - rebuilt(factors, row, column)) / spread).is_finite() { return true }
    }
  }

  false
}

fn square_roots(counts: [List<F64>]) -> Uncertainties {
  counts.map(row => row.map(count => if count > 0.0 { count.sqrt() } else { 1.0 }))
}

fn tenths(values: [List<F64>]) -> Uncertainties {
  values.map(row => row.map(value => value / 10.0))
}

fn three_blocks(floor: F64) -> List<List<F64>> {
  grid(12, 9, (i, j) => {
    floor + if i / 4 == j / 3 { F64(100 * (1 + i % 4) * (1 + j % 3)) } else { 0.0 }
  })
}

test "counts keep their parts when their uncertainties are their square roots" {
  counts = three_blocks(0.0)
  options = Options { outlier_limit: each(some(4.0), none) }
  found = weighted(all_measured(counts), square_roots(counts), [], options, each(1..=10))
  expect found.factors.parts.map(part => is_within(part.size, 6000.0, 0.01)) == [true, true, true]
  expect found.quality.outliers.is_empty()
}

test "counts with no zeros keep their total too" {
  counts = three_blocks(1.0)
  found = weighted(all_measured(counts), square_roots(counts), seed: each(1..=10))
  expect is_within(math.sum_of(found.factors.parts, part => part.size), 18108.0, 0.01)
}

// Row 0 has 1,010 in column 4, on a floor of about 10.
fn lone_peak(height: Size, uncertainty: F64, seed: Int = 1) -> WeightedFactors {
  values = grid(height, 10, (i, j) => if i == 0 and j == 4 { 1010.0 } else { F64(9 + (i + j) % 3) })
  var given = tenths(values)
  given[0][4] = uncertainty
  known = [
    Pattern { name: "floor", weights: List.filled(10, 1.0) },
    Pattern { name: "peak", weights: List.filled_by(10, column => F64(Int(column == 4))) },
  ]

  weighted(all_measured(values), given, known, Options { max_new_parts: 0 }, seed)
}

test "a clearly measured peak gets its full amount, however many rows lack it" {
  found = lone_peak(each(10, 40, 300), 101.0, each(1..=10))
  expect is_within(amounts_of(found.factors, "peak")[0], 1000.0, 0.01)
  expect is_within(amounts_of(found.factors, "floor")[0], 9.74, 0.01)
  expect found.quality.outliers.is_empty()
}

test "a peak that's at most twice its uncertainty is still taken for noise" {
  found = lone_peak(40, each(1000.0, 505.0), each(1..=10))
  expect amounts_of(found.factors, "peak")[0] < 5.0
}

// Each uncertainty grows with its cell, by one drawn rule. A cell of 100 or more is at least ten
// times its uncertainty.
fn growing_uncertainties(values: [List<F64>], edit rng: random.Rng) -> Uncertainties {
  power = [0.5, 0.75, 1.0][rng.below(3)]
  values.map(row => row.map(value => max(10.0 * (value / 100.0).pow(power), 1.0)))
}

// The parts could rebuild every clearly measured cell, so no safeguard may keep them from it.
fn expect_clear_cells_rebuilt(factors: Factors, values: [List<F64>]) {
  for row, line in values {
    for column, value in line {
      if value < 100.0 { continue }
      expect (rebuilt(factors, row, column) - value).abs() <= 0.02 * value
    }
  }
}

// The seeds are fixed, since 2 in 30,000 miss by more: one from the floor's noise, and one from
// README.md's limit on a missing peak.
test "known peaks that are clearly measured are rebuilt, however tall or rare" {
  expect_known_peaks_rebuilt(each(0..600))
}

test "a towering peak that one row has is rebuilt, even without its middle" {
  expect_known_peaks_rebuilt(each(100941, 103035, 108214))
}

fn expect_known_peaks_rebuilt(seed: Int) {
  var rng = random.new(seed)
  (height, width) = (rng.between(2, 120), rng.between(8, 14))
  (middle, tail) = (rng.below(width), [0.0, 0.01, 0.5][rng.below(3)])
  peak = List.filled_by(width, column => tail.powi((column - middle).pow(2)))
  showing = rng.between(1, 1 + height / 3)
  values = List.filled_by(height, row => {
    amount = if row < showing { (10.0).pow(3.0 + 7.0 * rng.float()) } else { 0.0 }

    // Noise under a peak's tails would rightly move its amount.
    peak.map(weight => if amount * weight > 1.0 {
      10.0 + amount * weight
    } else {
      9.0 + 2.0 * rng.float()
    })
  })

  // A broad peak is still clearly measured without its middle.
  var cells = all_measured(values)
  if tail == 0.5 and rng.chance(0.5) { cells[0][middle] = none }

  known = patterns([List.filled(width, 1.0), peak])
  options = Options { max_new_parts: 0, folds: 2, starts: 1 }
  found = weighted(cells, growing_uncertainties(values, edit rng), known, options)
  expect_clear_cells_rebuilt(found.factors, values)
}

test "new parts that are clearly measured are rebuilt, however tall or rare" (seed: u32) {
  var rng = random.new(seed)
  count = rng.between(1, 3)
  (height, width) = (rng.between(2 * count, 30), rng.between(3 * count, 15))
  tall = (10.0).pow(2.5 + 7.0 * rng.float())
  amounts = List.filled_by(height, _ => 1.0 + 3.0 * rng.float())
  values = List.filled_by(height, row => List.filled_by(width, column => {
    if row / 2 != column / 3 or row / 2 >= count { return 0.0 }
    tall * amounts[row] * F64(1 + column % 3) * (0.995 + 0.01 * rng.float())
  }))

  options = Options { min_new_parts: count, max_new_parts: count, folds: 2 }
  found = weighted(all_measured(values), growing_uncertainties(values, edit rng), [], options)
  expect_clear_cells_rebuilt(found.factors, values)
}

// A trial leaves the first column blank, and can't tell the faint weight from one in another unit.
test "with uncertainties, a known pattern that's all but blank in a trial doesn't spoil the choice" {
  outside = Pattern { name: "outside", weights: [1.0, each(1e-20, 1e-308), 0.0] }
  cells: Cells = [[0.0, 1.0, 2.0], [none, 2.0, 4.0], [none, 3.0, 6.0]]
  factors = weighted(cells, everywhere(cells, 0.1), [outside], Options { max_new_parts: 1 }).factors
  expect factors.parts.map(part => part.size.round_to(3)) == [18.0, 0.0]
}

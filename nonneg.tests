import ./src/samples { Planted, are_within, is_within }
import ./tests/helpers {
  distance, everywhere, factored, labeled, leveled, leveled_with_share, levels, patterns, rebuilt,
  weighted,
}

test "the planted parts are found, and the recipes rebuild even the missing cells" {
  var rng = random.new(each(0..3))
  planted = Planted.new(24, 18, 3, edit rng)
  var cells = planted.cells(0.0, 0.0, edit rng)
  for row in 3..24 { cells[row][3 + rng.below(15)] = none }

  factors = factored(cells, options: Options { max_new_parts: 4 })
  expect factors.parts.size == 3 and factors.is_settled
  expect factors.trials.map(trial => trial.part_count) == [1, 2, 3, 4]
  expect factors.trials[2].error == 0.0
  for pattern in planted.patterns {
    expect factors.parts.any(part => distance(part.pattern, pattern) < 1e-5)
  }

  for row in 0..24 {
    for column in 0..18 {
      expect (rebuilt(factors, row, column) - planted.value(row, column)).abs() < 1e-5
    }
  }
}

test "labels and names needn't be unique" {
  table = Table {
    columns: ["same", "same"],
    rows: [Row { label: "same", cells: [1.0, 2.0] }, Row { label: "same", cells: [3.0, 5.0] }],
  }

  known = [
    Pattern { name: "same", weights: [1.0, 0.0] },
    Pattern { name: "same", weights: [0.0, 1.0] },
  ]
  var rng = random.new(1)
  factors = find_parts(table, known, edit rng, Options { max_new_parts: 0 })
  expect factors.parts.map(part => part.pattern) == [[0.0, 1.0], [1.0, 0.0]]
  expect factors.recipes.map(recipe => recipe.amounts.map(amount => amount.round_to(6)))
    == [[2.0, 1.0], [5.0, 3.0]]
}

test "a table of zeros ties everywhere, and gets the fewest parts" {
  factors = factored(List.filled(3, List.filled(3, some(0.0))))
  expect factors.trials.map(trial => trial.error) == [0.0, 0.0, 0.0]
  expect factors.parts.map(part => part.size) == [0.0]
}

test "a single cell is its own part" {
  factors = factored([[7.0]])
  expect factors.parts.size == 1 and (rebuilt(factors, 0, 0) - 7.0).abs() < 1e-6
}

test "a blank row and a blank column get zeros, and change nothing else" {
  var rng = random.new(5)
  cells = Planted.new(10, 8, 2, edit rng).cells(0.1, 0.05, edit rng)
  var padded = cells.map(row => row + [none])
  padded.push(List.filled(9, none))

  two = Options { min_new_parts: 2, max_new_parts: 2 }
  (plain, blank) = (factored(cells, options: two), factored(padded, options: two))
  expect blank.recipes[10].amounts == [0.0, 0.0] and blank.parts.all(part => part.pattern[8] == 0.0)
  for row in 0..10 {
    for column in 0..8 {
      expect (rebuilt(blank, row, column) - rebuilt(plain, row, column)).abs() < 1e-9
    }
  }
}

test "rows that share no measured column can still be one part" {
  factors = factored([
    [1.0, 2.0, 3.0, none, none, none],
    [2.0, 4.0, 6.0, none, none, none],
    [3.0, 6.0, 9.0, none, none, none],
    [none, none, none, 4.0, 2.0, 2.0],
    [none, none, none, 6.0, 3.0, 3.0],
    [none, none, none, 8.0, 4.0, 4.0],
  ])

  expect factors.parts.size == 1
  expect (rebuilt(factors, 0, 0) - 1.0).abs() < 1e-5 and (rebuilt(factors, 3, 3) - 4.0).abs() < 1e-5
}

test "the same random numbers give the same answer" {
  var rng = random.new(6)
  cells = Planted.new(8, 6, 2, edit rng).cells(0.1, 0.05, edit rng)
  expect factored(cells) == factored(cells)
}

test "other random numbers give other trials" {
  var rng = random.new(6)
  table = labeled(Planted.new(8, 6, 2, edit rng).cells(0.1, 0.05, edit rng))
  options = Options { max_new_parts: 1 }
  first = find_parts(table, [], edit rng, options)
  expect find_parts(table, [], edit rng, options).trials != first.trials
}

// A flat pattern estimates a hidden cell as the mean of the cells that are left. With each cell
// hidden on its own, the misses add up to 32 / 3. However two folds pair the cells, they add up to
// 8 or 16.
test "`folds` sets how much is hidden at a time" {
  folds = each(2, 4, 9)
  flat = Pattern { name: "flat", weights: [1.0, 1.0, 1.0, 1.0] }
  factors = factored([[4.0, 4.0, 0.0, 0.0]], [flat], Options { max_new_parts: 0, folds })
  error = factors.trials[0].error
  expect if folds == 2 { error == 1.0 or error == 2.0 } else { error == 1.33333 }
}

// The sum of the squares of what the recipes miss.
fn squared_error(factors: Factors, cells: Cells) -> F64 {
  var total = 0.0
  for row, line in cells {
    for column, cell in line {
      if cell is some(value) { total += (rebuilt(factors, row, column) - value).powi(2) }
    }
  }

  total
}

test "more `starts` find a closer fit" {
  var rng = random.new(7)
  cells = Planted.new(12, 10, 6, edit rng).cells(0.1, 0.05, edit rng)
  one = Options { min_new_parts: 4, max_new_parts: 4, starts: 1, max_rounds: 2 }
  few = factored(cells, options: one)
  many = factored(cells, options: Options { ..one, starts: 20 })
  expect squared_error(many, cells) < 0.9 * squared_error(few, cells)
  expect many.trials != few.trials
}

test "a fit that `max_rounds` cuts short is worse, and isn't settled" {
  var rng = random.new(7)
  cells = Planted.new(12, 10, 3, edit rng).cells(0.1, 0.01, edit rng)
  three = Options { min_new_parts: 3, max_new_parts: 3 }
  whole = factored(cells, options: three)
  short = factored(cells, options: Options { ..three, max_rounds: 2 })
  expect whole.is_settled and not short.is_settled
  expect squared_error(whole, cells) < 0.9 * squared_error(short, cells)
  expect whole.trials[0].error < short.trials[0].error
}

test "`leading_columns` sets how many of a part's heaviest columns are listed" {
  count = each(0, 1, 6, 9)
  known = [Pattern { name: "k", weights: [1.0, 7.0, 0.0, 3.0, 6.0, 2.0, 5.0, 4.0] }]
  options = Options { max_new_parts: 0, leading_columns: count }
  part = factored([List.filled(8, some(1.0))], known, options).parts[0]
  expect part.leading_columns.map(leader => leader.column)
    == [1, 4, 6, 7, 3, 5, 0].first_items(count)
}

expect Options {} == Options {
  min_new_parts: 0,
  max_new_parts: 8,
  folds: 5,
  starts: 3,
  max_rounds: 500,
  leading_columns: 5,
  outlier_limit: 4.0,
}

// The claims say nothing of a call in which the functions that they name don't return.
test "the errors and the parts are those that the claims describe" (seed: u32) {
  var rng = random.new(seed)
  table = labeled(Planted.new(6, 5, 2, edit rng).cells(0.1, 0.1, edit rng))
  known = List.filled_by(rng.below(3), at => {
    Pattern { name: "k{at}", weights: List.filled_by(5, _ => rng.float()) }
  })

  options = Options {
    max_new_parts: 2,
    folds: rng.between(2, 6),
    starts: rng.between(1, 3),
    max_rounds: rng.between(1, 12),
    leading_columns: rng.below(7),
  }

  drawn = table.rows.map(row => row.cells.map(_ => 0.01 + 0.1 * rng.float()))
  sources: List<Source?> = [none, Source.given(of_measured(table, drawn)), Source.share(0.1)]
  given = sources[rng.below(3)]
  start = copy rng
  factors = match given {
    none => find_parts(table, known, edit rng, options)
    some(:given(_)) => find_weighted_parts(table, drawn, known, edit rng, options).factors
    some(:share(share)) => find_parts_with_share(table, share, known, edit rng, options).factors
  }

  for trial in factors.trials {
    expect trial.error == held_out_error(table, given, known, start, options, trial.part_count)
  }

  fit = final_fit(table, given, known, start, options, factors.parts.size)
  expect factors.is_settled == fit.is_settled
  for place, entry in report.entries(fit, table.columns, known, options.leading_columns) {
    expect factors.parts[place] == entry.part
    expect factors.recipes.map(recipe => recipe.amounts[place]) == entry.amounts
  }
}

test "huge limits are cut to what the table can use" {
  options = Options { max_new_parts: 1 << 56, folds: Int.max_value(), leading_columns: 1 << 56 }
  expect factored([[1.0, 2.0], [2.0, 4.0]], options: options).trials.size == 2
}

test "each cell counts by its uncertainty, on any scale" {
  scale = each(1.0, 1e200, 1e-200)
  found = leveled([[10.0 * scale, 20.0 * scale]], [[scale, 3.0 * scale]])
  expect are_within(levels(found.factors), [11.0 * scale], 1e-3)
  expect is_within(found.factors.parts[0].size, 22.0 * scale, 1e-4)

  // The first cell's estimate is 10 too high, which counts as the cap of 20 / 3.
  expect found.factors.trials[0].error == 0.6
  expect are_within(found.quality.residuals[0], [-1.0, 3.0], 1e-3)
  expect are_within(found.quality.row_misfits, [2.236], 1e-3)
  expect are_within(found.quality.column_misfits, [1.0, 3.0], 1e-3)
  expect found.quality.outliers.is_empty()
}

test "without uncertainties, the cells count alike and the limit does nothing" {
  options = Options { max_new_parts: 0, outlier_limit: each(some(4.0), some(0.1), none) }
  factors = factored([[10.0, 20.0]], patterns([[1.0, 1.0]]), options)
  expect is_within(factors.recipes[0].amounts[0], 15.0, 1e-4) and factors.trials[0].error == 0.66667
}

test "a missing cell has no residual, and its uncertainty is ignored" {
  cells: Cells = [[10.0, none, 20.0], [none, none, none]]
  found = leveled(cells, [[1.0, F64.nan(), 3.0], [0.0, -1.0, 5.0]])
  expect are_within(levels(found.factors), [11.0, 0.0], 1e-3)
    and is_within(found.factors.parts[0].size, 33.0, 1e-4)
  expect found.factors.trials[0].error == 0.6
  expect are_within(found.quality.residuals[0], [-1.0, none, 3.0], 1e-3)
  expect found.quality.row_misfits[1] is none and found.quality.column_misfits[1] is none
  expect found == leveled(cells, [[1.0, 1e-300, 3.0], [1e-300, 1e-300, 1e-300]])
}

test "a cell that's pinned to its value leaves the rest of its row to settle the amounts" {
  cells: Cells = [[5.0, 2.0, 3.0, 8.0, 7.0], [5.0, 4.0, 1.0, 6.0, 9.0]]
  var given = everywhere(cells, 0.1)
  tiny = each(1e-9, 1e-200)
  for row in 0..each(1, 2) { given[row][0] = tiny }
  known = patterns([[1.0, 1.0, 0.0, 1.0, 2.0], [1.0, 0.0, 1.0, 2.0, 1.0]])
  found = weighted(cells, given, known, Options { max_new_parts: 0 })
  expect are_within(levels(found.factors), [2.0, 4.0], 1e-3)
}

test "a very precise column doesn't outweigh cells that are barely above their noise" {
  cells: Cells = [[0.5, 0.1, 0.4], [0.5, 0.4, 0.1]]
  given: Uncertainties = List.filled(2, [each(1e-5, 1e-9), 0.1, 0.1])
  known = patterns([[1.0, 1.0, 0.0], [1.0, 0.0, 1.0]])
  found = weighted(cells, given, known, Options { max_new_parts: 0 })
  expect is_within(rebuilt(found.factors, 0, 1), 0.1, 0.01)
    and is_within(rebuilt(found.factors, 0, 2), 0.4, 0.01)
}

// This stops building if `Factors` gains a field, or `find_parts` a way to fail.
test "a program that names every field and every problem still builds" {
  count = {
    Factors { parts, recipes: _, trials: _, is_settled: _ } = factored([[1.0]])
    parts.size
  } catch problem {
    match problem {
      :nothing_measured | :no_part_count | :too_large => -1
      :row_size(at) | :pattern_size(at) | :barely_measured(at) => -at
      :bad_cell(at, _) | :bad_weight(at, _) => -at
    }
  }

  expect count == 1
}

// This stops building if `WeightedFactors` gains a field, or `find_weighted_parts` a way to fail.
test "a program that names all that comes with its own uncertainties still builds" {
  count = {
    WeightedFactors { factors, quality: found } = weighted([[1.0]], [[1.0]])
    Quality { residuals: _, row_misfits: _, column_misfits: _, outliers: _ } = found
    factors.parts.size
  } catch failure {
    match failure {
      Problem(_) | UncertaintyProblem(:uncertainty_shape) => -1
      UncertaintyProblem(:bad_uncertainty(at, _)) => -at
    }
  }

  expect count == 1
}

test "a column's uncertainty is the share times its mean, on any scale" {
  scale = each(1.0, 1e200, 1e-200)
  found = leveled_with_share([[10.0 * scale, 20.0 * scale], [10.0 * scale, 40.0 * scale]], 0.5)
  expect are_within(found.column_uncertainties, [5.0 * scale, 15.0 * scale], 1e-3)
  expect are_within(levels(found.factors), [11.0 * scale, 13.0 * scale], 1e-3)
  expect is_within(found.factors.parts[0].size, 48.0 * scale, 1e-4)
  expect are_within(found.quality.residuals[0], [-0.2, 0.6], 1e-3)
  expect are_within(found.quality.residuals[1], [-0.6, 1.8], 1e-3)
  expect found.quality.outliers.is_empty()
}

test "a column with no measured cell has no uncertainty" {
  found = leveled_with_share([[10.0, none, 20.0], [none, none, none], [10.0, none, 40.0]], 0.5)
  expect found.column_uncertainties == [5.0, none, 15.0]
  expect are_within(levels(found.factors), [11.0, 0.0, 13.0], 1e-3)
    and is_within(found.factors.parts[0].size, 72.0, 1e-4)
}

test "a zero counts in its column's mean" {
  found = leveled_with_share([[0.0, 30.0], [20.0, 30.0]], 0.5)
  expect found.column_uncertainties == [5.0, 15.0]
    and are_within(levels(found.factors), [3.0, 21.0], 1e-3)
}

test "a column of zeros takes the smallest of the other uncertainties" {
  found = leveled_with_share([[10.0, 0.0, 20.0], [10.0, 0.0, 40.0]], 0.5)
  expect found.column_uncertainties == [5.0, 5.0, 15.0]
  expect are_within(levels(found.factors), [5.789, 6.842], 1e-3)
}

test "a table of zeros has uncertainties of 1" {
  found = leveled_with_share([[0.0, 0.0], [0.0, 0.0]], 0.5)
  expect found.column_uncertainties == [1.0, 1.0] and levels(found.factors) == [0.0, 0.0]
  expect found.quality.residuals == [[0.0, 0.0], [0.0, 0.0]]
}

// This goes by the parts that the search finds, before they're assessed. It's here because
// the files in tests/ can't call `search`.
pub fn has_overflowing_residual(
  cells: Cells,
  share: Share,
  known: [Pattern],
  options: Options,
) -> Bool fails Problem {
  var rng = random.new(1)
  factors = search(labeled(cells), Source.share(share), known, edit rng, options)
  for column, listed in column_means.uncertainties(cells, cells[0].size, share) {
    spread = listed else continue
    for row, line in cells {
      value = line[column] else continue
      if not ((value - rebuilt(factors, row, column)) / spread).is_finite() { return true }
    }
  }

  false
}

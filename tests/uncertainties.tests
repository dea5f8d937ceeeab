// Each cell counts by the uncertainty that it's given.
import nonneg { Options, Pattern, Uncertainties, WeightedFactors }
import ../src/cells { Cells }
import ../src/samples { are_within, is_within }
import ./helpers {
  amounts_of, everywhere, factored, leveled, levels, patterns, rebuilt, weighted, with_share,
}

test "each cell counts by its uncertainty, on any scale" {
  scale = each(1.0, 1e200, 1e-200)
  found = leveled([[10.0 * scale, 20.0 * scale]], [[scale, 3.0 * scale]])
  expect are_within(levels(found.factors), [11.0 * scale], 1e-3)
  expect is_within(found.factors.parts[0].size, 22.0 * scale, 1e-4)

  // The first cell's estimate is 10 too high, which counts as the cap of 20 / 3.
  expect found.factors.trials[0].error == 0.6
  expect are_within(found.quality.residuals[0], [-1.0, 3.0], 1e-3)
  expect are_within(found.quality.row_misfits, [2.236], 1e-3)
  expect are_within(found.quality.column_misfits, [1.0, 3.0], 1e-3)
  expect found.quality.outliers.is_empty()
}

test "without uncertainties, the cells count alike and the limit does nothing" {
  options = Options { max_new_parts: 0, outlier_limit: each(some(4.0), some(0.1), none) }
  factors = factored([[10.0, 20.0]], patterns([[1.0, 1.0]]), options)
  expect is_within(factors.recipes[0].amounts[0], 15.0, 1e-4) and factors.trials[0].error == 0.66667
}

test "a missing cell has no residual, and its uncertainty is ignored" {
  cells: Cells = [[10.0, none, 20.0], [none, none, none]]
  found = leveled(cells, [[1.0, F64.nan(), 3.0], [0.0, -1.0, 5.0]])
  expect are_within(levels(found.factors), [11.0, 0.0], 1e-3)
    and is_within(found.factors.parts[0].size, 33.0, 1e-4)
  expect found.factors.trials[0].error == 0.6
  expect are_within(found.quality.residuals[0], [-1.0, none, 3.0], 1e-3)
  expect found.quality.row_misfits[1] is none and found.quality.column_misfits[1] is none
  expect found == leveled(cells, [[1.0, 1e-300, 3.0], [1e-300, 1e-300, 1e-300]])
}

test "a cell that's pinned to its value leaves the rest of its row to settle the amounts" {
  cells: Cells = [[5.0, 2.0, 3.0, 8.0, 7.0], [5.0, 4.0, 1.0, 6.0, 9.0]]
  var given = everywhere(cells, 0.1)
  tiny = each(1e-9, 1e-200)
  for row in 0..each(1, 2) { given[row][0] = tiny }
  known = patterns([[1.0, 1.0, 0.0, 1.0, 2.0], [1.0, 0.0, 1.0, 2.0, 1.0]])
  found = weighted(cells, given, known, Options { max_new_parts: 0 })
  expect are_within(levels(found.factors), [2.0, 4.0], 1e-3)
}

test "a very precise column doesn't outweigh cells that are barely above their noise" {
  cells: Cells = [[0.5, 0.1, 0.4], [0.5, 0.4, 0.1]]
  given: Uncertainties = List.filled(2, [each(1e-5, 1e-9), 0.1, 0.1])
  known = patterns([[1.0, 1.0, 0.0], [1.0, 0.0, 1.0]])
  found = weighted(cells, given, known, Options { max_new_parts: 0 })
  expect is_within(rebuilt(found.factors, 0, 1), 0.1, 0.01)
    and is_within(rebuilt(found.factors, 0, 2), 0.4, 0.01)
}

const with_blank_lines: Cells = [
  [1.0, none, 2.0, 3.0],
  [2.0, none, 4.0, 6.0],
  [none, none, none, none],
  [3.0, none, 6.0, 9.0],
]

// Every uncertainty is a tenth, or else the share is.
fn with_a_tenth(cells: Cells, known: [Pattern], is_share: Bool) -> WeightedFactors {
  if not is_share { return weighted(cells, everywhere(cells, 0.1), known) }
  found = with_share(cells, 0.1, known)
  WeightedFactors { factors: found.factors, quality: found.quality }
}

fn expect_the_one_new_part(found: WeightedFactors) {
  part = found.factors.parts[0]
  expect part.known_name is none and is_within(part.size, 36.0, 1e-3)
  expect are_within(
    part.pattern.map(weight => some(weight)),
    [1.0 / 6.0, 0.0, 1.0 / 3.0, 0.5],
    1e-3,
  )
  expect are_within(levels(found.factors), [6.0, 12.0, 0.0, 18.0], 1e-3)
  expect found.quality.outliers.is_empty()
}

test "with uncertainties or a share, a blank row and a blank column get zeros" {
  found = with_a_tenth(with_blank_lines, [], each(false, true))
  expect found.factors.parts.size == 1
  expect_the_one_new_part(found)
}

test "with uncertainties or a share, a known pattern of zeros leaves the new part alone" {
  found = with_a_tenth(with_blank_lines, patterns([[0.0, 0.0, 0.0, 0.0]]), each(false, true))
  expect_the_one_new_part(found)
  [_, zeros] = found.factors.parts else panic("there are two parts")
  expect zeros.known_name == "k" and zeros.size == 0.0
  expect amounts_of(found.factors, "k") == [0.0, 0.0, 0.0, 0.0]
  expect found.factors.trials.first_items(2).map(trial => trial.error) == [1.0, 0.0]
}

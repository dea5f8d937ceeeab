import ./samples { two_columns }

test "any finite uncertainty above zero is accepted, and a missing cell's is ignored" {
  ignored = each(0.0, -1.0, F64.nan(), F64.infinity())
  table = two_columns([[0.0, none], [1.0, 2.0]])
  expect check(table, [[5e-324, ignored], [F64.max_value(), 1.0]]) succeeds
}

test "the first bad uncertainty is named, row by row" {
  bad = each(0.0, -0.0, -1.0, F64.nan(), F64.infinity())
  table = two_columns([[1.0, 2.0], [3.0, 4.0]])
  expect check(table, [[1.0, 1.0], [bad, -1.0]]) fails :bad_uncertainty(1, 0)
  expect check(table, [[1.0, bad], [bad, 1.0]]) fails :bad_uncertainty(0, 1)
}

test "the wrong shape is refused before any bad uncertainty, even where cells are missing" {
  table = two_columns([[1.0, 2.0], [3.0, none]])
  expect check(table, [[0.0, 1.0], [1.0]]) fails :uncertainty_shape
  expect check(table, [[1.0, 1.0], [1.0, 1.0, 1.0]]) fails :uncertainty_shape
  expect check(table, List.filled(each(0, 1, 3), [1.0, 1.0])) fails :uncertainty_shape
}

expect "{UncertaintyProblem.uncertainty_shape}" == "there isn't one uncertainty for each cell"

expect "{UncertaintyProblem.bad_uncertainty(3, 1)}"
  == "the uncertainty of row 3, column 1 is zero, negative, infinite or NaN"

test "a share gives each measured cell its column's uncertainty" {
  cells: Cells = [[10.0, none, 20.0], [none, none, 40.0]]
  expect Source.share(0.5).uncertainties_for(cells, 3) == [[5.0, 1.0, 15.0], [1.0, 1.0, 15.0]]
}

test "a trial's uncertainty that overflows counts as the largest float" {
  expect Source.share(2.0).uncertainties_for([[1e308, 3.0]], 2) == [[F64.max_value(), 6.0]]
}

import ./samples { two_columns }

test "zeros, missing cells and blank rows are accepted" {
  expect two_columns([[0.0, none], [none, none], [-0.0, F64.max_value()]]).check() succeeds
}

test "a table needs a measured cell" {
  expect two_columns([]).check() fails :nothing_measured
  expect two_columns([[none, none]]).check() fails :nothing_measured
  expect Table {
    columns: [],
    rows: [Row { label: "row", cells: [] }],
  }.check() fails :nothing_measured
}

test "a row of the wrong size is named" {
  expect two_columns([[1.0, 2.0], [1.0]]).check() fails :row_size(1)
  expect two_columns([[1.0, 2.0, 3.0]]).check() fails :row_size(0)
}

test "a number that isn't a quantity is named" {
  bad = each(-1e-300, F64.nan(), F64.infinity())
  expect two_columns([[1.0, 2.0], [bad, none]]).check() fails :bad_cell(1, 0)
  expect check_patterns([Pattern { name: "p", weights: [1.0, bad] }], 2) fails :bad_weight(0, 1)
}

test "a known pattern needs a weight for each column" {
  known = [Pattern { name: "p", weights: [0.0, 2.0] }]
  expect check_patterns(known, 2) succeeds
  expect check_patterns(known, each(1, 3)) fails :pattern_size(0)
}

test "a bad pattern is named, when it isn't the first" {
  good = Pattern { name: "good", weights: [1.0, 1.0] }
  expect check_patterns([good, Pattern { name: "p", weights: [1.0] }], 2) fails :pattern_size(1)
  expect check_patterns([good, Pattern { name: "p", weights: [-1.0, 1.0] }], 2) fails :bad_weight(
    1,
    0,
  )
}

expect "{Problem.bad_cell(3, 1)}" == "row 3, column 1 is negative, infinite or NaN"
expect "{Problem.bad_weight(3, 1)}" == "known pattern 3, column 1 is negative, infinite or NaN"
expect "{Problem.row_size(3)}" == "row 3 doesn't have one cell for each column"
expect "{Problem.pattern_size(3)}" == "known pattern 3 doesn't have one weight for each column"
expect "{Problem.nothing_measured}" == "the table has no measured cell"
expect "{Problem.no_part_count}".contains("min_new_parts and max_new_parts")
expect "{Problem.barely_measured(3)}" == "too little of known pattern 3 lies in measured columns"
expect "{Problem.too_large}" == "a number in the answer would be too large for a float"

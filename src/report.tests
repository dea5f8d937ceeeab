import ./input { Row }
import ./least_squares { Weight }
import ./matrix { Matrix }

const columns: List<Text> = ["a", "b", "c"]

// Each argument has a list for each part.
fn fit_of(amounts: [List<Weight>], patterns: [List<Weight>], unit: F64 = 10.0) -> Fit {
  Fit {
    amounts: Matrix.filled_by(2, amounts.size, (row, part) => amounts[part][row]),
    patterns: Matrix.filled_by(3, patterns.size, (column, part) => patterns[part][column]),
    unit,
    cost: 0.0,
    next_ridge: 0.0,
  }
}

test "parts come largest first, and each recipe follows their order" {
  fit = fit_of([[1.0, 0.0], [0.75, 2.0]], [[1.0, 0.0, 0.0], [1.0, 0.0, 3.0]])
  found = entries(fit, columns, [Pattern { name: "lamp", weights: [5.0, 0.0, 0.0] }], 5)
  expect found.map(each => each.part) == [
    Part {
      known_name: none,
      pattern: [0.25, 0.0, 0.75],
      size: 110.0,
      leading_columns: [
        Leader { column: 2, label: "c", share: 0.75 },
        Leader { column: 0, label: "a", share: 0.25 },
      ],
    },
    Part {
      known_name: "lamp",
      pattern: [5.0, 0.0, 0.0],
      size: 10.0,
      leading_columns: [Leader { column: 0, label: "a", share: 1.0 }],
    },
  ]

  table = Table { columns, rows: [Row { label: "x", cells: [] }, Row { label: "y", cells: [] }] }
  expect recipes(table, found) == [
    Recipe { label: "x", amounts: [30.0, 2.0], shares: [0.75, 0.25] },
    Recipe { label: "y", amounts: [80.0, 0.0], shares: [1.0, 0.0] },
  ]
}

test "parts of equal size come as the known ones were given, and then the new ones" {
  amounts: List<List<Weight>> = [[1.0, 0.0], [0.0, 1.0], [0.5, 0.5], [2.0, 0.0]]
  fit = fit_of(amounts, List.filled(4, [1.0, 0.0, 0.0]))
  known = ["z", "a"].map(name => Pattern { name, weights: [1.0, 0.0, 0.0] })
  found = entries(fit, columns, known, 5)
  expect found.map(each => each.part.known_name else "new") == ["new", "z", "a", "new"]
  expect found.map(each => each.amounts[0]) == [20.0, 10.0, 0.0, 5.0]
}

test "leading columns stop at the count, and ties keep the table's order" {
  expect leaders_of([1.0, 2.0, 1.0], columns, 2).map(leader => leader.label) == ["b", "a"]
  expect leaders_of([1.0, 2.0, 1.0], columns, 0).is_empty()
}

test "a part that's unused has no size, amounts or leading columns" {
  found = entries(fit_of([[1.0, 1.0]], [[0.0, 0.0, 0.0]]), columns, [], 5)[0]
  expect found.part
    == Part { known_name: none, pattern: [0.0, 0.0, 0.0], size: 0.0, leading_columns: [] }
  expect found.amounts == [0.0, 0.0]
}

test "a size or an amount that overflows is refused" {
  expect entries(fit_of([[1.0, 1.0]], [[1.0, 0.0, 0.0]], 1e308), columns, [], 5) fails :too_large
  faint = [Pattern { name: "faint", weights: [1e-308, 0.0, 0.0] }]
  expect entries(fit_of([[1.0, 1.0]], [[1.0, 0.0, 0.0]]), columns, faint, 5) fails :too_large
}

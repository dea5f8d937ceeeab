// Finding new parts, in ordinary tables and in ones that are nearly empty.
import nonneg { Options, Pattern, Row, Table, find_parts }
import random
import ../src/samples { Planted }
import ./helpers { distance, factored, labeled, rebuilt }

test "the planted parts are found, and the recipes rebuild even the missing cells" {
  var rng = random.new(each(0..3))
  planted = Planted.new(24, 18, 3, edit rng)
  var cells = planted.cells(0.0, 0.0, edit rng)
  for row in 3..24 { cells[row][3 + rng.below(15)] = none }

  factors = factored(cells, options: Options { max_new_parts: 4 })
  expect factors.parts.size == 3 and factors.is_settled
  expect factors.trials.map(trial => trial.part_count) == [1, 2, 3, 4]
  expect factors.trials[2].error == 0.0
  for pattern in planted.patterns {
    expect factors.parts.any(part => distance(part.pattern, pattern) < 1e-5)
  }

  for row in 0..24 {
    for column in 0..18 {
      expect (rebuilt(factors, row, column) - planted.value(row, column)).abs() < 1e-5
    }
  }
}

test "labels and names needn't be unique" {
  table = Table {
    columns: ["same", "same"],
    rows: [Row { label: "same", cells: [1.0, 2.0] }, Row { label: "same", cells: [3.0, 5.0] }],
  }

  known = [
    Pattern { name: "same", weights: [1.0, 0.0] },
    Pattern { name: "same", weights: [0.0, 1.0] },
  ]
  var rng = random.new(1)
  factors = find_parts(table, known, edit rng, Options { max_new_parts: 0 })
  expect factors.parts.map(part => part.pattern) == [[0.0, 1.0], [1.0, 0.0]]
  expect factors.recipes.map(recipe => recipe.amounts.map(amount => amount.round_to(6)))
    == [[2.0, 1.0], [5.0, 3.0]]
}

test "a table of zeros ties everywhere, and gets the fewest parts" {
  factors = factored(List.filled(3, List.filled(3, some(0.0))))
  expect factors.trials.map(trial => trial.error) == [0.0, 0.0, 0.0]
  expect factors.parts.map(part => part.size) == [0.0]
}

test "a single cell is its own part" {
  factors = factored([[7.0]])
  expect factors.parts.size == 1 and (rebuilt(factors, 0, 0) - 7.0).abs() < 1e-6
}

test "a blank row and a blank column get zeros, and change nothing else" {
  var rng = random.new(5)
  cells = Planted.new(10, 8, 2, edit rng).cells(0.1, 0.05, edit rng)
  var padded = cells.map(row => row + [none])
  padded.push(List.filled(9, none))

  two = Options { min_new_parts: 2, max_new_parts: 2 }
  (plain, blank) = (factored(cells, options: two), factored(padded, options: two))
  expect blank.recipes[10].amounts == [0.0, 0.0] and blank.parts.all(part => part.pattern[8] == 0.0)
  for row in 0..10 {
    for column in 0..8 {
      expect (rebuilt(blank, row, column) - rebuilt(plain, row, column)).abs() < 1e-9
    }
  }
}

test "rows that share no measured column can still be one part" {
  factors = factored([
    [1.0, 2.0, 3.0, none, none, none],
    [2.0, 4.0, 6.0, none, none, none],
    [3.0, 6.0, 9.0, none, none, none],
    [none, none, none, 4.0, 2.0, 2.0],
    [none, none, none, 6.0, 3.0, 3.0],
    [none, none, none, 8.0, 4.0, 4.0],
  ])

  expect factors.parts.size == 1
  expect (rebuilt(factors, 0, 0) - 1.0).abs() < 1e-5 and (rebuilt(factors, 3, 3) - 4.0).abs() < 1e-5
}

test "the same random numbers give the same answer" {
  var rng = random.new(6)
  cells = Planted.new(8, 6, 2, edit rng).cells(0.1, 0.05, edit rng)
  expect factored(cells) == factored(cells)
}

test "other random numbers give other trials" {
  var rng = random.new(6)
  table = labeled(Planted.new(8, 6, 2, edit rng).cells(0.1, 0.05, edit rng))
  options = Options { max_new_parts: 1 }
  first = find_parts(table, [], edit rng, options)
  expect find_parts(table, [], edit rng, options).trials != first.trials
}

import random
import ./samples { is_within }
import ./uncertainty { Uncertainties }

fn cells_of_one(height: Size, width: Size) -> Cells {
  List.filled(height, List.filled(width, some(1.0)))
}

test "a precision is one over the uncertainty's square, on any scale" {
  scale = each(1.0, 1e-200, 1e200)
  cells: Cells = [[10.0 * scale, none, 20.0 * scale]]
  own = Precisions.new(
    cells,
    3,
    Noise { uncertainties: [[scale, F64.nan(), 3.0 * scale]] },
    20.0 * scale,
  ).own[0]
  expect is_within(own[0], 4.0, 1e-12) and own[1] == 0.0 and is_within(own[2], 4.0 / 9.0, 1e-12)
}

test "if rows and columns have their own units, even a missing cell has its usual precision" {
  var rng = random.new(each(0..10))
  (rows, columns) = ([1.0, 1e3, 0.01, 7.0, 40.0], [1e4, 1.0, 0.02, 300.0, 5.0])
  given = rows.map(row => columns.map(column => row * column))
  var cells: Cells = given.map(line => line.map(uncertainty => some(10.0 * uncertainty)))
  cells[1 + rng.below(4)][rng.below(5)] = none

  precisions = Precisions.new(cells, 5, Noise { uncertainties: given }, 1e8)
  for row in 0..5 {
    for column in 0..5 {
      wanted = precisions.own[0][0] * (given[0][0] / given[row][column]).powi(2)
      expect is_within(precisions.usual.at(row, column), wanted, 1e-12)
      expect precisions.transposed().usual.at(column, row) == precisions.usual.at(row, column)
    }
  }
}

test "very uncertain cells are vague, even if they're most of a row or a column" {
  huge = each(1e6, F64.max_value())
  given: Uncertainties = [
    [0.1, 0.1, 0.1, 0.1],
    [0.1, huge, 0.1, 0.1],
    [0.1, huge, huge, huge],
    [0.1, huge, 0.1, 0.1],
  ]

  precisions = Precisions.new(cells_of_one(4, 4), 4, Noise { uncertainties: given }, 1.0)
  for row, line in given {
    for column, uncertainty in line {
      expect is_within(precisions.usual.at(row, column), 1.0, 1e-12)
      expect precisions.is_vague(row, column) == (uncertainty == huge)
    }
  }
}

test "one very precise cell doesn't make the others vague" {
  precisions =
    Precisions.new(cells_of_one(2, 2), 2, Noise { uncertainties: [[1e-9, 0.1], [0.1, 0.1]] }, 1.0)
  expect not precisions.is_vague(each(0, 1), each(0, 1))
}

test "a cell is clearly measured from four and a half times its uncertainty, and is then not vague" {
  (value, is_clear) = each((200.0, false), (449.0, false), (450.0, true), (1000.0, true))
  cells: Cells = [[value, 0.0, 0.0], [0.0, 0.0, 0.0], [0.0, 0.0, 0.0]]
  given: Uncertainties = [[100.0, 1.0, 1.0], [1.0, 1.0, 1.0], [1.0, 1.0, 1.0]]
  precisions = Precisions.new(cells, 3, Noise { uncertainties: given }, value)
  expect precisions.is_clear[0][0] == is_clear and precisions.is_vague(0, 0) != is_clear
  expect is_within(precisions.for_ridge.at(0, 0), precisions.own[0][0], 1e-12) == is_clear
}

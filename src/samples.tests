// Tables and comparisons that the tests of several modules share.
import math
import random
import ./cells { Cells }
import ./input { Row, Table }
import ./matrix { Matrix }

// The tolerance is a share of the number that's wanted.
pub fn is_within(found: F64, wanted: F64, tolerance: F64) -> Bool {
  (found - wanted).abs() <= tolerance * wanted.abs()
}

// Each number is within the tolerance of the one at its place, and none only matches none.
pub fn are_within(found: [F64?], wanted: [F64?], tolerance: F64) -> Bool {
  if found.size != wanted.size { return false }
  matches = List.filled_by(found.size, at => {
    number = wanted[at] else return found[at] is none
    found[at] is some(each) and is_within(each, number, tolerance)
  })

  not matches.has(false)
}

pub fn ones(height: Size, width: Size) -> Matrix { Matrix.filled_by(height, width, (_, _) => 1.0) }

pub fn two_columns(rows: Cells) -> Table {
  Table { columns: ["a", "b"], rows: rows.map(cells => Row { label: "row", cells }) }
}

// A table whose parts are known beforehand.
pub data Planted { patterns: List<List<F64>>, amounts: List<List<F64>> }

// Each part has a row and a column to itself, so that there's only one way to factor the table.
pub fn Planted.new(height: Size, width: Size, count: Size, edit rng: random.Rng) -> Planted {
  amounts = List.filled_by(height, row => {
    List.filled_by(count, part => if row < count { F64(Int(row == part)) } else { rng.float() })
  })

  patterns = List.filled_by(count, part => {
    List.filled_by(width, column => {
      if column < count { F64(Int(column == part)) } else { rng.float().powi(2) }
    })
  })

  Planted { patterns, amounts }
}

pub fn Planted.value(self, row: Size, column: Size) -> F64 {
  math.dot(@amounts[row], @patterns.map(pattern => pattern[column]))
}

// `missing` is the chance that a cell is left out, and `noise` the standard deviation of the rest.
pub fn Planted.cells(self, missing: F64, noise: F64, edit rng: random.Rng) -> Cells {
  List.filled_by(@amounts.size, row => {
    List.filled_by(@patterns[0].size, column => {
      value = max(@value(row, column) + noise * rng.normal(), 0.0)
      if rng.chance(missing) { none } else { some(value) }
    })
  })
}

// The uncertainties that a caller may give, and the reasons that they can be refused.
import ./cells { Cells }
import ./column_means { Share }
import ./input { Table }

// Each cell's standard deviation, by row and column, in the cell's own units.
pub type Uncertainties = List<List<F64>>

// How far from zero a residual can be before its cell is an outlier.
pub type Limit = F64 where it > 0.0

// What a fit is told about the cells' noise.
pub data Noise { uncertainties: Uncertainties, outlier_limit: Limit? = none }

// Puts 1 in place of each missing cell's uncertainty, so that what was given there can't matter.
pub fn without_missing(given: Uncertainties, cells: Cells) -> Uncertainties {
  claim result.size == cells.size
  claim every row, line in result {
    line.size == cells[row].size and every column, each in line {
      identical(each, if cells[row][column] is none { 1.0 } else { given[row][column] })
    }
  }

  List.filled_by(cells.size, row => {
    List.filled_by(cells[row].size, column => {
      if cells[row][column] is none { 1.0 } else { given[row][column] }
    })
  })
}

// Where the uncertainties come from. A share is kept as it is, and not as the whole table's
// uncertainties, since those would carry the hidden cells into a trial fit.
pub type Source = given(Uncertainties) | share(Share)

// The uncertainties of these cells, as they were given or worked out from the share. No missing
// cell has any part in them.
pub fn Source.uncertainties_for(self, cells: Cells, width: Size) -> Uncertainties {
  match self {
    :given(all) => without_missing(all, cells)
    :share(share) => {
      // Hiding cells can raise a mean until its share overflows, and a trial can't refuse.
      columns = column_means.uncertainties(cells, width, share)
        .map(column => column.map(each => min(each, F64.max_value())))
      of_columns(columns, cells)
    }
  }
}

// Gives each measured cell its column's uncertainty, and each missing one 1.
pub fn of_columns(columns: [F64?], cells: Cells) -> Uncertainties {
  claim result.size == cells.size
  claim every row, line in result {
    line.size == cells[row].size and every column, each in line {
      identical(some(each), if cells[row][column] is none { some(1.0) } else { columns[column] })
    }
  }

  cells.map(row => List.filled_by(row.size, column => {
    if row[column] is none { return 1.0 }
    columns[column] else panic("a measured column has an uncertainty")
  }))
}

// These aren't cases of `Problem`, so that a program which matches all of those still builds.
pub type UncertaintyProblem = uncertainty_shape | bad_uncertainty(Int, Int)

UncertaintyProblem is Shown {
  fn text(self) -> Text {
    match self {
      :uncertainty_shape => "there isn't one uncertainty for each cell"
      :bad_uncertainty(row, column) => {
        "the uncertainty of row {row}, column {column} is zero, negative, infinite or NaN"
      }
    }
  }
}

pub spec fn has_shape_of(table: Table, given: Uncertainties) -> Bool {
  given.size == table.rows.size and every line in given { line.size == table.columns.size }
}

spec fn is_bad(table: Table, given: Uncertainties, row: Int, column: Int) -> Bool {
  0 <= row < min(table.rows.size, given.size)
    and 0 <= column < min(table.rows[row].cells.size, given[row].size)
    and table.rows[row].cells[column] is not none
    and not (0.0 < given[row][column] < F64.infinity())
}

spec fn has_no_bad_row(table: Table, given: Uncertainties, count: Int) -> Bool {
  every row in 0..count {
    every column in 0..table.columns.size { not is_bad(table, given, row, column) }
  }
}

pub spec fn are_valid(table: Table, given: Uncertainties) -> Bool {
  has_shape_of(table, given) and has_no_bad_row(table, given, given.size)
}

// The shape is wrong, or else the problem names the first bad uncertainty, row by row.
pub spec fn UncertaintyProblem.is_true_of(self, table: Table, given: Uncertainties) -> Bool {
  match self {
    :uncertainty_shape => not has_shape_of(table, given)
    :bad_uncertainty(row, column) => {
      has_shape_of(table, given)
        and is_bad(table, given, row, column)
        and has_no_bad_row(table, given, row)
        and every earlier in 0..column { not is_bad(table, given, row, earlier) }
    }
  }
}

pub fn check(table: Table, given: Uncertainties) fails UncertaintyProblem {
  proved require every row in table.rows { row.cells.size == table.columns.size }

  claim succeeds == are_valid(table, given)
  claim if fails problem { problem.is_true_of(table, given) }

  if given.size != table.rows.size or given.any(line => line.size != table.columns.size) {
    fail :uncertainty_shape
  }

  for row, line in given {
    for column, uncertainty in line {
      if table.rows[row].cells[column] is none { continue }
      if not (uncertainty > 0.0 and uncertainty.is_finite()) { fail :bad_uncertainty(row, column) }
    }
  }
}

// Finds the uncertainty that's usual for each row and each column. Only measured cells go into it.
//
// Each column may be in a unit of its own. So two columns' values or uncertainties are never
// compared until each is weighed, except to keep within what floats can do.
import ./cells { Cells }
import ./uncertainty { Uncertainties }

// A cell is fitted as if its uncertainty were within this factor of the table's usual one, so that
// no product of precisions overflows or vanishes.
const widest_ratio = 1e40

// A cell is pinned if its uncertainty is this many times less than its value, and than what's usual
// in its row or its column.
const pinned = 1e6

// An uncertainty that's over this many times another is of a different order. It's a little over
// ten, so that rounding doesn't decide for 1 and 10.
pub const much_worse = 10.001

// A cell is clearly measured if it's at least this many times its uncertainty. It isn't a whole
// number, so that rounding doesn't decide for a count of 25, or for an uncertainty of a fifth.
const clear_ratio = 4.5

// A cell is sure to hold at least its value less this many times its uncertainty.
const sure_margin = 3.0

pub data Reading { value: F64, uncertainty: F64 }

fn Reading.is_clear(self) -> Bool { @value / @uncertainty >= clear_ratio }

fn Reading.over(self, factor: F64) -> Reading {
  Reading { value: @value / factor, uncertainty: @uncertainty / factor }
}

pub data Survey {
  // The whole table's usual uncertainty. Every other number here is divided by it.
  common: F64,
  // By row and column, as a fit takes them. A missing cell has none.
  readings: List<List<Reading?>>,
  // Which cells are clearly measured, by the uncertainties as they were given.
  is_clear: List<List<Bool>>,
  // A cell's usual uncertainty is its row's factor times its column's.
  by_row: List<F64>,
  by_column: List<F64>,
}

pub fn Survey.new(cells: Cells, width: Size, uncertainties: Uncertainties) -> Survey {
  given = List.filled_by(cells.size, row => List.filled_by(width, column => {
    cells[row][column].map(value => Reading { value, uncertainty: uncertainties[row][column] })
  }))

  common = usual_uncertainty(given.flat_map(line => line.filter_map(reading => reading)))
  var readings = given.map(line => line.map(cell => cell.map(reading => reading.beside(common))))
  soften(edit readings, width)

  (by_row, by_column) = polish(readings, width)
  is_clear = given.map(line => line.map(cell => cell is some(reading) and reading.is_clear()))
  Survey { common, readings, is_clear, by_row, by_column }
}

// The reading over the table's usual uncertainty, and kept within what floats can do.
fn Reading.beside(self, common: F64) -> Reading {
  Reading { value, uncertainty } = @over(common)
  Reading { value, uncertainty: uncertainty.clamp(1.0 / widest_ratio, widest_ratio) }
}

// Rounding would lose the rest of a line beside a cell that's pinned to its value. Such a cell is
// still fitted far more closely than they are.
fn soften(edit readings: List<List<Reading?>>, width: Size) {
  usual_of_columns =
    List.filled_by(width, at => usual_uncertainty(readings.filter_map(line => line[at])))

  for edit line in readings {
    usual_of_row = usual_uncertainty(line.filter_map(cell => cell))
    for column, edit cell in line {
      if edit cell is some(reading) {
        lowest = min(reading.value, max(usual_of_row, usual_of_columns[column])) / pinned
        reading.uncertainty = max(reading.uncertainty, lowest)
      }
    }
  }
}

// The factors of the rows and of the columns, by Tukey's median polish. The second pass undoes the
// bias that missing cells give the first.
fn polish(readings: [List<Reading?>], width: Size) -> (List<F64>, List<F64>) {
  var by_row = first_row_factors(readings)
  var by_column = column_factors(readings, width, by_row)
  for _ in 0..2 {
    by_row = readings.map(line => line_factor(line, by_column))
    by_column = column_factors(readings, width, by_row)
  }

  (by_row, by_column)
}

// A row's median would depend on the columns' units, and a column's on the rows'. So each row is
// first compared, column by column, with a clearly measured cell of a row that has its factor. A
// row that can't be compared starts at 1.
fn first_row_factors(readings: [List<Reading?>]) -> List<F64> {
  clear = readings.map(line => line.map(cell => {
    if cell is some(reading) and reading.is_clear() { some(reading.uncertainty) } else { none }
  }))

  fullest = clear.max_by(line => line.count(cell => cell is not none)) else return []
  var by_row = List.filled(clear.size, 1.0), by_column = copy fullest

  // A row may only share columns with a later one.
  for _ in 0..2 {
    for row, line in readings {
      shared = List
        .filled_by(line.size, at => some((try line[at]).over(try by_column[at])))
        .filter_map(reading => reading)
      if shared.is_empty() { continue }
      by_row[row] = usual_uncertainty(shared)
      for at, edit factor in by_column {
        if factor is none {
          factor = clear[row][at].map(uncertainty => uncertainty / by_row[row])
        }
      }
    }
  }

  by_row
}

fn column_factors(readings: [List<Reading?>], width: Size, by_row: [F64]) -> List<F64> {
  List.filled_by(width, at => line_factor(readings.map(line => line[at]), by_row))
}

// A line's usual uncertainty, once each cell is divided by the factor of the line that crosses it.
fn line_factor(line: [Reading?], across: [F64]) -> F64 {
  var readings = List<Reading>()
  for at, cell in line {
    reading = cell else continue
    readings.push(reading.over(across[at]))
  }

  usual_uncertainty(readings)
}

// The median uncertainty, or 1 if there's none. It leaves out readings that say nothing, since they
// may be most of a line. Those are much worse than the best, and couldn't show even the largest
// value that's sure to be there.
fn usual_uncertainty(readings: [Reading]) -> F64 {
  best = readings.map(reading => reading.uncertainty).min() else return 1.0
  var worst = much_worse * best
  for reading in readings {
    worst = max(worst, reading.value - sure_margin * reading.uncertainty)
  }

  kept = readings.map(reading => reading.uncertainty).filter(each => each <= worst).sorted()
  kept[kept.size / 2]
}

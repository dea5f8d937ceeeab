// Puts a trial's misses and cells on one scale, where the largest cell is about 1. With
// uncertainties, each is divided by its own. Those ratios may not fit in a float, so their powers
// of two are worked out apart.
import ./cells { Cells, Unit, unit_of_cells }
import ./uncertainty { Uncertainties }

pub type Ruler {
  pub readonly unit: Unit,
  uncertainties: Uncertainties?,
  // The highest power of two in any cell over its uncertainty.
  exponent: Int,
}

pub fn Ruler.new(cells: Cells, take uncertainties: Uncertainties?) -> Ruler {
  unit = unit_of_cells(cells)
  exponent = if uncertainties is some(given) { highest_exponent(cells, unit, given) } else { 0 }
  Ruler { unit, uncertainties, exponent }
}

fn highest_exponent(cells: Cells, unit: Unit, given: Uncertainties) -> Int {
  var exponents = List<Int>()
  for row, line in cells {
    for column, cell in line {
      length = (cell else 0.0) / unit
      if length > 0.0 {
        exponents.push(length.frexp().1 - given[row][column].frexp().1)
      }
    }
  }

  exponents.max() else 0
}

// What a length counts for in a measured cell. It's already divided by `unit`.
pub fn Ruler.weigh(self, length: F64, row: Size, column: Size) -> F64 {
  given = @uncertainties else return length
  (digits, exponent) = given[row][column].frexp()
  (length / digits).ldexp(-exponent - @exponent)
}

// What a residual counts for. It's already divided by its uncertainty.
pub fn Ruler.weigh_residual(self, residual: F64) -> F64 {
  (digits, exponent) = @unit.frexp()
  (residual / digits).ldexp(-exponent - @exponent)
}

// What each measured cell's value counts for.
pub fn Ruler.signals(self, cells: Cells) -> Cells {
  List.filled_by(cells.size, row => List.filled_by(cells[row].size, column => {
    cells[row][column].map(value => @weigh(value / @unit, row, column))
  }))
}

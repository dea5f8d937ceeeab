// A table's bare numbers, and the unit that a fit divides them by.
import ./least_squares { Weight, positive_part }

// A table's rows, without their labels.
pub type Cells = List<List<F64?>>

// The number that a table or a pattern is divided by, so that no square overflows or vanishes.
pub type Unit = F64 where it > 0.0

// The largest of the numbers, or 1 if they're all zero.
pub fn unit_of(numbers: [F64]) -> Unit {
  if numbers.max() is some(largest) and largest > 0.0 { largest } else { 1.0 }
}

pub fn unit_of_cells(cells: Cells) -> Unit {
  unit_of(cells.filter_map(row => row.filter_map(cell => cell).max()))
}

pub fn in_own_unit(numbers: [F64]) -> List<Weight> {
  claim result.size == numbers.size
    and every at, number in numbers { result[at] == positive_part(number / unit_of(numbers)) }

  unit = unit_of(numbers)
  numbers.map(number => positive_part(number / unit))
}

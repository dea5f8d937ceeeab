// What a caller passes in, and the reasons that it can be refused.

// A row has a cell for each column. A cell is none if it's missing.
pub data Row { label: Text, cells: List<F64?> }

pub data Table { columns: List<Text>, rows: List<Row> }

// A pattern that's already known, with a weight for each column, on any scale.
pub data Pattern { name: Text, weights: List<F64> }

// Rows, columns and patterns are given by their positions, counting from 0.
pub type Problem =
  | nothing_measured
  | row_size(Int)
  | bad_cell(Int, Int)
  | pattern_size(Int)
  | bad_weight(Int, Int)
  | no_part_count
  | barely_measured(Int)
  | too_large

Problem is Shown {
  fn text(self) -> Text {
    match self {
      :nothing_measured => "the table has no measured cell"
      :no_part_count => "min_new_parts and max_new_parts allow no number of parts for this table"
      :too_large => "a number in the answer would be too large for a float"
      :row_size(row) => "row {row} doesn't have one cell for each column"
      :bad_cell(row, column) => "row {row}, column {column} is negative, infinite or NaN"
      :pattern_size(pattern) => "known pattern {pattern} doesn't have one weight for each column"
      :bad_weight(pattern, column) => {
        "known pattern {pattern}, column {column} is negative, infinite or NaN"
      }
      :barely_measured(pattern) => "too little of known pattern {pattern} lies in measured columns"
    }
  }
}

pub spec fn are_quantities(numbers: [F64]) -> Bool {
  every number in numbers { 0.0 <= number < F64.infinity() }
}

// A NaN is refused, and not read as a missing cell, since it's often the trace of an earlier bug.
fn is_quantity(number: F64) -> Bool { number >= 0.0 and number.is_finite() }

pub spec fn Table.is_valid(self) -> Bool {
  @rows.any(row => row.cells.any(cell => cell is not none)) and every row in @rows {
    row.cells.size == @columns.size and every cell in row.cells {
      if cell is some(value) { 0.0 <= value < F64.infinity() }
    }
  }
}

pub spec fn Pattern.is_valid(self, width: Int) -> Bool {
  @weights.size == width and are_quantities(@weights)
}

// The problem is one that this input really has, at the position that it names.
pub spec fn Problem.is_in_table(self, table: Table) -> Bool {
  match self {
    :nothing_measured => table.rows.all(row => row.cells.all(cell => cell is none))
    :row_size(at) => table.rows.get(at) is some(row) and row.cells.size != table.columns.size
    :bad_cell(at, column) => {
      table.rows.get(at) is some(row)
        and 0 <= column < row.cells.size
        and row.cells[column] is some(value)
        and not (0.0 <= value < F64.infinity())
    }
    else => false
  }
}

pub spec fn Problem.is_in_patterns(self, known: [Pattern], width: Int) -> Bool {
  match self {
    :pattern_size(at) => known.get(at) is some(pattern) and pattern.weights.size != width
    :bad_weight(at, column) => {
      known.get(at) is some(pattern)
        and pattern.weights.get(column) is some(weight)
        and not (0.0 <= weight < F64.infinity())
    }
    else => false
  }
}

pub fn Table.check(self) fails Problem {
  claim succeeds == @is_valid()
  claim if fails problem { problem.is_in_table(self) }

  for at, row in @rows {
    if row.cells.size != @columns.size { fail :row_size(at) }
    if row.cells.find_where(cell => cell is some(value) and not is_quantity(value))
        is some(column) {
      fail :bad_cell(at, column)
    }
  }

  if @rows.all(row => row.cells.all(cell => cell is none)) { fail :nothing_measured }
}

pub fn check_patterns(known: [Pattern], width: Size) fails Problem {
  claim succeeds == every pattern in known { pattern.is_valid(width) }
  claim if fails problem { problem.is_in_patterns(known, width) }

  for at, pattern in known {
    if pattern.weights.size != width { fail :pattern_size(at) }
    if pattern.weights.find_where(weight => not is_quantity(weight)) is some(column) {
      fail :bad_weight(at, column)
    }
  }
}

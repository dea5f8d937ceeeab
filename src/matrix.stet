// A rectangle of numbers that can't be negative, which is what each factor is.
import ./least_squares { Weight }

pub type Matrix { pub readonly height: Size, pub readonly width: Size, cells: List<Weight> }
  where cells.size == height * width

pub fn Matrix.filled_by(height: Size, width: Size, cell: fn(Size, Size) -> Weight) -> Matrix {
  claim result.height == height and result.width == width
  claim every row in 0..height {
    every column in 0..width { result.row(row)[column] == cell(row, column) }
  }

  var cells = List<Weight>()
  cells.reserve(height * width)
  for row in 0..height {
    invariant cells.size == row * width
    invariant every done in 0..row {
      every column in 0..width { cells[done * width + column] == cell(done, column) }
    }

    spec earlier = cells
    for column in 0..width {
      invariant cells.size == earlier.size + column and earlier.is_prefix_of(cells)
      invariant every done in 0..column { cells[earlier.size + done] == cell(row, done) }

      cells.push(cell(row, column))
    }
  }

  Matrix { height, width, cells }
}

pub fn Matrix.row(self, row: Size) -> edit [Weight] { @cells.chunk(row, @width) }

pub fn Matrix.transposed(self) -> Matrix {
  Matrix.filled_by(@width, @height, (row, column) => @row(column)[row])
}

pub fn Matrix.squared_length(self, column: Size) -> F64 {
  var total = 0.0
  for row in 0..@height { total += @row(row)[column] * @row(row)[column] }
  total
}

pub fn Matrix.column(self, column: Size) -> List<Weight> {
  List.filled_by(@height, row => @row(row)[column])
}

pub fn Matrix.with_column(self, at: Size, weights: [Weight]) -> Matrix {
  claim result.starts_like(self, at)

  Matrix.filled_by(@height, @width, (row, column) => {
    if column == at { weights[row] } else { @row(row)[column] }
  })
}

// The two have the same shape, and the same first `fixed` columns.
pub spec fn Matrix.starts_like(self, other: Matrix, fixed: Int) -> Bool {
  @has_shape_of(other) and every row in 0..@height {
    every column in 0..min(fixed, @width) { @row(row)[column] == other.row(row)[column] }
  }
}

pub spec fn Matrix.has_shape_of(self, other: Matrix) -> Bool {
  @height == other.height and @width == other.width
}

// Turns uncertainties into what each cell's squared miss counts for in a fit, which is called its
// precision.
//
// The safeguards against wild amounts also have to weigh what a fit puts in missing cells, and in
// cells that are too uncertain to hold it down. So every cell has a usual precision too, which is a
// factor for its row times one for its column. Only measured cells go into those.
//
// A large cell is often far more uncertain than usual, as a count is. If it's clearly measured, no
// safeguard may hold that against it.
import math
import ./cells { Cells, Unit }
import ./lines { Line }
import ./survey { Survey, much_worse }
import ./uncertainty { Noise }

// The outlier limit is at least this, beside the largest cell, so that its square doesn't vanish.
const least_limit = 1e-100

// In the least ridge, no line's squares count for more than this many times another's.
const widest_least_ratio = 1e8

// A precision for every cell, which is its line's factor times that of its position in the line.
pub data Crossed { by_line: List<F64>, by_position: List<F64> }

pub fn Crossed.at(self, line: Size, at: Size) -> F64 { @by_line[line] * @by_position[at] }

// The squared length of some values, one for each position, in a line whose factor is 1.
pub fn Crossed.squared_length(self, values: [F64]) -> F64 {
  math.sum_of_pairs(@by_position, values, (precision, value) => precision * value * value)
}

fn Crossed.transposed(self) -> Crossed { Crossed { by_line: @by_position, by_position: @by_line } }

// The precisions of all the rows, or of all the columns.
pub data Precisions {
  // For each line, its cells' precisions. A missing cell's is 0.
  own: List<List<F64>>,
  // For each line, which of its cells are clearly measured.
  is_clear: List<List<Bool>>,
  usual: Crossed,
  // What a ridge goes by. It's never above the precision of a cell that shows something.
  ridge: Crossed,
  // What the least ridge goes by. It's lower still in a very precise line.
  least: Crossed,
  // The outlier limit, for a miss times the root of its precision. It's infinite if it's off.
  limit: F64 = F64.infinity(),
}

// The precisions of the rows. They're scaled so that no cell's square counts for more than 1,
// unless it's more precise than usual.
pub fn Precisions.new(cells: Cells, width: Size, noise: Noise, unit: Unit) -> Precisions {
  Survey { common, readings, is_clear, by_row, by_column } =
    Survey.new(cells, width, noise.uncertainties)

  var largest = 0.0
  for row, line in readings {
    for column, cell in line {
      reading = cell else continue
      uncertainty = max(reading.uncertainty, by_row[row] * by_column[column])
      largest = max(largest, (cells[row][column] else 0.0) / unit / uncertainty)
    }
  }

  scale = if largest > 0.0 { largest } else { 1.0 }
  one_residual = common / unit / scale
  limit = noise.outlier_limit.map(each => max(one_residual * each, least_limit))
  usual = Crossed {
    by_line: by_row.map(factor => precision_of(factor * scale)),
    // Nothing says what a blank column's unit is, so it counts for nothing.
    by_position: List.filled_by(width, at => {
      if cells.all(row => row[at] is none) { 0.0 } else { precision_of(by_column[at]) }
    }),
  }

  var precisions = Precisions {
    own: readings.map(line => line.map(cell => {
      if cell is some(reading) { precision_of(reading.uncertainty * scale) } else { 0.0 }
    })),
    is_clear,
    usual,
    ridge: usual,
    least: usual,
    limit: limit else F64.infinity(),
  }

  precisions.ease_ridge(cells)
  precisions.ease_least_ridge(cells, unit, one_residual.powi(2))
  precisions
}

// At the usual precision, a ridge could outweigh a large count many times over, and erase it. A
// missing cell may be as large as any in its column, so the whole column is eased.
fn Precisions.ease_ridge(edit self, cells: Cells) {
  for row, line in cells {
    for column, cell in line {
      if not @shows(row, column, cell else 0.0) { continue }
      most = @own[row][column] / @ridge.by_line[row]
      @ridge.by_position[column] = min(@ridge.by_position[column], most)
    }
  }
}

// A very precise line could make even the least ridge outweigh the others. With units that may
// differ, a line is judged by the largest square of a cell that shows something. That's taken as no
// less than `noise`, which is the square of a residual of 1.
fn Precisions.ease_least_ridge(edit self, cells: Cells, unit: Unit, noise: F64) {
  var of_rows = List.filled(cells.size, 0.0), of_columns = @ridge.by_position.map(_ => 0.0)
  var by_row = copy @ridge.by_line
  for row, line in cells {
    for column, cell in line {
      value = cell else continue
      if not @shows(row, column, value) { continue }
      square = max(@ridge.at(row, column) * (value / unit).powi(2), noise)
      of_rows[row] = max(of_rows[row], square)
      of_columns[column] = max(of_columns[column], square)

      // A row with a towering peak may be missing its middle, where no other row eases the column.
      most = widest_least_ratio * @own[row][column] / @usual.by_position[column]
      by_row[row] = min(by_row[row], most)
    }
  }

  @least = Crossed {
    by_line: leveled(by_row, of_rows),
    by_position: leveled(@ridge.by_position, of_columns),
  }
}

fn leveled(factors: [F64], squares: [F64]) -> List<F64> {
  most = widest_least_ratio * (squares.filter(square => square > 0.0).min() else 0.0)
  List.filled_by(factors.size, at => {
    if squares[at] > most { factors[at] * (most / squares[at]) } else { factors[at] }
  })
}

fn precision_of(uncertainty: F64) -> F64 { 1.0 / (uncertainty * uncertainty) }

pub fn Precisions.transposed(self) -> Precisions {
  width = @usual.by_position.size
  Precisions {
    own: List.filled_by(width, at => @own.map(line => line[at])),
    is_clear: List.filled_by(width, at => @is_clear.map(line => line[at])),
    usual: @usual.transposed(),
    ridge: @ridge.transposed(),
    least: @least.transposed(),
    limit: @limit,
  }
}

// A measured cell's precision over its usual one.
pub fn Precisions.beside_usual(self, line: Size, at: Size) -> F64 {
  @own[line][at] / @usual.at(line, at)
}

// The cell is missing, or it's much more uncertain than is usual for its row and column, and isn't
// clearly measured.
pub fn Precisions.is_vague(self, line: Size, at: Size) -> Bool {
  not @is_clear[line][at] and @own[line][at] * much_worse * much_worse <= @usual.at(line, at)
}

// The cell, which holds this value, is neither zero nor vague.
fn Precisions.shows(self, line: Size, at: Size, value: F64) -> Bool {
  value > 0.0 and not @is_vague(line, at)
}

// What a residual of this size costs. Beyond the limit, that only grows in a straight line.
pub fn cost_of(size: F64, limit: F64) -> F64 {
  if size > limit { limit * (2.0 * size - limit) } else { size * size }
}

// What it would cost to estimate each cell as zero, if none were more precise than usual. With no
// limit, those are the squares.
pub fn Precisions.costs_of_zeros(self, lines: [Line], limit: F64) -> List<F64> {
  var costs = List<F64>()
  for line, each in lines {
    for at, value in each.values {
      costs.push(cost_of(min(@own[line][at], @usual.at(line, at)).sqrt() * value, limit))
    }
  }

  costs
}

// How many of the lines have a cell that shows something.
pub fn Precisions.count_with_length(self, lines: [Line]) -> Size {
  var count = 0
  for line, each in lines {
    for at, value in each.values {
      if @shows(line, at, value) {
        count += 1
        break
      }
    }
  }

  count
}

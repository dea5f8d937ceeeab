// Turns uncertainties into what each cell's squared miss counts for in a fit, which is called its
// precision.
//
// The safeguards against wild amounts also have to weigh what a fit puts in missing cells, and in
// cells that are too uncertain to hold it down. So they go by crossed precisions, which every cell
// has, measured or not. There are three, since each would do harm in the next one's job:
//
// - `usual` is what's usual for a cell's row and column. It tells which cells are vague, and how
//   much of a known pattern a row is guessing.
// - `for_ridge` is lower in a column with a large cell that's far more uncertain than usual, as a
//   count is. At the usual precision, the new parts' ridge would erase that cell.
// - `for_base_ridge` is lower again in a very precise line. The base ridge doesn't fade as a fit
//   gets closer, so there it could outweigh all of the other lines.
import math
import ./cells { Cells, Unit }
import ./lines { Line }
import ./survey { Survey, much_worse }
import ./uncertainty { Noise }

// The outlier limit is at least this, beside the largest cell, so that its square doesn't vanish.
const tightest_limit = 1e-100

// In the base ridge, no line's squares count for more than this many times another's.
const widest_spread = 1e8

// A precision for every cell, which is its line's factor times that of its position in the line.
pub data Crossed { by_line: List<F64>, by_position: List<F64> }

pub fn Crossed.at(self, line: Size, at: Size) -> F64 { @by_line[line] * @by_position[at] }

// The squared length of some values, one for each position, in a line whose factor is 1.
pub fn Crossed.squared_length(self, values: [F64]) -> F64 {
  math.sum_of_pairs(@by_position, values, (precision, value) => precision * value * value)
}

fn Crossed.transposed(self) -> Crossed { Crossed { by_line: @by_position, by_position: @by_line } }

// The precisions of all the rows, or of all the columns.
pub data Precisions {
  // For each line, its cells' precisions. A missing cell's is 0.
  own: List<List<F64>>,
  // For each line, which of its cells are clearly measured.
  is_clear: List<List<Bool>>,
  usual: Crossed,
  // This is never above the precision of a cell that shows something.
  for_ridge: Crossed,
  for_base_ridge: Crossed,
  // The outlier limit, for a miss times the root of its precision. It's infinite if it's off.
  limit: F64 = F64.infinity(),
}

// The precisions of the rows, for cells that are divided by `unit`.
pub fn Precisions.new(cells: Cells, width: Size, noise: Noise, unit: Unit) -> Precisions {
  survey = Survey.new(cells, width, noise.uncertainties)
  scale = scale_for(survey, cells, unit)
  own = own_precisions(survey, scale)
  usual = usual_precisions(survey, scale)

  // What a miss of one uncertainty comes to, times the root of its cell's precision.
  one_residual = survey.common / unit / scale
  limit = noise.outlier_limit.map(each => max(one_residual * each, tightest_limit))

  // The ridges give way to the cells that show something, which are neither zero nor vague.
  shown: Cells = List.filled_by(cells.size, row => List.filled_by(width, column => {
    value = try cells[row][column]
    vague = is_vague(survey.is_clear[row][column], own[row][column], usual.at(row, column))
    if value > 0.0 and not vague { some(value / unit) } else { none }
  }))

  for_ridge = ridge_precisions(usual, shown, own)
  for_base_ridge = base_ridge_precisions(usual, for_ridge, shown, own, one_residual.powi(2))
  Precisions {
    own,
    is_clear: survey.is_clear,
    usual,
    for_ridge,
    for_base_ridge,
    limit: limit else F64.infinity(),
  }
}

// What the survey's uncertainties are multiplied by, so that no cell's square counts for more than
// 1 unless it's more precise than usual.
fn scale_for(survey: Survey, cells: Cells, unit: Unit) -> F64 {
  var largest = 0.0
  for row, line in survey.readings {
    for column, cell in line {
      reading = cell else continue
      uncertainty = max(reading.uncertainty, survey.by_row[row] * survey.by_column[column])
      largest = max(largest, (cells[row][column] else 0.0) / unit / uncertainty)
    }
  }

  if largest > 0.0 { largest } else { 1.0 }
}

fn own_precisions(survey: Survey, scale: F64) -> List<List<F64>> {
  survey.readings.map(line => line.map(cell => {
    if cell is some(reading) { precision_of(reading.uncertainty * scale) } else { 0.0 }
  }))
}

// Nothing says what a blank column's unit is, so it counts for nothing.
fn usual_precisions(survey: Survey, scale: F64) -> Crossed {
  Crossed {
    by_line: survey.by_row.map(factor => precision_of(factor * scale)),
    by_position: List.filled_by(survey.by_column.size, at => {
      is_blank = survey.readings.all(line => line[at] is none)
      if is_blank { 0.0 } else { precision_of(survey.by_column[at]) }
    }),
  }
}

fn precision_of(uncertainty: F64) -> F64 { 1.0 / (uncertainty * uncertainty) }

// Lowers each column until none of its shown cells is above its own precision. A missing cell may
// be as large as any in its column, so the whole column is eased.
fn ridge_precisions(usual: Crossed, shown: Cells, own: [List<F64>]) -> Crossed {
  var by_column = copy usual.by_position
  for row, line in shown {
    for column, cell in line {
      if cell is none { continue }
      by_column[column] = min(by_column[column], own[row][column] / usual.by_line[row])
    }
  }

  Crossed { by_line: usual.by_line, by_position: by_column }
}

// Lowers the lines that would count for too much beside the others. With units that may differ, a
// line is judged by the largest square of its shown cells, taken as no less than `residual_square`.
fn base_ridge_precisions(
  usual: Crossed,
  for_ridge: Crossed,
  shown: Cells,
  own: [List<F64>],
  residual_square: F64,
) -> Crossed {
  var row_squares = shown.map(_ => 0.0), column_squares = for_ridge.by_position.map(_ => 0.0)
  var by_row = copy for_ridge.by_line
  for row, line in shown {
    for column, cell in line {
      value = cell else continue
      square = max(for_ridge.at(row, column) * value.powi(2), residual_square)
      row_squares[row] = max(row_squares[row], square)
      column_squares[column] = max(column_squares[column], square)

      // A row with a towering peak may be missing its middle, where no other row eases the column.
      by_row[row] = min(by_row[row], widest_spread * own[row][column] / usual.by_position[column])
    }
  }

  Crossed {
    by_line: leveled(by_row, row_squares),
    by_position: leveled(for_ridge.by_position, column_squares),
  }
}

fn leveled(factors: [F64], squares: [F64]) -> List<F64> {
  most = widest_spread * (squares.filter(square => square > 0.0).min() else 0.0)
  List.filled_by(factors.size, at => {
    if squares[at] > most { factors[at] * (most / squares[at]) } else { factors[at] }
  })
}

pub fn Precisions.transposed(self) -> Precisions {
  width = @usual.by_position.size
  Precisions {
    own: List.filled_by(width, at => @own.map(line => line[at])),
    is_clear: List.filled_by(width, at => @is_clear.map(line => line[at])),
    usual: @usual.transposed(),
    for_ridge: @for_ridge.transposed(),
    for_base_ridge: @for_base_ridge.transposed(),
    limit: @limit,
  }
}

// A measured cell's precision over its usual one.
pub fn Precisions.beside_usual(self, line: Size, at: Size) -> F64 {
  @own[line][at] / @usual.at(line, at)
}

pub fn Precisions.is_vague(self, line: Size, at: Size) -> Bool {
  is_vague(@is_clear[line][at], @own[line][at], @usual.at(line, at))
}

// A cell is vague if it's missing, or if it's much more uncertain than is usual for its row and
// column, and isn't clearly measured.
fn is_vague(is_clear: Bool, own: F64, usual: F64) -> Bool {
  not is_clear and own * much_worse * much_worse <= usual
}

// What a residual that's this far from zero costs. Beyond the limit, that only grows in a straight
// line.
pub fn cost_of(distance: F64, limit: F64) -> F64 {
  if distance > limit { limit * (2.0 * distance - limit) } else { distance * distance }
}

// What it would cost to estimate each cell as zero, if none were more precise than usual. With no
// limit, those are the squares.
pub fn Precisions.costs_of_zeros(self, lines: [Line], limit: F64) -> List<F64> {
  var costs = List<F64>()
  for line, each in lines {
    for at, value in each.values {
      costs.push(cost_of(min(@own[line][at], @usual.at(line, at)).sqrt() * value, limit))
    }
  }

  costs
}

// How many of the lines have a cell that's neither zero nor vague.
pub fn Precisions.count_with_length(self, lines: [Line]) -> Size {
  var count = 0
  for line, each in lines {
    for at, value in each.values {
      if value > 0.0 and not @is_vague(line, at) {
        count += 1
        break
      }
    }
  }

  count
}

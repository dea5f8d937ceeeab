// Fits a given number of parts to a table, by refining the amounts and the patterns in turn.
import math
import random
import ./input { Pattern }
import ./least_squares { Weight, positive_part }
import ./lines { Line, refit }
import ./matrix { Matrix }

// A fit has settled when a round lowers its squared error by less than this share.
const tolerance = 1e-5

// A change in the squared error is only rounding below this share of the table's sum of squares.
const rounding = 1e-15

// A table's rows, without their labels.
pub type Cells = List<List<F64?>>

pub type Positive = Int where it >= 1

// The number that a table or a pattern is divided by, so that no square overflows or vanishes.
pub type Unit = F64 where it > 0.0

// A table and the known patterns, ready to be fitted.
pub type Target { unit: Unit, rows: List<Line>, columns: List<Line>, known: List<List<Weight>> }

// `amounts` has a row for each of the table's rows, and `patterns` one for each of its columns.
// Both have a column for each part, and the known parts come first, each divided by its `unit_of`.
pub data Fit {
  amounts: Matrix,
  patterns: Matrix,
  // The product of the factors is the table divided by this.
  unit: Unit,
  squared_error: F64,
  is_settled: Bool = false,
}

// The largest of the numbers, or 1 if they're all zero.
pub fn unit_of(numbers: [F64]) -> Unit {
  if numbers.max() is some(largest) and largest > 0.0 { largest } else { 1.0 }
}

pub fn unit_of_cells(cells: Cells) -> Unit {
  unit_of(cells.filter_map(row => row.filter_map(cell => cell).max()))
}

pub fn Target.new(cells: Cells, width: Size, known: [Pattern]) -> Target {
  unit = unit_of_cells(cells)
  Target {
    unit,
    rows: cells.map(row => Line.new(row, unit)),
    columns: List.filled_by(width, column => Line.new(cells.map(row => row[column]), unit)),
    known: known.map(pattern => in_own_unit(pattern.weights)),
  }
}

fn in_own_unit(numbers: [F64]) -> List<Weight> {
  unit = unit_of(numbers)
  numbers.map(number => positive_part(number / unit))
}

// Refinement can end in a local minimum, so this keeps the best fit from several starts. `count`
// includes the known parts.
pub fn Target.best_fit(
  self,
  count: Size,
  seed: u64,
  starts: Positive,
  max_rounds: Positive,
) -> Fit {
  var best = @refined(@start(count, random.stream(seed, 0)), max_rounds)
  for index in 1..starts {
    fit = @refined(@start(count, random.stream(seed, index)), max_rounds)
    if fit.squared_error < best.squared_error { best = fit }
  }

  best
}

// Each new pattern starts as one of the table's rows. The worse the earlier patterns fit a row, the
// likelier it is to be picked, as in k-means++. If they fit every row, the pattern stays all zeros.
fn Target.start(self, count: Size, take rng: random.Rng) -> Fit {
  var patterns = Matrix.filled_by(@columns.size, count, (column, part) => {
    if part < @known.size { @known[part][column] } else { 0.0 }
  })

  var amounts = Matrix.filled_by(@rows.size, count, (_, _) => 0.0)
  for part in @known.size..count {
    errors = refit(@rows, patterns, 0, edit amounts)
    row = rng.weighted(errors.map(positive_part)) else break
    for column, weight in in_own_unit(@rows[row].values) { patterns.row(column)[part] = weight }
  }

  @round(amounts, patterns)
}

// Finds the best amounts for these patterns, and then the best patterns for those amounts.
fn Target.round(self, take amounts: Matrix, take patterns: Matrix) -> Fit {
  _ = refit(@rows, patterns, 0, edit amounts)
  squared_error = math.sum(refit(@columns, amounts, @known.size, edit patterns))
  Fit { amounts, patterns, unit: @unit, squared_error }
}

// Plain rounds creep along narrow valleys, so each one starts a little past where the last ended,
// in the direction that it moved (Ang and Gillis, 2019). One that overshoots is thrown away.
fn Target.refined(self, take fit: Fit, max_rounds: Positive) -> Fit {
  noise = rounding * math.sum_of(@rows, row => row.squared_length)
  var earlier: Matrix? = none, momentum = 0.5
  for _ in 1..max_rounds {
    patterns = if earlier is some(from) {
      ahead(from, fit.patterns, momentum)
    } else {
      fit.patterns
    }

    next = @round(fit.amounts, patterns)
    gain = fit.squared_error - next.squared_error
    if gain > tolerance * fit.squared_error + noise {
      earlier = replace(edit fit, next).patterns
      momentum = min(momentum * 1.1, 1.0)
    } else if earlier is none {
      // Only a plain round can show that there's nothing left to gain.
      return Fit { ..if gain > 0.0 { next } else { fit }, is_settled: true }
    } else {
      if gain > 0.0 { fit = next }
      earlier = none
      momentum /= 1.5
    }
  }

  fit
}

// A known pattern is the same in both, so it stays as it is.
fn ahead(from: Matrix, to: Matrix, momentum: F64) -> Matrix {
  Matrix.filled_by(to.height, to.width, (column, part) => {
    weight = to.row(column)[part]
    positive_part(weight + momentum * (weight - from.row(column)[part]))
  })
}

// What the fit says that a cell holds, in the fit's unit.
pub fn Fit.estimate(self, row: Size, column: Size) -> F64 {
  math.dot(@amounts.row(row), @patterns.row(column))
}

// The two factors that a fit has found, and where its refinement stands.
import math
import ./cells { Unit }
import ./least_squares { Weight, positive_part }
import ./matrix { Matrix }

// This can't be NaN, since no other start could then be found to cost less.
pub type Cost = F64 where not it.is_nan()

// `amounts` has a row for each of the table's rows, and `patterns` one for each of its columns.
// Both have a column for each part, and the known parts come first, each divided by its `unit_of`.
pub data Fit {
  amounts: Matrix,
  patterns: Matrix,
  // The product of the factors is the table divided by this.
  unit: Unit,
  // What refinement lowers, as it stood at the end of the last round.
  cost: Cost,
  // The ridge with which another round would lower that cost.
  next_ridge: F64,
  // What the parts and the guesses add to the cost, before it's multiplied by `noise_share`.
  penalty: F64 = 0.0,
  // The share of the error that isn't put down to spikes.
  noise_share: F64 = 1.0,
  // What the outlier limit was multiplied by. It's 1 once the fit has settled.
  looseness: F64 = 1.0,
  is_settled: Bool = false,
}

// It has `count` parts, for a table of this height and width.
pub spec fn Fit.has_shape(self, height: Int, width: Int, count: Int) -> Bool {
  @amounts.height == height
    and @patterns.height == width
    and @amounts.width == count
    and @patterns.width == count
}

// What the fit says that a cell holds, in the fit's unit.
pub fn Fit.estimate(self, row: Size, column: Size) -> F64 {
  math.dot(@amounts.row(row), @patterns.row(column))
}

// How much a cell of this value holds beyond its estimate.
pub fn Fit.leftover(self, row: Size, column: Size, value: F64) -> Weight {
  positive_part(value - @estimate(row, column))
}

// How much lower the next fit's cost is, beside the noise. A round only lowers the cost at the
// share that it started with, so both are taken at this fit's.
pub fn Fit.gain(self, next: Fit) -> F64 {
  (@cost - next.cost + (next.noise_share - @noise_share) * next.penalty) / @noise_share
}

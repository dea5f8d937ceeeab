// Works out each column's uncertainty, as a share of the mean of its measured cells.
import math
import ./fitting { Cells }

pub type Share = F64 where 0.0 < it < F64.infinity()

// This is a type of its own, so that a program which matches all the other problems still builds.
pub type ShareProblem = bad_share

ShareProblem is Shown {
  fn text(self) -> Text { "the share is zero, negative, infinite or NaN" }
}

// A column with no measured cell has none, and one that overflows is infinite.
pub fn uncertainties(cells: Cells, width: Size, share: Share) -> List<F64?> {
  own = List.filled_by(width, column => share_of_mean(cells.map(row => row[column]), share))
  smallest = own.filter_map(each => each).filter(each => each > 0.0).min() else 1.0
  own.map(column => column.map(each => if each > 0.0 { each } else { smallest }))
}

fn share_of_mean(column: [F64?], share: Share) -> F64? {
  values = column.filter_map(cell => cell)
  largest = try values.max()

  // The powers of two are put back last, since the total could overflow, or the mean vanish, where
  // the result wouldn't.
  (_, exponent) = largest.frexp()
  (share_digits, share_exponent) = share.frexp()
  mean = math.exact_sum(values.map(value => value.ldexp(-exponent))) / F64(values.size)
  (share_digits * mean).ldexp(share_exponent + exponent)
}

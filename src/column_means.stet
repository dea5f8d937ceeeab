// Works out each column's uncertainty, as a share of the mean of its measured cells.
import math
import ./cells { Cells }

pub type Share = F64 where 0.0 < it < F64.infinity()

// This is a type of its own, so that a program which matches all the other problems still builds.
pub type ShareProblem = bad_share

ShareProblem is Shown {
  fn text(self) -> Text { "the share is zero, negative, infinite or NaN" }
}

// It's the smallest of the columns' own uncertainties that's above zero, or 1 if there's none.
spec fn is_fallback(found: F64, cells: Cells, width: Size, share: Share) -> Bool {
  if any column in 0..width {
    share_of_mean(cells, column, share) is some(own) and own > 0.0
  } {
    (any column in 0..width { identical(share_of_mean(cells, column, share), some(found)) })
      and every column in 0..width {
        if share_of_mean(cells, column, share) is some(own) and own > 0.0 { found <= own }
      }
  } else {
    found == 1.0
  }
}

// Just the measured columns have an uncertainty. It's above zero, and is the column's own unless
// that isn't.
pub spec fn are_uncertainties(found: [F64?], cells: Cells, width: Size, share: Share) -> Bool {
  found.size == width and every column, listed in found {
    (listed is none) == (every row in cells { row[column] is none })
      and if listed is some(each) {
        each > 0.0
          and share_of_mean(cells, column, share) is some(own)
          and if own > 0.0 { identical(each, own) } else { is_fallback(each, cells, width, share) }
      }
  }
}

// A column with no measured cell has none, and one that overflows is infinite.
pub fn uncertainties(cells: Cells, width: Size, share: Share) -> List<F64?> {
  claim are_uncertainties(result, cells, width, share)

  own = List.filled_by(width, column => share_of_mean(cells, column, share))
  smallest = own.filter_map(each => each).filter(each => each > 0.0).min() else 1.0
  own.map(column => column.map(each => if each > 0.0 { each } else { smallest }))
}

// A column's own uncertainty, which may be zero.
fn share_of_mean(cells: Cells, column: Size, share: Share) -> F64? {
  claim (result is none) == every row in cells { row[column] is none }

  values = cells.filter_map(row => row[column])
  largest = try values.max()

  // The powers of two are put back last, since the total could overflow, or the mean vanish, where
  // the result wouldn't.
  (_, exponent) = largest.frexp()
  (share_digits, share_exponent) = share.frexp()
  mean = math.exact_sum(values.map(value => value.ldexp(-exponent))) / F64(values.size)
  (share_digits * mean).ldexp(share_exponent + exponent)
}

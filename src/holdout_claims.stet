// What the claims compare the trials with, and the proofs that hidden cells have no influence. Only
// claims and tests call these functions, so that a slip in the code can't change them too.
part of holdout

// These three say plainly what a plan's fits and errors are.
pub fn Plan.fit(self, cells: Cells, count: Size) -> Fit {
  if @source is some(source) {
    noise = Noise {
      uncertainties: source.uncertainties_for(cells, @width),
      outlier_limit: @outlier_limit,
    }

    Target.new(WeightedGrid.new(cells, @width, noise), @known)
      .best_fit(count, @seed, @starts, @max_rounds)
  } else {
    Target.new(PlainGrid.new(cells, @width), @known).best_fit(count, @seed, @starts, @max_rounds)
  }
}

fn Plan.tally(self, cells: Cells, folds: Folds, fold: Size, rule: ErrorRule, count: Size) -> Tally {
  rule.tally(@fit(hide(cells, folds, fold), count), cells, folds, fold)
}

pub fn Plan.error(self, cells: Cells, folds: Folds, fold_count: Size, count: Size) -> F64 {
  rule = ErrorRule.new(cells, @noise(cells))
  rule.error(List.filled_by(fold_count, fold => @tally(cells, folds, fold, rule, count)))
}

// Two tables that differ only in one fold's cells get the same trial fits for that fold.
pub proof fn hidden_cells_have_no_influence(
  a: Cells,
  b: Cells,
  folds: Folds,
  fold: Size,
  plan: Plan,
  counts: [Size],
) {
  require a.size == folds.size, b.size == folds.size
  require every row, line in folds {
    a[row].size == line.size
      and b[row].size == line.size
      and every column, own in line { own == fold or identical(a[row][column], b[row][column]) }
  }

  claim if trial_fits(a, folds, fold, plan, counts) returns x
      and trial_fits(b, folds, fold, plan, counts) returns y {
    identical(x, y)
  }

  // So do the fits that `Plan.error` is worked out from.
  claim every count in counts {
    if plan.fit(hide(a, folds, fold), count) returns x
        and plan.fit(hide(b, folds, fold), count) returns y {
      identical(x, y)
    }
  }

  if hide(a, folds, fold) returns left and hide(b, folds, fold) returns right {
    prove every row in 0..folds.size { identical(left[row], right[row]) }
  }
}

// Nor do the uncertainties of one fold's cells, or of the missing ones, change its trial fits.
pub proof fn hidden_uncertainties_have_no_influence(
  cells: Cells,
  folds: Folds,
  fold: Size,
  plan: Plan,
  a: Uncertainties,
  b: Uncertainties,
  count: Size,
) {
  require cells.size == folds.size, a.size == folds.size, b.size == folds.size
  require every row, line in folds {
    (left, right) = (a[row], b[row])
    cells[row].size == line.size
      and left.size == line.size
      and right.size == line.size
      and every column, own in line {
        own == fold or cells[row][column] is none or identical(left[column], right[column])
      }
  }

  claim if Plan { ..plan, source: :given(a) }.fit(hide(cells, folds, fold), count) returns x
      and Plan { ..plan, source: :given(b) }.fit(hide(cells, folds, fold), count) returns y {
    identical(x, y)
  }

  if hide(cells, folds, fold) returns seen
      and uncertainty.without_missing(a, seen) returns left
      and uncertainty.without_missing(b, seen) returns right {
    prove every row in 0..folds.size { identical(left[row], right[row]) }
  }
}

// Judges each number of parts by cross-validation. The measured cells are dealt into folds, and
// each fold in turn is hidden, and then estimated by a trial fit to the rest.
part holdout_claims

import math
import parallel
import ./cells { Cells, unit_of_cells }
import ./fit { Fit }
import ./fitting { Positive, Target }
import ./folds { Folds, hide }
import ./grid { Grid }
import ./input { Pattern }
import ./plain_grid { PlainGrid }
import ./spikes
import ./uncertainty { Limit, Noise, Source, Uncertainties }
import ./weighted_grid { WeightedGrid }

// Refinement stops before it's exact, so the digits past these would break ties by accident.
const error_places = 5

// An estimate that's too low may count for this many times as much as one that's too high.
const low_ratio = 100.0

// `error` is the total by which the hidden cells were missed, as a share of their own total. So 0
// is perfect, and 1 is as bad as guessing 0 for every cell. With uncertainties, each miss and each
// cell is divided by its uncertainty first, and a miss that's far beyond the limit is capped.
pub data Trial { part_count: Size, error: F64 }

// All that a fit is given, apart from the cells and the number of parts.
pub data Plan {
  width: Size,
  known: List<Pattern>,
  seed: u64,
  starts: Positive,
  max_rounds: Positive,
  source: Source? = none,
  outlier_limit: Limit? = none,
}

// Fits each number of parts in `counts` to the cells outside one fold.
fn trial_fits(cells: Cells, folds: Folds, fold: Size, plan: Plan, counts: [Size]) -> List<Fit> {
  claim result.size == counts.size
  claim every at, fit in result {
    identical(fit, plan.fit(hide(cells, folds, fold), counts[at]))
  }

  plan.fits(hide(cells, folds, fold), counts)
}

// Fits each number of parts in `counts` to these cells. One that's missing here may be a hidden
// one, so the uncertainties are those of the rest.
pub fn Plan.fits(self, cells: Cells, counts: [Size]) -> List<Fit> {
  claim result.size == counts.size
  claim every at, fit in result { identical(fit, @fit(cells, counts[at])) }
  claim every at, fit in result { fit.has_shape(cells.size, @width, counts[at]) }

  if @noise(cells) is some(noise) {
    @fits_to(Target.new(WeightedGrid.new(cells, @width, noise), @known), counts)
  } else {
    @fits_to(Target.new(PlainGrid.new(cells, @width), @known), counts)
  }
}

fn Plan.noise(self, cells: Cells) -> Noise? {
  @uncertainties(cells).map(uncertainties => Noise { uncertainties, outlier_limit: @outlier_limit })
}

fn Plan.uncertainties(self, cells: Cells) -> Uncertainties? {
  @source.map(source => source.of_measured(cells, @width))
}

fn Plan.fits_to<G: Grid + Owned>(self, target: Target<G>, counts: [Size]) -> List<Fit> {
  parallel.map(counts, count => target.best_fit(count, @seed, @starts, @max_rounds))
}

// Puts the misses and the cells on one scale, where the largest cell is about 1.
type Ruler {
  unit: F64,
  // These are the whole table's, whatever a trial fit was given.
  uncertainties: Uncertainties?,
  // The highest power of two in any cell over its uncertainty. That ratio may not fit in a float.
  exponent: Int,
  // The most that an estimate counts for if it's too high. Otherwise a fit that gave a spike a part
  // would be judged by its wild estimates in that row and column, and by nothing else.
  cap: F64 = F64.infinity(),
}

fn Ruler.new(cells: Cells, plan: Plan) -> Ruler {
  unit = unit_of_cells(cells)
  given = plan.uncertainties(cells) else return Ruler { unit, uncertainties: none, exponent: 0 }
  var exponents = List<Int>()
  for row, line in cells {
    for column, cell in line {
      length = (cell else 0.0) / unit
      if length > 0.0 {
        exponents.push(length.frexp().1 - given[row][column].frexp().1)
      }
    }
  }

  var ruler = Ruler { unit, uncertainties: given, exponent: exponents.max() else 0 }
  limit = plan.outlier_limit else return ruler

  // On a precise table, nearly every miss may be beyond the limit, and they still have to differ.
  (digits, exponent) = unit.frexp()
  least = (limit / digits).ldexp(-exponent - ruler.exponent)
  sizes = ruler.sizes(cells).flat_map(row => row.filter_map(size => size))
  ruler.cap = max(least, spikes.trimmed_mean(sizes, least))
  ruler
}

// The most that an estimate counts for if it's too low. It's far more than `cap`, so that a tall
// part which few rows have is still worth finding.
fn Ruler.low_cap(self) -> F64 { low_ratio * @cap }

// What each measured cell counts for.
fn Ruler.sizes(self, cells: Cells) -> Cells {
  List.filled_by(cells.size, row => List.filled_by(cells[row].size, column => {
    cells[row][column].map(value => @weigh(value / @unit, row, column))
  }))
}

// What a length counts for in a measured cell. It's already divided by `unit`.
fn Ruler.weigh(self, length: F64, row: Size, column: Size) -> F64 {
  given = @uncertainties else return length
  (digits, exponent) = given[row][column].frexp()
  (length / digits).ldexp(-exponent - @exponent)
}

// How a fit does on one fold's cells, on the ruler's scale.
data Miss {
  total: F64,
  // How much of the cells that are over the low cap it estimates, up to their excess over that.
  reached: F64,
}

// The misses aren't squared, since a hidden peak can't be estimated by any number of parts, and a
// few of those would then decide the choice.
fn total_miss(fit: Fit, cells: Cells, folds: Folds, fold: Size, ruler: Ruler) -> Miss {
  var total = 0.0, reached = 0.0
  for row, line in cells {
    for column, cell in line {
      if folds[row][column] == fold and cell is some(value) {
        estimate = fit.estimate(row, column) * (fit.unit / ruler.unit)
        miss = estimate - value / ruler.unit
        size = ruler.weigh(miss.abs(), row, column)
        most = if miss > 0.0 { ruler.cap } else { ruler.low_cap() }
        total += if size > most { most } else { size }

        excess = ruler.weigh(value / ruler.unit, row, column) - ruler.low_cap()
        if excess > 0.0 { reached += min(ruler.weigh(estimate, row, column), excess) }
      }
    }
  }

  Miss { total, reached }
}

// The sum of the folds' misses, as a share of the table's total. A cell counts there for no more
// than its estimate plus the low cap, or a spike would round every error to zero.
fn error_of(misses: [Miss], cells: Cells, plan: Plan) -> F64 {
  claim result >= 0.0

  ruler = Ruler.new(cells, plan)
  totals =
    ruler.sizes(cells).map(row => math.sum(row.map(size => min(size else 0.0, ruler.low_cap()))))
  relative_error(
    math.sum(misses.map(miss => miss.total)),
    math.sum(totals) + math.sum(misses.map(miss => miss.reached)),
  )
}

// How far one fold is missed by each number of parts.
fn fold_misses(cells: Cells, folds: Folds, fold: Size, plan: Plan, counts: [Size]) -> List<Miss> {
  claim result.size == counts.size
  claim every at, count in counts {
    if plan.miss(cells, folds, fold, count) returns miss { identical(result[at], miss) }
  }

  fits = trial_fits(cells, folds, fold, plan, counts)
  ruler = Ruler.new(cells, plan)
  fits.map(fit => total_miss(fit, cells, folds, fold, ruler))
}

// Returns a trial for each number of parts in `counts`.
pub fn judge(
  cells: Cells,
  folds: Folds,
  fold_count: Positive,
  plan: Plan,
  counts: [Size],
) -> List<Trial> {
  claim result.size == counts.size
  claim every at, trial in result { trial.part_count == counts[at] and trial.error >= 0.0 }

  claim every trial in result {
    if plan.error(cells, folds, fold_count, trial.part_count) returns error {
      identical(trial.error, error)
    }
  }

  misses = parallel.filled_by(fold_count, fold => fold_misses(cells, folds, fold, plan, counts))
  List.filled_by(counts.size, at => {
    by_fold = misses.map(by_count => by_count[at])
    Trial { part_count: counts[at], error: error_of(by_fold, cells, plan) }
  })
}

fn relative_error(miss: F64, total: F64) -> F64 {
  claim result >= 0.0

  // A table of zeros has no total to divide by, and is always fitted exactly.
  if miss == 0.0 { return 0.0 }
  error = (miss / total).round_to(error_places)

  // A fit that overflowed gives a NaN, and must never win.
  if error >= 0.0 { error } else { F64.infinity() }
}

// The trial with the lowest error. Of those that tie, it's the one with the fewest parts.
pub fn best_trial(trials: [Trial]) -> Trial {
  require not trials.is_empty()
  proved require every trial in trials { trial.error >= 0.0 }

  claim any trial in trials { identical(trial, result) }
  claim every other in trials {
    result.error < other.error
      or (result.error == other.error and result.part_count <= other.part_count)
  }

  var best = trials[0]
  for trial in trials {
    if trial.error < best.error
        or (trial.error == best.error and trial.part_count < best.part_count) {
      best = trial
    }
  }

  best
}

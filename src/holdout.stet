// Judges each number of parts by cross-validation. The measured cells are dealt into folds, and
// each fold in turn is hidden, and then estimated by a trial fit to the rest.
part holdout_claims

import parallel
import ./cells { Cells }
import ./fit { Fit }
import ./fitting { Positive, Target }
import ./folds { Folds, hide }
import ./grid { Grid }
import ./input { Pattern }
import ./plain_grid { PlainGrid }
import ./trial_error { ErrorRule, Tally }
import ./uncertainty { Limit, Noise, Source, Uncertainties }
import ./weighted_grid { WeightedGrid }

// `error` is the total by which the hidden cells were missed, as a share of their own total. So 0
// is perfect, and 1 is as bad as guessing 0 for every cell. With uncertainties, each miss and each
// cell is divided by its uncertainty first, and a miss that's far beyond the limit is capped.
// trial_error.stet has the rule.
pub data Trial { part_count: Size, error: F64 }

// All that a fit is given, apart from the cells and the number of parts.
pub data Plan {
  width: Size,
  known: List<Pattern>,
  seed: u64,
  starts: Positive,
  max_rounds: Positive,
  source: Source? = none,
  outlier_limit: Limit? = none,
}

// Fits each number of parts in `counts` to these cells. One that's missing here may be a hidden
// one, so the uncertainties are those of the rest.
pub fn Plan.fits(self, cells: Cells, counts: [Size]) -> List<Fit> {
  claim result.size == counts.size
  claim every at, fit in result { identical(fit, @fit(cells, counts[at])) }
  claim every at, fit in result { fit.has_shape(cells.size, @width, counts[at]) }

  if @noise(cells) is some(noise) {
    @fits_to(Target.new(WeightedGrid.new(cells, @width, noise), @known), counts)
  } else {
    @fits_to(Target.new(PlainGrid.new(cells, @width), @known), counts)
  }
}

fn Plan.noise(self, cells: Cells) -> Noise? {
  @source.map(source => Noise {
    uncertainties: source.uncertainties_for(cells, @width),
    outlier_limit: @outlier_limit,
  })
}

fn Plan.fits_to<G: Grid + Owned>(self, target: Target<G>, counts: [Size]) -> List<Fit> {
  parallel.map(counts, count => target.best_fit(count, @seed, @starts, @max_rounds))
}

// Fits each number of parts in `counts` to the cells outside one fold.
fn trial_fits(cells: Cells, folds: Folds, fold: Size, plan: Plan, counts: [Size]) -> List<Fit> {
  claim result.size == counts.size
  claim every at, fit in result {
    identical(fit, plan.fit(hide(cells, folds, fold), counts[at]))
  }

  plan.fits(hide(cells, folds, fold), counts)
}

// How each number of parts does on one fold.
fn fold_tallies(
  cells: Cells,
  folds: Folds,
  fold: Size,
  plan: Plan,
  rule: ErrorRule,
  counts: [Size],
) -> List<Tally> {
  claim result.size == counts.size
  claim every at, count in counts {
    if plan.tally(cells, folds, fold, rule, count) returns tally { identical(result[at], tally) }
  }

  trial_fits(cells, folds, fold, plan, counts).map(fit => rule.tally(fit, cells, folds, fold))
}

// Returns a trial for each number of parts in `counts`.
pub fn judge(
  cells: Cells,
  folds: Folds,
  fold_count: Positive,
  plan: Plan,
  counts: [Size],
) -> List<Trial> {
  claim result.size == counts.size
  claim every at, trial in result { trial.part_count == counts[at] and trial.error >= 0.0 }

  claim every trial in result {
    if plan.error(cells, folds, fold_count, trial.part_count) returns error {
      identical(trial.error, error)
    }
  }

  rule = ErrorRule.new(cells, plan.noise(cells))
  tallies =
    parallel.filled_by(fold_count, fold => fold_tallies(cells, folds, fold, plan, rule, counts))
  List.filled_by(counts.size, at => {
    Trial { part_count: counts[at], error: rule.error(tallies.map(by_count => by_count[at])) }
  })
}

// The trial with the lowest error. Of those that tie, it's the one with the fewest parts.
pub fn best_trial(trials: [Trial]) -> Trial {
  require not trials.is_empty()
  proved require every trial in trials { trial.error >= 0.0 }

  claim any trial in trials { identical(trial, result) }
  claim every other in trials {
    result.error < other.error
      or (result.error == other.error and result.part_count <= other.part_count)
  }

  var best = trials[0]
  for trial in trials {
    if trial.error < best.error
        or (trial.error == best.error and trial.part_count < best.part_count) {
      best = trial
    }
  }

  best
}

// Fits a given number of parts to a table. It makes several starts, refines each, keeps the best
// and gives the known patterns their credit. What changes with uncertainties is behind the trait in
// grid.stet.
part starts, refining, credit

import math
import random
import ./cells { in_own_unit }
import ./fit { Cost, Fit }
import ./grid { Grid, Totals }
import ./guesswork { Guesswork }
import ./input { Pattern }
import ./least_squares { Weight, positive_part }
import ./matrix { Matrix }

pub type Positive = Int where it >= 1

// A table and the known patterns, ready to be fitted.
pub type Target<G: Grid + Owned> {
  grid: G,
  height: Size,
  width: Size,
  known: List<List<Weight>>,
  // One for each known pattern.
  guesswork: List<Guesswork>,
}

pub fn Target.new(take grid: G, known: [Pattern]) -> Target<G> {
  claim result.height == (old grid).lines().rows.size
    and result.width == (old grid).lines().columns.size
  claim result.known.size == known.size
    and every at, pattern in known { identical(result.known[at], in_own_unit(pattern.weights)) }

  scaled = known.map(pattern => in_own_unit(pattern.weights))
  Target {
    height: grid.lines().rows.size,
    width: grid.lines().columns.size,
    guesswork: scaled.map(pattern => grid.guesswork(pattern)),
    known: scaled,
    grid,
  }
}

spec fn Target.is_fitted_by(self, fit: Fit, count: Int) -> Bool {
  fit.has_shape(@height, @width, count)
}

// The first parts are the known patterns.
spec fn Target.holds_known(self, patterns: Matrix) -> Bool {
  every column in 0..patterns.height {
    every part in 0..min(@known.size, patterns.width) {
      @known[part].get(column) == patterns.row(column)[part]
    }
  }
}

// Refinement can end in a local minimum, so this keeps the best fit from several starts. `count`
// includes the known parts.
pub fn Target.best_fit(
  self,
  count: Size,
  seed: u64,
  starts: Positive,
  max_rounds: Positive,
) -> Fit {
  claim @is_fitted_by(result, count) and @holds_known(result.patterns)

  // It's the fit from one of the starts, and no other start ends with a lower score.
  claim any index in 0..starts {
    kept = @attempt(count, seed, index, max_rounds)
    identical(result, @credited(kept)) and every other in 0..starts {
      @grid.score(kept) <= @grid.score(@attempt(count, seed, other, max_rounds))
    }
  }

  var best = @attempt(count, seed, 0, max_rounds), lowest = @grid.score(best)
  for index in 1..starts {
    invariant any done in 0..index { identical(best, @attempt(count, seed, done, max_rounds)) }
    invariant lowest == @grid.score(best)
    invariant every done in 0..index {
      lowest <= @grid.score(@attempt(count, seed, done, max_rounds))
    }

    fit = @attempt(count, seed, index, max_rounds)
    score = @grid.score(fit)
    if score < lowest { (best, lowest) = (fit, score) }
  }

  @credited(best)
}

// The fit that one start leads to.
fn Target.attempt(self, count: Size, seed: u64, index: Int, max_rounds: Positive) -> Fit {
  claim @is_fitted_by(result, count) and @holds_known(result.patterns)

  @refined(@start(count, seed, index), max_rounds)
}

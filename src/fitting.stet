// Fits a given number of parts to a table, by refining the amounts and the patterns in turn.
//
// Plain least squares can spend a part on a few measured cells, and give it enormous weights where
// cells are missing. Sparse counts invite that. So a fit's cost is the logarithm of its squared
// error, plus a small price for the new parts' sums of squares. That acts as a ridge that fades as
// the table gets larger or the fit gets closer. Known parts only pay for their guesswork.
//
// What changes with uncertainties is behind the trait in grid.stet.
import math
import random
import ./cells { in_own_unit }
import ./fit { Cost, Fit }
import ./grid { Grid, Totals }
import ./guesswork { Guesswork }
import ./input { Pattern }
import ./least_squares { Weight, positive_part }
import ./matrix { Matrix }

// A fit has settled when a round lowers its cost by less than this, which is about that share of
// its squared error.
const tolerance = 1e-5

// A fit may start with a looser outlier limit. Each time that it settles, the limit is divided by
// this, until it's the one that was asked for.
const tightening = 100.0

pub type Positive = Int where it >= 1

// A table and the known patterns, ready to be fitted.
pub type Target<G: Grid + Owned> {
  grid: G,
  height: Size,
  width: Size,
  known: List<List<Weight>>,
  // One for each known pattern.
  guesswork: List<Guesswork>,
}

pub fn Target.new(take grid: G, known: [Pattern]) -> Target<G> {
  claim result.height == (old grid).lines().rows.size
    and result.width == (old grid).lines().columns.size
  claim result.known.size == known.size
    and every at, pattern in known { identical(result.known[at], in_own_unit(pattern.weights)) }

  scaled = known.map(pattern => in_own_unit(pattern.weights))
  Target {
    height: grid.lines().rows.size,
    width: grid.lines().columns.size,
    guesswork: scaled.map(pattern => grid.guesswork(pattern)),
    known: scaled,
    grid,
  }
}

spec fn Target.is_fitted_by(self, fit: Fit, count: Int) -> Bool {
  fit.has_shape(@height, @width, count)
}

// The first parts are the known patterns.
spec fn Target.holds_known(self, patterns: Matrix) -> Bool {
  every column in 0..patterns.height {
    every part in 0..min(@known.size, patterns.width) {
      @known[part].get(column) == patterns.row(column)[part]
    }
  }
}

// Refinement can end in a local minimum, so this keeps the best fit from several starts. `count`
// includes the known parts.
pub fn Target.best_fit(
  self,
  count: Size,
  seed: u64,
  starts: Positive,
  max_rounds: Positive,
) -> Fit {
  claim @is_fitted_by(result, count) and @holds_known(result.patterns)

  // It's the fit from one of the starts, and no other start ends with a lower score.
  claim any index in 0..starts {
    kept = @attempt(count, seed, index, max_rounds)
    identical(result, @credited(kept)) and every other in 0..starts {
      @grid.score(kept) <= @grid.score(@attempt(count, seed, other, max_rounds))
    }
  }

  var best = @attempt(count, seed, 0, max_rounds), lowest = @grid.score(best)
  for index in 1..starts {
    invariant any done in 0..index { identical(best, @attempt(count, seed, done, max_rounds)) }
    invariant lowest == @grid.score(best)
    invariant every done in 0..index {
      lowest <= @grid.score(@attempt(count, seed, done, max_rounds))
    }

    fit = @attempt(count, seed, index, max_rounds)
    score = @grid.score(fit)
    if score < lowest { (best, lowest) = (fit, score) }
  }

  @credited(best)
}

// The fit that one start leads to.
fn Target.attempt(self, count: Size, seed: u64, index: Int, max_rounds: Positive) -> Fit {
  claim @is_fitted_by(result, count) and @holds_known(result.patterns)

  @refined(@start(count, seed, index), max_rounds)
}

fn Target.credited(self, take fit: Fit) -> Fit {
  claim result.patterns.starts_like(old fit.patterns, @known.size)
    and result.amounts.has_shape_of(old fit.amounts)
  claim result.cost == old fit.cost and result.is_settled == old fit.is_settled

  for new in @known.size..fit.patterns.width {
    for known in 0..@known.size { @credit(known, new, edit fit) }
  }

  fit
}

// A new pattern can hold some of a known one and fit just as well, which would hide part of the
// known one's amounts. This moves all of that to the known part. The estimates of measured cells
// stay the same.
fn Target.credit(self, known: Size, new: Size, edit fit: Fit) {
  claim fit.patterns.starts_like(old fit.patterns, new)
    and fit.amounts.has_shape_of(old fit.amounts)

  var held = F64.infinity(), seen = 0.0
  for column, weight in @known[known] {
    if weight > 0.0 and not @grid.lines().columns[column].is_blank() {
      held = min(held, fit.patterns.row(column)[new] / weight)
      seen += weight * weight
    }
  }

  // A trial can leave a pattern all but unmeasured. It could then hold any amount, so the fit's own
  // is kept.
  if seen <= @grid.faint_length(@known[known]) { return }
  for column, weight in @known[known] {
    edit weights = fit.patterns.row(column)
    weights[new] = positive_part(weights[new] - held * weight)
  }

  for row in 0..@height {
    edit amounts = fit.amounts.row(row)
    amounts[known] = positive_part(amounts[known] + held * amounts[new])
  }
}

// The fit that refinement begins from. The new parts are added one at a time, and for each a row is
// picked. The worse the earlier parts fit a row, the likelier it is to be picked, as in k-means++.
// The pattern then starts from what they leave of that row. With uncertainties, most starts go on
// to pick one of the row's columns, and start the pattern from that instead. If the earlier parts
// fit every row, the pattern stays all zeros.
fn Target.start(self, count: Size, seed: u64, index: Int) -> Fit {
  claim @is_fitted_by(result, count) and @holds_known(result.patterns)

  var rng = random.stream(seed, index)
  patterns = @known_patterns(count)
  spec first = patterns
  looseness = if count > @known.size { @grid.first_looseness() } else { 1.0 }
  var fit = @round(Matrix.filled_by(@height, count, (_, _) => 0.0), patterns, 0.0, looseness)
  for part in @known.size..count {
    invariant fit.patterns.starts_like(first, @known.size) and @is_fitted_by(fit, count)

    ridges = List.filled(count, 0.0)
    errors = @grid.refit_rows(fit.patterns, @known.size, ridges, [], looseness, edit fit.amounts)
    row = rng.weighted(@grid.chances(fit, errors)) else break
    weights = in_own_unit(@grid.first_pattern(fit, @known.size, part, row, index, edit rng))
    fit = @round(fit.amounts, fit.patterns.with_column(part, weights), 0.0, looseness)
  }

  fit
}

// The new parts are all zeros.
fn Target.known_patterns(self, count: Size) -> Matrix {
  claim result.height == @width and result.width == count and @holds_known(result)

  Matrix.filled_by(@width, count, (column, part) => {
    if part < @known.size { @known[part][column] } else { 0.0 }
  })
}

// Finds the best amounts for these patterns, and then the best patterns for those amounts. The
// ridge is only for new parts, so known ones get plain least-squares amounts where they're seen.
fn Target.round(
  self,
  take amounts: Matrix,
  take patterns: Matrix,
  ridge: F64,
  looseness: F64 = 1.0,
) -> Fit {
  claim result.patterns.starts_like(old patterns, @known.size)
    and result.amounts.has_shape_of(old amounts)

  Totals { sum_of_squares, least_error, longer_side } = @grid.totals()
  count = patterns.width
  ridges = List.filled_by(count, part => if part < @known.size { 0.0 } else { ridge })
  price = F64(count) / F64(longer_side) / sum_of_squares

  // The ridge is the last round's `next_ridge`, which is the price times that round's squared error
  // apart from spikes. The charges grow with the same error. In a start, both are zero.
  last_error = ridge / price
  charges = List.filled_by(@guesswork.size, part => {
    @guesswork[part].charges(amounts.column(part), last_error)
  })

  _ = @grid.refit_rows(patterns, @known.size, ridges, charges, looseness, edit amounts)
  errors = @grid.refit_columns(amounts, @known.size, ridges, looseness, edit patterns)

  // Each line's error is a difference, which rounding can take below zero.
  total = math.sum(errors)
  squared_error = (if total < 0.0 { 0.0 } else { total }) + least_error

  var bulk = 0.0
  for part in @known.size..count { bulk += @grid.bulk(amounts, patterns, part) }

  var guessed = 0.0
  for part, each in @guesswork { guessed += each.cost(amounts.column(part)) }

  // The next round lowers this cost if its ridge is the ratio of its slopes in bulk and in error.
  share = @grid.noise_share(errors)
  cost = squared_error.ln() + share * price * bulk + share * guessed
  Fit {
    amounts,
    patterns,
    unit: @grid.lines().unit,
    cost: Cost.of(cost) else F64.infinity(),
    next_ridge: share * price * squared_error,
    penalty: price * bulk + guessed,
    noise_share: share,
    looseness,
  }
}

// Plain rounds creep along narrow valleys, so each one starts a little past where the last ended,
// in the direction that it moved (Ang and Gillis, 2019). One that overshoots is thrown away.
fn Target.refined(self, take fit: Fit, max_rounds: Positive) -> Fit {
  claim result.patterns.starts_like(old fit.patterns, @known.size)
    and result.amounts.has_shape_of(old fit.amounts)

  var earlier: Matrix? = none, momentum = 0.5, looseness = fit.looseness
  for _ in 1..max_rounds {
    patterns = if earlier is some(from) {
      ahead(from, fit.patterns, @known.size, momentum)
    } else {
      fit.patterns
    }

    next = @round(fit.amounts, patterns, fit.next_ridge, looseness)
    if looseness < fit.looseness {
      fit = next
      continue
    }

    gain = fit.gain(next)
    if gain > tolerance {
      earlier = replace(edit fit, next).patterns
      momentum = min(momentum * 1.1, 1.0)
      continue
    }

    if gain > 0.0 { fit = next }

    // Only a plain round can show that there's nothing left to gain.
    if earlier is none {
      if looseness <= 1.0 { return Fit { ..fit, is_settled: true } }
      looseness = max(looseness / tightening, 1.0)
    }

    earlier = none
    momentum /= 1.5
  }

  fit
}

// The first `fixed` patterns stay as they are.
fn ahead(from: Matrix, to: Matrix, fixed: Size, momentum: F64) -> Matrix {
  claim result.starts_like(to, fixed)

  Matrix.filled_by(to.height, to.width, (column, part) => {
    weight = to.row(column)[part]
    if part < fixed { return weight }
    positive_part(weight + momentum * (weight - from.row(column)[part]))
  })
}

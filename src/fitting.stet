// Fits a given number of parts to a table, by refining the amounts and the patterns in turn.
//
// Plain least squares can spend a part on a few measured cells, and give it enormous weights where
// cells are missing. Sparse counts invite that. So a fit's cost is the logarithm of its squared
// error, plus a small price for the new parts' sums of squares. That acts as a ridge that fades as
// the table gets larger or the fit gets closer. Known parts only pay for their guesswork.
//
// With uncertainties, each square in all of that is multiplied by a precision, and an outlier's
// cost takes the place of its square in the error.
import math
import random
import ./cells { Cells, Unit, in_own_unit, unit_of_cells }
import ./guesswork { Guesswork }
import ./input { Pattern }
import ./least_squares { Weight, positive_part }
import ./lines { Line, least_ridge }
import ./matrix { Matrix }
import ./precision { Precisions, cost_of }
import ./spikes
import ./uncertainty { Noise }
import ./weighted_lines { Accuracy }

// A fit has settled when a round lowers its cost by less than this, which is about that share of
// its squared error.
const tolerance = 1e-5

// This share of the table's sum of squares is added to each squared error, so that an exact fit has
// a logarithm, and rounding doesn't pass for a gain.
const negligible = 1e-10

// A column's error may be put down to spikes once it's this many times the upper quartile. The
// median won't do, since a small table's fit can pass through most of its columns.
const spike_ratio = 10.0

// Refinement stalls if nearly every cell is far beyond the outlier limit, as at the start of a fit
// to a very precise table. So the limit starts at no less than this share of the mean cell. Each
// time that the fit settles, it's divided by `tightening`, until it's the one that was asked for.
const first_limit = 1e-2
const tightening = 100.0

// With uncertainties, one start in this many begins its parts from rows, and the rest from columns.
const row_starts = 3

pub type Positive = Int where it >= 1

// This can't be NaN, since no other start could then be found to cost less.
pub type Cost = F64 where not it.is_nan()

data Weighing { rows: Precisions, columns: Precisions }

// A table and the known patterns, ready to be fitted.
pub type Target {
  unit: Unit,
  rows: List<Line>,
  columns: List<Line>,
  // This is none if there are no uncertainties.
  weighing: Weighing?,
  known: List<List<Weight>>,
  // One for each known pattern.
  guesswork: List<Guesswork>,
  sum_of_squares: F64,
  // What's added to each squared error.
  least_error: F64,
  // What a start with new parts multiplies the outlier limit by.
  first_looseness: F64,
  // This doesn't count lines that are all zero, missing or vague.
  longer_side: Size,
}

// `amounts` has a row for each of the table's rows, and `patterns` one for each of its columns.
// Both have a column for each part, and the known parts come first, each divided by its `unit_of`.
pub data Fit {
  amounts: Matrix,
  patterns: Matrix,
  // The product of the factors is the table divided by this.
  unit: Unit,
  // What refinement lowers, as it stood at the end of the last round.
  cost: Cost,
  // The ridge with which another round would lower that cost.
  next_ridge: F64,
  // What the parts and the guesses add to the cost, before it's multiplied by `noise_share`.
  penalty: F64 = 0.0,
  // The share of the error that isn't put down to spikes.
  noise_share: F64 = 1.0,
  // What the outlier limit was multiplied by. It's 1 once the fit has settled.
  looseness: F64 = 1.0,
  is_settled: Bool = false,
}

pub fn Target.new(cells: Cells, width: Size, known: [Pattern], noise: Noise? = none) -> Target {
  claim result.rows.size == cells.size and result.columns.size == width
  claim result.known.size == known.size
    and every at, pattern in known { identical(result.known[at], in_own_unit(pattern.weights)) }

  unit = unit_of_cells(cells)
  rows = cells.map(row => Line.new(row, unit))
  columns = List.filled_by(width, column => Line.new(cells.map(row => row[column]), unit))
  weighing = noise.map(given => {
    precisions = Precisions.new(cells, width, given, unit)
    Weighing { columns: precisions.transposed(), rows: precisions }
  })

  (squares, side) = if weighing is some(each) {
    (
      math.sum(each.rows.costs_of_zeros(rows, F64.infinity())),
      max(each.rows.count_with_length(rows), each.columns.count_with_length(columns)),
    )
  } else {
    (
      math.sum_of(rows, row => row.squared_length),
      max(rows.count(has_length), columns.count(has_length)),
    )
  }

  // The largest square is now 1, so these two are only raised to 1 for a table of zeros.
  sum_of_squares = max(squares, 1.0)
  longer_side = max(side, 1)

  // An outlier costs much less than its square, which could swamp the rest of an error.
  costs = weighing.map(each => each.rows.costs_of_zeros(rows, each.rows.limit)) else [squares]
  whole = math.sum(costs)
  least_error = negligible * if whole > 0.0 { whole } else { 1.0 }

  // Far beyond the limit, a cell costs about twice the limit times its size. A spike mustn't loosen
  // the limit that holds it back.
  first_looseness = if weighing is some(each) and each.rows.limit.is_finite() {
    mean_size = spikes.trimmed_mean(costs, each.rows.limit.powi(2)) / (2.0 * each.rows.limit)
    max(first_limit * mean_size / each.rows.limit, 1.0)
  } else {
    1.0
  }

  scaled = known.map(pattern => in_own_unit(pattern.weights))
  guesswork = scaled.map(pattern => {
    each = weighing else return Guesswork.new(rows, pattern)
    Guesswork.weighted(rows, each.rows, pattern)
  })

  Target {
    unit,
    rows,
    columns,
    weighing,
    known: scaled,
    guesswork,
    sum_of_squares,
    least_error,
    first_looseness,
    longer_side,
  }
}

spec fn Target.is_fitted_by(self, fit: Fit, count: Int) -> Bool {
  fit.amounts.height == @rows.size
    and fit.patterns.height == @columns.size
    and fit.amounts.width == count
    and fit.patterns.width == count
}

// The first parts are the known patterns.
spec fn Target.holds_known(self, patterns: Matrix) -> Bool {
  every column in 0..patterns.height {
    every part in 0..min(@known.size, patterns.width) {
      @known[part].get(column) == patterns.row(column)[part]
    }
  }
}

fn has_length(line: Line) -> Bool { line.squared_length > 0.0 }

// Refinement can end in a local minimum, so this keeps the best fit from several starts. `count`
// includes the known parts.
pub fn Target.best_fit(
  self,
  count: Size,
  seed: u64,
  starts: Positive,
  max_rounds: Positive,
) -> Fit {
  claim @is_fitted_by(result, count) and @holds_known(result.patterns)

  // It's the fit from one of the starts, and no other start ends with a lower score.
  claim any index in 0..starts {
    kept = @attempt(count, seed, index, max_rounds)
    identical(result, @credited(kept)) and every other in 0..starts {
      @score(kept) <= @score(@attempt(count, seed, other, max_rounds))
    }
  }

  var best = @attempt(count, seed, 0, max_rounds), lowest = @score(best)
  for index in 1..starts {
    invariant any done in 0..index { identical(best, @attempt(count, seed, done, max_rounds)) }
    invariant lowest == @score(best)
    invariant every done in 0..index { lowest <= @score(@attempt(count, seed, done, max_rounds)) }

    fit = @attempt(count, seed, index, max_rounds)
    score = @score(fit)
    if score < lowest { (best, lowest) = (fit, score) }
  }

  @credited(best)
}

// The fit that one start leads to.
fn Target.attempt(self, count: Size, seed: u64, index: Int, max_rounds: Positive) -> Fit {
  claim @is_fitted_by(result, count) and @holds_known(result.patterns)

  @refined(@start(count, seed, index), max_rounds)
}

// What starts are compared by. It's the fit's cost, with its worst cell counted only as far as the
// limit. Otherwise a start that gave up a real part to fit a spike would always win.
fn Target.score(self, fit: Fit) -> Cost {
  weighing = @weighing else return fit.cost
  by_row = List.filled_by(@rows.size, row => @costs(weighing, fit, row))
  costs = spikes.split(by_row.flat_map(row => row))
  tamed = costs.total_without_spike(fit.looseness * weighing.rows.limit)
  kept = (tamed + @least_error) / (costs.total() + @least_error)
  Cost.of(fit.cost + kept.ln()) else F64.infinity()
}

fn Target.credited(self, take fit: Fit) -> Fit {
  claim result.patterns.starts_like(old fit.patterns, @known.size)
    and result.amounts.has_shape_of(old fit.amounts)
  claim result.cost == old fit.cost and result.is_settled == old fit.is_settled

  for new in @known.size..fit.patterns.width {
    for known in 0..@known.size { @credit(known, new, edit fit) }
  }

  fit
}

// A new pattern can hold some of a known one and fit just as well, which would hide part of the
// known one's amounts. This moves all of that to the known part. The estimates of measured cells
// stay the same.
fn Target.credit(self, known: Size, new: Size, edit fit: Fit) {
  claim fit.patterns.starts_like(old fit.patterns, new)
    and fit.amounts.has_shape_of(old fit.amounts)

  var held = F64.infinity(), seen = 0.0
  for column, weight in @known[known] {
    if weight > 0.0 and not @columns[column].is_blank() {
      held = min(held, fit.patterns.row(column)[new] / weight)
      seen += weight * weight
    }
  }

  // A trial can leave a pattern all but unmeasured. It could then hold any amount, so the fit's own
  // is kept. With uncertainties, a weight that's faint may only be in another unit.
  faint = if @weighing is none { least_ridge * math.dot(@known[known], @known[known]) } else { 0.0 }
  if seen <= faint { return }
  for column, weight in @known[known] {
    edit weights = fit.patterns.row(column)
    weights[new] = positive_part(weights[new] - held * weight)
  }

  for row in 0..@rows.size {
    edit amounts = fit.amounts.row(row)
    amounts[known] = positive_part(amounts[known] + held * amounts[new])
  }
}

// The fit that refinement begins from. The new parts are added one at a time, and for each a row is
// picked. The worse the earlier parts fit a row, the likelier it is to be picked, as in k-means++.
// The pattern then starts from what they leave of that row. With uncertainties, most starts go on
// to pick one of the row's columns, and start the pattern from that instead. If the earlier parts
// fit every row, the pattern stays all zeros.
fn Target.start(self, count: Size, seed: u64, index: Int) -> Fit {
  claim @is_fitted_by(result, count) and @holds_known(result.patterns)

  var rng = random.stream(seed, index)
  patterns = @known_patterns(count)
  spec first = patterns
  looseness = if count > @known.size { @first_looseness } else { 1.0 }
  var fit = @round(Matrix.filled_by(@rows.size, count, (_, _) => 0.0), patterns, 0.0, looseness)
  for part in @known.size..count {
    invariant fit.patterns.starts_like(first, @known.size) and @is_fitted_by(fit, count)

    errors = @refit_rows(fit.patterns, List.filled(count, 0.0), looseness, edit fit.amounts)
    row = rng.weighted(@chances(fit, errors)) else break
    weights = in_own_unit(
      if @weighing is some(weighing) and index % row_starts != 0 {
        @companions(weighing, fit, part, row, edit rng)
      } else {
        @leftovers(fit, row)
      }
    )

    fit = @round(fit.amounts, fit.patterns.with_column(part, weights), 0.0, looseness)
  }

  fit
}

// How likely each row is to start the next part. A row's worst cell only counts as far as the
// limit, or a spike's row would start every part, until one of them was just the spike.
fn Target.chances(self, fit: Fit, errors: [F64]) -> List<F64> {
  weighing = @weighing else return errors.map(positive_part)
  limit = fit.looseness * weighing.rows.limit
  List.filled_by(@rows.size, row => {
    positive_part(spikes.split(@costs(weighing, fit, row)).total_without_spike(limit))
  })
}

// What each of a row's cells costs.
fn Target.costs(self, weighing: Weighing, fit: Fit, row: Size) -> List<F64> {
  @residuals(weighing, fit, row)
    .map(each => cost_of(each.abs(), fit.looseness * weighing.rows.limit))
}

// A row's residuals, on the scale of the outlier limit. A missing cell's is 0.
fn Target.residuals(self, weighing: Weighing, fit: Fit, row: Size) -> List<F64> {
  List.filled_by(@columns.size, column => {
    weighing.rows.own[row][column].sqrt() * (@rows[row].values[column] - fit.estimate(row, column))
  })
}

// The new parts are all zeros.
fn Target.known_patterns(self, count: Size) -> Matrix {
  claim result.height == @columns.size and result.width == count and @holds_known(result)

  Matrix.filled_by(@columns.size, count, (column, part) => {
    if part < @known.size { @known[part][column] } else { 0.0 }
  })
}

// How much a row holds beyond the fit's estimates. A missing cell gets its column's mean of that,
// since refinement can't always get away from a zero there. So does a vague one.
fn Target.leftovers(self, fit: Fit, row: Size) -> List<F64> {
  cells = @rows[row].cells()
  limit = @weighing.map(weighing => weighing.rows.limit) else F64.infinity()
  most = @weighing.map(weighing => @highest_residual(weighing, fit, row)) else limit
  List.filled_by(cells.size, column => {
    if cells[column] is some(value) and not @is_vague(row, column) {
      return @leftover(fit, row, column, value, most)
    }

    // Precise zeros count for more than large counts, or the pattern would get some of every peak.
    var total = 0.0, measured = 0.0
    for other, cell in @columns[column].cells() {
      value = cell else continue
      if @is_vague(other, column) { continue }
      weight = @weighing.map(weighing => weighing.rows.beside_usual(other, column)) else 1.0
      total += weight * @leftover(fit, other, column, value, limit)
      measured += weight
    }

    if measured == 0.0 { 0.0 } else { total / measured }
  })
}

// A row may hold two peaks, and a pattern of both can't be used in any row that has precise zeros
// under one of them. Refinement doesn't get out of that. So this picks one of the row's columns,
// and returns the weights that go with what's left of that column in every row.
fn Target.companions(
  self,
  weighing: Weighing,
  fit: Fit,
  part: Size,
  row: Size,
  edit rng: random.Rng,
) -> List<F64> {
  most = @highest_residual(weighing, fit, row)
  squares = @residuals(weighing, fit, row).map(each => min(positive_part(each), most).powi(2))
  column = rng.weighted(squares) else return @leftovers(fit, row)
  amounts = in_own_unit(List.filled_by(@rows.size, other => {
    if @is_vague(other, column) { return 0.0 }
    @leftover(fit, other, column, @rows[other].values[column], most)
  }))

  var patterns = copy fit.patterns
  ridges = List.filled(patterns.width, 0.0)
  _ = @refit_columns(fit.amounts.with_column(part, amounts), ridges, fit.looseness, edit patterns)
  patterns.column(part).map(weight => F64(weight))
}

// The most that a residual counts for in a start from this row. It's the limit, or the highest one
// outside the row's top tenth. A spike is alone, so that's the height of a real peak, which would
// be lost among the noise if it were cut to the limit.
fn Target.highest_residual(self, weighing: Weighing, fit: Fit, row: Size) -> F64 {
  highest_first = @residuals(weighing, fit, row).sorted().reversed()
  max(weighing.rows.limit, highest_first.get(@columns.size.ceil_div(10)) else 0.0)
}

// A cell only counts as far as a residual of `most`, or a spike would start a part of its own.
fn Target.leftover(self, fit: Fit, row: Size, column: Size, value: F64, most: F64) -> F64 {
  left = positive_part(value - fit.estimate(row, column))
  weighing = @weighing else return left
  min(left, most / weighing.rows.own[row][column].sqrt())
}

fn Target.is_vague(self, row: Size, column: Size) -> Bool {
  @weighing is some(weighing) and weighing.rows.is_vague(row, column)
}

// Finds the best amounts for these patterns, and then the best patterns for those amounts. The
// ridge is only for new parts, so known ones get plain least-squares amounts where they're seen.
fn Target.round(
  self,
  take amounts: Matrix,
  take patterns: Matrix,
  ridge: F64,
  looseness: F64 = 1.0,
) -> Fit {
  claim result.patterns.starts_like(old patterns, @known.size)
    and result.amounts.has_shape_of(old amounts)

  count = patterns.width
  ridges = List.filled_by(count, part => if part < @known.size { 0.0 } else { ridge })
  price = F64(count) / F64(@longer_side) / @sum_of_squares

  // The ridge is the last round's `next_ridge`, which is the price times that round's squared error
  // apart from spikes. The charges grow with the same error. In a start, both are zero.
  last_error = ridge / price
  charges = List.filled_by(@guesswork.size, part => {
    @guesswork[part].charges(amounts.column(part), last_error)
  })

  _ = @refit_rows(patterns, ridges, looseness, edit amounts, charges)
  errors = @refit_columns(amounts, ridges, looseness, edit patterns)

  // Each line's error is a difference, which rounding can take below zero.
  total = math.sum(errors)
  squared_error = (if total < 0.0 { 0.0 } else { total }) + @least_error

  var bulk = 0.0
  for part in @known.size..count { bulk += @bulk(amounts, patterns, part) }

  var guessed = 0.0
  for part, each in @guesswork { guessed += each.cost(amounts.column(part)) }

  // The next round lowers this cost if its ridge is the ratio of its slopes in bulk and in error.
  share = @noise_share(errors)
  cost = squared_error.ln() + share * price * bulk + share * guessed
  Fit {
    amounts,
    patterns,
    unit: @unit,
    cost: Cost.of(cost) else F64.infinity(),
    next_ridge: share * price * squared_error,
    penalty: price * bulk + guessed,
    noise_share: share,
    looseness,
  }
}

// The ridge, the charges and the tolerance all grow with the error, so through them one spike would
// shrink amounts all over the table. They go by this share of it, in which no column counts for
// more than its cells would at the limit, or else than a few typical columns.
fn Target.noise_share(self, errors: [F64]) -> F64 {
  weighing = @weighing else return 1.0
  sorted = errors.filter(error => error > 0.0).sorted()
  if sorted.is_empty() { return 1.0 }

  at_limit = F64(@rows.size) * weighing.rows.limit.powi(2)
  most = max(at_limit, spike_ratio * sorted[(sorted.size - 1) * 3 / 4])
  (math.sum_of(sorted, error => min(error, most)) + @least_error)
    / (math.sum(sorted) + @least_error)
}

// How much lower the next fit's cost is, beside the noise. A round only lowers the cost at the
// share that it started with, so both are taken at this fit's.
fn Fit.gain(self, next: Fit) -> F64 {
  (@cost - next.cost + (next.noise_share - @noise_share) * next.penalty) / @noise_share
}

fn Target.refit_rows(
  self,
  patterns: Matrix,
  ridges: [F64],
  looseness: F64,
  edit amounts: Matrix,
  charges: [List<F64>] = [],
) -> List<F64> {
  claim amounts.has_shape_of(old amounts)

  weighing = @weighing else return lines.refit(@rows, patterns, ridges, 0, edit amounts, charges)
  accuracy: Accuracy = if patterns.width > @known.size { :rough } else { :fine }
  weighted_lines.refit(
    @rows,
    weighing.rows,
    patterns,
    ridges,
    0,
    edit amounts,
    charges,
    looseness,
    accuracy,
  )
}

fn Target.refit_columns(
  self,
  amounts: Matrix,
  ridges: [F64],
  looseness: F64,
  edit patterns: Matrix,
) -> List<F64> {
  claim patterns.starts_like(old patterns, @known.size)

  weighing =
    @weighing else return lines.refit(@columns, amounts, ridges, @known.size, edit patterns)
  weighted_lines.refit(
    @columns,
    weighing.columns,
    amounts,
    ridges,
    @known.size,
    edit patterns,
    [],
    looseness,
  )
}

// The sum of the squares of what a part adds to each cell, whether it's measured or not.
fn Target.bulk(self, amounts: Matrix, patterns: Matrix, part: Size) -> F64 {
  weighing = @weighing else return amounts.squared_length(part) * patterns.squared_length(part)
  weighing.columns.ridge.squared_length(amounts.column(part))
    * weighing.rows.ridge.squared_length(patterns.column(part))
}

// Plain rounds creep along narrow valleys, so each one starts a little past where the last ended,
// in the direction that it moved (Ang and Gillis, 2019). One that overshoots is thrown away.
fn Target.refined(self, take fit: Fit, max_rounds: Positive) -> Fit {
  claim result.patterns.starts_like(old fit.patterns, @known.size)
    and result.amounts.has_shape_of(old fit.amounts)

  var earlier: Matrix? = none, momentum = 0.5, looseness = fit.looseness
  for _ in 1..max_rounds {
    patterns = if earlier is some(from) {
      ahead(from, fit.patterns, @known.size, momentum)
    } else {
      fit.patterns
    }

    next = @round(fit.amounts, patterns, fit.next_ridge, looseness)
    if looseness < fit.looseness {
      fit = next
      continue
    }

    gain = fit.gain(next)
    if gain > tolerance {
      earlier = replace(edit fit, next).patterns
      momentum = min(momentum * 1.1, 1.0)
      continue
    }

    if gain > 0.0 { fit = next }

    // Only a plain round can show that there's nothing left to gain.
    if earlier is none {
      if looseness <= 1.0 { return Fit { ..fit, is_settled: true } }
      looseness = max(looseness / tightening, 1.0)
    }

    earlier = none
    momentum /= 1.5
  }

  fit
}

// The first `fixed` patterns stay as they are.
fn ahead(from: Matrix, to: Matrix, fixed: Size, momentum: F64) -> Matrix {
  claim result.starts_like(to, fixed)

  Matrix.filled_by(to.height, to.width, (column, part) => {
    weight = to.row(column)[part]
    if part < fixed { return weight }
    positive_part(weight + momentum * (weight - from.row(column)[part]))
  })
}

// What the fit says that a cell holds, in the fit's unit.
pub fn Fit.estimate(self, row: Size, column: Size) -> F64 {
  math.dot(@amounts.row(row), @patterns.row(column))
}

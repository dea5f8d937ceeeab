// Factors a nonnegative table into a few additive parts and their amounts. It ignores missing
// cells, and chooses the number of parts by how well each number estimates cells that it can't see.

pub module

import random
import ./src/cells { Cells }
import ./src/column_means { Share }
import ./src/coverage
import ./src/fit { Fit }
import ./src/fitting
import ./src/folds { deal, measured_in }
import ./src/holdout { Plan }
import ./src/input { are_quantities }
import ./src/quality
import ./src/report { Entry }
import ./src/uncertainty { Noise, Source }

pub type Table = input.Table
pub type Row = input.Row
pub type Pattern = input.Pattern
pub type Problem = input.Problem
pub type Part = report.Part
pub type Leader = report.Leader
pub type Recipe = report.Recipe
pub type Trial = holdout.Trial
pub type Uncertainties = uncertainty.Uncertainties
pub type UncertaintyProblem = uncertainty.UncertaintyProblem
pub type ShareProblem = column_means.ShareProblem
pub type Quality = quality.Quality
pub type Outlier = quality.Outlier

pub type Positive = fitting.Positive
pub type Limit = uncertainty.Limit
pub type FoldCount = Int where it >= 2

pub data Options {
  // The range of how many parts to try beyond the known ones. There's always at least one part in
  // all. There are never more new ones than rows or columns, since that many can fit any table.
  min_new_parts: Size = 0,
  max_new_parts: Size = 8,
  // How many groups the measured cells are dealt into. Each is hidden in turn.
  folds: FoldCount = 5,
  // How many random starts each fit gets, and how many rounds of refinement each start may take.
  starts: Positive = 3,
  max_rounds: Positive = 500,
  // The most leading columns to list for a part.
  leading_columns: Size = 5,
  // A cell is an outlier if its residual is further from zero than this, and none turns that off.
  // It does nothing without uncertainties or a share.
  outlier_limit: Limit? = 4.0,
}

pub data Factors {
  // Largest first.
  parts: List<Part>,
  // One for each row, in the table's order.
  recipes: List<Recipe>,
  // The held-out error of each number of parts that was tried, fewest first.
  trials: List<Trial>,
  // This is false if the final fit was still improving after `max_rounds`.
  is_settled: Bool,
}

// `quality` says how well `factors` fits each cell.
pub data WeightedFactors { factors: Factors, quality: Quality }

pub data ShareFactors {
  factors: Factors,
  quality: Quality,
  // The uncertainty of each column's cells, or none if it has no measured cell.
  column_uncertainties: List<F64?>,
}

// Chooses the number of parts, and then fits that many to all of the measured cells. Every known
// pattern is one of the parts. The same arguments give the same answer, on any number of cores.
pub fn find_parts(
  table: Table,
  known: [Pattern],
  edit rng: random.Rng,
  options: Options = Options {},
) -> Factors fails Problem {
  claim if succeeds { result.answers(table, none, known, old rng, options) }

  // Bad input is always refused, and other input only as too large. That the answer would then
  // really overflow is only tested.
  claim if is_accepted(table, known, options) { succeeds or fails Problem.too_large } else { fails }
  claim if fails problem { is_reason(problem, table, known, options) }

  check(table, known, options)
  search(table, none, known, edit rng, options)
}

// This is like `find_parts`, but each cell counts by its uncertainty, which is its standard
// deviation in its own units. A missing cell's is ignored.
pub fn find_weighted_parts(
  table: Table,
  uncertainties: Uncertainties,
  known: [Pattern],
  edit rng: random.Rng,
  options: Options = Options {},
) -> WeightedFactors fails Problem | UncertaintyProblem {
  // All that holds without uncertainties holds with them.
  claim if succeeds {
    result.factors.answers(
      table,
      Source.given(given_for_measured(table, uncertainties)),
      known,
      old rng,
      options,
    )
  }

  claim if succeeds {
    Factors { parts, recipes, .. } = result.factors
    Quality { residuals, outliers, .. } = result.quality
    quality.are_residuals(residuals, table, uncertainties, parts, recipes)
      and quality.are_outliers(outliers, table, parts, recipes, residuals, options.outlier_limit)
      and quality.is_finite(result.quality)
  }

  // Bad uncertainties are always refused, after every other reason but too large an answer.
  spec is_good = is_accepted(table, known, options) and uncertainty.are_valid(table, uncertainties)
  claim if is_good { succeeds or fails Problem.too_large } else { fails }
  claim if fails failure {
    match failure {
      Problem(problem) => {
        is_reason(problem, table, known, options) and (problem != :too_large or is_good)
      }
      UncertaintyProblem(problem) => {
        is_accepted(table, known, options) and problem.is_true_of(table, uncertainties)
      }
    }
  }

  check(table, known, options)
  uncertainty.check(table, uncertainties)
  measured = given_for_measured(table, uncertainties)
  factors = search(table, Source.given(measured), known, edit rng, options)
  noise = Noise { uncertainties: measured, outlier_limit: options.outlier_limit }
  WeightedFactors { quality: quality.assess(table, noise, factors.parts, factors.recipes), factors }
}

// This is like `find_weighted_parts`, but each cell's uncertainty is `share` times the mean of its
// column's measured cells. If that's zero, it's the smallest of the others that isn't, or else 1.
pub fn find_parts_with_share(
  table: Table,
  share: F64,
  known: [Pattern],
  edit rng: random.Rng,
  options: Options = Options {},
) -> ShareFactors fails Problem | ShareProblem {
  // All that holds without uncertainties holds with a share.
  claim if succeeds {
    Share.of(share) is some(valid)
      and result.factors.answers(table, Source.share(valid), known, old rng, options)
  }

  // The uncertainties that are listed are the whole table's.
  claim if succeeds {
    listed = result.column_uncertainties
    Share.of(share) is some(valid)
      and column_means.are_uncertainties(listed, cells_of(table), table.columns.size, valid)
      and quality.has_finite(listed)
  }

  // The final fit and the residuals go by those, as they would by the caller's own.
  claim if succeeds {
    given = uncertainty.of_columns(result.column_uncertainties, cells_of(table))
    Factors { parts, recipes, .. } = result.factors
    Quality { residuals, outliers, .. } = result.quality
    result.factors.describes_final_fit(table, Source.given(given), known, old rng, options)
      and quality.are_residuals(residuals, table, given, parts, recipes)
      and quality.are_outliers(outliers, table, parts, recipes, residuals, options.outlier_limit)
      and quality.is_finite(result.quality)
  }

  // A bad share is always refused, after every other reason but too large an answer.
  spec is_good = is_accepted(table, known, options) and 0.0 < share < F64.infinity()
  claim if is_good { succeeds or fails Problem.too_large } else { fails }
  claim if fails failure {
    match failure {
      Problem(problem) => {
        is_reason(problem, table, known, options) and (problem != :too_large or is_good)
      }
      ShareProblem(_) => is_accepted(table, known, options) and not is_good
    }
  }

  check(table, known, options)
  valid_share = Share.of(share) else fail ShareProblem.bad_share
  cells = table.rows.map(row => row.cells)
  width = table.columns.size
  column_uncertainties = column_means.uncertainties(cells, width, valid_share)
  if quality.overflows(column_uncertainties) { fail Problem.too_large }

  factors = search(table, Source.share(valid_share), known, edit rng, options)
  by_cell = uncertainty.of_columns(column_uncertainties, cells)

  // With nothing hidden, a fit works out the same uncertainties from the share.
  prove if Source.share(valid_share).uncertainties_for(cells, width) returns fitted
      and Source.given(by_cell).uncertainties_for(cells, width) returns own {
    (every row in 0..cells.size { identical(fitted[row], own[row]) }) and identical(fitted, own)
  }

  noise = Noise { uncertainties: by_cell, outlier_limit: options.outlier_limit }
  ShareFactors {
    quality: quality.assess(table, noise, factors.parts, factors.recipes),
    factors,
    column_uncertainties,
  }
}

fn given_for_measured(table: Table, uncertainties: Uncertainties) -> Uncertainties {
  uncertainty.without_missing(uncertainties, table.rows.map(row => row.cells))
}

fn check(table: Table, known: [Pattern], options: Options) fails Problem {
  claim succeeds == is_accepted(table, known, options)
  claim if fails problem {
    problem != :too_large and is_reason(problem, table, known, options)
  }

  width = table.columns.size
  table.check()
  input.check_patterns(known, width)
  if counts_to_try(known.size, min(table.rows.size, width), options).is_empty() {
    fail :no_part_count
  }

  coverage.check(table, known)
}

fn search(
  table: Table,
  source: Source?,
  known: [Pattern],
  edit rng: random.Rng,
  options: Options,
) -> Factors fails Problem {
  proved require is_accepted(table, known, options)

  claim if succeeds { result.answers(table, source, known, old rng, options) }

  claim succeeds or fails Problem.too_large

  width = table.columns.size
  part_counts = counts_to_try(known.size, min(table.rows.size, width), options)
  cells = table.rows.map(row => row.cells)
  plan = Plan {
    width,
    known,
    seed: rng.next(),
    starts: options.starts,
    max_rounds: options.max_rounds,
    source,
    outlier_limit: options.outlier_limit,
  }

  // With a fold for each measured cell, any further ones would be empty.
  fold_count = min(options.folds, cells.sum(row => row.count(cell => cell is not none)))
  folds = deal(measured_in(cells), width, fold_count, edit rng)
  trials = holdout.judge(cells, folds, fold_count, plan, part_counts)
  spec most = most_new_parts(table, options)
  prove every tried in known.size + options.min_new_parts..=known.size + most {
    tried == 0 or any trial in trials { trial.part_count == tried }
  } by {
    prove tried == 0 or part_counts.has(known.size + (tried - known.size))
    prove tried == 0 or any at in 0..trials.size { trials[at].part_count == tried }
  }

  count = holdout.best_trial(trials).part_count

  fit = plan.fits(cells, [count])[0]
  entries = report.entries(fit, table.columns, known, options.leading_columns)
  Factors {
    parts: entries.map(entry => entry.part),
    recipes: report.recipes(table, entries),
    trials,
    is_settled: fit.is_settled,
  }
}

fn counts_to_try(known_count: Size, shorter_side: Size, options: Options) -> List<Size> {
  claim every count in result {
    count > 0
      and options.min_new_parts <= count - known_count <= min(options.max_new_parts, shorter_side)
  }

  claim every new in options.min_new_parts..=min(options.max_new_parts, shorter_side) {
    known_count + new == 0 or result.has(known_count + new)
  }

  var counts = List<Size>()
  for new in options.min_new_parts..=min(options.max_new_parts, shorter_side) {
    if known_count + new > 0 { counts.push(known_count + new) }
  }

  counts
}

// The rest is only for claims and tests. It says what a search is made of, apart from the code that
// runs one, so that a slip there can't change this too.

fn cells_of(table: Table) -> Cells { table.rows.map(row => row.cells) }

spec fn most_new_parts(table: Table, options: Options) -> Int {
  min(options.max_new_parts, min(table.rows.size, table.columns.size))
}

spec fn is_valid(table: Table, known: [Pattern], options: Options) -> Bool {
  table.is_valid()
    and (every given in known { given.is_valid(table.columns.size) })
    and options.min_new_parts <= most_new_parts(table, options)
    and known.size + most_new_parts(table, options) > 0
}

// No known pattern has under a tenth of its weight in measured columns, either.
spec fn is_accepted(table: Table, known: [Pattern], options: Options) -> Bool {
  is_valid(table, known, options) and coverage.covers(table, known)
}

// The reason that's given is true of the input. Any other reason comes before the first two here.
spec fn is_reason(problem: Problem, table: Table, known: [Pattern], options: Options) -> Bool {
  most = most_new_parts(table, options)
  match problem {
    :too_large => is_accepted(table, known, options)
    :barely_measured(_) => {
      is_valid(table, known, options) and coverage.is_true_of(problem, table, known)
    }
    :no_part_count => options.min_new_parts > most or known.size + most == 0
    else => problem.is_in_table(table) or problem.is_in_patterns(known, table.columns.size)
  }
}

// All that's claimed of an answer. `start` is the generator as the caller gave it.
spec fn Factors.answers(
  self,
  table: Table,
  source: Source?,
  known: [Pattern],
  start: random.Rng,
  options: Options,
) -> Bool {
  @has_sound_factors()
    and @has_sound_details()
    and @has_shape_of(table)
    and @keeps(known)
    and @comes_largest_first()
    and @has_best_count()
    and @has_allowed_trials(table, known, options)
    and @has_held_out_errors(table, source, known, start, options)
    and @describes_final_fit(table, source, known, start, options)
}

// No entry of either factor is negative, infinite or NaN.
spec fn Factors.has_sound_factors(self) -> Bool {
  (every part in @parts { are_quantities(part.pattern) })
    and every recipe in @recipes { are_quantities(recipe.amounts) }
}

// No other number in the answer is negative or NaN.
spec fn Factors.has_sound_details(self) -> Bool {
  (every part in @parts {
    0.0 <= part.size < F64.infinity()
      and every leader in part.leading_columns { leader.share > 0.0 }
  })
    and (every recipe in @recipes {
      every share in recipe.shares { share >= 0.0 }
    })
    and every trial in @trials { trial.error >= 0.0 }
}

// Each row has a recipe with an amount for each part, and each part a weight for each column.
spec fn Factors.has_shape_of(self, table: Table) -> Bool {
  @recipes.size == table.rows.size
    and (every row, recipe in @recipes {
      recipe.label == table.rows[row].label and recipe.amounts.size == @parts.size
    })
    and every part in @parts { part.pattern.size == table.columns.size }
}

// Each known pattern comes back under its name, bit for bit.
spec fn Factors.keeps(self, known: [Pattern]) -> Bool {
  every given in known {
    any part in @parts {
      part.known_name == given.name and identical(part.pattern, given.weights)
    }
  }
}

spec fn Factors.comes_largest_first(self) -> Bool {
  every at in 1..@parts.size { @parts[at - 1].size >= @parts[at].size }
}

// The number of parts is that of a trial, and every other trial has a higher error, or the same
// error and no fewer parts.
spec fn Factors.has_best_count(self) -> Bool {
  any chosen in @trials {
    chosen.part_count == @parts.size and every other in @trials {
      chosen.error < other.error
        or (chosen.error == other.error and chosen.part_count <= other.part_count)
    }
  }
}

// Every number of parts that the options allow has a trial, and no other number has one.
spec fn Factors.has_allowed_trials(self, table: Table, known: [Pattern], options: Options) -> Bool {
  most = most_new_parts(table, options)
  (every count in known.size + options.min_new_parts..=known.size + most {
    count == 0 or any trial in @trials { trial.part_count == count }
  })
    and every trial in @trials {
      trial.part_count > 0 and options.min_new_parts <= trial.part_count - known.size <= most
    }
}

// Each error is that of fits with the caller's known patterns and options, to the table with each
// fold hidden in turn.
spec fn Factors.has_held_out_errors(
  self,
  table: Table,
  source: Source?,
  known: [Pattern],
  start: random.Rng,
  options: Options,
) -> Bool {
  every trial in @trials {
    if held_out_error(table, source, known, start, options, trial.part_count) returns error {
      identical(trial.error, error)
    }
  }
}

// The answer describes the same kind of fit, with nothing hidden. Each part's amounts are at the
// same place in every recipe as it has in `parts`.
spec fn Factors.describes_final_fit(
  self,
  table: Table,
  source: Source?,
  known: [Pattern],
  start: random.Rng,
  options: Options,
) -> Bool {
  if final_fit(table, source, known, start, options, @parts.size) returns fit {
    @is_settled == fit.is_settled
      and if report.entries(fit, table.columns, known, options.leading_columns) returns entries {
        entries.size == @parts.size and every place, entry in entries { @lists(entry, place) }
      }
  }
}

spec fn Factors.lists(self, entry: Entry, place: Int) -> Bool {
  0 <= place < @parts.size
    and identical(@parts[place], entry.part)
    and entry.amounts.size == @recipes.size
    and every row, recipe in @recipes {
      place < recipe.amounts.size and identical(recipe.amounts[place], entry.amounts[row])
    }
}

fn plan_for(
  table: Table,
  source: Source?,
  known: [Pattern],
  start: random.Rng,
  options: Options,
) -> Plan {
  var rng = copy start
  Plan {
    width: table.columns.size,
    known,
    seed: rng.next(),
    starts: options.starts,
    max_rounds: options.max_rounds,
    source,
    outlier_limit: options.outlier_limit,
  }
}

fn final_fit(
  table: Table,
  source: Source?,
  known: [Pattern],
  start: random.Rng,
  options: Options,
  count: Size,
) -> Fit {
  plan_for(table, source, known, start, options).fit(table.rows.map(row => row.cells), count)
}

fn held_out_error(
  table: Table,
  source: Source?,
  known: [Pattern],
  start: random.Rng,
  options: Options,
  count: Size,
) -> F64 {
  require table.rows.all(row => row.cells.size == table.columns.size)

  plan = plan_for(table, source, known, start, options)
  cells = table.rows.map(row => row.cells)
  fold_count = min(options.folds, cells.sum(row => row.count(cell => cell is not none)))

  // The first random number was the plan's seed.
  var rng = copy start
  _ = rng.next()
  folds = deal(measured_in(cells), plan.width, fold_count, edit rng)
  plan.error(cells, folds, fold_count, count)
}

fn weighted_answer(
  table: Table,
  uncertainties: Uncertainties,
  known: [Pattern],
  start: random.Rng,
  options: Options,
) -> (WeightedFactors, random.Rng)? {
  var rng = copy start
  answer = find_weighted_parts(table, uncertainties, known, edit rng, options) catch _ {
    return none
  }

  (answer, rng)
}

// Two sets of uncertainties that differ only in missing cells get the same answer.
pub proof fn missing_uncertainties_have_no_influence(
  table: Table,
  a: Uncertainties,
  b: Uncertainties,
  known: [Pattern],
  start: random.Rng,
  options: Options,
) {
  require table.is_valid(), uncertainty.has_shape_of(table, a), uncertainty.has_shape_of(table, b)
  require every row, line in table.rows {
    every column, cell in line.cells { cell is none or identical(a[row][column], b[row][column]) }
  }

  claim uncertainty.are_valid(table, a) == uncertainty.are_valid(table, b)
  claim if weighted_answer(table, a, known, start, options) returns x
      and weighted_answer(table, b, known, start, options) returns y {
    identical(x, y)
  }

  if given_for_measured(table, a) returns left and given_for_measured(table, b) returns right {
    // Once the missing cells' are left out, the two sets are the same in every row.
    prove every row in 0..table.rows.size { identical(left[row], right[row]) }
    prove identical(left, right)
  }
}

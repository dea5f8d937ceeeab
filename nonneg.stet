// Factors a nonnegative table into a few additive parts and their amounts. It ignores missing
// cells, and chooses the number of parts by how well each number estimates cells that it can't see.

pub module

import random
import ./src/coverage
import ./src/fitting { Cells, Fit, Target }
import ./src/holdout { Folds, Plan }
import ./src/input { are_quantities }
import ./src/report { Entry }

pub type Table = input.Table
pub type Row = input.Row
pub type Pattern = input.Pattern
pub type Problem = input.Problem
pub type Part = report.Part
pub type Leader = report.Leader
pub type Recipe = report.Recipe
pub type Trial = holdout.Trial

pub type Positive = fitting.Positive
pub type FoldCount = Int where it >= 2

pub data Options {
  // The range of how many parts to try beyond the known ones. There's always at least one part in
  // all. There are never more new ones than rows or columns, since that many can fit any table.
  min_new_parts: Size = 0,
  max_new_parts: Size = 8,
  // How many groups the measured cells are dealt into. Each is hidden in turn.
  folds: FoldCount = 5,
  // How many random starts each fit gets, and how many rounds of refinement each start may take.
  starts: Positive = 3,
  max_rounds: Positive = 500,
  // The most leading columns to list for a part.
  leading_columns: Size = 5,
}

pub data Factors {
  // Largest first.
  parts: List<Part>,
  // One for each row, in the table's order.
  recipes: List<Recipe>,
  // The held-out error of each number of parts that was tried, fewest first.
  trials: List<Trial>,
  // This is false if the final fit was still improving after `max_rounds`.
  is_settled: Bool,
}

// Chooses the number of parts, and then fits that many to all of the measured cells. Every known
// pattern is one of the parts. The same arguments give the same answer, on any number of cores.
pub fn find_parts(
  table: Table,
  known: [Pattern],
  edit rng: random.Rng,
  options: Options = Options {},
) -> Factors fails Problem {
  // No entry of either factor is negative, infinite or NaN.
  claim if succeeds {
    every part in result.parts { are_quantities(part.pattern) }
  }

  claim if succeeds {
    every recipe in result.recipes { are_quantities(recipe.amounts) }
  }

  // No other number in the answer is negative or NaN.
  claim if succeeds {
    every part in result.parts {
      0.0 <= part.size < F64.infinity()
        and every leader in part.leading_columns { leader.share > 0.0 }
    }
  }

  claim if succeeds {
    every recipe in result.recipes {
      every share in recipe.shares { share >= 0.0 }
    }
  }

  claim if succeeds {
    every trial in result.trials { trial.error >= 0.0 }
  }

  // Each known pattern comes back under its name, bit for bit.
  claim if succeeds {
    every given in known {
      any part in result.parts {
        part.known_name == given.name and identical(part.pattern, given.weights)
      }
    }
  }

  // The number of parts is that of a trial, and every other trial has a higher error, or the same
  // error and no fewer parts.
  claim if succeeds {
    any chosen in result.trials {
      chosen.part_count == result.parts.size and every other in result.trials {
        chosen.error < other.error
          or (chosen.error == other.error and chosen.part_count <= other.part_count)
      }
    }
  }

  // Every number of parts that the options allow has a trial.
  spec most = min(options.max_new_parts, min(table.rows.size, table.columns.size))
  claim if succeeds {
    every count in known.size + options.min_new_parts..=known.size + most {
      count == 0 or any trial in result.trials { trial.part_count == count }
    }
  }

  // No other number has one.
  claim if succeeds {
    every trial in result.trials {
      trial.part_count > 0 and options.min_new_parts <= trial.part_count - known.size <= most
    }
  }

  // Each error is that of fits with the caller's known patterns and options, to the table with each
  // fold hidden in turn.
  claim if succeeds {
    every trial in result.trials {
      if held_out_error(table, known, old rng, options, trial.part_count) returns error {
        identical(trial.error, error)
      }
    }
  }

  // The answer describes the same kind of fit, with nothing hidden. Each part's amounts are at the
  // same place in every recipe as it has in `parts`.
  claim if succeeds and final_fit(table, known, old rng, options, result.parts.size) returns fit {
    result.is_settled == fit.is_settled
      and if report.entries(fit, table.columns, known, options.leading_columns) returns entries {
        entries.size == result.parts.size
          and every place, entry in entries { result.lists(entry, place) }
      }
  }

  // The parts come largest first.
  claim if succeeds {
    every at in 1..result.parts.size { result.parts[at - 1].size >= result.parts[at].size }
  }

  // Each row has a recipe with an amount for each part, and each part a weight for each column.
  claim if succeeds {
    result.recipes.size == table.rows.size and every row, recipe in result.recipes {
      recipe.label == table.rows[row].label and recipe.amounts.size == result.parts.size
    }
  }

  claim if succeeds {
    every part in result.parts { part.pattern.size == table.columns.size }
  }

  // No answer has a known pattern with under a tenth of its weight in measured columns.
  spec is_covered = coverage.covers(table, known)
  claim if succeeds { is_covered }

  // Bad input is always refused, and other input only as too large. That the answer would then
  // really overflow is only tested.
  spec is_valid = table.is_valid()
    and (every given in known { given.is_valid(table.columns.size) })
    and options.min_new_parts <= most
    and known.size + most > 0
  claim if is_valid and is_covered { succeeds or fails Problem.too_large } else { fails }

  // The reason that's given is true of the input. Any other reason comes before the first two here.
  claim if fails problem {
    match problem {
      :too_large => is_valid and is_covered
      :barely_measured(_) => is_valid and coverage.is_true_of(problem, table, known)
      :no_part_count => options.min_new_parts > most or known.size + most == 0
      else => problem.is_in_table(table) or problem.is_in_patterns(known, table.columns.size)
    }
  }

  width = table.columns.size
  table.check()
  input.check_patterns(known, width)
  part_counts = counts_to_try(known.size, min(table.rows.size, width), options)
  if part_counts.is_empty() { fail :no_part_count }
  coverage.check(table, known)

  cells = table.rows.map(row => row.cells)
  plan = Plan {
    width,
    known,
    seed: rng.next(),
    starts: options.starts,
    max_rounds: options.max_rounds,
  }

  // With a fold for each measured cell, any further ones would be empty.
  fold_count = min(options.folds, cells.sum(row => row.count(cell => cell is not none)))
  folds = holdout.deal(holdout.measured_in(cells), width, fold_count, edit rng)
  trials = holdout.judge(cells, folds, fold_count, plan, part_counts)
  prove every tried in known.size + options.min_new_parts..=known.size + most {
    tried == 0 or any trial in trials { trial.part_count == tried }
  } by {
    prove tried == 0 or part_counts.has(known.size + (tried - known.size))
    prove tried == 0 or any at in 0..trials.size { trials[at].part_count == tried }
  }

  count = holdout.best_trial(trials).part_count

  fit = Target.new(cells, width, known).best_fit(count, plan.seed, plan.starts, plan.max_rounds)
  entries = report.entries(fit, table.columns, known, options.leading_columns)
  Factors {
    parts: entries.map(entry => entry.part),
    recipes: report.recipes(table, entries),
    trials,
    is_settled: fit.is_settled,
  }
}

fn counts_to_try(known_count: Size, shorter_side: Size, options: Options) -> List<Size> {
  claim every count in result {
    count > 0
      and options.min_new_parts <= count - known_count <= min(options.max_new_parts, shorter_side)
  }

  claim every new in options.min_new_parts..=min(options.max_new_parts, shorter_side) {
    known_count + new == 0 or result.has(known_count + new)
  }

  var counts = List<Size>()
  for new in options.min_new_parts..=min(options.max_new_parts, shorter_side) {
    if known_count + new > 0 { counts.push(known_count + new) }
  }

  counts
}

// The rest is only for claims and tests. It says what a search is made of, apart from the code that
// runs one, so that a slip there can't change this too.

spec fn Factors.lists(self, entry: Entry, place: Int) -> Bool {
  0 <= place < @parts.size
    and identical(@parts[place], entry.part)
    and entry.amounts.size == @recipes.size
    and every row, recipe in @recipes {
      place < recipe.amounts.size and identical(recipe.amounts[place], entry.amounts[row])
    }
}

fn plan_for(table: Table, known: [Pattern], start: random.Rng, options: Options) -> Plan {
  var rng = copy start
  Plan {
    width: table.columns.size,
    known,
    seed: rng.next(),
    starts: options.starts,
    max_rounds: options.max_rounds,
  }
}

fn final_fit(
  table: Table,
  known: [Pattern],
  start: random.Rng,
  options: Options,
  count: Size,
) -> Fit {
  plan_for(table, known, start, options).fit(table.rows.map(row => row.cells), count)
}

fn held_out_error(
  table: Table,
  known: [Pattern],
  start: random.Rng,
  options: Options,
  count: Size,
) -> F64 {
  require table.rows.all(row => row.cells.size == table.columns.size)

  plan = plan_for(table, known, start, options)
  cells = table.rows.map(row => row.cells)
  fold_count = min(options.folds, cells.sum(row => row.count(cell => cell is not none)))

  // The first random number was the plan's seed.
  var rng = copy start
  _ = rng.next()
  folds = holdout.deal(holdout.measured_in(cells), plan.width, fold_count, edit rng)
  plan.error(cells, folds, fold_count, count)
}

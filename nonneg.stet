// Factors a nonnegative table into a few additive parts and their amounts. It ignores missing
// cells, and chooses the number of parts by how well each number estimates cells that it can't see.

pub module

import random
import ./src/fitting { Target }
import ./src/holdout { Plan }
import ./src/input
import ./src/report

pub type Table = input.Table
pub type Row = input.Row
pub type Pattern = input.Pattern
pub type Problem = input.Problem
pub type Part = report.Part
pub type Leader = report.Leader
pub type Recipe = report.Recipe
pub type Trial = holdout.Trial

pub type Positive = fitting.Positive
pub type FoldCount = Int where it >= 2

pub data Options {
  // The range of how many parts to try beyond the known ones. There's always at least one part in
  // all. There are never more new ones than rows or columns, since that many can fit any table.
  min_new_parts: Size = 0,
  max_new_parts: Size = 8,
  // How many groups the measured cells are dealt into. Each is hidden in turn.
  folds: FoldCount = 5,
  // How many random starts each fit gets, and how many rounds of refinement each start may take.
  starts: Positive = 3,
  max_rounds: Positive = 500,
  // The most leading columns to list for a part.
  leading_columns: Size = 5,
}

pub data Factors {
  // Largest first.
  parts: List<Part>,
  // One for each row, in the table's order.
  recipes: List<Recipe>,
  // The held-out error of each number of parts that was tried, fewest first.
  trials: List<Trial>,
  // This is false if the final fit was still improving after `max_rounds`.
  is_settled: Bool,
}

// Chooses the number of parts, and then fits that many to all of the measured cells. Every known
// pattern is one of the parts. The same arguments give the same answer, on any number of cores.
pub fn find_parts(
  table: Table,
  known: [Pattern],
  edit rng: random.Rng,
  options: Options = Options {},
) -> Factors fails Problem {
  width = table.columns.size
  table.check()
  input.check_patterns(known, width)
  part_counts = counts_to_try(known.size, min(table.rows.size, width), options)
  if part_counts.is_empty() { fail :no_part_count }

  cells = table.rows.map(row => row.cells)
  plan = Plan {
    width,
    known,
    part_counts,
    seed: rng.next(),
    starts: options.starts,
    max_rounds: options.max_rounds,
  }

  // With a fold for each measured cell, any further ones would be empty.
  fold_count = min(options.folds, cells.sum(row => row.count(cell => cell is not none)))
  folds = holdout.deal(cells, width, fold_count, edit rng)
  trials = holdout.judge(cells, folds, fold_count, plan)
  count = holdout.best_trial(trials).part_count

  fit = Target.new(cells, width, known).best_fit(count, plan.seed, plan.starts, plan.max_rounds)
  entries = report.entries(fit, table.columns, known, options.leading_columns)
  Factors {
    parts: entries.map(entry => entry.part),
    recipes: report.recipes(table, entries),
    trials,
    is_settled: fit.is_settled,
  }
}

fn counts_to_try(known_count: Size, shorter_side: Size, options: Options) -> List<Size> {
  var counts = List<Size>()
  for new in options.min_new_parts..=min(options.max_new_parts, shorter_side) {
    if known_count + new > 0 { counts.push(known_count + new) }
  }

  counts
}

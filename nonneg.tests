// The tests that need nonneg.stet's private names, or that guard its public ones. The other tests
// of whole calls are in tests/, by subject.
import ./src/samples { Planted }
import ./tests/helpers { factored, labeled, rebuilt, weighted }

// The claims say nothing of a call in which the functions that they name don't return.
test "the errors and the parts are those that the claims describe" (seed: u32) {
  var rng = random.new(seed)
  table = labeled(Planted.new(6, 5, 2, edit rng).cells(0.1, 0.1, edit rng))
  known = List.filled_by(rng.below(3), at => {
    Pattern { name: "k{at}", weights: List.filled_by(5, _ => rng.float()) }
  })

  options = Options {
    max_new_parts: 2,
    folds: rng.between(2, 6),
    starts: rng.between(1, 3),
    max_rounds: rng.between(1, 12),
    leading_columns: rng.below(7),
  }

  drawn = table.rows.map(row => row.cells.map(_ => 0.01 + 0.1 * rng.float()))
  sources: List<Source?> = [none, Source.given(given_for_measured(table, drawn)), Source.share(0.1)]
  given = sources[rng.below(3)]
  start = copy rng
  factors = match given {
    none => find_parts(table, known, edit rng, options)
    some(:given(_)) => find_weighted_parts(table, drawn, known, edit rng, options).factors
    some(:share(share)) => find_parts_with_share(table, share, known, edit rng, options).factors
  }

  for trial in factors.trials {
    expect trial.error == held_out_error(table, given, known, start, options, trial.part_count)
  }

  fit = final_fit(table, given, known, start, options, factors.parts.size)
  expect factors.is_settled == fit.is_settled
  for place, entry in report.entries(fit, table.columns, known, options.leading_columns) {
    expect factors.parts[place] == entry.part
    expect factors.recipes.map(recipe => recipe.amounts[place]) == entry.amounts
  }
}

// This stops building if `Factors` gains a field, or `find_parts` a way to fail.
test "a program that names every field and every problem still builds" {
  count = {
    Factors { parts, recipes: _, trials: _, is_settled: _ } = factored([[1.0]])
    parts.size
  } catch problem {
    match problem {
      :nothing_measured | :no_part_count | :too_large => -1
      :row_size(at) | :pattern_size(at) | :barely_measured(at) => -at
      :bad_cell(at, _) | :bad_weight(at, _) => -at
    }
  }

  expect count == 1
}

// This stops building if `WeightedFactors` gains a field, or `find_weighted_parts` a way to fail.
test "a program that names all that comes with its own uncertainties still builds" {
  count = {
    WeightedFactors { factors, quality: found } = weighted([[1.0]], [[1.0]])
    Quality { residuals: _, row_misfits: _, column_misfits: _, outliers: _ } = found
    factors.parts.size
  } catch failure {
    match failure {
      Problem(_) | UncertaintyProblem(:uncertainty_shape) => -1
      UncertaintyProblem(:bad_uncertainty(at, _)) => -at
    }
  }

  expect count == 1
}

// This goes by the parts that the search finds, before they're assessed. It's here because
// the files in tests/ can't call `search`.
pub fn has_overflowing_residual(
  cells: Cells,
  share: Share,
  known: [Pattern],
  options: Options,
) -> Bool fails Problem {
  var rng = random.new(1)
  factors = search(labeled(cells), Source.share(share), known, edit rng, options)
  for column, listed in column_means.uncertainties(cells, cells[0].size, share) {
    spread = listed else continue
    for row, line in cells {
      value = line[column] else continue
      if not ((value - rebuilt(factors, row, column)) / spread).is_finite() { return true }
    }
  }

  false
}

// The rules that must always hold, tried on little tables of awkward numbers with each call.
import math
import nonneg { Factors, Limit, Options, Pattern, has_overflowing_residual }
import random
import ../src/cells { Cells }
import ../src/column_means { Share }
import ./helpers { factored, labeled, outlier_cells, rebuilt, weighted, with_share }

const awkward = [0.0, 0.0, 1.0, 1.0, 2.0, 0.3, 5e-324, 1e-160, 1e-20, 1e20, 1e140]

const awkward_uncertainties = [1.0, 0.1, 0.01, 3.0, 1e-6, 1e6, 1e-30, 1e30, 1e-140, 1e308]

const awkward_shares: List<Share> = [0.1, 0.1, 0.5, 2.0, 1e-6, 1e6, 1e-140, 1e160]

const hasty = Options { max_new_parts: 3, starts: 1, max_rounds: 30 }

fn awkward_input(edit rng: random.Rng) -> (Cells, List<Pattern>) {
  (height, width) = (rng.between(1, 5), rng.between(1, 5))
  kinds = rng.between(1, awkward.size)
  var cells: Cells = List.filled_by(height, _ => {
    List.filled_by(width, _ => if rng.chance(0.25) {
      none
    } else {
      some(awkward[rng.below(kinds)])
    })
  })

  cells[0][0] = awkward[rng.below(kinds)]
  known = List.filled_by(rng.below(3), at => {
    weights = List.filled_by(width, _ => awkward[rng.below(6)])

    // A pattern that would be refused loses its unmeasured weights, as README.md suggests.
    seen = List.filled_by(width, column => {
      if cells.any(row => row[column] is not none) { weights[column] } else { 0.0 }
    })

    Pattern {
      name: "k{at}",
      weights: if 10.0 * seen.sum() < weights.sum() { seen } else { weights },
    }
  })

  (cells, known)
}

fn expect_rules(factors: Factors, cells: Cells, known: [Pattern]) {
  width = cells[0].size
  parts = factors.parts
  expect parts.all(part => part.pattern.all(weight => weight >= 0.0 and weight.is_finite()))
  expect parts.map(part => -part.size).is_sorted()
  expect parts.count(part => part.known_name is not none) == known.size
  for given in known {
    expect parts.any(part => part.known_name == given.name and part.pattern == given.weights)
  }

  lowest = factors.trials.map(trial => trial.error).min()
  expect factors.trials.first_where(trial => trial.error == lowest)?.part_count == parts.size

  expect factors.recipes.map(recipe => recipe.label) == labeled(cells).rows.map(row => row.label)
  for recipe in factors.recipes {
    expect recipe.amounts.all(amount => amount >= 0.0 and amount.is_finite())
    expect recipe.shares.sum() == 0.0 or (recipe.shares.sum() - 1.0).abs() < 1e-12
  }

  for at, part in parts {
    size = part.pattern.sum() * math.sum_of(factors.recipes, recipe => recipe.amounts[at])
    expect (part.size - size).abs() <= 1e-12 * size + 1e-300

    total = part.pattern.sum()
    expect part.known_name is not none or total == 0.0 or (total - 1.0).abs() < 1e-12
    for leader in part.leading_columns {
      expect leader.label == "c{leader.column}"
      expect (leader.share - part.pattern[leader.column] / total).abs() < 1e-12
    }

    for row, recipe in factors.recipes {
      whole = List.filled_by(width, column => rebuilt(factors, row, column)).sum()
      expect (recipe.shares[at] * whole - recipe.amounts[at] * total).abs()
        <= 1e-12 * whole + 1e-300
    }
  }
}

test "the rules hold on awkward little tables" (seed: u32) {
  var rng = random.new(seed)
  (cells, known) = awkward_input(edit rng)
  expect_rules(factored(cells, known, hasty), cells, known)
}

test "the rules hold on awkward little tables with awkward uncertainties" (seed: u32) {
  var rng = random.new(seed)
  (cells, known) = awkward_input(edit rng)
  kinds = rng.between(1, awkward_uncertainties.size)
  given = cells.map(row => row.map(_ => awkward_uncertainties[rng.below(kinds)]))
  limits: List<Limit?> = [4.0, 4.0, 0.5, 5e-324, F64.infinity(), none]
  options = Options { ..hasty, outlier_limit: limits[rng.below(limits.size)] }
  found = weighted(cells, given, known, options)
  expect_rules(found.factors, cells, known)

  var beyond = List<(Size, Size)>(), ignored = copy given
  for row, line in cells {
    for column, cell in line {
      residual = found.quality.residuals[row][column]
      value = cell else {
        expect residual is none
        ignored[row][column] = [F64.nan(), -1.0, 1e-300][rng.below(3)]
        continue
      }

      each = residual else panic("a measured cell has a residual")
      estimate = rebuilt(found.factors, row, column)
      expect (each - (value - estimate) / given[row][column]).abs()
        <= 1e-14 * max(value, estimate) / given[row][column] + 1e-300
      if options.outlier_limit is some(limit) and each.abs() > limit { beyond.push((row, column)) }
    }
  }

  expect outlier_cells(found).sorted() == beyond
  expect found.quality.outliers.map(outlier => -outlier.residual.abs()).is_sorted()
  expect weighted(cells, ignored, known, options) == found
}

test "with a share, the rules hold and the fit is that of the uncertainties that are listed" (
  seed: u32,
) {
  var rng = random.new(seed)
  (cells, known) = awkward_input(edit rng)
  share = awkward_shares[rng.below(awkward_shares.size)]
  limits: List<Limit?> = [4.0, 0.5, none]
  options = Options { ..hasty, outlier_limit: limits[rng.below(limits.size)] }
  if has_overflowing_residual(cells, share, known, options) {
    expect with_share(cells, share, known, options) fails :too_large
    return
  }

  found = with_share(cells, share, known, options)
  expect_rules(found.factors, cells, known)

  // The trials may differ, so the number of parts is fixed.
  new = found.factors.parts.size - known.size
  given = cells.map(_ => found.column_uncertainties.map(each => each else F64.nan()))
  own = weighted(cells, given, known, Options { ..options, min_new_parts: new, max_new_parts: new })
  expect own.factors == Factors { ..found.factors, trials: own.factors.trials }
  expect own.quality == found.quality
}

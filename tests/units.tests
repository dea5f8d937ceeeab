// The unit of a table, a column or a row changes only its own estimates.
import nonneg { Factors, Options, Part, Pattern, Recipe, Uncertainties, WeightedFactors }
import random
import ../src/cells { Cells }
import ../src/samples { Planted, is_within }
import ./helpers { all_measured, factored, grid, patterns, rebuilt, weighted, with_share }

// Scaling by a power of two is exact. The larger one takes the sizes to about 1e303.
test "a table on another scale gets the same answer, on that scale" {
  var rng = random.new(8)
  planted = Planted.new(8, 6, 2, edit rng)
  cells = planted.cells(0.1, 0.05, edit rng)
  known = [Pattern { name: "lamp", weights: planted.patterns[0] }]
  scale = (2.0).powi(each(-900, 1003))
  plain = factored(cells, known)
  scaled = factored(cells.map(row => row.map(cell => cell.map(value => value * scale))), known)
  expect scaled == Factors {
    ..plain,
    parts: plain.parts.map(part => Part { ..part, size: part.size * scale }),
    recipes: plain.recipes.map(recipe => Recipe {
      ..recipe,
      amounts: recipe.amounts.map(amount => amount * scale),
    }),
  }
}

test "columns in much smaller units, with two cells missing, are still one part" {
  var cells = all_measured(grid(6, 4, (i, j) => F64(i + 1) * [1.0, 1.0, 1000.0, 1000.0][j]))
  cells[4][3] = none
  cells[5][2] = none
  seed = each(1..=10)
  shared = with_share(cells, 0.1, seed: seed)
  own = weighted(cells, List.filled(6, [0.35, 0.35, 300.0, 320.0]), seed: seed)
  expect shared.quality.outliers.is_empty() and own.quality.outliers.is_empty()
  for factors in [shared.factors, own.factors] {
    expect factors.parts.map(part => is_within(part.size, 42042.0, 0.01)) == [true]
    for row, recipe in factors.recipes {
      expect is_within(recipe.amounts[0], 2002.0 * F64(row + 1), 0.01)
    }
  }
}

test "a column in hundredths doesn't split one part, even if one of its cells is missing" {
  var cells = all_measured(grid(6, 4, (i, j) => F64(i + 1) * [0.01, 1.0, 2.0, 3.0][j]))
  if each(false, true) { cells[5][0] = none }
  factors = with_share(cells, 0.5, seed: each(1..=10)).factors
  expect factors.parts.map(part => is_within(part.size, 126.21, 0.01)) == [true]
  expect factors.trials[0].error < 0.001 and is_within(rebuilt(factors, 5, 0), 0.06, 0.01)
}

test "a column with one cell is estimated in its own unit, though a trial leaves it blank" {
  unit = each(1.0, 1e9)
  var cells = all_measured(grid(6, 5, (i, j) => F64(1 + i + (1 + 2 * i % 3) * [0, 0, 1, 2, 3][j])))
  for row in 1..6 { cells[row][0] = none }
  cells[0][0] = unit

  known = patterns([[unit, 1.0, 1.0, 1.0, 1.0]])
  factors = with_share(cells, 0.1, known, Options { max_new_parts: 1 }).factors
  expect factors.trials.map(trial => trial.error) == [0.46569, 0.0]
  for row in 0..6 {
    expect is_within(rebuilt(factors, row, 0), F64(row + 1) * unit, 1e-3)
  }
}

// All that a call with uncertainties is given. Without `given`, it's a share of a tenth.
data Measured { cells: Cells, given: Uncertainties?, known: List<Pattern> }

// Up to two of the parts are known. The last column may be blank, or have one cell, which leaves it
// blank in a trial. Otherwise each line has enough cells to settle its weights, or rounding would.
fn Measured.drawn(count: Size, edit rng: random.Rng) -> Measured {
  (height, width) = (rng.between(10, 14), rng.between(9, 11))
  planted = Planted.new(height, width, count, edit rng)
  values = grid(height, width, (row, column) => planted.value(row, column))
  var cells = values.map(row => row.map(value => some(value * (0.95 + 0.1 * rng.float()))))
  for edit row in cells { row[rng.below(width)] = none }
  for row in [0, 1, height][rng.below(3)]..height { cells[row][width - 1] = none }

  kinds: List<Uncertainties?> = [
    none,
    values.map(row => row.map(value => 0.01 + 0.03 * value)),
    values.map(row => row.map(_ => (10.0).pow(2.0 * rng.float() - 3.0))),
  ]

  known = patterns(planted.patterns.first_items(rng.below(3)))
  Measured { cells, given: kinds[rng.below(3)], known }
}

fn Measured.in_units(self, units: [F64]) -> Measured {
  Measured {
    cells: @cells.map(row => List.filled_by(row.size, at => row[at].map(each => each * units[at]))),
    given: @given.map(all => grid(all.size, units.size, (row, at) => all[row][at] * units[at])),
    known: patterns(
      grid(@known.size, units.size, (part, at) => @known[part].weights[at] * units[at])
    ),
  }
}

fn Measured.answer(self, options: Options) -> WeightedFactors {
  if @given is some(all) { return weighted(@cells, all, @known, options) }
  found = with_share(@cells, 0.1, @known, options)
  WeightedFactors { factors: found.factors, quality: found.quality }
}

test "a column's unit scales its own estimates, and changes no other, no residual and no trial" {
  var rng = random.new(each(0..150))
  count = rng.between(1, 3)
  plain = Measured.drawn(count, edit rng)
  var units = plain.cells[0].map(_ => (10.0).pow(12.0 * rng.float() - 6.0))

  // A blank column mustn't get nine tenths of a known pattern, which would then be refused.
  units[units.size - 1] = min(units[units.size - 1], units[..count].min() else 1.0)

  options = Options { max_new_parts: count - plain.known.size, starts: 1 }
  (wanted, found) = (plain.answer(options), plain.in_units(units).answer(options))
  expect found.factors.parts.size == wanted.factors.parts.size
  for at, trial in wanted.factors.trials {
    expect (found.factors.trials[at].error - trial.error).abs() < 1e-4
  }

  for row, line in wanted.quality.residuals {
    for column, residual in line {
      estimate = rebuilt(found.factors, row, column) / units[column]
      expect (estimate - rebuilt(wanted.factors, row, column)).abs() < 1e-5
      expect ((found.quality.residuals[row][column] else 0.0) - (residual else 0.0)).abs() < 1e-4
    }
  }
}

test "rows in units of their own are still one part, with cells missing" {
  var rng = random.new(each(0..100))
  rows = List.filled_by(4, _ => (10.0).pow(6.0 * rng.float() - 3.0))
  columns = List.filled_by(6, _ => (10.0).pow(6.0 * rng.float() - 3.0))
  units = grid(4, 6, (row, column) => rows[row] * columns[column])
  var cells = all_measured(units.map(row => row.map(unit => unit * (9.9 + 0.2 * rng.float()))))
  for edit row in cells { row[rng.below(6)] = none }
  factors = weighted(cells, units, [], Options { max_new_parts: 1 }).factors
  for row, line in units {
    for column, unit in line {
      if cells.all(other => other[column] is none) { continue }
      expect (rebuilt(factors, row, column) / unit - 10.0).abs() < 0.5
    }
  }
}

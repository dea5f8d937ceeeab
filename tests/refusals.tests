// What's refused and in which order, and the rule that a tenth of a known pattern is measured.
import math
import nonneg { Options, Pattern, ShareProblem, Uncertainties }
import random
import ../src/cells { Cells }
import ../src/samples { are_within, is_within }
import ./helpers {
  everywhere, factored, leveled, leveled_with_share, levels, patterns, unmixed, weighted,
  with_share,
}

const first_column_blank: Cells = [[none, 1.0, 2.0], [none, 2.0, 4.0], [none, 3.0, 6.0]]

test "what can't be factored is refused" {
  expect factored([[1.0, -1.0]]) fails :bad_cell(0, 1)
  expect factored([[1.0, 1.0]], [Pattern { name: "p", weights: [1.0] }]) fails :pattern_size(0)
  expect factored([[1e308, 1e308], [1e308, 1e308]]) fails :too_large

  options = each(
    Options { max_new_parts: 0 },
    Options { min_new_parts: 2, max_new_parts: 1 },
    Options { min_new_parts: 3 },
  )
  expect factored([[1.0, 2.0], [3.0, 4.0]], options: options) fails :no_part_count
}

test "a known pattern whose peak no row measures is refused" {
  peak = Pattern { name: "peak", weights: [1.0, 0.0001, 0.0] }
  expect factored(first_column_blank, [peak], Options {}) fails :barely_measured(0)
}

test "the first barely measured pattern is named, unless there's another reason to refuse" {
  three = patterns([[0.0, 0.0, 0.0], [1.0, 1.0, 1.0], [1.0, 0.0, 0.0]])
  expect factored(
    first_column_blank,
    three + patterns([[100.0, 1.0, 1.0]]),
    Options {},
  ) fails :barely_measured(2)
  expect factored(
    first_column_blank,
    three + patterns([[100.0, 1.0, -1.0]]),
    Options {},
  ) fails :bad_weight(3, 2)
  expect factored(first_column_blank, three, Options { min_new_parts: 4 }) fails :no_part_count
}

test "a barely measured pattern is named, even if the answer would be too large" {
  expect unmixed([[none, 1e308, 1e308]], [1.0, 1.0, 1.0]) fails :too_large
  expect unmixed([[none, 1e308, 1e308]], [100.0, 1.0, 1.0]) fails :barely_measured(0)
}

test "a pattern with exactly a tenth in measured columns is accepted" {
  cells: Cells = [[none, 2.0], [none, 3.0]]
  factors = unmixed(cells, [9.0, 1.0])
  expect is_within(factors.recipes[0].amounts[0], 2.0, 1e-4)
  expect is_within(factors.recipes[1].amounts[0], 3.0, 1e-4)
  expect is_within(factors.parts[0].size, 50.0, 1e-4)
  expect unmixed(cells, [9.01, 1.0]) fails :barely_measured(0)
}

// As floats, 0.1 is a little over a ninth of 0.9, and 0.3 a little under a ninth of 2.7.
test "each call judges a tenth exactly, on the floats" {
  cells: Cells = [[none, 2.0], [none, 3.0]]
  (over, under) = (patterns([[0.9, 0.1]]), patterns([[2.7, 0.3]]))
  options = Options { max_new_parts: 0 }
  given = everywhere(cells, 1.0)
  answers = [
    factored(cells, over, options),
    weighted(cells, given, over, options).factors,
    with_share(cells, 0.1, over, options).factors,
  ]

  for factors in answers {
    expect are_within(levels(factors), [20.0, 30.0], 1e-3)
    expect is_within(factors.parts[0].size, 50.0, 1e-3)
  }

  expect factored(cells, under, options) fails :barely_measured(0)
  expect weighted(cells, given, under, options) fails :barely_measured(0)
  expect with_share(cells, 0.1, under, options) fails :barely_measured(0)
}

test "tails can be trusted by setting the unmeasured weights to zero" {
  cells: Cells = [[none, 2.0, 2.0, 2.0]]
  expect unmixed(cells, [1000.0, 1.0, 1.0, 1.0]) fails :barely_measured(0)
  factors = unmixed(cells, [0.0, 1.0, 1.0, 1.0])
  expect is_within(factors.recipes[0].amounts[0], 2.0, 1e-4)
    and is_within(factors.parts[0].size, 6.0, 1e-4)
}

test "one zero makes a column measured, even though a trial hides it" {
  factors = unmixed([[0.0, 0.0, 0.0, 0.0], [none, 2.0, 2.0, 2.0]], [1000.0, 1.0, 1.0, 1.0])
  expect factors.recipes[0].amounts == [0.0] and is_within(factors.recipes[1].amounts[0], 2.0, 1e-4)
  expect is_within(factors.parts[0].size, 2006.0, 1e-4)
}

test "a very uncertain column counts as measured" {
  peak = patterns([[1000.0, 1.0, 1.0]])
  found = weighted([[5.0, 2.0, 2.0]], [[1e30, 1.0, 1.0]], peak, Options { max_new_parts: 0 })
  expect are_within(levels(found.factors), [2.0], 1e-3)
    and found.quality.residuals[0][0] is not none
}

// Whole weights often land on exactly a tenth, and scaling by a power of two is exact.
test "the first pattern with under a tenth measured is refused, and no other size is wild" (
  seed: u32,
) {
  var rng = random.new(seed)
  width = rng.between(2, 6)
  is_blank = List.filled_by(width, _ => rng.chance(0.5))
  var cells: Cells = List.filled_by(rng.between(1, 4), _ => {
    is_blank.map(blank => if blank or rng.chance(0.3) { none } else { some(F64(rng.below(4))) })
  })

  cells[rng.below(cells.size)][rng.below(width)] = 1.0
  measured = List
    .filled_by(width, column => column)
    .filter(column => cells.any(row => row[column] is not none))
  wholes = List.filled_by(rng.between(1, 3), _ => {
    List.filled_by(width, _ => [0, 0, 1, 1, 2, 9, 9, 18, 1000][rng.below(9)])
  })

  known = wholes.map(weights => {
    scale = rng.between(-900, 1014)
    Pattern { name: "k", weights: weights.map(weight => F64(weight).ldexp(scale)) }
  })

  options = Options { max_new_parts: 1, folds: 2, starts: 1, max_rounds: 30 }
  if wholes.find_where(weights => 10 * measured.sum(column => weights[column]) < weights.sum())
      is some(first) {
    expect factored(cells, known, options) fails :barely_measured(first)
    return
  }

  factors = factored(cells, known, options)
  for at, part in factors.parts {
    added = math.sum_of(factors.recipes, recipe => {
      math.sum_of(measured, column => recipe.amounts[at] * part.pattern[column])
    })

    expect part.size <= 10.000001 * added + 1e-9
  }
}

test "a bad uncertainty is named, unless a cell is bad too" {
  given: Uncertainties = [[1.0, 1.0], [each(0.0, F64.nan(), F64.infinity()), -1.0]]
  expect leveled([[1.0, 2.0], [3.0, 4.0]], given) fails :bad_uncertainty(1, 0)
  expect leveled([[1.0, 2.0], [3.0, -4.0]], given) fails :bad_cell(1, 1)
}

test "uncertainties of the wrong shape are refused, unless a cell is bad too" {
  given: Uncertainties = if each(true, false) { [[0.0, 1.0], [1.0]] } else { [[1.0, 1.0]] }
  expect leveled([[1.0, 2.0], [3.0, 4.0]], given) fails :uncertainty_shape
  expect leveled([[1.0, 2.0], [3.0, -4.0]], given) fails :bad_cell(1, 1)
}

test "bad uncertainties come after a barely measured pattern, and before too large an answer" {
  peak = patterns([[1.0, 0.0001, 0.0]])
  expect weighted(first_column_blank, [], peak) fails :barely_measured(0)
  expect leveled([[1e308, 1e308]], [[1.0, 0.0]]) fails :bad_uncertainty(0, 1)
  expect leveled([[1e308, 1e308]], [[1.0, 1.0]]) fails :too_large
}

test "a bad share is refused, after every other reason but too large an answer" {
  share = each(0.0, -0.0, -0.1, F64.nan(), F64.infinity())
  cells: Cells = [[1.0, 2.0], [3.0, 4.0]]
  expect leveled_with_share(cells, share) fails :bad_share
  expect leveled_with_share([[1.0, 2.0], [3.0, -4.0]], share) fails :bad_cell(1, 1)
  expect with_share(cells, share, patterns([[1.0]])) fails :pattern_size(0)
  expect with_share(cells, share, [], Options { min_new_parts: 3 }) fails :no_part_count
  expect with_share(first_column_blank, share, patterns([[1.0, 0.0, 0.0]])) fails :barely_measured(
    0
  )
  expect leveled_with_share([[1e308, 1e308]], share) fails :bad_share
  expect leveled_with_share([[1e308, 1e308]], 0.1) fails :too_large
}

expect "{ShareProblem.bad_share}" == "the share is zero, negative, infinite or NaN"

// Numbers at the limits of a float, and when an answer is refused as too large.
import nonneg { Options, Pattern, Problem, has_overflowing_residual }
import ../src/cells { Cells }
import ../src/samples { are_within, is_within }
import ./helpers { factored, leveled, leveled_with_share, patterns, unmixed, weighted, with_share }

test "the largest size and amount that a float holds aren't refused" {
  known = [Pattern { name: "one", weights: [1.0] }]
  factors = factored([[1.79e308]], known, Options { max_new_parts: 0 })
  expect factors.parts[0].size > 1.78e308 and factors.recipes[0].amounts[0] > 1.78e308
}

test "an amount that's too small for a float is zero" {
  known = [Pattern { name: "vast", weights: [1e300, 1e300] }]
  factors = factored([[1e-300, 1e-300]], known, Options { max_new_parts: 0 })
  expect factors.recipes[0].amounts == [0.0] and factors.parts[0].size > 0.0
}

test "a pattern whose total is too large for a float is judged like any other" {
  cells: Cells = [[none, none, 4.0]]
  expect is_within(unmixed(cells, [1e308, 1e308, 1e308]).parts[0].size, 12.0, 1e-4)
  expect unmixed(cells, [1e308, 1e308, 1e306]) fails :barely_measured(0)
}

test "a residual that would overflow is refused" {
  expect leveled([[0.0, 1e300]], [[1e-300, 1e-300]]) fails :too_large
}

// A fit takes these uncertainties to be far closer than they are, and so misses the second cell.
test "with a share, a residual that would overflow is refused as it is with one's own" {
  cells: Cells = [[1e140, 5e-324]]
  known = patterns([[0.3, 1.0]])
  options = Options { max_new_parts: 0, outlier_limit: none }
  expect has_overflowing_residual(cells, 1e6, known, options)
  expect with_share(cells, 1e6, known, options) fails :too_large
  expect weighted(cells, [[1e146, 5e-318]], known, options) fails :too_large
}

test "a share may be over 1, unless an uncertainty would overflow" {
  expect leveled_with_share([[1.0, 2.0], [3.0, 4.0]], 2.0).column_uncertainties == [4.0, 6.0]
  expect leveled_with_share([[1e300, 1e300]], 1e10) fails :too_large
}

// The trial that hides the zero sees a mean of 1e300, and the whole table has half of that.
test "an uncertainty that overflows only in a trial isn't refused" {
  found = leveled_with_share([[1e300, 1e299], [0.0, 1e299]], 3e8)
  expect are_within(found.column_uncertainties, [1.5e308, 3e307], 1e-3)
  expect found.factors.trials[0].error
    == leveled_with_share([[10.0, 1.0], [0.0, 1.0]], 3e8).factors.trials[0].error
}

test "every overflow is refused in the same words, which don't blame a part" {
  reasons = [
    "{with_share([[1e300, 1e300]], 1e10).factors.parts.size}" catch Problem(p) { "{p}" },
    "{leveled([[0.0, 1e300]], [[1e-300, 1e-300]]).factors.parts.size}" catch Problem(p) { "{p}" },
    "{unmixed([[1.7e308, 1.7e308]], [1.0, 1.0]).parts.size}" catch p { "{p}" },
  ]

  expect reasons == List.filled(3, "a number in the answer would be too large for a float")
}

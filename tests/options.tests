// What each option of the search changes. The outlier limit is in spikes.tests.
import nonneg { Factors, Options, Pattern }
import random
import ../src/cells { Cells }
import ../src/samples { Planted }
import ./helpers { factored, rebuilt }

expect Options {} == Options {
  min_new_parts: 0,
  max_new_parts: 8,
  folds: 5,
  starts: 3,
  max_rounds: 500,
  leading_columns: 5,
  outlier_limit: 4.0,
}

// A flat pattern estimates a hidden cell as the mean of the cells that are left. With each cell
// hidden on its own, the misses add up to 32 / 3. However two folds pair the cells, they add up to
// 8 or 16.
test "`folds` sets how much is hidden at a time" {
  folds = each(2, 4, 9)
  flat = Pattern { name: "flat", weights: [1.0, 1.0, 1.0, 1.0] }
  factors = factored([[4.0, 4.0, 0.0, 0.0]], [flat], Options { max_new_parts: 0, folds })
  error = factors.trials[0].error
  expect if folds == 2 { error == 1.0 or error == 2.0 } else { error == 1.33333 }
}

// The sum of the squares of what the recipes miss.
fn squared_error(factors: Factors, cells: Cells) -> F64 {
  var total = 0.0
  for row, line in cells {
    for column, cell in line {
      if cell is some(value) { total += (rebuilt(factors, row, column) - value).powi(2) }
    }
  }

  total
}

test "more `starts` find a closer fit" {
  var rng = random.new(7)
  cells = Planted.new(12, 10, 6, edit rng).cells(0.1, 0.05, edit rng)
  one = Options { min_new_parts: 4, max_new_parts: 4, starts: 1, max_rounds: 2 }
  few = factored(cells, options: one)
  many = factored(cells, options: Options { ..one, starts: 20 })
  expect squared_error(many, cells) < 0.9 * squared_error(few, cells)
  expect many.trials != few.trials
}

test "a fit that `max_rounds` cuts short is worse, and isn't settled" {
  var rng = random.new(7)
  cells = Planted.new(12, 10, 3, edit rng).cells(0.1, 0.01, edit rng)
  three = Options { min_new_parts: 3, max_new_parts: 3 }
  whole = factored(cells, options: three)
  short = factored(cells, options: Options { ..three, max_rounds: 2 })
  expect whole.is_settled and not short.is_settled
  expect squared_error(whole, cells) < 0.9 * squared_error(short, cells)
  expect whole.trials[0].error < short.trials[0].error
}

test "`leading_columns` sets how many of a part's heaviest columns are listed" {
  count = each(0, 1, 6, 9)
  known = [Pattern { name: "k", weights: [1.0, 7.0, 0.0, 3.0, 6.0, 2.0, 5.0, 4.0] }]
  options = Options { max_new_parts: 0, leading_columns: count }
  part = factored([List.filled(8, some(1.0))], known, options).parts[0]
  expect part.leading_columns.map(leader => leader.column)
    == [1, 4, 6, 7, 3, 5, 0].first_items(count)
}

test "huge limits are cut to what the table can use" {
  options = Options { max_new_parts: 1 << 56, folds: Int.max_value(), leading_columns: 1 << 56 }
  expect factored([[1.0, 2.0], [2.0, 4.0]], options: options).trials.size == 2
}

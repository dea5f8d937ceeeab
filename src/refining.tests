import ./cells { Cells }
import ./samples { Planted }

test "more rounds never make a fit worse, and one that's cut short says so" {
  var rng = random.new(3), last = F64.infinity()
  target = plain_target(Planted.new(15, 12, 4, edit rng).cells(0.2, 0.1, edit rng))
  for rounds in 1..30 {
    fit = target.best_fit(4, 1, 1, rounds)
    expect fit.cost <= last
    if rounds <= 3 { expect not fit.is_settled }
    last = fit.cost
  }
}

test "spare parts don't put enormous counts in the missing cells of a sparse table" {
  var rng = random.new(each(0..4))
  fit = plain_target(sparse_counts(edit rng)).best_fit(4, 1, 1, 500)
  for row in 0..20 {
    for column in 0..15 { expect fit.estimate(row, column) < 5.0 }
  }
}

test "rounding that makes a squared error negative doesn't spoil the cost" {
  cells: Cells = [[1.0, 0.0, 1e5], [0.0, 1e3, 0.0], [1.0, 1e3, 0.3], [1e5, none, none]]
  known = [Pattern { name: "peak", weights: [0.3, 1e3, 0.0] }]
  fit = plain_target(cells, known).best_fit(2, 1, 3, 100)
  expect fit.cost.is_finite() and fit.next_ridge > 0.0
}

test "a known pattern's amounts aren't shrunk by the ridge, however badly it fits" {
  flat = Pattern { name: "flat", weights: [1.0, 1.0, 1.0] }
  target = plain_target([[9.0, 0.0, 0.0], [1.0, none, 7.0]], [flat])
  best = target.best_fit(1, 1, 1, 500)

  // Refinement would throw away a round that shrank them, so this looks at one such round too.
  fit = if each(false, true) { target.round(best.amounts, best.patterns, 0.5) } else { best }
  for row, mean in [3.0, 4.0] {
    expect (fit.amounts.row(row)[0] * fit.unit - mean).abs() < 1e-9
  }
}

test "the start's own round counts toward the most rounds" {
  var rng = random.new(4)
  target = noisy_target(edit rng)
  first = target.start(3, 1, 0)
  expect target.best_fit(3, 1, 1, 1) == first
  expect target.best_fit(3, 1, 1, 2)
    == target.round(first.amounts, first.patterns, first.next_ridge)
}

test "a settled fit has next to nothing to gain from another round" {
  var rng = random.new(each(0..8))
  target = noisy_target(edit rng)
  fit = target.best_fit(4, 1, 1, 500)
  expect fit.is_settled
  expect fit.cost - target.round(fit.amounts, fit.patterns, fit.next_ridge).cost < 2e-5
}

// The starts are compared by their costs, so this works one out from the cells themselves.
test "a fit's cost is the logarithm of its squared error, plus the price of its parts" {
  var rng = random.new(each(0..4))
  cells = Planted.new(12, 10, 5, edit rng).cells(0.1, 0.1, edit rng)
  fit = plain_target(cells).best_fit(3, 1, 1, each(1, 500))
  var error = 0.0, squares = 0.0, bulk = 0.0
  for row, line in cells {
    for column, cell in line {
      for part in 0..3 {
        bulk += (fit.amounts.row(row)[part] * fit.patterns.row(column)[part]).powi(2)
      }

      value = cell else continue
      error += (value / fit.unit - fit.estimate(row, column)).powi(2)
      squares += (value / fit.unit).powi(2)
    }
  }

  expect (fit.cost - error.ln() - 3.0 / 12.0 * bulk / squares).abs() < 1e-6
}

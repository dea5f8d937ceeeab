import ./cells { Cells }
import ./plain_grid { PlainGrid }
import ./samples { Planted }
import ./uncertainty { Noise }
import ./weighted_grid { WeightedGrid }

fn plain_target(cells: Cells, known: [Pattern] = []) -> Target<PlainGrid> {
  Target.new(PlainGrid.new(cells, cells[0].size), known)
}

fn weighted_target(cells: Cells, noise: Noise) -> Target<WeightedGrid> {
  Target.new(WeightedGrid.new(cells, cells[0].size, noise), [])
}

fn worst_miss(fit: Fit, planted: Planted, scale: F64 = 1.0) -> F64 {
  var worst = 0.0
  for row in 0..fit.amounts.height {
    for column in 0..fit.patterns.height {
      estimate = fit.estimate(row, column) * (fit.unit / scale)
      worst = max(worst, (estimate - planted.value(row, column)).abs())
    }
  }

  worst
}

test "a sum of three parts is rebuilt, even where its cells are missing" {
  var rng = random.new(each(0..5))
  planted = Planted.new(20, 16, 3, edit rng)
  fit = plain_target(planted.cells(0.15, 0.0, edit rng)).best_fit(3, 1, 2, 500)
  expect fit.is_settled and worst_miss(fit, planted) < 1e-5
}

test "one part rebuilds a table of one part, whichever cells are missing" (seed: u32) {
  var rng = random.new(seed)
  planted = Planted {
    amounts: List.filled_by(rng.between(1, 7), _ => [0.5 + rng.float()]),
    patterns: [List.filled_by(rng.between(1, 7), _ => 0.5 + rng.float())],
  }

  cells = planted.cells(rng.float(), 0.0, edit rng)
  fit = plain_target(cells).best_fit(1, rng.next(), 1, 500)
  for row, line in cells {
    for column, cell in line {
      value = cell else continue
      expect (fit.estimate(row, column) * fit.unit - value).abs() < 1e-3
    }
  }
}

// Beside a high floor, a missing cell that passed for a zero would be the table's main feature.
test "small parts on a known floor are rebuilt, however high it is" {
  var rng = random.new(each(0..8))
  height = each(1.0, 30.0, 1000.0)
  small = Planted.new(20, 16, 2, edit rng)
  floor = Pattern { name: "floor", weights: List.filled(16, 1.0) }
  planted = Planted {
    patterns: small.patterns + [floor.weights],
    amounts: small.amounts.map(amounts => amounts + [height * (1.0 + rng.float())]),
  }

  var cells = planted.cells(0.0, 0.0, edit rng)
  for edit line in cells { line[2 + rng.below(14)] = none }
  expect worst_miss(plain_target(cells, [floor]).best_fit(3, 1, 1, 500), planted) < 0.01
}

test "a table is fitted as well on any scale" {
  var rng = random.new(1)
  scale = each(1e-300, 1e300)
  planted = Planted.new(10, 8, 2, edit rng)
  cells = planted.cells(0.0, 0.0, edit rng).map(row => row.map(cell => cell.map(v => v * scale)))
  expect worst_miss(plain_target(cells).best_fit(2, 1, 2, 500), planted, scale) < 1e-5
}

test "a known pattern is held still, even if it fits badly" {
  var rng = random.new(2)
  cells = Planted.new(10, 4, 2, edit rng).cells(0.1, 0.05, edit rng)
  known = [Pattern { name: "ramp", weights: [0.0, 2.0, 4.0, 8.0] }]
  fit = plain_target(cells, known).best_fit(each(1, 3), 1, 2, 500)
  expect List.filled_by(4, column => F64(fit.patterns.row(column)[0])) == [0.0, 0.25, 0.5, 1.0]
}

test "more rounds never make a fit worse, and one that's cut short says so" {
  var rng = random.new(3), last = F64.infinity()
  target = plain_target(Planted.new(15, 12, 4, edit rng).cells(0.2, 0.1, edit rng))
  for rounds in 1..30 {
    fit = target.best_fit(4, 1, 1, rounds)
    expect fit.cost <= last
    if rounds <= 3 { expect not fit.is_settled }
    last = fit.cost
  }
}

test "more starts never make a fit worse, and some make it better" {
  var rng = random.new(each(0..3))
  target = plain_target(Planted.new(12, 10, 6, edit rng).cells(0.2, 0.1, edit rng))
  costs = List.filled_by(16, more => target.best_fit(3, 1, 1 + more, 3).cost)
  expect costs.reversed().is_sorted() and costs[15] < costs[0]
}

test "a table of zeros is fitted by zeros" {
  fit = plain_target([[0.0, none], [0.0, 0.0]]).best_fit(2, 1, 1, 500)
  expect fit.is_settled and fit.estimate(0, 0) == 0.0 and fit.estimate(0, 1) == 0.0
}

fn sparse_counts(edit rng: random.Rng) -> Cells {
  List.filled_by(20, _ => {
    List.filled_by(15, _ => if rng.chance(0.2) {
      none
    } else {
      some((6.0 * rng.float().powi(8)).floor())
    })
  })
}

test "spare parts don't put enormous counts in the missing cells of a sparse table" {
  var rng = random.new(each(0..4))
  fit = plain_target(sparse_counts(edit rng)).best_fit(4, 1, 1, 500)
  for row in 0..20 {
    for column in 0..15 { expect fit.estimate(row, column) < 5.0 }
  }
}

test "a known pattern gets all the credit that it can, and the fit stays exact" {
  var rng = random.new(each(0..4))
  peak = [0.0, 0.0, 3.0, 6.0, 2.0, 0.0]
  mixes = List.filled_by(10, _ => (1.0 + rng.float(), rng.float()))

  // The last column is blank, so it can't show how much of the floor is in the peak.
  cells: Cells = mixes.map(
    ((floor, height)) => List.filled_by(
      7,
      at => peak.get(at).map(weight => floor + height * weight),
    )
  )
  fit = plain_target(cells, [Pattern { name: "floor", weights: List.filled(7, 1.0) }])
    .best_fit(2, 1, 1, 500)
  for row, (floor, height) in mixes {
    expect (fit.amounts.row(row)[0] * fit.unit - floor).abs() < 1e-5
    for at, weight in peak {
      expect (fit.estimate(row, at) * fit.unit - floor - height * weight).abs() < 1e-5
    }
  }
}

test "rounding that makes a squared error negative doesn't spoil the cost" {
  cells: Cells = [[1.0, 0.0, 1e5], [0.0, 1e3, 0.0], [1.0, 1e3, 0.3], [1e5, none, none]]
  known = [Pattern { name: "peak", weights: [0.3, 1e3, 0.0] }]
  fit = plain_target(cells, known).best_fit(2, 1, 3, 100)
  expect fit.cost.is_finite() and fit.next_ridge > 0.0
}

test "each known pattern gets that credit from each new one" {
  known = [
    Pattern { name: "left", weights: [1.0, 1.0, 0.0, 0.0] },
    Pattern { name: "right", weights: [0.0, 0.0, 1.0, 1.0] },
  ]

  parts: List<List<Weight>> = [
    [1.0, 1.0, 0.0, 0.0],
    [0.0, 0.0, 1.0, 1.0],
    [1.0, 3.0, 2.0, 2.0],
    [5.0, 4.0, 8.0, 9.0],
  ]
  fit = plain_target([[1.0, 1.0, 1.0, 1.0]], known).credited(Fit {
    amounts: Matrix.filled_by(1, 4, (_, _) => 1.0),
    patterns: Matrix.filled_by(4, 4, (column, part) => parts[part][column]),
    unit: 1.0,
    cost: 0.0,
    next_ridge: 0.0,
  })

  expect fit.amounts.row(0) == [6.0, 11.0, 1.0, 1.0]
  expect fit.patterns.column(2) == [0.0, 2.0, 0.0, 0.0]
  expect fit.patterns.column(3) == [1.0, 0.0, 0.0, 1.0]
}

test "a known pattern's amounts aren't shrunk by the ridge, however badly it fits" {
  flat = Pattern { name: "flat", weights: [1.0, 1.0, 1.0] }
  target = plain_target([[9.0, 0.0, 0.0], [1.0, none, 7.0]], [flat])
  best = target.best_fit(1, 1, 1, 500)

  // Refinement would throw away a round that shrank them, so this looks at one such round too.
  fit = if each(false, true) { target.round(best.amounts, best.patterns, 0.5) } else { best }
  for row, mean in [3.0, 4.0] {
    expect (fit.amounts.row(row)[0] * fit.unit - mean).abs() < 1e-9
  }
}

fn noisy_target(edit rng: random.Rng) -> Target<PlainGrid> {
  plain_target(Planted.new(12, 10, 5, edit rng).cells(0.1, 0.1, edit rng))
}

test "another seed gives another start" {
  var rng = random.new(4)
  target = noisy_target(edit rng)
  expect target.start(3, 1, 0) != target.start(3, 2, 0)
}

test "the start's own round counts toward the most rounds" {
  var rng = random.new(4)
  target = noisy_target(edit rng)
  first = target.start(3, 1, 0)
  expect target.best_fit(3, 1, 1, 1) == first
  expect target.best_fit(3, 1, 1, 2)
    == target.round(first.amounts, first.patterns, first.next_ridge)
}

test "a settled fit has next to nothing to gain from another round" {
  var rng = random.new(each(0..8))
  target = noisy_target(edit rng)
  fit = target.best_fit(4, 1, 1, 500)
  expect fit.is_settled
  expect fit.cost - target.round(fit.amounts, fit.patterns, fit.next_ridge).cost < 2e-5
}

// The starts are compared by their costs, so this works one out from the cells themselves.
test "a fit's cost is the logarithm of its squared error, plus the price of its parts" {
  var rng = random.new(each(0..4))
  cells = Planted.new(12, 10, 5, edit rng).cells(0.1, 0.1, edit rng)
  fit = plain_target(cells).best_fit(3, 1, 1, each(1, 500))
  var error = 0.0, squares = 0.0, bulk = 0.0
  for row, line in cells {
    for column, cell in line {
      for part in 0..3 {
        bulk += (fit.amounts.row(row)[part] * fit.patterns.row(column)[part]).powi(2)
      }

      value = cell else continue
      error += (value / fit.unit - fit.estimate(row, column)).powi(2)
      squares += (value / fit.unit).powi(2)
    }
  }

  expect (fit.cost - error.ln() - 3.0 / 12.0 * bulk / squares).abs() < 1e-6
}

fn expect_same_estimates(found: Fit, wanted: Fit, scale: fn(Size, Size) -> F64) {
  for row in 0..wanted.amounts.height {
    for column in 0..wanted.patterns.height {
      estimate = found.estimate(row, column) * found.unit / scale(row, column)
      expect (estimate - wanted.estimate(row, column) * wanted.unit).abs() < 1e-4
    }
  }
}

test "equal uncertainties give the fit that none give" {
  var rng = random.new(each(0..4))
  cells = Planted.new(12, 10, 3, edit rng).cells(0.1, 0.05, edit rng)
  noise = Noise { uncertainties: List.filled(12, List.filled(10, each(1e-300, 0.05, 1e300))) }
  plain = plain_target(cells).best_fit(3, 1, 1, 500)
  target = weighted_target(cells, noise)
  weighted = target.best_fit(3, 1, 1, 500)
  expect (weighted.cost - plain.cost).abs() < 1e-6
  expect (target.grid.score(weighted) - plain.cost).abs() < 1e-6
  expect_same_estimates(weighted, plain, (_, _) => 1.0)
}

test "the units of the rows and the columns don't change a fit, if the uncertainties are in them" {
  var rng = random.new(each(0..4))
  cells = Planted.new(12, 10, 3, edit rng).cells(0.0, 0.05, edit rng)
  rows = List.filled_by(12, _ => (10.0).powi(rng.between(-2, 2)))
  columns = List.filled_by(10, _ => (10.0).powi(rng.between(-9, 9)))
  units = rows.map(row => columns.map(column => row * column))
  scaled = List.filled_by(12, row => {
    List.filled_by(10, column => cells[row][column].map(value => value * units[row][column]))
  })

  plain = plain_target(cells).best_fit(3, 1, 1, 500)
  weighted = weighted_target(scaled, Noise { uncertainties: units }).best_fit(3, 1, 1, 500)
  expect_same_estimates(weighted, plain, (row, column) => units[row][column])
}

test "very uncertain cells give the fit that missing ones give, whatever they hold" {
  var rng = random.new(each(0..4))
  cells = sparse_counts(edit rng)
  junk = each(0.0, 1e4)
  filled = cells.map(row => row.map(cell => some(cell else junk)))
  noise = Noise {
    uncertainties: cells.map(row => row.map(cell => if cell is none { 1e9 } else { 1.0 })),
  }

  plain = plain_target(cells).best_fit(4, 1, 1, 500)
  expect_same_estimates(weighted_target(filled, noise).best_fit(4, 1, 1, 500), plain, (_, _) => 1.0)
}

test "a spike doesn't take the place of a part at the start, however tall it is" {
  var rng = random.new(each(0..8))
  planted = Planted.new(30, 16, 3, edit rng)
  var cells = planted.cells(0.0, 0.01, edit rng)
  cells[9][9] = each(300.0, 1e9)
  noise = Noise { uncertainties: List.filled(30, List.filled(16, 0.01)), outlier_limit: 4.0 }
  expect worst_miss(weighted_target(cells, noise).best_fit(3, 1, 3, 500), planted) < 0.1
}

test "two peaks that share some rows aren't joined, though the zeros are far more precise" {
  var rng = random.new(each(0..40))
  planted = Planted {
    patterns: List.filled_by(3, part => List.filled_by(12, at => F64(Int(at / 4 == part)))),
    amounts: List.filled_by(24, row => {
      List.filled_by(3, part => F64((row >> part) & 1) * (1e3 + 1e4 * rng.float()))
    }),
  }

  cells = planted.cells(0.0, 0.0, edit rng)
  noise = Noise {
    uncertainties: cells.map(row => row.map(cell => max((cell else 0.0).sqrt(), 1.0))),
    outlier_limit: 4.0,
  }

  expect worst_miss(weighted_target(cells, noise).best_fit(3, rng.next(), 3, 500), planted) < 1.0
}

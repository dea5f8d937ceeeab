import ./cells { Cells }
import ./plain_grid { PlainGrid }
import ./samples { Planted }
import ./uncertainty { Noise }
import ./weighted_grid { WeightedGrid }

fn plain_target(cells: Cells, known: [Pattern] = []) -> Target<PlainGrid> {
  Target.new(PlainGrid.new(cells, cells[0].size), known)
}

fn weighted_target(cells: Cells, noise: Noise) -> Target<WeightedGrid> {
  Target.new(WeightedGrid.new(cells, cells[0].size, noise), [])
}

fn worst_miss(fit: Fit, planted: Planted, scale: F64 = 1.0) -> F64 {
  var worst = 0.0
  for row in 0..fit.amounts.height {
    for column in 0..fit.patterns.height {
      estimate = fit.estimate(row, column) * (fit.unit / scale)
      worst = max(worst, (estimate - planted.value(row, column)).abs())
    }
  }

  worst
}

test "a sum of three parts is rebuilt, even where its cells are missing" {
  var rng = random.new(each(0..5))
  planted = Planted.new(20, 16, 3, edit rng)
  fit = plain_target(planted.cells(0.15, 0.0, edit rng)).best_fit(3, 1, 2, 500)
  expect fit.is_settled and worst_miss(fit, planted) < 1e-5
}

test "one part rebuilds a table of one part, whichever cells are missing" (seed: u32) {
  var rng = random.new(seed)
  planted = Planted {
    amounts: List.filled_by(rng.between(1, 7), _ => [0.5 + rng.float()]),
    patterns: [List.filled_by(rng.between(1, 7), _ => 0.5 + rng.float())],
  }

  cells = planted.cells(rng.float(), 0.0, edit rng)
  fit = plain_target(cells).best_fit(1, rng.next(), 1, 500)
  for row, line in cells {
    for column, cell in line {
      value = cell else continue
      expect (fit.estimate(row, column) * fit.unit - value).abs() < 1e-3
    }
  }
}

// Beside a high floor, a missing cell that passed for a zero would be the table's main feature.
test "small parts on a known floor are rebuilt, however high it is" {
  var rng = random.new(each(0..8))
  height = each(1.0, 30.0, 1000.0)
  small = Planted.new(20, 16, 2, edit rng)
  floor = Pattern { name: "floor", weights: List.filled(16, 1.0) }
  planted = Planted {
    patterns: small.patterns + [floor.weights],
    amounts: small.amounts.map(amounts => amounts + [height * (1.0 + rng.float())]),
  }

  var cells = planted.cells(0.0, 0.0, edit rng)
  for edit line in cells { line[2 + rng.below(14)] = none }
  expect worst_miss(plain_target(cells, [floor]).best_fit(3, 1, 1, 500), planted) < 0.01
}

test "a table is fitted as well on any scale" {
  var rng = random.new(1)
  scale = each(1e-300, 1e300)
  planted = Planted.new(10, 8, 2, edit rng)
  cells = planted.cells(0.0, 0.0, edit rng).map(row => row.map(cell => cell.map(v => v * scale)))
  expect worst_miss(plain_target(cells).best_fit(2, 1, 2, 500), planted, scale) < 1e-5
}

test "a known pattern is held still, even if it fits badly" {
  var rng = random.new(2)
  cells = Planted.new(10, 4, 2, edit rng).cells(0.1, 0.05, edit rng)
  known = [Pattern { name: "ramp", weights: [0.0, 2.0, 4.0, 8.0] }]
  fit = plain_target(cells, known).best_fit(each(1, 3), 1, 2, 500)
  expect List.filled_by(4, column => F64(fit.patterns.row(column)[0])) == [0.0, 0.25, 0.5, 1.0]
}

test "more starts never make a fit worse, and some make it better" {
  var rng = random.new(each(0..3))
  target = plain_target(Planted.new(12, 10, 6, edit rng).cells(0.2, 0.1, edit rng))
  costs = List.filled_by(16, more => target.best_fit(3, 1, 1 + more, 3).cost)
  expect costs.reversed().is_sorted() and costs[15] < costs[0]
}

test "a table of zeros is fitted by zeros" {
  fit = plain_target([[0.0, none], [0.0, 0.0]]).best_fit(2, 1, 1, 500)
  expect fit.is_settled and fit.estimate(0, 0) == 0.0 and fit.estimate(0, 1) == 0.0
}

fn sparse_counts(edit rng: random.Rng) -> Cells {
  List.filled_by(20, _ => {
    List.filled_by(15, _ => if rng.chance(0.2) {
      none
    } else {
      some((6.0 * rng.float().powi(8)).floor())
    })
  })
}

fn noisy_target(edit rng: random.Rng) -> Target<PlainGrid> {
  plain_target(Planted.new(12, 10, 5, edit rng).cells(0.1, 0.1, edit rng))
}

fn expect_same_estimates(found: Fit, wanted: Fit, scale: fn(Size, Size) -> F64) {
  for row in 0..wanted.amounts.height {
    for column in 0..wanted.patterns.height {
      estimate = found.estimate(row, column) * found.unit / scale(row, column)
      expect (estimate - wanted.estimate(row, column) * wanted.unit).abs() < 1e-4
    }
  }
}

test "equal uncertainties give the fit that none give" {
  var rng = random.new(each(0..4))
  cells = Planted.new(12, 10, 3, edit rng).cells(0.1, 0.05, edit rng)
  noise = Noise { uncertainties: List.filled(12, List.filled(10, each(1e-300, 0.05, 1e300))) }
  plain = plain_target(cells).best_fit(3, 1, 1, 500)
  target = weighted_target(cells, noise)
  weighted = target.best_fit(3, 1, 1, 500)
  expect (weighted.cost - plain.cost).abs() < 1e-6
  expect (target.grid.score(weighted) - plain.cost).abs() < 1e-6
  expect_same_estimates(weighted, plain, (_, _) => 1.0)
}

test "the units of the rows and the columns don't change a fit, if the uncertainties are in them" {
  var rng = random.new(each(0..4))
  cells = Planted.new(12, 10, 3, edit rng).cells(0.0, 0.05, edit rng)
  rows = List.filled_by(12, _ => (10.0).powi(rng.between(-2, 2)))
  columns = List.filled_by(10, _ => (10.0).powi(rng.between(-9, 9)))
  units = rows.map(row => columns.map(column => row * column))
  scaled = List.filled_by(12, row => {
    List.filled_by(10, column => cells[row][column].map(value => value * units[row][column]))
  })

  plain = plain_target(cells).best_fit(3, 1, 1, 500)
  weighted = weighted_target(scaled, Noise { uncertainties: units }).best_fit(3, 1, 1, 500)
  expect_same_estimates(weighted, plain, (row, column) => units[row][column])
}

test "very uncertain cells give the fit that missing ones give, whatever they hold" {
  var rng = random.new(each(0..4))
  cells = sparse_counts(edit rng)
  junk = each(0.0, 1e4)
  filled = cells.map(row => row.map(cell => some(cell else junk)))
  noise = Noise {
    uncertainties: cells.map(row => row.map(cell => if cell is none { 1e9 } else { 1.0 })),
  }

  plain = plain_target(cells).best_fit(4, 1, 1, 500)
  expect_same_estimates(weighted_target(filled, noise).best_fit(4, 1, 1, 500), plain, (_, _) => 1.0)
}

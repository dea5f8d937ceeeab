import ./samples { Planted }
import ./uncertainty { Noise }

test "another seed gives another start" {
  var rng = random.new(4)
  target = noisy_target(edit rng)
  expect target.start(3, 1, 0) != target.start(3, 2, 0)
}

test "a spike doesn't take the place of a part at the start, however tall it is" {
  var rng = random.new(each(0..8))
  planted = Planted.new(30, 16, 3, edit rng)
  var cells = planted.cells(0.0, 0.01, edit rng)
  cells[9][9] = each(300.0, 1e9)
  noise = Noise { uncertainties: List.filled(30, List.filled(16, 0.01)), outlier_limit: 4.0 }

  expect worst_miss(weighted_target(cells, noise).best_fit(3, 1, 3, 500), planted) < 0.1
}

test "two peaks that share some rows aren't joined, though the zeros are far more precise" {
  var rng = random.new(each(0..40))
  planted = Planted {
    patterns: List.filled_by(3, part => List.filled_by(12, at => F64(Int(at / 4 == part)))),
    amounts: List.filled_by(24, row => {
      List.filled_by(3, part => F64((row >> part) & 1) * (1e3 + 1e4 * rng.float()))
    }),
  }

  cells = planted.cells(0.0, 0.0, edit rng)
  noise = Noise {
    uncertainties: cells.map(row => row.map(cell => max((cell else 0.0).sqrt(), 1.0))),
    outlier_limit: 4.0,
  }

  expect worst_miss(weighted_target(cells, noise).best_fit(3, rng.next(), 3, 500), planted) < 1.0
}

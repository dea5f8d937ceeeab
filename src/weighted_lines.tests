import random
import ./least_squares { positive_part }
import ./precision { Crossed }
import ./samples { ones }

// The usual precisions are all 1.
fn precisions_of(own: List<List<F64>>, limit: F64 = F64.infinity()) -> Precisions {
  usual = Crossed { by_line: own.map(_ => 1.0), by_position: own[0].map(_ => 1.0) }
  Precisions {
    own,
    is_clear: own.map(line => line.map(_ => false)),
    usual,
    for_ridge: usual,
    for_base_ridge: usual,
    limit,
  }
}

test "a ridge goes by its own precisions, even of a missing cell, and isn't in the error" {
  var weights = ones(1, 1)
  for_ridge = Crossed { by_line: [2.0], by_position: [0.5, 1.5] }
  precisions = Precisions { ..precisions_of([[4.0, 0.0]]), for_ridge }
  errors = refit([Line.new([6.0, none], 1.0)], precisions, ones(2, 1), [0.5], 0, edit weights)
  expect (weights.row(0)[0] - 4.0).abs() < 1e-9 and (errors[0] - 16.0).abs() < 1e-9
}

test "a charge shrinks only its own line's weight" {
  var weights = ones(2, 1)
  lines = List.filled(2, Line.new([6.0, 6.0], 1.0))
  precisions = precisions_of(List.filled(2, [1.0, 1.0]))
  _ = refit(lines, precisions, ones(2, 1), [0.0], 0, edit weights, [[1.0, 0.0]])
  expect (weights.row(0)[0] - 4.0).abs() < 1e-9 and (weights.row(1)[0] - 6.0).abs() < 1e-9
}

test "the weights are the best for the cells' precisions" (seed: u32) {
  var rng = random.new(seed)
  cells: List<F64?> =
    List.filled_by(15, _ => if rng.chance(0.2) { none } else { some(rng.float()) })
  own = cells.map(cell => if cell is none { 0.0 } else { (10.0).pow(4.0 * rng.float() - 2.0) })
  other = Matrix.filled_by(15, 4, (_, _) => positive_part(rng.normal()))
  var weights = ones(1, 4)
  errors = refit([Line.new(cells, 1.0)], precisions_of([own]), other, [0.0; 4], 0, edit weights)

  // The base ridge pulls each weight toward zero.
  var slopes = List.filled_by(4, p => -1e-12 * other.squared_length(p) * weights.row(0)[p])
  var error = 0.0
  for at, cell in cells {
    value = cell else continue
    left = value - math.dot(weights.row(0), other.row(at))
    error += own[at] * left * left
    for p in 0..4 { slopes[p] += own[at] * left * other.row(at)[p] }
  }

  expect (errors[0] - error).abs() < 1e-9
  for p, slope in slopes {
    expect slope < 1e-7 and (weights.row(0)[p] == 0.0 or slope > -1e-7)
  }
}

test "an outlier pulls like a cell at the limit, however far out it is" {
  (spike, wanted) = each((1e3, 11.0), (1e9, 11.0), (1e60, 11.0), (0.0, 9.0))
  var weights = Matrix.filled_by(1, 1, (_, _) => 0.0)
  line = Line.new([10.0, 10.0, 10.0, 10.0, spike], 1.0)
  precisions = precisions_of([List.filled(5, 0.25)], 2.0)
  errors = refit([line], precisions, ones(5, 1), [0.0], 0, edit weights)
  cost = 4.0 * 0.25 + 2.0 * 2.0 * (spike - wanted).abs() / 2.0 - 2.0 * 2.0
  expect (weights.row(0)[0] - wanted).abs() < 1e-2 and (errors[0] / cost - 1.0).abs() < 1e-4
}

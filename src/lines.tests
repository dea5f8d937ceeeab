import math
import random
import ./least_squares { positive_part }
import ./samples { ones }

test "a missing cell isn't taken for a zero" {
  lines = [
    Line.new([6.0, none, 6.0], 2.0),
    Line.new([none, 6.0, none], 2.0),
    Line.new([6.0, 0.0, 6.0], 2.0),
  ]
  var weights = ones(3, 1)
  errors = refit(lines, ones(3, 1), [0.0], 0, edit weights)
  for at, expected in [3.0, 3.0, 2.0] { expect (weights.row(at)[0] - expected).abs() < 1e-9 }
  for at, expected in [0.0, 0.0, 6.0] { expect (errors[at] - expected).abs() < 1e-9 }
}

test "a line gives its cells back, however many are missing" (counts: List<u8?>) {
  cells = counts.map(count => count.map(each => F64(each)))
  expect Line.new(cells, 1.0).cells() == cells
}

test "a line with no measured cell gets no weight" {
  var weights = ones(1, 2)
  _ = refit([Line.new([none, none], 1.0)], ones(2, 2), [0.0, 0.0], 0, edit weights)
  expect weights.row(0).all(weight => weight == 0.0)
}

test "two parts that are alike share a line evenly" {
  var weights = ones(1, 2)
  _ = refit([Line.new([4.0, 4.0], 1.0)], ones(2, 2), [0.0, 0.0], 0, edit weights)
  expect weights.row(0).all(weight => (weight - 2.0).abs() < 1e-2)
}

test "a ridge shrinks a weight, and its cost isn't counted in the error" {
  var weights = ones(1, 1)
  errors = refit([Line.new([6.0, 6.0], 1.0)], ones(2, 1), [0.5], 0, edit weights)
  expect (weights.row(0)[0] - 4.0).abs() < 1e-9 and (errors[0] - 8.0).abs() < 1e-9
}

test "a charge shrinks only its own line's weight, and isn't counted in the error" {
  var weights = ones(2, 1)
  lines = List.filled(2, Line.new([6.0, 6.0], 1.0))
  errors = refit(lines, ones(2, 1), [0.0], 0, edit weights, [[1.0, 0.0]])
  expect (weights.row(0)[0] - 4.0).abs() < 1e-9 and (errors[0] - 8.0).abs() < 1e-9
  expect (weights.row(1)[0] - 6.0).abs() < 1e-9
}

test "the weights are the best for the measured cells, however many are missing" (seed: u32) {
  expect_best_weights(seed)
}

test "a weight that's large enough to feel the base ridge is still the best" {
  expect_best_weights(1962266340)
}

fn expect_best_weights(seed: u32) {
  var rng = random.new(seed)
  missing = rng.float()
  cells: List<F64?> =
    List.filled_by(15, _ => if rng.chance(missing) { none } else { some(rng.float()) })
  other = Matrix.filled_by(15, 4, (_, _) => positive_part(rng.normal()))
  var weights = ones(1, 4)
  errors = refit([Line.new(cells, 1.0)], other, [0.0; 4], 0, edit weights)

  // The base ridge pulls each weight toward zero.
  var slopes = List.filled_by(4, p => -1e-12 * other.squared_length(p) * weights.row(0)[p])
  var error = 0.0
  for at, cell in cells {
    value = cell else continue
    left = value - math.dot(weights.row(0), other.row(at))
    error += left * left
    for p in 0..4 { slopes[p] += left * other.row(at)[p] }
  }

  expect (errors[0] - error).abs() < 1e-4
  for p, slope in slopes {
    expect slope < 1e-7 and (weights.row(0)[p] == 0.0 or slope > -1e-7)
  }
}

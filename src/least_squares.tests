import math
import random

fn equations_for(vectors: [List<F64>], line: [F64]) -> Equations {
  var equations = Equations.new(vectors.size)
  equations.gram = vectors.map(a => vectors.map(b => math.dot(a, b)))
  equations.targets = vectors.map(vector => math.dot(vector, line))
  equations
}

fn solved(vectors: [List<F64>], line: [F64], start: [Weight], fixed: Size = 0) -> List<Weight> {
  var equations = equations_for(vectors, line), weights = copy start
  equations.solve(fixed, edit weights)
  weights
}

fn are_near(found: [Weight], expected: [F64]) -> Bool {
  math.sum_of_pairs(found, expected, (a, b) => (a - b).abs()) < 1e-12
}

test "an exact mix is found" {
  vectors: List<List<F64>> = [[1.0, 1.0, 0.0], [0.0, 1.0, 1.0]]
  expect are_near(solved(vectors, [2.0, 5.0, 3.0], [each(0.0, 9.0), 0.0]), [2.0, 3.0])
}

test "a weight that would be negative is zero, and the other makes up for it" {
  weights = solved([[1.0, 1.0], [0.0, 1.0]], [3.0, 1.0], [1.0, 1.0])
  expect are_near(weights, [2.0, 0.0]) and weights[1] == 0.0
}

test "a fixed weight stays, and the others fit what it leaves" {
  expect are_near(solved([[1.0, 1.0], [0.0, 1.0]], [3.0, 5.0], [1.0, 0.0], fixed: 1), [1.0, 4.0])
}

test "a vector of zeros gets no weight" {
  expect are_near(solved([[0.0, 0.0], [1.0, 1.0]], [2.0, 2.0], [7.0, 0.0]), [0.0, 2.0])
}

test "with no vectors, there's nothing to solve" { expect solved([], [1.0], []).is_empty() }

// The problem is convex, so a mix that no single weight can improve is the best one.
test "no weight could be changed for the better" (seed: u32, size: u8) {
  var rng = random.new(seed)
  count = Int(size) % 9
  vectors = List.filled_by(count, _ => List.filled_by(12, _ => rng.float().powi(3)))
  line = List.filled_by(12, _ => rng.float())
  weights = solved(vectors, line, List.filled_by(count, _ => positive_part(rng.normal())))

  var left = copy line
  for p, vector in vectors {
    for at, value in vector { left[at] -= weights[p] * value }
  }

  for p, vector in vectors {
    slope = math.dot(vector, left)
    expect slope < 1e-10 and (weights[p] == 0.0 or slope > -1e-10)
  }

  explained = equations_for(vectors, line).explained(weights)
  expect (math.dot(line, line) - explained - math.dot(left, left)).abs() < 1e-10
}

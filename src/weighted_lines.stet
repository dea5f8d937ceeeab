// One half of a round of refinement, for a table with uncertainties. Each line then needs its own
// products of the parts, so this is slower than lines.stet, which shares them.
import math
import ./least_squares { Equations }
import ./lines { Line, least_ridge }
import ./matrix { Matrix }
import ./precision { Precisions }

// This is like `lines.refit`, but each squared miss is multiplied by its cell's precision. What a
// weight adds to a line is measured at the usual precisions.
pub simd fn refit(
  lines: [Line],
  precisions: Precisions,
  other: Matrix,
  ridges: [F64],
  fixed: Size,
  edit weights: Matrix,
  charges: [List<F64>] = [],
) -> List<F64> {
  claim weights.starts_like(old weights, fixed)

  count = other.width
  vectors = other.transposed()

  // The least ridge goes by the least precise position, so that a very precise one can't make it
  // outweigh the rest.
  least = least_ridge * (precisions.by_position.min() else 0.0)
  ridge_costs = List.filled_by(count, p => {
    vector = vectors.row(p)
    ridges[p] * precisions.usual_length(vector) + least * math.dot(vector, vector)
  })

  var equations = Equations.new(count), errors = List<F64>()
  var scaled = List.filled(other.height, 0.0), misses = List.filled(other.height, 0.0)
  for at, line in lines {
    own = precisions.own[at]
    for p in 0..count {
      vector = vectors.row(p)
      for i, edit each in scaled { each = own[i] * vector[i] }
      equations.targets[p] = math.dot(scaled, line.values)
      for q in 0..=p {
        product = math.dot(scaled, vectors.row(q))
        equations.gram[p][q] = product
        equations.gram[q][p] = product
      }

      equations.gram[p][p] += ridge_costs[p] * precisions.by_line[at]
    }

    for p, by_line in charges { equations.gram[p][p] += by_line[at] }
    equations.solve(fixed, edit weights.row(at))

    for i, edit miss in misses { miss = line.values[i] }
    for p, weight in weights.row(at) {
      vector = vectors.row(p)
      for i, edit miss in misses { miss -= weight * vector[i] }
    }

    errors.push(math.sum_of_pairs(own, misses, (precision, miss) => precision * miss * miss))
  }

  errors
}

// One half of a round of refinement. With one factor held still, each row of the other is a small
// problem of its own. The two halves are alike, so a "line" is either a row or a column.
import math
import ./least_squares { Equations }
import ./matrix { Matrix }

// Every part has this ridge, on top of any other. It settles the weights that a line's measured
// cells leave open, and only bends a fit where nearly all of a part lies in the line's missing
// cells.
pub const base_ridge = 1e-12

pub type Line {
  // A missing cell is 0 here, so that it adds nothing to a dot product.
  pub readonly values: List<F64>,
  pub readonly squared_length: F64,
  // The positions of the missing cells, or of the measured ones if there are fewer of those.
  listed: List<Size>,
  lists_missing: Bool,
}

// The values are divided by `unit`.
pub fn Line.new(cells: [F64?], unit: F64) -> Line {
  values = cells.map(cell => (cell else 0.0) / unit)
  lists_missing = 2 * cells.count(cell => cell is none) < cells.size
  var listed = List<Size>()
  for at, cell in cells {
    if (cell is none) == lists_missing { listed.push(at) }
  }

  Line { squared_length: math.dot(values, values), values, listed, lists_missing }
}

// The values, with none for each missing cell.
pub fn Line.cells(self) -> List<F64?> {
  var cells = @values.map(value => if @lists_missing { some(value) } else { none })
  for at in @listed {
    cells[at] = if @lists_missing { none } else { some(@values[at]) }
  }

  cells
}

pub fn Line.is_blank(self) -> Bool { not @lists_missing and @listed.is_empty() }

// Gives each line its best weights, apart from the first `fixed`, and returns each line's squared
// error. `weights` has a row for each line, `other` a row for each cell of a line, and both have a
// column for each part. A weight costs its part's ridge times the squared length of what it adds to
// the line. `charges` has a list for each of the first parts, with a further price for the square
// of each line's weight.
pub simd fn refit(
  lines: [Line],
  other: Matrix,
  ridges: [F64],
  fixed: Size,
  edit weights: Matrix,
  charges: [List<F64>] = [],
) -> List<F64> {
  claim weights.starts_like(old weights, fixed)

  count = other.width
  vectors = other.transposed()
  whole =
    List.filled_by(count, p => List.filled_by(count, q => math.dot(vectors.row(p), vectors.row(q))))

  ridge_costs = List.filled_by(count, p => (ridges[p] + base_ridge) * whole[p][p])
  var costs = copy ridge_costs
  var equations = Equations.new(count), errors = List<F64>()
  var picked = List.filled(count, List.filled(other.height, 0.0))
  for at, line in lines {
    for p, by_line in charges { costs[p] = ridge_costs[p] + by_line[at] }

    size = line.listed.size
    for p in 0..count {
      vector = vectors.row(p)
      edit picks = picked[p]
      for i, position in line.listed { picks[i] = vector[position] }
      equations.targets[p] = math.dot(line.values, vector)
    }

    for p in 0..count {
      for q in 0..=p {
        listed = math.dot(picked[p][..size], picked[q][..size])
        measured = if line.lists_missing { whole[p][q] - listed } else { listed }
        equations.gram[p][q] = measured
        equations.gram[q][p] = measured
      }

      equations.gram[p][p] += costs[p]
    }

    equations.solve(fixed, edit weights.row(at))
    cost = math.sum_of_pairs(costs, weights.row(at), (each, weight) => each * weight * weight)
    errors.push(line.squared_length - equations.explained(weights.row(at)) - cost)
  }

  errors
}

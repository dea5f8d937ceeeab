// One half of a round of refinement, for a table with uncertainties. Each line then needs its own
// products of the parts, so this is slower than lines.stet, which shares them.
import math
import ./least_squares { Equations, Weight, positive_part }
import ./lines { Line, base_ridge }
import ./matrix { Matrix }
import ./precision { Precisions, cost_of }

// A line with outliers is solved again until its weights move by less than some share. A rough
// answer will do if the other factor is about to move anyway.
pub table Accuracy | share: F64 {
  rough            | 1e-2
  fine             | 1e-7
}

// Each pass takes a share off a spike's pull, so this is enough for one of almost any height.
const most_passes = 200

// This is like `lines.refit`, but a line's error is the total cost of its residuals, and what a
// weight adds to a line is measured at the ridge's precisions. The outlier limit is multiplied by
// `looseness`.
//
// An outlier's cost isn't a square. So each pass takes as much off its precision as leaves it
// pulling like a cell at the limit, and solves again, which can only lower the cost (Huber, 1981).
pub simd fn refit(
  lines: [Line],
  precisions: Precisions,
  other: Matrix,
  ridges: [F64],
  fixed: Size,
  edit weights: Matrix,
  charges: [List<F64>] = [],
  looseness: F64 = 1.0,
  accuracy: Accuracy = :rough,
) -> List<F64> {
  claim weights.starts_like(old weights, fixed)

  count = other.width
  limit = looseness * precisions.limit
  vectors = other.transposed()
  ridge_costs =
    List.filled_by(count, p => ridges[p] * precisions.for_ridge.squared_length(vectors.row(p)))
  base_costs = List.filled_by(
    count,
    p => base_ridge * precisions.for_base_ridge.squared_length(vectors.row(p)),
  )

  var equations = Equations.new(count), errors = List<F64>(), before = List.filled(count, 0.0)
  var work = Work.new(other.height), prices = List.filled(count, 0.0)
  for at, line in lines {
    own = precisions.own[at]

    // A line that has no weights yet starts from plain least squares.
    is_new = weights.row(at).all(weight => weight == 0.0)
    work.measure(line, own, vectors, weights.row(at), if is_new { F64.infinity() } else { limit })
    for _ in 0..most_passes {
      work.fill(edit equations, line, vectors)
      for p in 0..count {
        cost = ridge_costs[p] * precisions.for_ridge.by_line[at]
          + base_costs[p] / work.slack * precisions.for_base_ridge.by_line[at]
        prices[p] = if p < charges.size { cost + charges[p][at] } else { cost }
        equations.gram[p][p] += prices[p]
        before[p] = weights.row(at)[p]
      }

      equations.solve(fixed, edit weights.row(at))
      had_outliers = work.slack > 1.0
      work.measure(line, own, vectors, weights.row(at), limit)
      if not (had_outliers or work.slack > 1.0) { break }
      if accuracy is :fine {
        work.go_further(line, own, vectors, limit, prices, before, fixed, edit weights.row(at))
      }

      if not has_moved(equations, fixed, before, weights.row(at), accuracy.share) { break }
    }

    errors.push(math.sum(work.costs))
  }

  errors
}

fn has_moved(
  equations: Equations,
  fixed: Size,
  before: [F64],
  after: [Weight],
  share: F64,
) -> Bool {
  var step = 0.0, length = 0.0
  for p in fixed..after.size {
    step += equations.gram[p][p] * (after[p] - before[p]).powi(2)
    length += equations.gram[p][p] * after[p].powi(2)
  }

  step > share * share * length
}

// How one line's cells stand. It's filled in again for each line, so that nothing is allocated.
type Work {
  costs: List<F64>,
  // Each cell's precision, less what an outlier loses.
  pulls: List<F64>,
  // The mean of what the precisions were divided by. It's 1 if there's no outlier.
  slack: F64,
  scratch: List<F64>,
}

fn Work.new(size: Size) -> Work {
  zeros = List.filled(size, 0.0)
  Work { costs: zeros, pulls: zeros, slack: 1.0, scratch: zeros }
}

inline fn Work.measure(
  edit self,
  line: Line,
  own: [F64],
  vectors: Matrix,
  weights: [Weight],
  limit: F64,
) {
  for i, edit miss in @scratch { miss = line.values[i] }
  for p, weight in weights {
    vector = vectors.row(p)
    for i, edit miss in @scratch { miss -= weight * vector[i] }
  }

  for i, edit each in @scratch {
    residual = own[i].sqrt() * each.abs()
    @costs[i] = cost_of(residual, limit)
    each = if residual > limit { residual / limit } else { 1.0 }
    @pulls[i] = own[i] / each
  }

  @slack = math.sum(@scratch) / F64(@scratch.size)
}

// Where the outliers' pulls nearly cancel, a pass only creeps. So this doubles its step for as long
// as that lowers the cost.
inline fn Work.go_further(
  edit self,
  line: Line,
  own: [F64],
  vectors: Matrix,
  limit: F64,
  prices: [F64],
  before: [F64],
  fixed: Size,
  edit weights: [Weight],
) {
  claim every p, weight in weights { p >= fixed or weight == (old weights)[p] }

  loop {
    cost = @total_cost(prices, weights)
    further = List.filled_by(weights.size, p => positive_part(2.0 * weights[p] - before[p]))
    @measure(line, own, vectors, further, limit)
    if not (@total_cost(prices, further) < cost) { break }
    for p in fixed..weights.size { weights[p] = further[p] }
  }

  @measure(line, own, vectors, weights, limit)
}

inline fn Work.total_cost(self, prices: [F64], weights: [Weight]) -> F64 {
  math.sum(@costs) + math.sum_of_pairs(prices, weights, (price, weight) => price * weight * weight)
}

inline fn Work.fill(edit self, edit equations: Equations, line: Line, vectors: Matrix) {
  for p in 0..vectors.height {
    vector = vectors.row(p)
    for i, edit each in @scratch { each = @pulls[i] * vector[i] }
    equations.targets[p] = math.dot(@scratch, line.values)
    for q in 0..=p {
      product = math.dot(@scratch, vectors.row(q))
      equations.gram[p][q] = product
      equations.gram[q][p] = product
    }
  }
}

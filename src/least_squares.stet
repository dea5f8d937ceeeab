// Solves one small least-squares problem whose unknowns can't be negative, by Lawson and Hanson's
// active-set method. It starts from the last answer, so it usually takes a single step.

// This rules out NaN too.
pub type Weight = F64 where it >= 0.0

// A slope that's smaller than this share of its target is only rounding.
const rounding = 1e-13

// The normal equations of "find the mix of some vectors that's nearest to a line of the table".
// It's filled in again for each line, so that solving allocates nothing.
pub type Equations {
  // gram[p][q] is the dot product of vectors p and q. It has to be positive definite, apart from
  // the rows and columns of vectors that are all zero.
  pub gram: List<List<F64>>,
  // targets[p] is the dot product of vector p and the line.
  pub targets: List<F64>,
  // The unknowns that may move in this step. The others are fixed, or held at zero.
  moving: List<Size>,
  cholesky: List<List<F64>>,
  step: List<F64>,
}

pub fn Equations.new(size: Size) -> Equations {
  zeros = List.filled(size, 0.0)
  square = List.filled(size, zeros)
  Equations { gram: square, targets: zeros, moving: [], cholesky: square, step: zeros }
}

// Moves the weights to the best mix, leaving the first `fixed` of them alone.
pub fn Equations.solve(edit self, fixed: Size, edit weights: [Weight]) {
  claim every p, weight in weights { p >= fixed or weight == (old weights)[p] }

  @moving.clear()
  for p in fixed..weights.size {
    if @gram[p][p] <= 0.0 { weights[p] = 0.0 }
    if weights[p] > 0.0 { @moving.push(p) }
  }

  // Rounding could make the method cycle, so it stops after the customary three passes for each
  // unknown. No step makes the mix worse, and the next round goes on from here.
  for _ in 0..=3 * weights.size {
    invariant every each in @moving { each >= fixed }

    @find_step(weights)
    if not @take_step(edit weights) { continue }
    @moving.push(@most_wanted(fixed, weights) else return)
  }
}

// How much of the line's squared length the mix accounts for. The rest is its squared error.
pub fn Equations.explained(self, weights: [Weight]) -> F64 {
  var total = 0.0
  for p, weight in weights { total += weight * (@targets[p] + @slope(p, weights)) }
  total
}

// Half the rate at which the squared error falls as weight p grows.
fn Equations.slope(self, p: Size, weights: [Weight]) -> F64 {
  var slope = @targets[p]
  for q, product in @gram[p] { slope -= product * weights[q] }
  slope
}

// Finds the step to the best values of the moving weights, as if they could be negative.
fn Equations.find_step(edit self, weights: [Weight]) {
  for i, p in @moving {
    for j in 0..=i {
      var rest = @gram[p][@moving[j]]
      for l in 0..j { rest -= @cholesky[i][l] * @cholesky[j][l] }

      // The diagonal holds reciprocals. A vector that's a mix of the earlier ones gets 0 there,
      // which keeps its weight still.
      @cholesky[i][j] = if j < i {
        rest * @cholesky[j][j]
      } else if rest > 0.0 {
        1.0 / rest.sqrt()
      } else {
        0.0
      }
    }

    var rest = @slope(p, weights)
    for j in 0..i { rest -= @cholesky[i][j] * @step[j] }
    @step[i] = rest * @cholesky[i][i]
  }

  for i in reverse 0..@moving.size {
    var rest = @step[i]
    for j in i + 1..@moving.size { rest -= @cholesky[j][i] * @step[j] }
    @step[i] = rest * @cholesky[i][i]
  }
}

// Goes along the step until a weight reaches zero. Returns true if it went the whole way.
fn Equations.take_step(edit self, edit weights: [Weight]) -> Bool {
  claim every p in @moving { (old @moving).has(p) }
  claim every p, weight in weights { (old @moving).has(p) or weight == (old weights)[p] }

  var length = 1.0, blocked: Size? = none
  for i, p in @moving {
    if weights[p] + length * @step[i] < 0.0 {
      length = weights[p] / -@step[i]
      blocked = i
    }
  }

  for i, p in @moving { weights[p] = positive_part(weights[p] + length * @step[i]) }
  i = blocked else return true
  weights[@moving.swap_remove(i)] = 0.0
  false
}

// Of the weights that are held at zero, returns the one that would lower the error most.
fn Equations.most_wanted(self, fixed: Size, weights: [Weight]) -> Size? {
  claim if result is some(p) { p >= fixed }

  var best: Size? = none, best_gain = 0.0
  for p in fixed..weights.size {
    if weights[p] > 0.0 or @targets[p] <= 0.0 or @gram[p][p] <= 0.0 or @moving.has(p) { continue }
    slope = @slope(p, weights)
    gain = slope * slope / @gram[p][p]
    if slope > rounding * @targets[p] and gain > best_gain { (best, best_gain) = (p, gain) }
  }

  best
}

// The nearest number that isn't negative.
pub fn positive_part(number: F64) -> Weight {
  if number > 0.0 { number } else { 0.0 }
}

// Refines a fit's amounts and patterns in turn, until its cost stops falling.
//
// Plain least squares can spend a part on a few measured cells, and give it enormous weights where
// cells are missing. Sparse counts invite that. So a fit's cost is the logarithm of its squared
// error, plus a small price for the new parts' sums of squares. That acts as a ridge that fades as
// the table gets larger or the fit gets closer. Known parts only pay for their guesswork.
part of fitting

// A fit has settled when a round lowers its cost by less than this, which is about that share of
// its squared error.
const tolerance = 1e-5

// A fit may start with a looser outlier limit. Each time that it settles, the limit is divided by
// this, until it's the one that was asked for.
const tightening = 100.0

// Finds the best amounts for these patterns, and then the best patterns for those amounts. The
// ridge is only for new parts, so known ones get plain least-squares amounts where they're seen.
fn Target.round(
  self,
  take amounts: Matrix,
  take patterns: Matrix,
  ridge: F64,
  looseness: F64 = 1.0,
) -> Fit {
  claim result.patterns.starts_like(old patterns, @known.size)
    and result.amounts.has_shape_of(old amounts)

  Totals { sum_of_squares, least_error, longer_side } = @grid.totals()
  count = patterns.width
  ridges = List.filled_by(count, part => if part < @known.size { 0.0 } else { ridge })
  price = F64(count) / F64(longer_side) / sum_of_squares

  // The ridge is the last round's `next_ridge`, which is the price times that round's squared error
  // apart from spikes. The charges grow with the same error. In a start, both are zero.
  last_error = ridge / price
  charges = List.filled_by(@guesswork.size, part => {
    @guesswork[part].charges(amounts.column(part), last_error)
  })

  _ = @grid.refit_rows(patterns, @known.size, ridges, charges, looseness, edit amounts)
  errors = @grid.refit_columns(amounts, @known.size, ridges, looseness, edit patterns)

  // Each line's error is a difference, which rounding can take below zero.
  total = math.sum(errors)
  squared_error = (if total < 0.0 { 0.0 } else { total }) + least_error

  var bulk = 0.0
  for part in @known.size..count { bulk += @grid.bulk(amounts, patterns, part) }

  var guessed = 0.0
  for part, each in @guesswork { guessed += each.cost(amounts.column(part)) }

  // The next round lowers this cost if its ridge is the ratio of its slopes in bulk and in error.
  share = @grid.noise_share(errors)
  cost = squared_error.ln() + share * price * bulk + share * guessed
  Fit {
    amounts,
    patterns,
    unit: @grid.lines().unit,
    cost: Cost.of(cost) else F64.infinity(),
    next_ridge: share * price * squared_error,
    penalty: price * bulk + guessed,
    noise_share: share,
    looseness,
  }
}

// Plain rounds creep along narrow valleys, so each one starts a little past where the last ended,
// in the direction that it moved (Ang and Gillis, 2019). One that overshoots is thrown away.
fn Target.refined(self, take fit: Fit, max_rounds: Positive) -> Fit {
  claim result.patterns.starts_like(old fit.patterns, @known.size)
    and result.amounts.has_shape_of(old fit.amounts)

  var earlier: Matrix? = none, momentum = 0.5, looseness = fit.looseness
  for _ in 1..max_rounds {
    patterns = if earlier is some(from) {
      ahead(from, fit.patterns, @known.size, momentum)
    } else {
      fit.patterns
    }

    next = @round(fit.amounts, patterns, fit.next_ridge, looseness)
    if looseness < fit.looseness {
      fit = next
      continue
    }

    gain = fit.gain(next)
    if gain > tolerance {
      earlier = replace(edit fit, next).patterns
      momentum = min(momentum * 1.1, 1.0)
      continue
    }

    if gain > 0.0 { fit = next }

    // Only a plain round can show that there's nothing left to gain.
    if earlier is none {
      if looseness <= 1.0 { return Fit { ..fit, is_settled: true } }
      looseness = max(looseness / tightening, 1.0)
    }

    earlier = none
    momentum /= 1.5
  }

  fit
}

// The first `fixed` patterns stay as they are.
fn ahead(from: Matrix, to: Matrix, fixed: Size, momentum: F64) -> Matrix {
  claim result.starts_like(to, fixed)

  Matrix.filled_by(to.height, to.width, (column, part) => {
    weight = to.row(column)[part]
    if part < fixed { return weight }
    positive_part(weight + momentum * (weight - from.row(column)[part]))
  })
}

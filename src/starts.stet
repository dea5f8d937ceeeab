// Picks the patterns that a fit begins with.
part of fitting

// The fit that refinement begins from. The new parts are added one at a time, and for each a row is
// picked. The worse the earlier parts fit a row, the likelier it is to be picked, as in k-means++.
// The pattern then starts from what they leave of that row. With uncertainties, most starts go on
// to pick one of the row's columns, and start the pattern from that instead. If the earlier parts
// fit every row, the pattern stays all zeros.
fn Target.start(self, count: Size, seed: u64, index: Int) -> Fit {
  claim @is_fitted_by(result, count) and @holds_known(result.patterns)

  var rng = random.stream(seed, index)
  patterns = @known_patterns(count)
  spec first = patterns
  looseness = if count > @known.size { @grid.first_looseness() } else { 1.0 }
  var fit = @round(Matrix.filled_by(@height, count, (_, _) => 0.0), patterns, 0.0, looseness)
  for part in @known.size..count {
    invariant fit.patterns.starts_like(first, @known.size) and @is_fitted_by(fit, count)

    ridges = List.filled(count, 0.0)
    errors = @grid.refit_rows(fit.patterns, @known.size, ridges, [], looseness, edit fit.amounts)
    row = rng.weighted(@grid.chances(fit, errors)) else break
    weights = in_own_unit(@grid.first_pattern(fit, @known.size, part, row, index, edit rng))
    fit = @round(fit.amounts, fit.patterns.with_column(part, weights), 0.0, looseness)
  }

  fit
}

// The new parts are all zeros.
fn Target.known_patterns(self, count: Size) -> Matrix {
  claim result.height == @width and result.width == count and @holds_known(result)

  Matrix.filled_by(@width, count, (column, part) => {
    if part < @known.size { @known[part][column] } else { 0.0 }
  })
}

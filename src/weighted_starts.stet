// The two ways that a new pattern begins, in a table with uncertainties. Neither lets a spike start
// a part of its own.
part of weighted_grid

// How much a row holds beyond the fit's estimates. A missing or vague cell gets its column's mean
// of that, since refinement can't always get away from a zero there.
fn WeightedGrid.from_row(self, fit: Fit, row: Size) -> List<F64> {
  cells = @lines.rows[row].cells()
  most = @highest_residual(fit, row)
  List.filled_by(cells.size, column => {
    if cells[column] is none or @by_row.is_vague(row, column) { return @mean_leftover(fit, column) }
    @leftover(fit, row, column, most)
  })
}

// A row may hold two peaks, and a pattern of both can't be used in any row that has precise zeros
// under one of them. Refinement doesn't get out of that. So this picks one of the row's columns,
// and returns the weights that go with what's left of that column in every row.
fn WeightedGrid.from_column(
  self,
  fit: Fit,
  known_count: Size,
  part: Size,
  row: Size,
  edit rng: random.Rng,
) -> List<F64> {
  most = @highest_residual(fit, row)
  squares = @residuals(fit, row).map(residual => min(positive_part(residual), most).powi(2))
  column = rng.weighted(squares) else return @from_row(fit, row)
  amounts = in_own_unit(List.filled_by(@lines.rows.size, other => {
    if @by_row.is_vague(other, column) { 0.0 } else { @leftover(fit, other, column, most) }
  }))

  var patterns = copy fit.patterns
  ridges = List.filled(patterns.width, 0.0)
  with_part = fit.amounts.with_column(part, amounts)
  _ = @refit_columns(with_part, known_count, ridges, fit.looseness, edit patterns)
  patterns.column(part).map(weight => F64(weight))
}

// Precise zeros count for more than large counts, or the pattern would get some of every peak.
fn WeightedGrid.mean_leftover(self, fit: Fit, column: Size) -> F64 {
  var total = 0.0, measured = 0.0
  for row, cell in @lines.columns[column].cells() {
    if cell is none or @by_row.is_vague(row, column) { continue }
    weight = @by_row.beside_usual(row, column)
    total += weight * @leftover(fit, row, column, @by_row.limit)
    measured += weight
  }

  if measured == 0.0 { 0.0 } else { total / measured }
}

// The most that a residual counts for in a start from this row. It's the limit, or the highest one
// outside the row's top tenth. A spike is alone, so that's the height of a real peak, which would
// be lost among the noise if it were cut to the limit.
fn WeightedGrid.highest_residual(self, fit: Fit, row: Size) -> F64 {
  highest_first = @residuals(fit, row).sorted().reversed()
  max(@by_row.limit, highest_first.get(highest_first.size.ceil_div(10)) else 0.0)
}

// How much a cell holds beyond its estimate, as far as a residual of `most`.
fn WeightedGrid.leftover(self, fit: Fit, row: Size, column: Size, most: F64) -> F64 {
  left = fit.leftover(row, column, @lines.rows[row].values[column])
  min(F64(left), most / @by_row.own[row][column].sqrt())
}

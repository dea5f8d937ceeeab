// Gives the known patterns all the credit that they can take from the new ones.
part of fitting

fn Target.credited(self, take fit: Fit) -> Fit {
  claim result.patterns.starts_like(old fit.patterns, @known.size)
    and result.amounts.has_shape_of(old fit.amounts)
  claim result.cost == old fit.cost and result.is_settled == old fit.is_settled

  for new in @known.size..fit.patterns.width {
    for known in 0..@known.size { @credit(known, new, edit fit) }
  }

  fit
}

// A new pattern can hold some of a known one and fit just as well, which would hide part of the
// known one's amounts. This moves all of that to the known part. The estimates of measured cells
// stay the same.
fn Target.credit(self, known: Size, new: Size, edit fit: Fit) {
  claim fit.patterns.starts_like(old fit.patterns, new)
    and fit.amounts.has_shape_of(old fit.amounts)

  var held = F64.infinity(), seen = 0.0
  for column, weight in @known[known] {
    if weight > 0.0 and not @grid.lines().columns[column].is_blank() {
      held = min(held, fit.patterns.row(column)[new] / weight)
      seen += weight * weight
    }
  }

  // A trial can leave a pattern all but unmeasured. It could then hold any amount, so the fit's own
  // is kept.
  if seen <= @grid.faint_length(@known[known]) { return }
  for column, weight in @known[known] {
    edit weights = fit.patterns.row(column)
    weights[new] = positive_part(weights[new] - held * weight)
  }

  for row in 0..@height {
    edit amounts = fit.amounts.row(row)
    amounts[known] = positive_part(amounts[known] + held * amounts[new])
  }
}

import ./cells { Cells }

test "a known pattern gets all the credit that it can, and the fit stays exact" {
  var rng = random.new(each(0..4))
  peak = [0.0, 0.0, 3.0, 6.0, 2.0, 0.0]
  mixes = List.filled_by(10, _ => (1.0 + rng.float(), rng.float()))

  // The last column is blank, so it can't show how much of the floor is in the peak.
  cells: Cells = mixes.map(
    ((floor, height)) => List.filled_by(
      7,
      at => peak.get(at).map(weight => floor + height * weight),
    )
  )
  fit = plain_target(cells, [Pattern { name: "floor", weights: List.filled(7, 1.0) }])
    .best_fit(2, 1, 1, 500)
  for row, (floor, height) in mixes {
    expect (fit.amounts.row(row)[0] * fit.unit - floor).abs() < 1e-5
    for at, weight in peak {
      expect (fit.estimate(row, at) * fit.unit - floor - height * weight).abs() < 1e-5
    }
  }
}

test "each known pattern gets that credit from each new one" {
  known = [
    Pattern { name: "left", weights: [1.0, 1.0, 0.0, 0.0] },
    Pattern { name: "right", weights: [0.0, 0.0, 1.0, 1.0] },
  ]

  parts: List<List<Weight>> = [
    [1.0, 1.0, 0.0, 0.0],
    [0.0, 0.0, 1.0, 1.0],
    [1.0, 3.0, 2.0, 2.0],
    [5.0, 4.0, 8.0, 9.0],
  ]
  fit = plain_target([[1.0, 1.0, 1.0, 1.0]], known).credited(Fit {
    amounts: Matrix.filled_by(1, 4, (_, _) => 1.0),
    patterns: Matrix.filled_by(4, 4, (column, part) => parts[part][column]),
    unit: 1.0,
    cost: 0.0,
    next_ridge: 0.0,
  })

  expect fit.amounts.row(0) == [6.0, 11.0, 1.0, 1.0]
  expect fit.patterns.column(2) == [0.0, 2.0, 0.0, 0.0]
  expect fit.patterns.column(3) == [1.0, 0.0, 0.0, 1.0]
}

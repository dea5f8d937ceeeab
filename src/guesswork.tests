import ./uncertainty { Noise }

test "only a row that shows much less of the pattern than another is charged" {
  rows = [
    Line.new([1.0, 1.0, 1.0, none], 1.0),
    Line.new([none, 1.0, 1.0, none], 1.0),
    Line.new([1.0, none, 1.0, none], 1.0),
  ]

  charges = Guesswork.new(rows, [0.1, 1.0, 0.1, 50.0]).charges([1.0, 1.0, 1.0], 1.0)
  expect charges[0] == 0.0 and charges[1] == 0.0 and charges[2] > 0.0
}

test "a charge is the cost's slope in the amount's square, times the squared error" {
  rows = [Line.new([1.0, 3.0], 1.0), Line.new([1.0, none], 1.0)]
  guesswork = Guesswork.new(rows, [0.01, 1.0])
  amount = each(0.0, 2.0, 30.0)
  further = positive_part((amount * amount + 1e-4).sqrt())
  slope = (guesswork.cost([3.0, further]) - guesswork.cost([3.0, positive_part(amount)])) / 1e-4
  expect (guesswork.charges([3.0, positive_part(amount)], 5.0)[1] / slope - 5.0).abs() < 1e-3
}

// Every cell is 1, and the pattern's peak is in the middle.
fn charges_with(uncertainties: List<List<F64>>) -> List<F64> {
  cells = uncertainties.map(row => row.map(_ => some(1.0)))
  precisions = Precisions.new(cells, 3, Noise { uncertainties }, 1.0)
  Guesswork.weighted(cells.map(row => Line.new(row, 1.0)), precisions, [0.01, 1.0, 0.01])
    .charges(cells.map(_ => 1.0), 1.0)
}

test "a very uncertain peak is charged as a missing one is, in however many rows" {
  count = each(1, 4)
  rows = [Line.new([1.0, 1.0, 1.0], 1.0)] + List.filled(count, Line.new([1.0, none, 1.0], 1.0))
  missing = Guesswork.new(rows, [0.01, 1.0, 0.01]).charges(rows.map(_ => 1.0), 1.0)
  uncertain = charges_with([[0.1, 0.1, 0.1]] + List.filled(count, [0.1, 1e6, 0.1]))
  for row, charge in missing { expect (uncertain[row] - charge).abs() <= 1e-9 * charge }
}

test "a row isn't charged for being noisier all over, or for other rows' precise peaks" {
  other = each([1e-4, 1e-4, 1e-4], [0.1, 1e-6, 0.1])
  expect charges_with([[0.1, 0.1, 0.1], other, other]) == [0.0, 0.0, 0.0]
}

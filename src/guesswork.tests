test "only a row that shows much less of the pattern than another is charged" {
  rows = [
    Line.new([1.0, 1.0, 1.0, none], 1.0),
    Line.new([none, 1.0, 1.0, none], 1.0),
    Line.new([1.0, none, 1.0, none], 1.0),
  ]

  charges = Guesswork.new(rows, [0.1, 1.0, 0.1, 50.0]).charges([1.0, 1.0, 1.0], 1.0)
  expect charges[0] == 0.0 and charges[1] == 0.0 and charges[2] > 0.0
}

test "a charge is the cost's slope in the amount's square, times the squared error" {
  rows = [Line.new([1.0, 3.0], 1.0), Line.new([1.0, none], 1.0)]
  guesswork = Guesswork.new(rows, [0.01, 1.0])
  amount = each(0.0, 2.0, 30.0)
  further = positive_part((amount * amount + 1e-4).sqrt())
  slope = (guesswork.cost([3.0, further]) - guesswork.cost([3.0, positive_part(amount)])) / 1e-4
  expect (guesswork.charges([3.0, positive_part(amount)], 5.0)[1] / slope - 5.0).abs() < 1e-3
}

import ./samples { Planted }

test "every measured cell is in one fold, and no missing cell is in any" (seed: u32) {
  var rng = random.new(seed)
  cells = Planted.new(6, 7, 2, edit rng).cells(rng.float(), 0.0, edit rng)
  for row, line in deal(measured_in(cells), 7, 3, edit rng) {
    for column, fold in line {
      expect (fold is none) == (cells[row][column] is none) and (fold else 0) < 3
    }
  }
}

test "the folds don't depend on the cells' values" (seed: u32) {
  var rng = random.new(seed)
  cells = Planted.new(6, 7, 2, edit rng).cells(0.2, 0.1, edit rng)
  var again = copy rng
  ones = cells.map(row => row.map(cell => cell.map(_ => 1.0)))
  expect deal(measured_in(cells), 7, 3, edit rng) == deal(measured_in(ones), 7, 3, edit again)
}

test "the folds are spread over each row and each column" (seed: u32) {
  var rng = random.new(seed)
  folds = deal(List.filled(20, List.filled(20, true)), 20, 5, edit rng)
  for fold in 0..5 {
    for at in 0..20 {
      expect 2 <= folds[at].count(each => each == fold) <= 6
      expect 2 <= folds.count(row => row[at] == fold) <= 6
    }
  }
}

test "with a fold for each cell, cells in different rows and columns don't share one" {
  var rng = random.new(each(0..10))
  folds = deal([[true, true], [true, true]], 2, 4, edit rng)
  expect folds.flat_map(row => row.filter_map(fold => fold)).sorted() == [0, 1, 2, 3]
}

test "no fold is empty while another holds two cells" (seed: u32) {
  var rng = random.new(seed)
  cells = Planted.new(5, 3, 1, edit rng).cells(rng.float(), 0.0, edit rng)
  fold_count = rng.between(2, 16)
  dealt =
    deal(measured_in(cells), 3, fold_count, edit rng).flat_map(row => row.filter_map(fold => fold))
  expect Set.of(dealt).size == min(fold_count, dealt.size)
}

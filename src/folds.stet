// Deals the measured cells into folds, and hides one fold.
import random
import ./cells { Cells }
import ./fitting { Positive }

// Each cell's fold, by row and column. A missing cell has none.
pub type Folds = List<List<Size?>>

// Which cells are measured. It's all that `deal` is told, so no value can affect the folds.
pub fn measured_in(cells: Cells) -> List<List<Bool>> {
  claim result.size == cells.size
  claim every row, line in result {
    line.size == cells[row].size
      and every column, is_measured in line { is_measured == (cells[row][column] is not none) }
  }

  cells.map(row => row.map(cell => cell is not none))
}

// A cell goes to the fold that has the fewest from its row and column, so that no fold hides much
// more of a line than it has to. Of those, an empty fold comes first, so that none is left empty
// while another holds two cells.
pub fn deal(
  measured: [List<Bool>],
  width: Size,
  fold_count: Positive,
  edit rng: random.Rng,
) -> Folds {
  proved require every line in measured { line.size == width }

  // Every measured cell is in a fold that will be hidden, and no missing cell is in any.
  claim result.size == measured.size
  claim every row, line in result { is_dealt(line, measured[row], fold_count) }

  var folds = List.filled(measured.size, List<Size?>.filled(width, none))
  var in_column = List.filled(width, List.filled(fold_count, 0))
  var columns = List.filled_by(width, column => column)
  var order = List.filled_by(fold_count, fold => fold)
  var is_used = List.filled(fold_count, false)
  for row, line in measured {
    invariant every done in 0..row { is_dealt(folds[done], measured[done], fold_count) }
    invariant every later in row..folds.size {
      folds[later].size == width and every own in folds[later] { own is none }
    }

    invariant every column in 0..width { columns.has(column) }

    var in_row = List.filled(fold_count, 0)
    rng.shuffle(edit columns)
    spec earlier = folds
    for at, column in columns {
      invariant folds.size == earlier.size and folds[row].size == width

      invariant every each, own in folds[row] {
        if own is some(fold) { line[each] and fold < fold_count }
      }

      invariant every done in 0..at {
        0 <= columns[done] < width
          and if line[columns[done]] { folds[row][columns[done]] is not none }
      }

      if not line[column] { continue }
      rng.shuffle(edit order)
      fold = order.min_by(fold => (in_row[fold] + in_column[column][fold], is_used[fold]))
        else panic("there's a fold")
      folds[row][column] = fold
      is_used[fold] = true
      in_row[fold] += 1
      in_column[column][fold] += 1
    }
  }

  folds
}

spec fn is_dealt(folds: [Size?], measured: [Bool], fold_count: Int) -> Bool {
  folds.size == measured.size and every column, own in folds {
    if own is some(fold) { measured[column] and fold < fold_count } else { not measured[column] }
  }
}

// A hidden cell becomes a missing one.
pub fn hide(cells: Cells, folds: Folds, fold: Size) -> Cells {
  claim result.size == cells.size
  claim every row, line in result {
    line.size == cells[row].size and every column, cell in line {
      if folds[row][column] == fold { cell is none } else { identical(cell, cells[row][column]) }
    }
  }

  List.filled_by(cells.size, row => {
    List.filled_by(cells[row].size, column => {
      if folds[row][column] == fold { none } else { cells[row][column] }
    })
  })
}

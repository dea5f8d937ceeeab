// A table without uncertainties. Every measured cell counts alike, and none is an outlier.
import math
import random
import ./cells { Cells }
import ./fit { Cost, Fit }
import ./grid { Grid, Lines, Totals }
import ./guesswork { Guesswork }
import ./least_squares { Weight, positive_part }
import ./lines { Line, base_ridge }
import ./matrix { Matrix }

pub type PlainGrid { lines: Lines, totals: Totals }

pub fn PlainGrid.new(cells: Cells, width: Size) -> PlainGrid {
  claim result.lines.rows.size == cells.size and result.lines.columns.size == width

  all = Lines.new(cells, width)
  squares = math.sum_of(all.rows, row => row.squared_length)
  longer_side = max(all.rows.count(has_length), all.columns.count(has_length))
  PlainGrid { lines: all, totals: Totals.new(squares, squares, longer_side) }
}

fn has_length(line: Line) -> Bool { line.squared_length > 0.0 }

pub PlainGrid is Grid {
  fn lines(self) -> read Lines { @lines }

  fn totals(self) -> Totals { @totals }

  fn guesswork(self, pattern: [Weight]) -> Guesswork { Guesswork.new(@lines.rows, pattern) }

  fn faint_length(self, pattern: [Weight]) -> F64 { base_ridge * math.dot(pattern, pattern) }

  fn first_looseness(self) -> F64 { 1.0 }

  fn chances(self, _fit: Fit, errors: [F64]) -> List<F64> { errors.map(positive_part) }

  // How much the row holds beyond the fit's estimates. A missing cell gets its column's mean of
  // that, since refinement can't always get away from a zero there.
  fn first_pattern(
    self,
    fit: Fit,
    _known_count: Size,
    _part: Size,
    row: Size,
    _start: Int,
    edit _rng: random.Rng,
  ) -> List<F64> {
    cells = @lines.rows[row].cells()
    List.filled_by(cells.size, column => {
      value = cells[column] else return @mean_leftover(fit, column)
      fit.leftover(row, column, value)
    })
  }

  fn refit_rows(
    self,
    patterns: Matrix,
    _known_count: Size,
    ridges: [F64],
    charges: [List<F64>],
    _looseness: F64,
    edit amounts: Matrix,
  ) -> List<F64> {
    lines.refit(@lines.rows, patterns, ridges, 0, edit amounts, charges)
  }

  fn refit_columns(
    self,
    amounts: Matrix,
    known_count: Size,
    ridges: [F64],
    _looseness: F64,
    edit patterns: Matrix,
  ) -> List<F64> {
    lines.refit(@lines.columns, amounts, ridges, known_count, edit patterns)
  }

  fn bulk(self, amounts: Matrix, patterns: Matrix, part: Size) -> F64 {
    amounts.squared_length(part) * patterns.squared_length(part)
  }

  fn noise_share(self, _errors: [F64]) -> F64 { 1.0 }

  fn score(self, fit: Fit) -> Cost { fit.cost }
}

fn PlainGrid.mean_leftover(self, fit: Fit, column: Size) -> F64 {
  var total = 0.0, measured = 0.0
  for row, cell in @lines.columns[column].cells() {
    value = cell else continue
    total += fit.leftover(row, column, value)
    measured += 1.0
  }

  if measured == 0.0 { 0.0 } else { total / measured }
}

// A table's cells as a fit sees them. `PlainGrid` is for a table without uncertainties, and
// `WeightedGrid` for one with them. All that differs between the two is a member of `Grid`, so the
// rest of a fit never asks which it has.
import random
import ./cells { Cells, Unit, unit_of_cells }
import ./fit { Cost, Fit }
import ./guesswork { Guesswork }
import ./least_squares { Weight }
import ./lines { Line }
import ./matrix { Matrix }

// This share of what it would cost to estimate every cell as zero is added to each squared error,
// so that an exact fit has a logarithm, and rounding doesn't pass for a gain.
const negligible = 1e-10

// The cells by row, and again by column. Each is divided by `unit`.
pub data Lines { unit: Unit, rows: List<Line>, columns: List<Line> }

pub fn Lines.new(cells: Cells, width: Size) -> Lines {
  claim result.rows.size == cells.size and result.columns.size == width

  unit = unit_of_cells(cells)
  Lines {
    unit,
    rows: cells.map(row => Line.new(row, unit)),
    columns: List.filled_by(width, column => Line.new(cells.map(row => row[column]), unit)),
  }
}

// The numbers about the whole table that a fit's cost goes by.
pub data Totals {
  sum_of_squares: F64,
  // What's added to each squared error.
  least_error: F64,
  // This doesn't count lines that are all zero, missing or vague.
  longer_side: Size,
}

// The largest square is 1, so these are only raised for a table of zeros.
pub fn Totals.new(sum_of_squares: F64, cost_of_zeros: F64, longer_side: Size) -> Totals {
  Totals {
    sum_of_squares: max(sum_of_squares, 1.0),
    least_error: negligible * if cost_of_zeros > 0.0 { cost_of_zeros } else { 1.0 },
    longer_side: max(longer_side, 1),
  }
}

// The first `known_count` parts are the known ones, and `looseness` is what the outlier limit is
// multiplied by.
pub trait Grid {
  lines(self) -> read Lines

  totals(self) -> Totals

  // What a known pattern pays for the amounts that are guessed.
  guesswork(self, pattern: [Weight]) -> Guesswork

  // A known pattern is all but unmeasured if its measured weights' squares add up to no more.
  faint_length(self, pattern: [Weight]) -> F64

  // The looseness at which a start with new parts begins.
  first_looseness(self) -> F64

  // How likely each row is to start the next part. `errors` has each row's error in this fit.
  chances(self, fit: Fit, errors: [F64]) -> List<F64>

  // The weights that a part begins with, from the row that was picked for it. `start` counts the
  // fit's starts from 0.
  first_pattern(
    self,
    fit: Fit,
    known_count: Size,
    part: Size,
    row: Size,
    start: Int,
    edit rng: random.Rng,
  ) -> List<F64>

  // Gives each row its best amounts, and returns each row's error.
  refit_rows(
    self,
    patterns: Matrix,
    known_count: Size,
    ridges: [F64],
    charges: [List<F64>],
    looseness: F64,
    edit amounts: Matrix,
  ) -> List<F64>
    claim amounts.has_shape_of(old amounts)

  // Gives each column its best weights in the new patterns, and returns each column's error.
  refit_columns(
    self,
    amounts: Matrix,
    known_count: Size,
    ridges: [F64],
    looseness: F64,
    edit patterns: Matrix,
  ) -> List<F64>
    claim patterns.starts_like(old patterns, known_count)

  // The sum of the squares of what a part adds to each cell, whether it's measured or not.
  bulk(self, amounts: Matrix, patterns: Matrix, part: Size) -> F64

  // The share of the columns' errors that isn't put down to spikes.
  noise_share(self, errors: [F64]) -> F64

  // What the fits from different starts are compared by. The lowest wins.
  score(self, fit: Fit) -> Cost
}

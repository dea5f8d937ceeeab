// A table with uncertainties. Each square in a fit's cost is multiplied by a precision, and an
// outlier's cost takes the place of its square in the error.
part weighted_starts

import math
import random
import ./cells { Cells, in_own_unit }
import ./fit { Cost, Fit }
import ./grid { Grid, Lines, Totals }
import ./guesswork { Guesswork }
import ./least_squares { Weight, positive_part }
import ./matrix { Matrix }
import ./precision { Precisions, cost_of }
import ./spikes
import ./uncertainty { Noise }
import ./weighted_lines { Accuracy }

// A column's error may be put down to spikes once it's this many times the upper quartile. The
// median won't do, since a small table's fit can pass through most of its columns.
const spike_ratio = 10.0

// Refinement stalls if nearly every cell is far beyond the outlier limit, as at the start of a fit
// to a very precise table. So the limit starts at no less than this share of the mean cell.
const first_limit = 1e-2

// One start in this many begins its parts from rows, and the rest from columns.
const row_starts = 3

pub type WeightedGrid {
  lines: Lines,
  // The same precisions, laid out like the rows and like the columns.
  by_row: Precisions,
  by_column: Precisions,
  totals: Totals,
  first_looseness: F64,
}

pub fn WeightedGrid.new(cells: Cells, width: Size, noise: Noise) -> WeightedGrid {
  claim result.lines.rows.size == cells.size and result.lines.columns.size == width

  lines = Lines.new(cells, width)
  by_row = Precisions.new(cells, width, noise, lines.unit)
  by_column = by_row.transposed()
  squares = math.sum(by_row.costs_of_zeros(lines.rows, F64.infinity()))
  longer_side =
    max(by_row.count_with_length(lines.rows), by_column.count_with_length(lines.columns))

  // An outlier costs much less than its square, which could swamp the rest of an error.
  costs = by_row.costs_of_zeros(lines.rows, by_row.limit)
  WeightedGrid {
    totals: Totals.new(squares, math.sum(costs), longer_side),
    first_looseness: looseness_for(costs, by_row.limit),
    lines,
    by_row,
    by_column,
  }
}

// Far beyond the limit, a cell that's estimated as zero costs about twice the limit times its
// residual. A spike mustn't loosen the limit that holds it back.
fn looseness_for(costs_of_zeros: [F64], limit: F64) -> F64 {
  if not limit.is_finite() { return 1.0 }
  mean_residual = spikes.trimmed_mean(costs_of_zeros, limit.powi(2)) / (2.0 * limit)
  max(first_limit * mean_residual / limit, 1.0)
}

pub WeightedGrid is Grid {
  fn lines(self) -> read Lines { @lines }

  fn totals(self) -> Totals { @totals }

  fn guesswork(self, pattern: [Weight]) -> Guesswork {
    Guesswork.weighted(@lines.rows, @by_row, pattern)
  }

  // A weight that's faint may only be in another unit.
  fn faint_length(self, _pattern: [Weight]) -> F64 { 0.0 }

  fn first_looseness(self) -> F64 { @first_looseness }

  // If a row's worst cell counted in full, a spike's row would start every part, until one of them
  // was just the spike.
  fn chances(self, fit: Fit, _errors: [F64]) -> List<F64> {
    List.filled_by(@lines.rows.size, row => {
      positive_part(spikes.split(@costs(fit, row)).total_without_spike(@limit_in(fit)))
    })
  }

  fn first_pattern(
    self,
    fit: Fit,
    known_count: Size,
    part: Size,
    row: Size,
    start: Int,
    edit rng: random.Rng,
  ) -> List<F64> {
    if start % row_starts == 0 { return @from_row(fit, row) }
    @from_column(fit, known_count, part, row, edit rng)
  }

  fn refit_rows(
    self,
    patterns: Matrix,
    known_count: Size,
    ridges: [F64],
    charges: [List<F64>],
    looseness: F64,
    edit amounts: Matrix,
  ) -> List<F64> {
    accuracy: Accuracy = if patterns.width > known_count { :rough } else { :fine }
    weighted_lines.refit(
      @lines.rows,
      @by_row,
      patterns,
      ridges,
      0,
      edit amounts,
      charges,
      looseness,
      accuracy,
    )
  }

  fn refit_columns(
    self,
    amounts: Matrix,
    known_count: Size,
    ridges: [F64],
    looseness: F64,
    edit patterns: Matrix,
  ) -> List<F64> {
    weighted_lines.refit(
      @lines.columns,
      @by_column,
      amounts,
      ridges,
      known_count,
      edit patterns,
      [],
      looseness,
    )
  }

  fn bulk(self, amounts: Matrix, patterns: Matrix, part: Size) -> F64 {
    @by_column.for_ridge.squared_length(amounts.column(part))
      * @by_row.for_ridge.squared_length(patterns.column(part))
  }

  // The ridge, the charges and the tolerance all grow with the error, so through them one spike
  // would shrink amounts all over the table. They go by this share of it, in which no column counts
  // for more than its cells would at the limit, or else than a few typical columns.
  fn noise_share(self, errors: [F64]) -> F64 {
    sorted = errors.filter(error => error > 0.0).sorted()
    if sorted.is_empty() { return 1.0 }

    at_limit = F64(@lines.rows.size) * @by_row.limit.powi(2)
    most = max(at_limit, spike_ratio * sorted[(sorted.size - 1) * 3 / 4])
    @share_of_error(math.sum_of(sorted, error => min(error, most)), math.sum(sorted))
  }

  // If the worst cell counted in full, a start that gave up a real part to fit a spike would always
  // win.
  fn score(self, fit: Fit) -> Cost {
    rows = List.filled_by(@lines.rows.size, row => @costs(fit, row))
    costs = spikes.split(rows.flat_map(row => row))
    kept = @share_of_error(costs.total_without_spike(@limit_in(fit)), costs.total())
    Cost.of(fit.cost + kept.ln()) else F64.infinity()
  }
}

fn WeightedGrid.share_of_error(self, kept: F64, whole: F64) -> F64 {
  (kept + @totals.least_error) / (whole + @totals.least_error)
}

// The outlier limit that the fit's last round went by.
fn WeightedGrid.limit_in(self, fit: Fit) -> F64 { fit.looseness * @by_row.limit }

// What each of a row's cells costs.
fn WeightedGrid.costs(self, fit: Fit, row: Size) -> List<F64> {
  @residuals(fit, row).map(residual => cost_of(residual.abs(), @limit_in(fit)))
}

// A row's residuals, on the scale of the outlier limit. A missing cell's is 0.
fn WeightedGrid.residuals(self, fit: Fit, row: Size) -> List<F64> {
  values = @lines.rows[row].values
  List.filled_by(@lines.columns.size, column => {
    @by_row.own[row][column].sqrt() * (values[column] - fit.estimate(row, column))
  })
}

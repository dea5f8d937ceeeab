// What the tests of whole calls share: ways to build a table, to make a call and to read its
// answer.
import math
import nonneg {
  Factors, Limit, Options, Pattern, Row, ShareFactors, Table, Uncertainties, WeightedFactors,
  find_parts, find_parts_with_share, find_weighted_parts,
}
import random
import ../src/cells { Cells }

pub fn labeled(cells: Cells) -> Table {
  Table {
    columns: List.filled_by(cells[0].size, column => "c{column}"),
    rows: List.filled_by(cells.size, row => Row { label: "r{row}", cells: cells[row] }),
  }
}

pub fn grid(height: Size, width: Size, cell: fn(Size, Size) -> F64) -> List<List<F64>> {
  List.filled_by(height, row => List.filled_by(width, column => cell(row, column)))
}

pub fn all_measured(values: [List<F64>]) -> Cells {
  values.map(row => row.map(value => some(value)))
}

pub fn everywhere(cells: Cells, uncertainty: F64) -> Uncertainties {
  cells.map(row => row.map(_ => uncertainty))
}

pub fn patterns(all: List<List<F64>>) -> List<Pattern> {
  all.map(weights => Pattern { name: "k", weights })
}

pub const under_a_peak: Cells = [
  [1.1, 0.9, 2.0, 1.0, 0.9],
  [2.0, 2.1, 2.5, 1.8, 2.1],
  [1.4, 1.5, 3.0, 1.6, 1.6],
  [1.0, 1.1, 2.0, 1.1, 1.0],
]

pub const floor_and_peak = [
  Pattern { name: "floor", weights: [1.0, 1.0, 1.0, 1.0, 1.0] },
  Pattern { name: "peak", weights: [0.0, 0.0001, 1.0, 0.0001, 0.0] },
]

// These three make the package's three calls. The seed is 1, unless they're given another.
pub fn factored(
  cells: Cells,
  known: [Pattern] = [],
  options: Options = Options { max_new_parts: 3 },
) -> Factors {
  var rng = random.new(1)
  find_parts(labeled(cells), known, edit rng, options)
}

pub fn weighted(
  cells: Cells,
  uncertainties: Uncertainties,
  known: [Pattern] = [],
  options: Options = Options {},
  seed: Int = 1,
) -> WeightedFactors {
  var rng = random.new(seed)
  find_weighted_parts(labeled(cells), uncertainties, known, edit rng, options)
}

pub fn with_share(
  cells: Cells,
  share: F64,
  known: [Pattern] = [],
  options: Options = Options {},
  seed: Int = 1,
) -> ShareFactors {
  var rng = random.new(seed)
  find_parts_with_share(labeled(cells), share, known, edit rng, options)
}

// There are no new parts, and one known pattern with these weights.
pub fn unmixed(cells: Cells, weights: List<F64>) -> Factors {
  factored(cells, patterns([weights]), Options { max_new_parts: 0 })
}

// There are no new parts, and the one known pattern is all ones.
pub fn leveled(cells: Cells, uncertainties: Uncertainties, limit: Limit? = 4.0) -> WeightedFactors {
  flat = patterns([List.filled(cells[0].size, 1.0)])
  weighted(cells, uncertainties, flat, Options { max_new_parts: 0, outlier_limit: limit })
}

pub fn leveled_with_share(cells: Cells, share: F64, limit: Limit? = 4.0) -> ShareFactors {
  flat = patterns([List.filled(cells[0].size, 1.0)])
  with_share(cells, share, flat, Options { max_new_parts: 0, outlier_limit: limit })
}

// What the parts and the row's recipe say that a cell holds.
pub fn rebuilt(factors: Factors, row: Size, column: Size) -> F64 {
  math.dot(factors.recipes[row].amounts, factors.parts.map(part => part.pattern[column]))
}

pub fn amounts_of(factors: Factors, name: Str) -> List<F64> {
  at = factors.parts.find_where(part => part.known_name == name) else panic("it's a part")
  factors.recipes.map(recipe => recipe.amounts[at])
}

// Each row's amount of the largest part.
pub fn levels(factors: Factors) -> List<F64?> {
  factors.recipes.map(recipe => some(recipe.amounts[0]))
}

pub fn outlier_cells(found: WeightedFactors) -> List<(Size, Size)> {
  found.quality.outliers.map(outlier => (outlier.row, outlier.column))
}

// The largest difference between two patterns, once each adds up to 1.
pub fn distance(a: [F64], b: [F64]) -> F64 {
  gaps = List.filled_by(a.size, at => (a[at] / a.sum() - b[at] / b.sum()).abs())
  gaps.max() else 0.0
}

// Says how well each cell is fitted. It goes by the parts and recipes that the caller gets, and
// not by the fit that they came from.
import math
import ./input { Problem, Table }
import ./report { Part, Recipe }
import ./uncertainty { Limit, Noise }

pub data Outlier {
  row: Size,
  column: Size,
  row_label: Text,
  column_label: Text,
  value: F64,
  estimate: F64,
  residual: F64,
}

pub data Quality {
  // Each cell's value less its estimate, over its uncertainty. A missing cell has none.
  residuals: List<List<F64?>>,
  // The root mean square of a line's residuals, or none if it has no measured cell.
  row_misfits: List<F64?>,
  column_misfits: List<F64?>,
  // The cells whose residuals are beyond the limit, furthest from zero first. Ties go by row, and
  // then by column.
  outliers: List<Outlier>,
}

pub fn assess(table: Table, noise: Noise, parts: [Part], recipes: [Recipe]) -> Quality
    fails Problem {
  residuals = List.filled_by(table.rows.size, row => {
    List.filled_by(table.columns.size, column => {
      value = table.rows[row].cells[column] else return none
      some((value - estimate(parts, recipes[row], column)) / noise.uncertainties[row][column])
    })
  })

  if residuals.any(line => line.any(cell => cell is some(each) and not each.is_finite())) {
    fail :too_large
  }

  Quality {
    row_misfits: residuals.map(line => misfit(line)),
    column_misfits: List.filled_by(
      table.columns.size,
      at => misfit(residuals.map(line => line[at])),
    ),
    outliers: if noise.outlier_limit is some(limit) {
      outliers(table, parts, recipes, residuals, limit)
    } else {
      []
    },
    residuals,
  }
}

fn estimate(parts: [Part], recipe: Recipe, column: Size) -> F64 {
  var total = 0.0
  for at, part in parts { total += recipe.amounts[at] * part.pattern[column] }
  total
}

fn misfit(line: [F64?]) -> F64? {
  sizes = line.filter_map(cell => cell.map(residual => residual.abs()))
  largest = try sizes.max()
  if largest == 0.0 { return 0.0 }

  // The residuals' own squares could overflow or vanish.
  largest * (math.sum_of(sizes, size => (size / largest).powi(2)) / F64(sizes.size)).sqrt()
}

fn outliers(
  table: Table,
  parts: [Part],
  recipes: [Recipe],
  residuals: [List<F64?>],
  limit: Limit,
) -> List<Outlier> {
  var found = List<Outlier>()
  for row, line in residuals {
    for column, cell in line {
      if cell is some(residual) and residual.abs() > limit {
        found.push(Outlier {
          row,
          column,
          row_label: table.rows[row].label,
          column_label: table.columns[column],
          value: table.rows[row].cells[column] else panic("only a measured cell has a residual"),
          estimate: estimate(parts, recipes[row], column),
          residual,
        })
      }
    }
  }

  found.sort_by(each => -each.residual.abs())
  found
}

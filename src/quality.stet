// Says how well each cell is fitted. It goes by the parts and recipes that the caller gets, and
// not by the fit that they came from.
import math
import ./input { Problem, Table }
import ./report { Part, Recipe }
import ./uncertainty { Limit, Noise, Uncertainties }

pub data Outlier {
  row: Size,
  column: Size,
  row_label: Text,
  column_label: Text,
  value: F64,
  estimate: F64,
  residual: F64,
}

pub data Quality {
  // Each cell's value less its estimate, over its uncertainty. A missing cell has none.
  residuals: List<List<F64?>>,
  // The root mean square of a line's residuals, or none if it has no measured cell.
  row_misfits: List<F64?>,
  column_misfits: List<F64?>,
  // The cells whose residuals are beyond the limit, furthest from zero first. Ties go by row, and
  // then by column.
  outliers: List<Outlier>,
}

// These say plainly what each number is. Only claims use them.
spec fn estimate_from(parts: [Part], recipe: Recipe, column: Int, count: Int) -> F64 {
  if count <= 0 { return 0.0 }
  amount = recipe.amounts.get(count - 1) else 0.0
  weight = if parts.get(count - 1) is some(part) { part.pattern.get(column) else 0.0 } else { 0.0 }
  estimate_from(parts, recipe, column, count - 1) + amount * weight
}

// Each measured cell has the residual of these parts and recipes, and a missing one has none.
pub spec fn are_residuals(
  residuals: [List<F64?>],
  table: Table,
  given: Uncertainties,
  parts: [Part],
  recipes: [Recipe],
) -> Bool {
  residuals.size == table.rows.size and every row, line in residuals {
    line.size == table.columns.size and every column, cell in line {
      if table.rows[row].cells[column] is some(value) {
        estimate = estimate_from(parts, recipes[row], column, parts.size)
        cell is some(residual) and identical(residual, (value - estimate) / given[row][column])
      } else {
        cell is none
      }
    }
  }
}

// The outlier is a measured cell that's beyond the limit, with its own labels and numbers.
spec fn is_true_outlier(
  outlier: Outlier,
  table: Table,
  parts: [Part],
  recipes: [Recipe],
  residuals: [List<F64?>],
  limit: F64,
) -> Bool {
  (row, column) = (outlier.row, outlier.column)
  row < table.rows.size
    and column < table.columns.size
    and outlier.row_label == table.rows[row].label
    and outlier.column_label == table.columns[column]
    and identical(table.rows[row].cells[column], some(outlier.value))
    and identical(outlier.estimate, estimate_from(parts, recipes[row], column, parts.size))
    and identical(residuals[row][column], some(outlier.residual))
    and outlier.residual.abs() > limit
}

spec fn lies_before(a: Outlier, b: Outlier) -> Bool {
  a.row < b.row or (a.row == b.row and a.column < b.column)
}

// The outliers are all of those cells and no others. Their order also shows that none is repeated.
pub spec fn are_outliers(
  found: [Outlier],
  table: Table,
  parts: [Part],
  recipes: [Recipe],
  residuals: [List<F64?>],
  outlier_limit: F64?,
) -> Bool {
  limit = outlier_limit else return found.is_empty()
  (every each in found {
    is_true_outlier(each, table, parts, recipes, residuals, limit)
  })
    and (every row, line in residuals {
      every column, cell in line { is_listed(found, row, column, cell, limit) }
    })
    and every at in 1..found.size {
      (a, b) = (found[at - 1], found[at])
      a.residual.abs() > b.residual.abs()
        or (a.residual.abs() == b.residual.abs() and lies_before(a, b))
    }
}

spec fn is_listed(found: [Outlier], row: Int, column: Int, cell: F64?, limit: F64) -> Bool {
  if cell is some(residual) and residual.abs() > limit {
    any each in found { each.row == row and each.column == column }
  }
}

// No residual or misfit is infinite or NaN.
pub spec fn is_finite(quality: Quality) -> Bool {
  (every line in quality.residuals { has_finite(line) })
    and has_finite(quality.row_misfits)
    and has_finite(quality.column_misfits)
}

pub spec fn has_finite(numbers: [F64?]) -> Bool {
  every number in numbers {
    if number is some(each) { each.is_finite() }
  }
}

pub fn assess(table: Table, noise: Noise, parts: [Part], recipes: [Recipe]) -> Quality
    fails Problem {
  claim succeeds or fails Problem.too_large
  claim if succeeds {
    are_residuals(result.residuals, table, noise.uncertainties, parts, recipes)
      and are_outliers(
        result.outliers, table, parts, recipes, result.residuals, noise.outlier_limit,
      )
      and is_finite(result)
  }

  residuals = List.filled_by(table.rows.size, row => {
    List.filled_by(table.columns.size, column => {
      value = table.rows[row].cells[column] else return none
      some((value - estimate(parts, recipes[row], column)) / noise.uncertainties[row][column])
    })
  })

  row_misfits = residuals.map(line => misfit(line))
  column_misfits = List.filled_by(table.columns.size, at => misfit(residuals.map(line => line[at])))
  if residuals.any(overflows) or overflows(row_misfits) or overflows(column_misfits) {
    fail :too_large
  }

  Quality {
    row_misfits,
    column_misfits,
    outliers: if noise.outlier_limit is some(limit) {
      outliers(table, parts, recipes, residuals, limit)
    } else {
      []
    },
    residuals,
  }
}

pub fn overflows(numbers: [F64?]) -> Bool {
  numbers.any(number => number is some(each) and not each.is_finite())
}

fn estimate(parts: [Part], recipe: Recipe, column: Size) -> F64 {
  claim identical(result, estimate_from(parts, recipe, column, parts.size))

  var total = 0.0
  for at, part in parts { total += recipe.amounts[at] * part.pattern[column] }

  total
}

fn misfit(line: [F64?]) -> F64? {
  distances = line.filter_map(cell => cell.map(residual => residual.abs()))
  largest = try distances.max()
  if largest == 0.0 { return 0.0 }

  // The residuals' own squares could overflow or vanish.
  largest * (math.sum_of(distances, each => (each / largest).powi(2)) / F64(distances.size)).sqrt()
}

fn outliers(
  table: Table,
  parts: [Part],
  recipes: [Recipe],
  residuals: [List<F64?>],
  limit: Limit,
) -> List<Outlier> {
  proved require residuals.size == table.rows.size
  proved require every line in residuals { line.size == table.columns.size }

  claim are_outliers(result, table, parts, recipes, residuals, limit)

  var found = List<Outlier>()
  for row, line in residuals {
    for column, cell in line {
      invariant every each in found {
        (each.row < row or (each.row == row and each.column < column))
          and is_true_outlier(each, table, parts, recipes, residuals, limit)
      }

      invariant every i in 0..found.size {
        every j in i + 1..found.size { lies_before(found[i], found[j]) }
      }

      invariant every done in 0..row {
        every at, other in residuals[done] { is_listed(found, done, at, other, limit) }
      }

      if cell is some(residual) and residual.abs() > limit {
        found.push(Outlier {
          row,
          column,
          row_label: table.rows[row].label,
          column_label: table.columns[column],
          value: table.rows[row].cells[column] else panic("only a measured cell has a residual"),
          estimate: estimate(parts, recipes[row], column),
          residual,
        })
      }
    }
  }

  found.sort_by(each => -each.residual.abs())
  found
}

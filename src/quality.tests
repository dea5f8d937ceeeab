import ./cells { Cells }
import ./input { Row }

// Two parts estimate every row as [10, 20, 30].
fn quality_of(cells: Cells, uncertainty: F64, outlier_limit: Limit? = 4.0) -> Quality {
  rows = List.filled_by(cells.size, row => Row { label: "r{row}", cells: cells[row] })
  patterns: List<List<F64>> = [[1.0, 1.0, 1.0], [0.0, 2.0, 4.0]]
  assess(
    Table { columns: ["a", "b", "c"], rows },
    Noise { uncertainties: cells.map(_ => List.filled(3, uncertainty)), outlier_limit },
    patterns.map(pattern => Part { known_name: none, pattern, size: 0.0, leading_columns: [] }),
    rows.map(row => Recipe { label: row.label, amounts: [10.0, 5.0], shares: [] }),
  )
}

test "a residual is in uncertainties, and a misfit leaves out the missing cells" {
  expect quality_of([[12.0, none, 16.0], [none, none, none], [none, none, 32.0]], 2.0, none)
    == Quality {
      residuals: [[1.0, none, -7.0], [none, none, none], [none, none, 1.0]],
      row_misfits: [5.0, none, 1.0],
      column_misfits: [1.0, none, 5.0],
      outliers: [],
    }
}

test "a cell that's just at the limit isn't an outlier" {
  expect quality_of([[18.0, 12.0, 21.0]], 2.0).outliers == [
    Outlier {
      row: 0,
      column: 2,
      row_label: "r0",
      column_label: "c",
      value: 21.0,
      estimate: 30.0,
      residual: -4.5,
    },
  ]
}

test "outliers come furthest first, and ties go by row and then by column" {
  found = quality_of([[10.0, 15.0, 35.0], [15.0, 20.0, 0.0], [19.0, none, 30.0]], 1.0).outliers
  expect found.map(each => (each.row, each.column)) == [(1, 2), (2, 0), (0, 1), (0, 2), (1, 0)]
}

test "a misfit is right even if its squares wouldn't fit in a float" {
  scale = (2.0).powi(each(-1000, 1000))
  expect quality_of([[11.0, none, 23.0], [10.0, 20.0, 30.0]], scale).row_misfits
    == [5.0 / scale, 0.0]
}

expect quality_of([[1e300, 20.0, 30.0]], 1e-300, none) fails :too_large

// Drawn tables, for the checks beside this file.
import math
import nonneg { Row, Table }
import random

pub fn labeled(cells: [List<F64?>]) -> Table {
  Table {
    columns: cells[0].map(_ => "column"),
    rows: cells.map(row => Row { label: "row", cells: row }),
  }
}

// This is Jöhnk's method, for a shape under 1.
pub fn gamma(shape: F64, edit rng: random.Rng) -> F64 {
  loop {
    (x, y) = (rng.float().pow(1.0 / shape), rng.float().pow(1.0 / (1.0 - shape)))
    if 0.0 < x and x + y <= 1.0 { return -(1.0 - rng.float()).ln() * x / (x + y) }
  }
}

pub fn between(low: F64, high: F64, edit rng: random.Rng) -> F64 {
  low + (high - low) * rng.float()
}

// 120 rows of 4 parts with 10% noise, in 20 columns whose units are up to 100,000 times apart.
pub fn mixed_units(edit rng: random.Rng) -> List<List<F64>> {
  columns = List.filled_by(20, _ => {
    unit = (10.0).pow(between(-2.0, 3.0, edit rng))
    List.filled_by(4, _ => unit * gamma(0.4, edit rng))
  })

  List.filled_by(120, _ => {
    amounts = List.filled_by(4, _ => gamma(0.8, edit rng))
    columns.map(weights => math.dot(amounts, weights) * (1.0 + 0.1 * rng.normal()))
  })
}

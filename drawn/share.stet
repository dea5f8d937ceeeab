// Checks a share of a tenth on drawn tables with columns in mixed units. It finds the planted
// parts, in small tables and a large one, and other units don't change its answer.
import math
import nonneg
import random
import ./check { Check }
import ./tables { between, gamma, labeled, mixed_units }

pub fn checks() -> List<Check> {
  var rng = random.new(1)
  [check_mixed_units(edit rng), check_large(edit rng), check_other_units(edit rng)]
}

fn finds_mixed_units(edit rng: random.Rng) -> Bool {
  table = labeled(mixed_units(edit rng).map(row => row.map(value => some(value))))
  nonneg.find_parts_with_share(table, 0.1, [], edit rng).factors.parts.size == 4
}

fn check_mixed_units(edit rng: random.Rng) -> Check {
  outcomes = List.filled_by(20, _ => finds_mixed_units(edit rng))
  Check { title: "with a share, tables in mixed units get their parts", outcomes, pass_mark: 18 }
}

// There are 60,000 cells, whose noise is a twentieth of their column's mean. With a share of a
// tenth, each misfit should be about a half.
fn finds_large(edit rng: random.Rng) -> Bool {
  columns = List.filled_by(200, _ => {
    unit = (10.0).pow(between(-6.0, 6.0, edit rng))
    List.filled_by(5, _ => unit * rng.float().powi(3))
  })

  cells: List<List<F64?>> = List.filled_by(300, _ => {
    amounts = List.filled_by(5, _ => rng.float())
    columns.map(weights => {
      mean = math.sum(weights) / 2.0
      value = math.dot(amounts, weights) + 0.05 * mean * rng.normal()
      if rng.chance(0.1) { none } else { some(max(value, 0.0)) }
    })
  })

  found = nonneg.find_parts_with_share(labeled(cells), 0.1, [], edit rng)
  found.factors.parts.size == 5
    and found.quality.outliers.is_empty()
    and found.quality.column_misfits.all(misfit => misfit is some(each) and 0.35 < each < 0.65)
}

fn check_large(edit rng: random.Rng) -> Check {
  outcomes: List<Bool> = [finds_large(edit rng)]
  Check { title: "with a share, a large table gets its parts and misfits", outcomes, pass_mark: 1 }
}

// The number of parts, and where the outliers are.
fn outline(cells: [List<F64?>], start: random.Rng) -> (Size, List<(Size, Size)>) {
  var rng = copy start
  options = nonneg.Options { max_new_parts: 5 }
  found = nonneg.find_parts_with_share(labeled(cells), 0.1, [], edit rng, options)
  (found.factors.parts.size, found.quality.outliers.map(each => (each.row, each.column)).sorted())
}

// There are 60 rows of 3 parts in 12 columns, with 5% noise and 30% of the cells missing.
fn ignores_units(edit rng: random.Rng) -> Bool {
  columns = List.filled_by(12, _ => List.filled_by(3, _ => gamma(0.4, edit rng)))
  cells: List<List<F64?>> = List.filled_by(60, _ => {
    amounts = List.filled_by(3, _ => gamma(0.8, edit rng))
    columns.map(weights => {
      value = math.dot(amounts, weights) * (1.0 + 0.05 * rng.normal())
      if rng.chance(0.3) { none } else { some(value) }
    })
  })

  units = columns.map(_ => (10.0).pow(between(-3.0, 3.0, edit rng)))
  scaled = cells.map(row => List.filled_by(12, at => row[at].map(value => value * units[at])))
  outline(cells, rng) == outline(scaled, rng)
}

fn check_other_units(edit rng: random.Rng) -> Check {
  outcomes = List.filled_by(40, _ => ignores_units(edit rng))
  Check { title: "with a share, other units give the same answer", outcomes, pass_mark: 40 }
}

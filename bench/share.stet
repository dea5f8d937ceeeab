// Draws tables with columns in mixed units, and counts how often a share of a tenth finds the parts
// that were planted. Then it factors one large table.
import math
import nonneg
import random
import ./drawn { between, labeled, mixed_units }

const draws = 20

fn finds_mixed_units(edit rng: random.Rng) -> Bool {
  table = labeled(mixed_units(edit rng).map(row => row.map(value => some(value))))
  nonneg.find_parts_with_share(table, 0.1, [], edit rng).factors.parts.size == 4
}

// There are 60,000 cells, whose noise is a twentieth of their column's mean. With a share of a
// tenth, each misfit should be about a half.
fn finds_large(edit rng: random.Rng) -> Bool {
  columns = List.filled_by(200, _ => {
    unit = (10.0).pow(between(-6.0, 6.0, edit rng))
    List.filled_by(5, _ => unit * rng.float().powi(3))
  })

  cells: List<List<F64?>> = List.filled_by(300, _ => {
    amounts = List.filled_by(5, _ => rng.float())
    columns.map(weights => {
      mean = math.sum(weights) / 2.0
      value = math.dot(amounts, weights) + 0.05 * mean * rng.normal()
      if rng.chance(0.1) { none } else { some(max(value, 0.0)) }
    })
  })

  found = nonneg.find_parts_with_share(labeled(cells), 0.1, [], edit rng)
  found.factors.parts.size == 5
    and found.quality.outliers.is_empty()
    and found.quality.column_misfits.all(misfit => misfit is some(each) and 0.35 < each < 0.65)
}

fn main() -> u8 {
  var rng = random.new(1), mixed = 0
  for _ in 0..draws {
    if finds_mixed_units(edit rng) { mixed += 1 }
  }

  Console.print("of {draws} tables in mixed units, {mixed} were right")
  is_large_right = finds_large(edit rng)
  Console.print("the large table was {if is_large_right { "right" } else { "wrong" }}")
  if mixed >= 18 and is_large_right { 0 } else { 1 }
}

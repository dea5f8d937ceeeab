// Factors a noisy table of 60,000 cells with the default options, as another program would.
import math
import nonneg { Row, Table }
import random

const height = 300
const width = 200
const planted = 5

fn main() -> u8 {
  var rng = random.new(1)
  patterns = List.filled_by(width, _ => List.filled_by(planted, _ => rng.float().powi(3)))
  rows = List.filled_by(height, row => {
    amounts = List.filled_by(planted, _ => rng.float())
    cells: List<F64?> = patterns.map(weights => {
      value = max(math.dot(amounts, weights) + 0.05 * rng.normal(), 0.0)
      if rng.chance(0.1) { none } else { some(value) }
    })

    Row { label: "r{row}", cells }
  })

  table = Table { columns: List.filled_by(width, column => "c{column}"), rows }
  factors = nonneg.find_parts(table, [], edit rng)
  Console.print("found {factors.parts.size} parts, and {planted} were planted")
  if factors.parts.size == planted and factors.is_settled { 0 } else { 1 }
}

// How much of a known pattern lies in measured columns. If that's under a tenth, the table can't
// settle how much of the pattern there is, and noise in its tails would pass for a huge part.
//
// Weights are added up as whole numbers. A sum of floats could overflow, or round a pattern to the
// wrong side of the limit.
import big
import ./input { Pattern, Problem, Table }

// A finite float's magnitude is exactly `digits * 2^shift` times the least float, which is 2^-1074.
data Binary { digits: u64, shift: Size }

fn Binary.of(number: F64) -> Binary {
  exponent = Int((number.bits() >> 52) & 0x7ff)
  fraction = number.bits() & ((1 << 52) - 1)
  if exponent == 0 { return Binary { digits: fraction, shift: 0 } }
  Binary { digits: fraction + (1 << 52), shift: exponent - 1 }
}

spec fn exactly(weight: F64) -> Int {
  Int(Binary.of(weight).digits) * big.power(2, Binary.of(weight).shift)
}

spec fn is_measured(table: Table, column: Int) -> Bool {
  any row in table.rows {
    0 <= column < row.cells.size and row.cells[column] is not none
  }
}

spec fn measured_weight(table: Table, weights: [F64]) -> Int {
  range_list(0, weights.size).sum(column => {
    if is_measured(table, column) { exactly(weights.get(column) else 0.0) } else { 0 }
  })
}

pub spec fn barely_measures(table: Table, pattern: Pattern) -> Bool {
  10 * measured_weight(table, pattern.weights) < pattern.weights.sum(weight => exactly(weight))
}

// The problem names the first pattern that the table barely measures.
pub spec fn is_true_of(problem: Problem, table: Table, known: [Pattern]) -> Bool {
  problem is :barely_measured(at)
    and 0 <= at < known.size
    and barely_measures(table, known[at])
    and every earlier in 0..at { not barely_measures(table, known[earlier]) }
}

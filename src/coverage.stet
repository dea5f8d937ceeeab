// How much of a known pattern lies in measured columns. If that's under a tenth, the table can't
// settle how much of the pattern there is, and noise in its tails would pass for a huge part.
//
// Weights are added up as whole numbers. A sum of floats could overflow, or round a pattern to the
// wrong side of the limit.
import big { Nat }
import ./input { Pattern, Problem, Table }

// A finite float's magnitude is exactly `digits * 2^shift` times the least float, which is 2^-1074.
data Binary { digits: u64, shift: Size }

fn Binary.of(number: F64) -> Binary {
  exponent = Int((number.bits() >> 52) & 0x7ff)
  fraction = number.bits() & ((1 << 52) - 1)
  if exponent == 0 { return Binary { digits: fraction, shift: 0 } }
  Binary { digits: fraction + (1 << 52), shift: exponent - 1 }
}

spec fn exactly(weight: F64) -> Int {
  Int(Binary.of(weight).digits) * big.power(2, Binary.of(weight).shift)
}

spec fn is_measured(table: Table, column: Int) -> Bool {
  any row in table.rows {
    0 <= column < row.cells.size and row.cells[column] is not none
  }
}

// What the first `count` weights have in measured columns.
spec fn measured_weight(table: Table, weights: [F64], count: Int) -> Int {
  range_list(0, count).sum(column => {
    if is_measured(table, column) { exactly(weights.get(column) else 0.0) } else { 0 }
  })
}

spec fn barely_measures(table: Table, pattern: Pattern) -> Bool {
  weights = pattern.weights
  10 * measured_weight(table, weights, weights.size) < weights.sum(weight => exactly(weight))
}

pub spec fn covers(table: Table, known: [Pattern]) -> Bool {
  opaque
  every pattern in known { not barely_measures(table, pattern) }
}

// The problem names the first pattern that the table barely measures.
pub spec fn is_true_of(problem: Problem, table: Table, known: [Pattern]) -> Bool {
  opaque
  problem is :barely_measured(at)
    and 0 <= at < known.size
    and barely_measures(table, known[at])
    and every earlier in 0..at { not barely_measures(table, known[earlier]) }
}

// This is for a table and patterns that have passed their own checks.
pub fn check(table: Table, known: [Pattern]) fails Problem {
  claim succeeds == covers(table, known)
  claim if fails problem { is_true_of(problem, table, known) }

  measured = List.filled_by(table.columns.size, column => {
    table.rows.any(row => row.cells[column] is not none)
  })

  for at, pattern in known {
    var seen = Nat.zero(), total = Nat.zero()
    for column, weight in pattern.weights {
      invariant total.value() == pattern.weights[..column].sum(each => exactly(each))
      invariant seen.value() == measured_weight(table, pattern.weights, column)

      Binary { digits, shift } = Binary.of(weight)
      whole = Nat.from_u64(digits).shl(shift)
      total = total.add(whole)
      if measured[column] { seen = seen.add(whole) }
    }

    if seen.mul(Nat.from_u64(10)).compare(total) < 0 { fail :barely_measured(at) }
  }
}

import random
import ./input { Row }

// Only the first column is measured.
fn checked(weights: List<F64>) fails Problem {
  cells: List<F64?> =
    List.filled_by(weights.size, column => if column == 0 { some(1.0) } else { none })
  table = Table { columns: weights.map(_ => "c"), rows: [Row { label: "r", cells }] }
  check(table, [Pattern { name: "p", weights }])
}

test "one of ten equal weights is enough, on any scale, and the least float more is too much" {
  ten = List.filled(10, each(5e-324, 1e-310, 0.1, 0.3, 0.7, 1.0, 3e307, F64.max_value()))
  expect checked(ten) succeeds
  expect checked(ten + [5e-324]) fails :barely_measured(0)
}

expect checked([0.0, -0.0]) succeeds

// As floats, 0.3 is a little under a ninth of 2.7, and 0.1 a little over a ninth of 0.9.
expect checked([0.3, 2.7]) fails :barely_measured(0)
expect checked([0.1, 0.9]) succeeds

// The claims take `Binary.of` on trust.
test "a float is exactly its digits, shifted" (seed: u32) {
  var rng = random.new(seed)
  drawn = (1.0 + rng.float()).ldexp(rng.between(-1074, 1023))
  least_normal = F64.smallest_normal()
  edges = [0.0, -0.0, 5e-324, least_normal.nextafter(0.0), least_normal, 0.1, F64.max_value()]
  for number in edges[..] + [drawn] {
    Binary { digits, shift } = Binary.of(number)
    expect digits < 1 << 53 and F64(digits).ldexp(shift - 1074) == number
  }
}

import big { Integer }
import random

test "a zero counts in a column's mean, and a missing cell doesn't" {
  cells: Cells = [[0.0, 20.0, none], [20.0, none, none], [10.0, 40.0, none]]
  expect uncertainties(cells, 3, 0.5) == [5.0, 15.0, none]
  expect uncertainties(cells, 3, 2.0) == [20.0, 60.0, none]
}

test "a column of zeros takes the smallest of the others, or 1 if there's none" {
  zero = each(0.0, -0.0)
  expect uncertainties([[30.0, zero, none, 10.0, zero]], 5, 0.5) == [15.0, 5.0, none, 5.0, 5.0]
  expect uncertainties([[zero, none, zero]], 3, 0.5) == [1.0, none, 1.0]
}

test "an uncertainty that's too small for a float comes to zero too" {
  expect uncertainties([[1e-300, 1.0]], 2, 1e-100) == [1e-100, 1e-100]
  expect uncertainties([[1e-300]], 1, 1e-100) == [1.0]
}

test "only the uncertainty has to fit in a float, and not the total or the mean" {
  most = F64.max_value()
  expect uncertainties(List.filled(each(1..12), [some(most)]), 1, 1.0)[0] is some(found)
    and 0.999 * most < found <= most
  expect uncertainties([[5e-324], [0.0], [0.0], [0.0]], 1, 8.0) == [1e-323]
  expect uncertainties([[1e300, 1.0]], 2, 1e10) == [F64.infinity(), 1e10]
}

// The number times 2^1074, which is whole.
fn whole(number: F64) -> Integer {
  (digits, exponent) = number.frexp()
  (Integer.from_float(digits.ldexp(53)) else panic("it's finite")).shl(exponent + 1074).shr(53)
}

// README.md's rule for a share, in exact arithmetic: it's that share of the column's mean, or if
// that's zero, the smallest of the others that isn't, or else 1.
fn exact_uncertainties(cells: Cells, share: F64) -> List<F64?> {
  var found = List<F64?>.filled(cells[0].size, none), smallest: F64? = none
  for column in 0..found.size {
    var total = Integer.from_int(0), count = 0
    for row in cells {
      total = total.add(whole(row[column] else continue))
      count += 1
    }

    if count == 0 { continue }
    divisor = Integer.from_int(count).shl(2 * 1074)
    own = total.mul(whole(share)).divide_to_float(divisor) else F64.infinity()
    found[column] = own
    if own > 0.0 { smallest = min(own, smallest else own) }
  }

  found.map(own => if own == 0.0 { some(smallest else 1.0) } else { own })
}

fn near_power(exponent: Int, edit rng: random.Rng) -> F64 { (1.0 + rng.float()).ldexp(exponent) }

test "the uncertainties match exact arithmetic, on any scale" (seed: u32) {
  var rng = random.new(seed)
  exponents = [-1074, -1060, -600, -3, 0, 0, 600, 1022, 1023]
  columns = List.filled_by(rng.between(1, 5), _ => exponents[rng.below(exponents.size)])
  cells: Cells = List.filled_by(rng.between(1, 6), _ => {
    columns.map(exponent => match rng.below(5) {
      0 => none
      1 => some(0.0)
      2 => some(near_power(rng.between(-1074, exponent), edit rng))
      else => some(near_power(exponent, edit rng))
    })
  })

  share = near_power(exponents[rng.below(exponents.size)], edit rng)
  found = uncertainties(cells, columns.size, share)
  for column, exact in exact_uncertainties(cells, share) {
    if found[column] == exact { continue }
    expect found[column] is some(a)
      and exact is some(b)
      and (a - b).abs() <= 1e-15 * min(a, b) + 5e-324
  }
}

// Turns a fit into labeled parts and recipes, in the table's own units.
import ./cells { unit_of }
import ./fit { Fit }
import ./input { Pattern, Problem, Table, are_quantities }

// `share` is the column's share of its pattern's total.
pub data Leader { column: Size, label: Text, share: F64 }

pub data Part {
  // This is none for a new part.
  known_name: Text?,
  // A weight for each column. A known pattern is as it was given. A new one adds up to 1, or is all
  // zeros if the fit had no use for it.
  pattern: List<F64>,
  // What the part adds to the whole table: the sum of its pattern times the sum of its amounts.
  size: F64,
  // The columns with the most weight, heaviest first. One with no weight is never listed.
  leading_columns: List<Leader>,
}

// A row is approximated by the sum of amounts[p] * parts[p].pattern.
pub data Recipe {
  label: Text,
  amounts: List<F64>,
  // Each part's share of that sum's total. They add up to 1, or are all 0.
  shares: List<F64>,
}

// A part and its numbers for each row, which have to stay together while the parts are sorted.
// `at` is its position in the fit, and `totals` has what it adds to each row, in the fit's unit.
pub data Entry { at: Size, part: Part, amounts: List<F64>, totals: List<F64> }

spec fn Entry.is_sound(self, fit: Fit) -> Bool {
  0.0 <= @part.size < F64.infinity()
    and are_quantities(@part.pattern)
    and are_quantities(@amounts)
    and are_quantities(@totals)
    and (every leader in @part.leading_columns { leader.share > 0.0 })
    and @part.pattern.size == fit.patterns.height
    and @amounts.size == fit.amounts.height
}

spec fn Part.is_as_given(self, given: Pattern) -> Bool {
  @known_name == given.name and identical(@pattern, given.weights)
}

spec fn Entry.comes_before(self, other: Entry) -> Bool {
  @part.size > other.part.size or (@part.size == other.part.size and @at < other.at)
}

// Describes each of the fit's parts, largest first. Parts of equal size keep the fit's order.
pub fn entries(fit: Fit, columns: [Text], known: [Pattern], leaders: Size) -> List<Entry>
    fails Problem {
  proved require every given in known { given.is_valid(fit.patterns.height) }

  claim succeeds or fails Problem.too_large
  claim if succeeds { result.size == fit.patterns.width }
  claim if succeeds {
    every each in result { each.is_sound(fit) }
  }

  claim if succeeds {
    every at in 1..result.size { result[at - 1].comes_before(result[at]) }
  }

  // Sorting keeps each entry whole, and loses none.
  claim if succeeds {
    every each in result {
      each.at < result.size and identical(each, entry(fit, each.at, columns, known, leaders))
    }
  }

  claim if succeeds {
    every at in 0..result.size {
      any each in result { each.at == at }
    }
  }

  claim if succeeds and known.size <= fit.patterns.width {
    every given in known {
      any each in result { each.part.is_as_given(given) }
    }
  }

  var all = List<Entry>()
  for at in 0..fit.patterns.width { all.push(entry(fit, at, columns, known, leaders)) }
  all.sort_by(each => -each.part.size)
  all
}

pub fn entry(fit: Fit, at: Size, columns: [Text], known: [Pattern], leaders: Size) -> Entry
    fails Problem {
  proved require every given in known { given.is_valid(fit.patterns.height) }

  claim succeeds or fails Problem.too_large
  claim if succeeds { result.is_sound(fit) and result.at == at }
  claim if succeeds and at < known.size { result.part.is_as_given(known[at]) }

  // The pattern and the amounts are those of one part of the fit, scaled.
  claim if succeeds and at >= known.size {
    result.part.known_name is none
      and identical(result.part.pattern, shares_of(fit.patterns.column(at)))
  }

  claim if succeeds {
    every row, amount in result.amounts {
      identical(
        amount,
        if at < known.size {
          fit.amounts.row(row)[at] * fit.unit / unit_of(known[at].weights)
        } else {
          fit.amounts.row(row)[at] * sum_of(fit.patterns.column(at)) * fit.unit
        },
      )
    }
  }

  weights = fit.patterns.column(at)
  fitted = fit.amounts.column(at)
  weight_sum = sum_of(weights)
  totals = fitted.map(amount => amount * weight_sum)
  prove every total in totals { not (total < 0.0) }
  size = sum_of(totals) * fit.unit
  leading_columns = leaders_of(weights, columns, leaders)

  var part = Part { known_name: none, pattern: shares_of(weights), size, leading_columns }
  var amounts = totals.map(total => total * fit.unit)
  if known.get(at) is some(given) {
    part.known_name = given.name
    part.pattern = given.weights
    pattern_unit = unit_of(given.weights)
    amounts = fitted.map(amount => amount * fit.unit / pattern_unit)
  }

  if not (size.is_finite() and are_finite(amounts) and are_finite(part.pattern)) { fail :too_large }
  Entry { at, part, amounts, totals }
}

fn are_finite(numbers: [F64]) -> Bool { numbers.all(number => number.is_finite()) }

// An overflow can leave a NaN here, which `entry` refuses.
spec fn has_no_negative(numbers: [F64]) -> Bool {
  every number in numbers { not (number < 0.0) }
}

fn sum_of(numbers: [F64]) -> F64 {
  claim if has_no_negative(numbers) { not (result < 0.0) }
  claim if has_no_negative(numbers) and result.is_finite() {
    every number in numbers { 0.0 <= number <= result }
  }

  var total = 0.0
  for number in numbers { total += number }

  total
}

fn shares_of(numbers: [F64]) -> List<F64> {
  claim result.size == numbers.size
  claim if has_no_negative(numbers) { has_no_negative(result) }
  claim if are_quantities(numbers) {
    every share in result { share >= 0.0 }
  }

  total = sum_of(numbers)
  numbers.map(number => if total > 0.0 { number / total } else { 0.0 })
}

// Columns of equal weight keep the table's order.
fn leaders_of(weights: [F64], columns: [Text], count: Size) -> List<Leader> {
  claim every leader in result { leader.share > 0.0 }

  shares = shares_of(weights)
  var order = List.filled_by(shares.size, column => column).filter(column => shares[column] > 0.0)
  order.sort_by(column => -shares[column])
  order.first_items(count)
    .map(column => Leader { column, label: columns[column], share: shares[column] })
}

spec fn Recipe.lists(self, parts: [Entry], row: Int) -> Bool {
  @amounts.size == parts.size and every place, each in parts {
    0 <= row < each.amounts.size and identical(@amounts[place], each.amounts[row])
  }
}

pub fn recipes(table: Table, parts: [Entry]) -> List<Recipe> {
  claim result.size == table.rows.size
  claim every row, recipe in result {
    recipe.label == table.rows[row].label and recipe.lists(parts, row)
  }

  claim if every each in parts { are_quantities(each.totals) } {
    every recipe in result {
      every share in recipe.shares { share >= 0.0 }
    }
  }

  List.filled_by(table.rows.size, row => Recipe {
    label: table.rows[row].label,
    amounts: parts.map(part => part.amounts[row]),
    shares: shares_of(parts.map(part => part.totals[row])),
  })
}

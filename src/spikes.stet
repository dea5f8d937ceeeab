// One spike can outweigh all of the other cells, so some totals leave it out.
import math

// The largest of some numbers that aren't negative, and the total of the others.
pub type Split { largest: F64, rest: F64 }

// The largest is never added and then taken away, since rounding could lose the rest.
pub fn split(numbers: [F64]) -> Split {
  var largest = 0.0, rest = 0.0
  for number in numbers {
    rest += min(number, largest)
    largest = max(number, largest)
  }

  Split { largest, rest }
}

expect split([]) == Split { largest: 0.0, rest: 0.0 }
expect split([1.0, 1e300, 2.0]) == Split { largest: 1e300, rest: 3.0 }
expect split([5.0, 5.0]) == Split { largest: 5.0, rest: 5.0 }

pub fn Split.total(self) -> F64 { @rest + @largest }

// The total of some cells' costs, in which the worst counts no more than a cell at the limit would.
pub fn Split.total_without_spike(self, limit: F64) -> F64 { @rest + min(@largest, limit * limit) }

expect split([1.0, 90.0, 20.0]).total() == 111.0
expect split([1.0, 90.0, 20.0]).total_without_spike(4.0) == 37.0
expect split([1.0, 9.0]).total_without_spike(4.0) == 10.0

// The mean, leaving out the largest hundredth of the numbers that are over `limit`, rounded up.
// It's 0 if that leaves none.
pub fn trimmed_mean(numbers: [F64], limit: F64) -> F64 {
  left_out = numbers.count(number => number > limit).ceil_div(100)
  kept = numbers.size - left_out
  if kept == 0 { 0.0 } else { math.sum(numbers.sorted().first_items(kept)) / F64(kept) }
}

expect trimmed_mean([1.0, 3.0], 4.0) == 2.0 and trimmed_mean([9.0], 4.0) == 0.0
expect trimmed_mean([1e9, 1e9] + List.filled(99, 5.0), 4.0) == 5.0

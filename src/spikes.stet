// One spike can outweigh all of the other cells, so some totals leave it out.

// The largest of some numbers that aren't negative, and the total of the others.
pub data Split { largest: F64, rest: F64 }

// The largest is never added and then taken away, since rounding could lose the rest.
pub fn split(numbers: [F64]) -> Split {
  var largest = 0.0, rest = 0.0
  for number in numbers {
    rest += min(number, largest)
    largest = max(number, largest)
  }

  Split { largest, rest }
}

expect split([]) == Split { largest: 0.0, rest: 0.0 }
expect split([1.0, 1e300, 2.0]) == Split { largest: 1e300, rest: 3.0 }
expect split([5.0, 5.0]) == Split { largest: 5.0, rest: 5.0 }

// Known patterns come back as they were given, with all the credit that they can get.
import math
import nonneg { Options, Pattern }
import random
import ../src/cells { Cells }
import ../src/samples { Planted }
import ./helpers { amounts_of, distance, everywhere, factored, weighted }

test "a known pattern is credited with its amounts, and only the other is sought" {
  var rng = random.new(4)
  planted = Planted.new(20, 14, 2, edit rng)
  lamp = Pattern { name: "lamp", weights: planted.patterns[0].map(weight => weight * 50.0) }
  factors = factored(planted.cells(0.05, 0.005, edit rng), [lamp])
  expect factors.parts.size == 2
  expect factors.parts.any(part => distance(part.pattern, planted.patterns[1]) < 0.01)

  at = factors.parts.find_where(part => part.known_name == "lamp") else panic("it's a part")
  expect factors.parts[at].pattern == lamp.weights
  for row, recipe in factors.recipes {
    expect (recipe.amounts[at] * 50.0 - planted.amounts[row][0]).abs() < 0.03
  }
}

test "one row can be unmixed into known patterns, and an unused one still comes back" {
  known = [
    Pattern { name: "absent", weights: [9.0, 0.0, 0.0, 0.0, 0.0, 0.0] },
    Pattern { name: "flat", weights: [1.0, 1.0, 1.0, 1.0, 1.0, 1.0] },
    Pattern { name: "ramp", weights: [0.0, 1.0, 2.0, 3.0, 4.0, 5.0] },
  ]

  factors = factored([[2.0, 5.0, 8.0, none, 14.0, 17.0]], known)
  expect factors.parts.map(part => part.known_name else "new") == ["ramp", "flat", "absent"]
  expect factors.recipes[0].amounts.map(amount => amount.round_to(6)) == [3.0, 2.0, 0.0]
}

test "a known pattern of zeros gets no amounts, and leaves the new part alone" {
  blank = Pattern { name: "blank", weights: [0.0, 0.0, 0.0] }
  factors = factored([[1.0, 2.0, 3.0], [2.0, 4.0, 6.0], [3.0, 6.0, 9.0]], [blank])
  expect factors.parts.map(part => part.known_name else "new") == ["new", "blank"]
  expect factors.recipes.map(recipe => recipe.amounts[0].round_to(6)) == [6.0, 12.0, 18.0]
  expect factors.recipes.all(recipe => recipe.amounts[1] == 0.0)
}

// Each of three peaks is missing from a row of its own, so each has a guess to pay for. Rounding
// can decide whether a fit's last round is kept, so the amounts needn't match to the last digit.
test "the order of the known patterns changes no amount" (seed: u32) {
  var rng = random.new(seed)
  var known = List.filled_by(3, at => {
    tail = 0.01 + 0.1 * rng.float()
    weights = List.filled_by(9, column => tail.powi((column - 3 * at - 1).pow(2)))
    Pattern { name: "k{at}", weights }
  })

  planted = Planted {
    patterns: known.map(pattern => pattern.weights),
    amounts: List.filled_by(6, _ => List.filled_by(3, _ => 10.0 * rng.float())),
  }

  var cells = planted.cells(0.0, 0.1, edit rng)
  for at in 0..3 { cells[at][3 * at + 1] = none }

  options = Options { max_new_parts: 0, folds: 2, starts: 1 }
  given = factored(cells, known, options)
  rng.shuffle(edit known)
  shuffled = factored(cells, known, options)
  for pattern in known {
    for row, amount in amounts_of(given, pattern.name) {
      expect (amounts_of(shuffled, pattern.name)[row] - amount).abs() < 1e-4 * max(amount, 1.0)
    }
  }
}

// The first column is blank in the trial that hides its one cell.
test "a known pattern that lies in a blank column isn't credited with another part" {
  outside = Pattern { name: "outside", weights: [1.0, each(1e-20, 1e-308), 0.0] }
  cells: Cells = [[0.0, 1.0, 2.0], [none, 2.0, 4.0], [none, 3.0, 6.0]]
  factors = factored(cells, [outside], Options { min_new_parts: 1, max_new_parts: 1 })
  expect factors.parts.map(part => part.size.round_to(3)) == [18.0, 0.0]
  expect factors.trials[0].error == 0.0
}

// A trial leaves the first column blank, and can't tell the faint weight from one in another unit.
test "with uncertainties, a known pattern that's all but blank in a trial doesn't spoil the choice" {
  outside = Pattern { name: "outside", weights: [1.0, each(1e-20, 1e-308), 0.0] }
  cells: Cells = [[0.0, 1.0, 2.0], [none, 2.0, 4.0], [none, 3.0, 6.0]]
  factors = weighted(cells, everywhere(cells, 0.1), [outside], Options { max_new_parts: 1 }).factors
  expect factors.parts.map(part => part.size.round_to(3)) == [18.0, 0.0]
}

// The base ridge lets a tail stand for a peak that's up to about a million times as tall. Only the
// first row measures the rare columns, so each of them is blank in one trial.
test "however faint a known pattern's measured weights are, sizes stay bounded" (seed: u32) {
  var rng = random.new(seed)
  width = rng.between(2, 6)
  is_rare = List.filled_by(width, column => column > 0 and rng.chance(0.4))
  cells: Cells = List.filled_by(rng.between(2, 5), row => {
    is_rare.map(rare => if rare and row > 0 { none } else { some(rng.float()) })
  })

  known = List.filled_by(rng.between(1, 2), at => Pattern {
    name: "k{at}",
    weights: List.filled_by(width, _ => (0.1).powi(rng.below(18).pow(2))),
  })

  options = Options { min_new_parts: 1, max_new_parts: 2, folds: 2, starts: 1, max_rounds: 30 }
  total = math.sum_of(cells, row => math.sum_of(row, cell => cell else 0.0))
  factors = factored(cells, known, options)
  expect factors.parts[0].size < 1e7 * total and factors.trials.all(trial => trial.error < 1e7)
}

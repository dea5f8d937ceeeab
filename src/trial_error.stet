// The rule for a trial's error. It's the total of the hidden cells' misses, over the total of their
// signals. A miss is how far a cell is from its estimate, and a signal is its value. With
// uncertainties, each is over the cell's uncertainty, and with an outlier limit they're capped.
//
// The misses aren't squared, since a hidden peak can't be estimated by any number of parts, and a
// few of those would then decide the choice.
import math
import ./cells { Cells }
import ./fit { Fit }
import ./folds { Folds }
import ./ruler { Ruler }
import ./spikes
import ./uncertainty { Noise }

// Refinement stops before it's exact, so the digits past these would break ties by accident.
const error_places = 5

// An estimate that's too low may count for this many caps, so that a tall part which few rows have
// is still worth finding.
const low_caps = 100.0

// The most that a miss counts for, if its estimate is too high and if it's too low. Otherwise a fit
// that gave a spike a part would be judged by its wild estimates in that row and column, and by
// nothing else.
data Caps { too_high: F64, too_low: F64 }

const no_caps = Caps { too_high: F64.infinity(), too_low: F64.infinity() }

// The cap is the limit, or the mean signal if that's more. On a precise table, nearly every miss
// may be beyond the limit, and they still have to differ.
fn Caps.new(limit: F64, signals: [F64]) -> Caps {
  cap = max(limit, spikes.trimmed_mean(signals, limit))
  Caps { too_high: cap, too_low: low_caps * cap }
}

fn Caps.capped(self, miss: F64, is_too_high: Bool) -> F64 {
  most = if is_too_high { @too_high } else { @too_low }
  if miss > most { most } else { miss }
}

// What's cut from a miss that's too low is left out of the cell's signal too, or a spike would
// round every error to zero. So a signal counts for no more than `too_low` plus its estimate.
// That's in two pieces: this one, which is the same for every fit, and the rest as far as the
// estimate reaches.
fn Caps.fixed_signal(self, signal: F64) -> F64 { min(signal, @too_low) }

fn Caps.reached_signal(self, signal: F64, estimate: F64) -> F64 {
  rest = signal - @too_low
  if rest > 0.0 { min(estimate, rest) } else { 0.0 }
}

// The rule as it applies to one table.
pub type ErrorRule { ruler: Ruler, caps: Caps, fixed_signal: F64 }

// The cells and the noise are the whole table's, whatever a trial fit was given.
pub fn ErrorRule.new(cells: Cells, noise: Noise?) -> ErrorRule {
  ruler = Ruler.new(cells, noise?.uncertainties)
  signals = ruler.signals(cells)
  caps = if noise?.outlier_limit is some(limit) {
    Caps.new(ruler.weigh_residual(limit), signals.flat_map(row => row.filter_map(cell => cell)))
  } else {
    no_caps
  }

  by_row = signals.map(row => math.sum(row.map(signal => caps.fixed_signal(signal else 0.0))))
  ErrorRule { ruler, caps, fixed_signal: math.sum(by_row) }
}

// The totals for one fold's cells.
pub data Tally { miss: F64, reached_signal: F64 }

// How a fit does on the fold that was hidden from it.
pub fn ErrorRule.tally(self, fit: Fit, cells: Cells, folds: Folds, fold: Size) -> Tally {
  var tally = Tally { miss: 0.0, reached_signal: 0.0 }
  for row, line in cells {
    for column, cell in line {
      if folds[row][column] != fold { continue }
      value = (cell else continue) / @ruler.unit
      estimate = fit.estimate(row, column) * (fit.unit / @ruler.unit)

      miss = @ruler.weigh((estimate - value).abs(), row, column)
      tally.miss += @caps.capped(miss, estimate > value)

      signal = @ruler.weigh(value, row, column)
      tally.reached_signal += @caps.reached_signal(signal, @ruler.weigh(estimate, row, column))
    }
  }

  tally
}

// The error of a trial, from a tally for each fold.
pub fn ErrorRule.error(self, tallies: [Tally]) -> F64 {
  claim result >= 0.0

  miss = math.sum(tallies.map(tally => tally.miss))
  signal = @fixed_signal + math.sum(tallies.map(tally => tally.reached_signal))
  relative_error(miss, signal)
}

fn relative_error(miss: F64, signal: F64) -> F64 {
  claim result >= 0.0

  // A table of zeros has no signal to divide by, and is always fitted exactly.
  if miss == 0.0 { return 0.0 }
  error = (miss / signal).round_to(error_places)

  // A fit that overflowed gives a NaN, and must never win.
  if error >= 0.0 { error } else { F64.infinity() }
}

expect relative_error(F64.nan(), 1.0) == F64.infinity()

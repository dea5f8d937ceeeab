// If a known pattern's peak is missing from a row, the row's amount has to be guessed from the
// tails, and plain least squares would take their noise for an enormous peak. So a fit pays for
// what it guesses. The price only grows as a logarithm, so tails that stand above the noise are
// still believed. A peak that's much more uncertain than usual is as good as missing, unless it's
// clearly measured.
import math
import ./least_squares { Weight, positive_part }
import ./lines { Line }
import ./precision { Precisions }

// A row guesses nothing if it shows this share of the most that any row shows of the pattern.
const enough = 0.1

// What one known pattern's amounts cost. Each quantity is a sum of squares.
pub type Guesswork {
  // For each row, how much of the pattern is guessed.
  unseen: List<F64>,
  // The most of the table that the pattern could account for. A guess is large or small beside it.
  scale: F64,
  // One over the mean number of measured cells in a row. It makes the price that of a normal prior
  // on the amounts, whose spread is estimated with them.
  price: F64,
}

pub fn Guesswork.new(rows: [Line], pattern: [Weight]) -> Guesswork {
  var seen = List<F64>(), scale = F64.epsilon(), cell_count = 0
  for row in rows {
    var shown = 0.0
    for column, cell in row.cells() {
      if cell is none { continue }
      shown += pattern[column] * pattern[column]
      cell_count += 1
    }

    seen.push(shown)
    if shown > 0.0 { scale += math.dot(row.values, pattern).powi(2) / shown }
  }

  most = seen.max() else 0.0
  Guesswork {
    unseen: seen.map(shown => positive_part(most - shown / enough)),
    scale,
    price: F64(rows.count(row => not row.is_blank())) / F64(max(cell_count, 1)),
  }
}

// With uncertainties, a row is judged by the share that it shows of what it would usually show, so
// one that's noisier all over isn't guessing. A clearly measured cell is shown in full.
pub fn Guesswork.weighted(rows: [Line], precisions: Precisions, pattern: [Weight]) -> Guesswork {
  var wholes = List<F64>(), shares = List<F64>(), scale = F64.epsilon(), cell_count = 0.0
  for at, row in rows {
    var whole = 0.0, shown = 0.0, length = 0.0, overlap = 0.0
    for column, weight in pattern {
      full = precisions.usual.at(at, column)
      counted = min(precisions.own[at][column], full)
      seen = if precisions.is_clear[at][column] { full } else { counted }
      whole += full * weight * weight
      shown += seen * weight * weight
      length += counted * weight * weight
      overlap += counted * weight * row.values[column]
      if counted > 0.0 { cell_count += seen / full }
    }

    wholes.push(whole)
    shares.push(if shown > 0.0 { shown / whole } else { 0.0 })
    if length > 0.0 { scale += overlap.powi(2) / length }
  }

  most = shares.max() else 0.0
  Guesswork {
    unseen: List.filled_by(rows.size, at => wholes[at] * positive_part(most - shares[at] / enough)),
    scale,
    price: F64(rows.count(row => not row.is_blank())) / max(cell_count, 1.0),
  }
}

// What these amounts add to a fit's cost.
pub fn Guesswork.cost(self, amounts: [Weight]) -> F64 {
  @price * (1.0 + @guessed(amounts) / @scale).ln()
}

// What each row should pay for its amount's square, so that the next round lowers the fit's cost.
pub fn Guesswork.charges(self, amounts: [Weight], squared_error: F64) -> List<F64> {
  slope = @price / (@scale + @guessed(amounts))
  @unseen.map(unseen => unseen * slope * squared_error)
}

fn Guesswork.guessed(self, amounts: [Weight]) -> F64 {
  math.sum_of_pairs(@unseen, amounts, (unseen, amount) => unseen * amount * amount)
}

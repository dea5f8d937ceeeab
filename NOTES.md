# Notes

## Open questions about the spec
- **When are two held-out errors a tie?** On a table without noise, every count from the right one
  up has an error of about zero, and the last bits of the floats would pick among them. So an error
  is taken relative to the table's total and rounded to five decimal places, and it's that number
  which is reported and compared. The price is that a real part is dropped if it's under about a
  hundred-thousandth of the total, as two peaks of height 1 are on a known floor of 100,000. More
  places would keep such parts, but would give exact tables spare ones.
- **In what form are the random numbers passed?** As a `random.Rng` that the caller seeds, since the
  caller can't know how many numbers a search will need.
- **Should a known pattern's weight in a missing cell count for nothing?** It counts, so that noise
  in a pattern's faint tails doesn't give a huge amount to a row whose peak is missing. The price is
  that exact data gets too low an amount, if that peak is over 10,000 times the other weights.
  Rule 3 is taken to be about the cell's value, which has no influence.
- **What should a known pattern get if no row measures its peak?** Its tails are believed, which
  recovers a peak that saturated the detector in every row. But noise or another part in those tails
  can then make it the largest part, at up to about a million times what's in them. The alternatives
  are to shrink such a pattern, which gets saturated peaks wrong by half, or to refuse it.

## Rules that must always hold
1. No weight in a pattern and no amount in a recipe is ever negative.
2. Every pattern that I supply as known comes back, exactly as I gave it.
3. A missing cell has no influence on any fit, and a hidden cell has none on the trial fit that it
   judges.
4. The number of parts that I get has the lowest held-out error, and a tie goes to the fewer.
5. The parts come largest first, and each recipe lists its amounts in that same order.
6. A table that can't be factored is refused with the reason, and never answered with a NaN.

## Other rules that a user would notice
- Parts of equal size come in this order: the known ones as they were given, and then the new ones.
- Leading columns of equal weight come in the table's order.
- Labels and names are only passed through. They needn't be unique.
- A known pattern may be all zeros, and then its amounts are zero.
- A known pattern gets no credit from new parts if under a millionth of it is in measured columns.
- A part's size covers every cell of the table, including what it estimates for the missing ones.
- No fold is empty. With as many folds as measured cells, or more, each cell is hidden on its own.
- An amount that's too small for a float becomes zero.

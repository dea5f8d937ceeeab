# Notes

## Open questions about the spec
None.

## Rules that must always hold
1. No weight in a pattern and no amount in a recipe is ever negative.
2. Every pattern that I supply as known comes back, exactly as I gave it.
3. A missing cell has no influence on any fit, and a hidden cell has none on the trial fit that it
   judges. This is about the cell's value. A known pattern's weight in that cell may count.
4. The number of parts that I get has the lowest held-out error, and a tie goes to the fewer.
5. The parts come largest first, and each recipe lists its amounts in that same order.
6. A table that can't be factored is refused with the reason, and never answered with a NaN.
7. I never get an answer for a known pattern that has under a tenth of its weight in measured
   columns.
8. When I'm refused for that reason, it's true of the pattern that's named.
9. The outliers are exactly the measured cells whose residuals are beyond the limit, and each
   residual is that of the parts and recipes that I get.
10. A missing cell's uncertainty has no influence on anything. A hidden cell's has none on the trial
    fit that it judges.
11. Rules 1 to 8 also hold with uncertainties. A cell counts as measured, however uncertain it is.
12. With a share, the uncertainties that I get are those of my whole table, and each residual is
    worked out from its column's. Rules 1 to 9 hold too, so no hidden cell reaches a trial fit
    through a mean.
13. No safeguard against noise treats a clearly measured cell as a missing one.
14. With uncertainties or a share, a column's unit changes neither the residuals nor the number of
    parts, apart from rounding and the rules that README.md lists as going by the table's own units.

## Other rules that a user would notice
- Held-out errors are relative to the table's total, and tie if they're equal to five decimal
  places. A part that's too faint to show there is dropped.
- The random numbers are a generator that the caller seeds.
- Each known pattern pays for its own guessed amounts, wherever it comes in the list. The price is a
  low amount on exact data, within the limit that README.md gives.
- Parts of equal size come in this order: the known ones as they were given, and then the new ones.
- Leading columns of equal weight come in the table's order.
- Labels and names are only passed through. They needn't be unique.
- A known pattern may be all zeros, and then its amounts are zero.
- In a trial, a known pattern gets no credit from new parts if under a millionth of it is in the
  columns that still have a cell. With uncertainties or a share, that's only if none of it is. A faint
  tail can then stand for a huge hidden cell, and with the limit off that can decide the trials.
- A part's size covers every cell of the table, including what it estimates for the missing ones.
- No fold is empty. With as many folds as measured cells, or more, each cell is hidden on its own.
- An amount that's too small for a float becomes zero.
- A tenth is judged exactly, on the floats. With the first column blank, [0.9, 0.1] is accepted, and
  [2.7, 0.3] is refused.
- A very uncertain cell under a known peak doesn't let noise pass for a huge amount, where a missing
  one wouldn't, unless it's clearly measured. A row that's noisier all over isn't guessing, so its amounts aren't shrunk.
- A spike doesn't shrink other rows' guessed amounts much, unless over a quarter of the columns have
  one.
- A fit keeps within what floats can do, though residuals and trial errors use the uncertainties as
  they were given:
  - An uncertainty that's under a millionth of its cell's value, and also of what's usual for its
    row or its column, is raised until it isn't.
  - It counts as within 1e40 times the table's usual one.
  - A spike of over 1e100 times the limit pulls harder than the limit.
- If the cells are hundreds of times their uncertainties, a fit with new parts starts with a wider
  outlier limit. It's only settled at the one that I asked for.
- A measured cell whose estimate would overflow is refused as too large, as its residual would be.
- With a share, a trial fit's uncertainties come from the cells that it sees, by the same rules. Its
  misses are judged by the whole table's. So its trials needn't match those of uncertainties that I
  build by hand.
- An uncertainty that overflows only in a trial counts as the largest float there, and isn't refused.
- Only the share times the mean has to fit in a float, and not the column's total or its mean. If
  it's too small for one, it comes to zero, as for a column of zeros.

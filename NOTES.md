# Notes

## Open questions about the spec
None.

## Rules that must always hold
These hold for all three calls, wherever they apply.

1. No weight in a pattern and no amount in a recipe is ever negative.
2. Every pattern that I supply as known comes back, exactly as I gave it.
3. A missing cell has no influence on anything, and a hidden cell has none on the trial fit that it
   judges. That covers its value, its uncertainty and its part in its column's mean. A known
   pattern's weight in that cell may count.
4. The number of parts that I get has the lowest held-out error, and a tie goes to the fewer.
5. The parts come largest first, and each recipe lists its amounts in that same order.
6. A table that can't be factored is refused with the reason, and never answered with a NaN.
7. I never get an answer for a known pattern that has under a tenth of its weight in measured
   columns, and when I'm refused for that reason, it's true of the pattern that's named. A cell
   counts as measured, however uncertain it is.
8. The outliers are exactly the measured cells whose residuals are beyond the limit, and each
   residual is that of the parts and recipes that I get. With a share, it's worked out from the
   uncertainty that I get for its column, which is that of my whole table.
9. No safeguard against noise treats a clearly measured cell as a missing one.
10. With uncertainties or a share, a column's unit changes neither the residuals nor the number of
    parts, apart from rounding and the rules that README.md lists as going by the table's own units.

## Other rules that a user would notice
- Leading columns of equal weight come in the table's order.
- Labels and names are only passed through. They needn't be unique.
- A known pattern of all zeros gets amounts of zero.
- With as many folds as measured cells, or more, each cell is hidden on its own.
- In a trial, a known pattern gets no credit from new parts if under a millionth of it is in the
  columns that still have a cell. With uncertainties or a share, that's only if none of it is. A
  faint tail can then stand for a huge hidden cell, and with the limit off that can decide the
  trials.
- A row that's noisier all over isn't guessing at a known peak, so its amounts aren't shrunk.
- A spike doesn't shrink other rows' guessed amounts much, unless over a quarter of the columns have
  one.
- If the cells are hundreds of times their uncertainties, a fit with new parts starts with a wider
  outlier limit. It's only settled at the one that I asked for.
- A fit keeps within what floats can do, though residuals and trial errors use the uncertainties as
  they were given:
  - An uncertainty that's under a millionth of its cell's value, and also of what's usual for its
    row or its column, is raised until it isn't.
  - A spike of over 1e100 times the limit pulls harder than the limit.
- An amount that's too small for a float becomes zero.
- A measured cell whose estimate would overflow is refused as too large, as its residual would be.
- Only the share times the mean has to fit in a float, and not the column's total or its mean. If
  it's too small for one, it comes to zero, as for a column of zeros. If it overflows only in a
  trial, it counts as the largest float there, and isn't refused.

# nonneg

Factors a nonnegative table into a few additive parts and their amounts. Spectra, word counts and
usage tables are often sums of a few patterns that can't be negative. This Stet package finds those
patterns and each row's recipe. It ignores missing cells, keeps the patterns that you already know,
and chooses the number of parts by how well each number estimates cells that were hidden from it.
If you know each cell's uncertainty, or just that each column is good to about a tenth, it weighs the
cells by that and lists the outliers.

## Using it

Add it to your project with `stet add PATH/TO/THIS/FOLDER local/nonneg`, and then:

```stet
import local/nonneg { Pattern, Row, Table }
import random

fn main() {
  table = Table {
    columns: ["red", "orange", "yellow", "green", "blue", "violet"],
    rows: [
      Row { label: "hall", cells: [5.0, 4.0, 3.0, 2.0, 1.0, 1.0] },
      Row { label: "desk", cells: [10.0, 8.0, none, 4.0, 2.0, 2.0] },
      Row { label: "sofa", cells: [13.0, 10.0, 7.0, 4.0, 1.0, 1.0] },
      Row { label: "sill", cells: [6.0, 6.0, 6.0, 6.0, 6.0, none] },
      Row { label: "door", cells: [8.0, 7.0, 6.0, 5.0, 4.0, 4.0] },
      Row { label: "loft", cells: [19.0, 15.0, 11.0, 7.0, 3.0, 3.0] },
    ],
  }

  daylight = Pattern { name: "daylight", weights: [1.0, 1.0, 1.0, 1.0, 1.0, 1.0] }
  var rng = random.new(1)
  factors = nonneg.find_parts(table, [daylight], edit rng)

  for part in factors.parts {
    leaders = part.leading_columns.first_items(2).map(leader => leader.label)
    Console.print("{part.known_name else "new"}: size {part.size.round()}, {leaders.join(", ")}")
  }

  desk = factors.recipes[1]
  Console.print("{desk.label}: {desk.amounts.map(amount => amount.round())}")
}
```

```text
new: size 110, red, orange
daylight: size 102, red, orange
desk: [20, 2]
```

demo/main.stet is a longer example, with noise. Build it with `stet build demo/main.stet`.

A cell is a finite number that isn't negative, or `none` if it's missing. Pass `[]` if no pattern is
known. The same table, options and random numbers always give the same answer.

| In the result | What it holds |
|-|-|
| `parts` | Largest first. Each has its `pattern`, `size` and `leading_columns`, and a `known_name` if you supplied it. A new pattern adds up to 1, or is all zeros if the fit had no use for it. The size is what the part adds to the whole table. |
| `recipes` | For each row, its `label`, and its `amounts` and `shares` in the order of `parts`. The row is about the sum of each amount times its pattern. |
| `trials` | Each `part_count` that was tried, and its held-out `error`: the total by which the hidden cells were missed, as a share of their own total, to five decimal places. |
| `is_settled` | False if the final fit was still improving after `max_rounds`. |

A fourth argument, such as `nonneg.Options { max_new_parts: 12 }`, changes the search.

| Option | Default | What it sets |
|-|-|-|
| `min_new_parts`, `max_new_parts` | 0, 8 | How many parts to try beyond the known ones. There's at least one part in all, and there are never more new ones than rows or columns. If the last trial wins, try a higher maximum. |
| `folds` | 5 | The measured cells are dealt into this many groups, and each is hidden in turn. |
| `starts` | 3 | Each fit keeps the best of this many random starts. |
| `max_rounds` | 500 | The most rounds of refinement for one start. |
| `leading_columns` | 5 | The most leading columns to list for a part. |
| `outlier_limit` | 4 | How far from zero a residual can be before its cell is an outlier. It's above zero, or `none` to turn it off. It does nothing without uncertainties or a share. |

`find_parts` fails with a `Problem`, which prints as a sentence:

| Problem | When |
|-|-|
| `:nothing_measured` | The table has no measured cell. |
| `:row_size(row)`, `:pattern_size(pattern)` | It doesn't have one number for each column. |
| `:bad_cell(row, column)`, `:bad_weight(pattern, column)` | The number is negative, infinite or NaN. |
| `:no_part_count` | The options leave no number of parts to try. |
| `:barely_measured(pattern)` | Under a tenth of that known pattern's total weight lies in measured columns. It's the first such pattern, and none of the problems above applies. |
| `:too_large` | A number in the answer, such as a size or an amount, would be too large for a float. |

A column is measured if at least one of its cells isn't missing, and a zero counts. The table can't
settle how much there is of a pattern that lies almost wholly in the other columns, so it's refused.
Exactly a tenth is accepted, and so is a pattern of all zeros. The weights are compared exactly, as
the floats that they are, on any scale. Hiding cells for a trial never causes a refusal.

If you trust a refused pattern's tails, as with a peak that saturated the detector in every row, set
its weights in the unmeasured columns to zero. Its amounts then come from the tails, and its size
leaves out the peak.

## Uncertainties and outliers

`find_weighted_parts` also takes each cell's standard deviation, in the cell's own units. A missing
cell's is ignored, even if it's NaN.

```stet
table = Table {
  columns: ["red", "orange", "yellow", "green", "blue"],
  rows: [
    Row { label: "hall", cells: [10.5, 9.0, 10.0, 11.0, 100.0] },
    Row { label: "desk", cells: [20.0, 21.5, none, 19.0, 26.0] },
  ],
}

uncertainties: nonneg.Uncertainties = [[1.0, 1.0, 1.0, 1.0, 1.0], [1.0, 1.0, 0.0, 1.0, 5.0]]
daylight = Pattern { name: "daylight", weights: [1.0, 1.0, 1.0, 1.0, 1.0] }
options = nonneg.Options { max_new_parts: 0 }
var rng = random.new(1)
found = nonneg.find_weighted_parts(table, uncertainties, [daylight], edit rng, options)

for row, recipe in found.factors.recipes {
  misfit = found.quality.row_misfits[row] else continue
  Console.print("{recipe.label}: {recipe.amounts[0].to_fixed(1)}, misfit {misfit.to_fixed(1)}")
}

for outlier in found.quality.outliers {
  Console.print("{outlier.row_label}, {outlier.column_label}: residual {outlier.residual.round()}")
}
```

```text
hall: 11.1, misfit 39.8
desk: 20.2, misfit 1.1
hall, blue: residual 89
```

A cell's residual is its value less its estimate, divided by its uncertainty. In every fit it costs
its residual squared. Beyond the limit it's an outlier, and costs 2 × limit × |residual| − limit², so
it pulls no harder than a cell at the limit. A trial's `error` is the total of the hidden cells'
absolute residuals, over the total of their signals. A cell's signal is its value over its uncertainty.

So that a spike can't decide the number of parts, a miss in a trial is capped. The cap is the limit,
or the mean signal of the measured cells if that's more. That mean leaves out the largest hundredth of
the signals that are over the limit, rounded up. An estimate that's too high counts for at most the cap.
One that's too low counts for at most 100 caps, and the rest of that miss is left out of the cell's
signal too. With the limit off, every miss counts in full.

| In the result | What it holds |
|-|-|
| `factors` | All that `find_parts` returns, still in the table's own units. |
| `quality.residuals` | Each cell's residual, by row and column, or `none` if it's missing. |
| `quality.row_misfits`, `quality.column_misfits` | The root mean square of each one's residuals, or `none` if it has no measured cell. |
| `quality.outliers` | Furthest from zero first, with ties by row and then by column. Each has its `row`, `column`, `row_label`, `column_label`, `value`, `estimate` and `residual`. |

**Reading a misfit.** About 1 means that the row or column is fitted as well as its uncertainties
allow. Well above 1, it holds something that the parts don't explain, or its uncertainties are too
small. One spike is enough, as in the hall, so look at its outliers first. Well below 1, its
uncertainties are too large, or it has so few cells that the parts follow their noise.

**A column's unit doesn't matter.** If you multiply a column's cells, uncertainties and known weights
by one factor, its estimates change by that factor, and no other estimate or residual changes. The
same goes for a share. These still go by the table's own units: the tenth of a known pattern's weight,
the order of the parts, what a column of zeros takes as its uncertainty, and the limits of a float.
Rounding can also tip a fit that has more parts than its cells can settle, and with it the choice on
a very small table.

It fails with a `Problem` as above, and `:too_large` then covers a residual that would overflow. It
can also fail with an `UncertaintyProblem`, which comes after every `Problem` but `:too_large`:

| UncertaintyProblem | When |
|-|-|
| `:uncertainty_shape` | There isn't one uncertainty for each cell. |
| `:bad_uncertainty(row, column)` | It's the first measured cell, row by row, whose uncertainty is zero, negative, infinite or NaN. |

- A spike that outweighs a whole part may still get a part of its own. It's then fitted well, and
  isn't an outlier. Look for a part that's all in one row and one column, and mark that cell missing.
  Many spikes together can still take a real part's place, and then many sound cells are outliers.
- A band that's very uncertain in every row should be marked missing. A cell counts as measured,
  however uncertain it is, so a known peak there isn't refused, and noise can pass for a huge amount.
- Square roots of small counts favor the ones that came out low. Drawn peaks of up to 100 counts came
  back 4% too small, and peaks of up to 15 about 15%.
- With the defaults on four cores, 100 by 100 cells took 0.6 s, 1,000 by 1,000 took 32 s and 480 MB,
  and 20,000 by 50 took 56 s. It takes about four times as long if nearly every cell is an outlier.

## Uncertainties from each column's mean

`find_parts_with_share` takes one number in place of the uncertainties. Each measured cell's is then
that share of the mean of its column's measured cells, and a zero counts in the mean. If that comes
to zero, the column takes the smallest of the others that's above zero, or 1 if there's none.

```stet
table = Table {
  columns: ["kWh", "liters", "visits"],
  rows: [
    Row { label: "hall", cells: [2.1, 390.0, 21.0] },
    Row { label: "desk", cells: [3.9, 820.0, none] },
    Row { label: "loft", cells: [6.0, 1190.0, 59.0] },
  ],
}

var rng = random.new(1)
found = nonneg.find_parts_with_share(table, 0.1, [], edit rng)
Console.print("parts: {found.factors.parts.size}, outliers: {found.quality.outliers.size}")

for column, label in table.columns {
  uncertainty = found.column_uncertainties[column] else continue
  Console.print("{label}: ±{uncertainty.to_fixed(1)}")
}
```

```text
parts: 1, outliers: 0
kWh: ±0.4
liters: ±80.0
visits: ±4.0
```

The result has `factors` and `quality` as above, and `column_uncertainties`, in which a column with
no measured cell has `none`. The share is finite and above zero, and may be over 1. Any other fails
with the `ShareProblem` `:bad_share`, which comes after every `Problem` but `:too_large`. That also
covers a column's uncertainty that would overflow.

**On sparse counts, or spectra with empty stretches, many ordinary cells will be listed as
outliers.** A column that's mostly empty has a small mean, and so an uncertainty that's far below
its noise. With a tenth, about 4,800 of 20,000 word counts were listed. Those columns' noise can also
hide a real part, so give such tables uncertainties of your own.

- A trial fit takes its means from the cells that it sees, so that the hidden ones can't sway it. Its
  misses are judged by the whole table's uncertainties. If you pass those to `find_weighted_parts`,
  `trials` can differ, and so can a close choice of the number of parts. For the same number, the
  answer is the same.
- A spike raises its column's mean, so that whole column counts for less. Mark it missing.
- A fit keeps uncertainties within 1e40 times the usual one, as it does your own. A column that's
  further off can be fitted badly, and if a residual then overflows, the answer is `:too_large`.
- With the defaults on four cores, 1,000 by 1,000 cells took 38 s and 460 MB.

## How it works, and its limits

Each round solves for the amounts and then for the patterns, by nonnegative least squares on the
measured cells. New parts pay a small ridge, which fades as the fit gets closer, so that they can't
grow without bound where cells are missing. A known part pays likewise in a row that shows much less
of it than another row does. The winning number of parts is then fitted again, with nothing hidden.
With an outlier limit, starts are compared with their worst cell counted only as far as the limit.
With uncertainties, both safeguards go by the uncertainty that's usual for a cell's row and column,
so they treat a very uncertain cell as they do a missing one. They never do that to a clearly
measured cell, however uncertain it is beside its neighbors. **A cell is clearly measured if it's at
least 4.5 times its uncertainty.**

- A table can often be factored in several ways that fit equally well. If a part never appears
  without another, their patterns may come back mixed. Known patterns get all the credit they can.
- The number of parts is a statistical estimate. It can be off on a very small table, on counts that
  are mostly 0 and 1, or when a part covers only two or three columns. Look at `trials`.
- Columns with large numbers count for more, so give uncertainties or a share for columns that are
  in different units, or scale them.
- A part that's under about a hundred-thousandth of the table's total isn't found, since the errors
  are rounded. Subtract most of a very high floor first.
- If a known pattern's peak is missing from a row, the amount comes from its tails, and shrinks
  toward zero if they're lost in the noise. Even with no noise, it comes out low if the peak is over
  10,000 times the tails: by 0.5% to 14% at 100,000 times, and by a third or more at a million. With
  uncertainties, each weight is first divided by its column's usual one.
- A known pattern's size includes its unmeasured columns, so an accepted pattern's size can be ten
  times what it adds to the measured columns. That counts their missing cells too, and one cell is
  enough to make a column measured.
- A row with no measured cell gets amounts of zero, and such a column gets no weight in a new pattern.
- The trials run on all cores. With the defaults on four and no uncertainties, 100 by 100 cells took
  0.3 s, 1,000 by 1,000 took 10 s and 190 MB, and 20,000 by 50 took 33 s.

## What's proved

The proofs say which fits are made and how they're reported. They don't say that a fit is close to
your table, or that the number of parts is the true one. REVIEWS.md has tables where neither is so.

For every call of `find_parts`, `find_weighted_parts` or `find_parts_with_share` that gives an
answer or a refusal:

- No number in the parts, recipes or trials is negative or NaN. That no weight, amount or size is
  infinite is checked on every call.
- Each known pattern comes back under its name, bit for bit, and the fit that gave its amounts held
  it still.
- The numbers of parts that have a trial are just those that the options allow. The number returned
  has the lowest error in `trials`, and is the fewest of those that tie.
- Each of those errors is worked out from fits to the table with each fold hidden in turn, for the
  `folds` that you asked for. Every measured cell is in one fold, and no cell's value affects which.
- A fold's trial fits are the same, bit for bit, whatever its hidden cells hold, even if they're
  missing instead. A missing cell has no value that could reach a fit.
- The trial fits and the final one are all given your known patterns, `starts` and `max_rounds`, and
  the same seed. Each keeps the start that ended with the lowest score.
- The parts and `is_settled` are those of the final fit, described with your `leading_columns`.
- The parts are in order of their `size`, and ties go to the known ones as they were given. Every
  row has a recipe under its label, whose amounts are in the order of the parts.
- No answer has a known pattern with under a tenth of its weight in measured columns.
- Bad input is always refused, for a reason and at a position that are true of it. Otherwise the
  first barely measured pattern is refused, if there is one. Next come uncertainties of the wrong
  shape, and then the first bad one, or else a bad share. Any other input is refused only as
  `:too_large`.

And with uncertainties or a share:

- Every fit is given your outlier limit. That it's given the right uncertainties, and weighs the
  cells by them, is only tested.
- Each measured cell's residual is that of the parts and recipes that you get, and a missing cell
  has none. That no residual or misfit is infinite or NaN is checked on every call.
- The outliers are exactly the measured cells whose residuals are beyond the limit. Each is listed
  once, in order, with its own labels and numbers. With the limit off, there are none.
- With your own uncertainties, a missing cell's has no effect on the answer, or on whether there is
  one. A hidden cell's has none on the trial fits that it's hidden from.
- With a share, every measured column has an uncertainty above zero, and no other column has one. If
  it comes to zero, the column takes the smallest of the others that's above zero, or else 1. That
  it's finite is checked on every call. That it's your share of the whole column's mean is only
  tested.
- With a share, each residual is worked out from its column's listed uncertainty, and the final fit
  is the one that you'd get by giving those yourself.

The rules on errors and on the final fit are proved by comparing the search with a plainer version,
at the end of nonneg.stet and in src/holdout_claims.stet. That this version always finishes is only
tested. So is the arithmetic that the two share: preparing the cells and their uncertainties,
refining one start, adding up its misses and describing a part.

The rule on a tenth is proved with exact sums. Turning each weight into an exact number is only
tested.

## What's only tested

- That a missing cell isn't taken for a zero.
- That the folds are spread over each row and column, and that none is left empty.
- That the fits are good: planted parts and their number are found, with noise and missing cells,
  and each least-squares step is optimal. A fit may still be a local minimum.
- That a start's cost is right, that it stops at `max_rounds`, and that it's only called settled
  when another round would gain next to nothing.
- That known patterns get all the credit they can, unless a trial leaves them all but unmeasured.
- That each known pattern pays for its own guessed amounts, wherever it comes in the list.
- That a part's size is at most ten times what it adds to the measured columns.
- That noise doesn't give a huge amount to a row that's missing a peak which other rows show.
- That it doesn't where that peak is very uncertain either, and that no safeguard erases a clearly
  measured cell. test/drawn/counts.stet tries that on drawn spectra of counts.
- That a fit weighs each cell by its uncertainty, and that an outlier pulls no harder than a cell at
  the limit. test/drawn/uncertain.stet tries that on drawn tables in mixed units and with spikes.
- That one spike doesn't cost a real part, if it's under about a trillion times its uncertainty.
- That with uncertainties or a share, a column's unit changes only its own estimates.
- That the share of a mean matches exact arithmetic on any scale, and that a trial is judged by the
  whole table's uncertainties. test/drawn/share.stet tries a share on drawn tables in mixed units.
- That the held-out errors, sizes, shares, leading columns and misfits are worked out as described,
  and that the shares are in the order of the parts.
- That `:too_large` is only reported for a real overflow, and that no input causes a panic. Indexes
  are checked at run time.

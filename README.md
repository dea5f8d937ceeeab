# nonneg

This Stet package finds the few patterns that a table of nonnegative numbers is made of. Spectra,
word counts and usage tables are often sums of such patterns. You give it the table and any patterns
that you already know. It returns the parts, largest first, and a recipe for each row, which says
how much of each part the row holds. It ignores missing cells. It chooses the number of parts by
hiding some cells, and seeing how well each number of parts estimates them.

## Which call to choose

| Call | Choose it when |
|-|-|
| `find_parts` | All of the columns are in one unit, and the cells are about equally noisy. It's the simplest and the fastest. |
| `find_weighted_parts` | You know each cell's uncertainty, as you do for counts. It weighs the cells by that, and lists the outliers. |
| `find_parts_with_share` | The columns are in different units, and you only know that each is good to about some share of its mean, such as a tenth. It lists the outliers too. It doesn't suit columns that are mostly zeros. |

Read [Limits](#limits) before you rely on an answer.

## A first example

Add the package to your project with `stet add PATH/TO/THIS/FOLDER local/nonneg`. Then save this
program there as main.stet, and run it with `stet run main.stet`. For a large table, use
`stet build`, which optimizes the program.

```stet
import local/nonneg { Pattern, Row, Table }
import random

fn main() {
  table = Table {
    columns: ["red", "orange", "yellow", "green", "blue", "violet"],
    rows: [
      Row { label: "hall", cells: [5.0, 4.0, 3.0, 2.0, 1.0, 1.0] },
      Row { label: "desk", cells: [10.0, 8.0, none, 4.0, 2.0, 2.0] },
      Row { label: "sofa", cells: [13.0, 10.0, 7.0, 4.0, 1.0, 1.0] },
      Row { label: "sill", cells: [6.0, 6.0, 6.0, 6.0, 6.0, none] },
      Row { label: "door", cells: [8.0, 7.0, 6.0, 5.0, 4.0, 4.0] },
      Row { label: "loft", cells: [19.0, 15.0, 11.0, 7.0, 3.0, 3.0] },
    ],
  }

  daylight = Pattern { name: "daylight", weights: [1.0, 1.0, 1.0, 1.0, 1.0, 1.0] }
  var rng = random.new(1)
  factors = nonneg.find_parts(table, [daylight], edit rng)

  for part in factors.parts {
    leaders = part.leading_columns.first_items(2).map(leader => leader.label)
    Console.print("{part.known_name else "new"}: size {part.size.round()}, {leaders.join(", ")}")
  }

  desk = factors.recipes[1]
  Console.print("{desk.label}: {desk.amounts.map(amount => amount.round())}")
}
```

```text
new: size 110, red, orange
daylight: size 102, red, orange
desk: [20, 2]
```

Each row is a mix of daylight, which was known, and one new part that's mostly red and orange.
demo/main.stet is a longer example, with noise. Run it from this folder with
`stet run demo/main.stet`.

A cell is a finite number that isn't negative, or `none` if it's missing. Pass `[]` if no pattern is
known. You seed the random numbers, and the same table, options and seed always give the same
answer.

## The answer

| In the result | What it holds |
|-|-|
| `parts` | The parts come largest first. Each has its `pattern`, `size` and `leading_columns`, and a `known_name` if you supplied it. A new pattern adds up to 1, or is all zeros if the fit had no use for it. The size is what the part adds to the whole table, including the missing cells. |
| `recipes` | Each row has its `label`, and its `amounts` and `shares` in the order of `parts`. The row is about the sum of each amount times its pattern. |
| `trials` | Each `part_count` that was tried has a held-out `error`. That's the total by which the hidden cells were missed, as a share of their own total, rounded to five decimal places. The lowest error wins, and a tie goes to the fewer parts. |
| `is_settled` | This is false if the final fit was still improving after `max_rounds`. |

A row with no measured cell gets amounts of zero, and such a column gets no weight in a new pattern.

## Options

A last argument, such as `nonneg.Options { max_new_parts: 12 }`, changes the search.

| Option | Default | What it sets |
|-|-|-|
| `min_new_parts`, `max_new_parts` | 0, 8 | How many parts to try beyond the known ones. There's at least one part in all, and there are never more new ones than rows or columns. If the last trial wins, try a higher maximum. |
| `folds` | 5 | The measured cells are dealt into this many groups, and each is hidden in turn. |
| `starts` | 3 | Each fit keeps the best of this many random starts. |
| `max_rounds` | 500 | The most rounds of refinement for one start. |
| `leading_columns` | 5 | The most leading columns to list for a part. |
| `outlier_limit` | 4 | How far from zero a residual can be before its cell is an outlier. It's above zero, or `none` to turn it off. It does nothing without uncertainties or a share. |

## Refusals

`find_parts` fails with a `Problem`, which prints as a sentence:

| Problem | When |
|-|-|
| `:nothing_measured` | The table has no measured cell. |
| `:row_size(row)`, `:pattern_size(pattern)` | It doesn't have one number for each column. |
| `:bad_cell(row, column)`, `:bad_weight(pattern, column)` | The number is negative, infinite or NaN. |
| `:no_part_count` | The options leave no number of parts to try. |
| `:barely_measured(pattern)` | Under a tenth of that known pattern's total weight lies in measured columns. It's the first such pattern, and none of the problems above applies. |
| `:too_large` | A number in the answer, such as a size or an amount, would be too large for a float. |

A column is measured if at least one of its cells isn't missing, and a zero counts. The table can't
settle how much there is of a pattern that lies almost wholly in the other columns, so it's refused.
Exactly a tenth is accepted, and so is a pattern of all zeros. The weights are compared exactly, as
the floats that they are, on any scale. So with the first column blank, [0.9, 0.1] is accepted and
[2.7, 0.3] is refused. Hiding cells for a trial never causes a refusal.

If you trust a refused pattern's tails, as with a peak that saturated the detector in every row, set
its weights in the unmeasured columns to zero. Its amounts then come from the tails, and its size
leaves out the peak.

## Uncertainties and outliers

`find_weighted_parts` also takes each cell's standard deviation, in the cell's own units. A missing
cell's is ignored, even if it's NaN.

```stet
import local/nonneg { Pattern, Row, Table }
import random

fn main() {
  table = Table {
    columns: ["red", "orange", "yellow", "green", "blue"],
    rows: [
      Row { label: "hall", cells: [10.5, 9.0, 10.0, 11.0, 100.0] },
      Row { label: "desk", cells: [20.0, 21.5, none, 19.0, 26.0] },
    ],
  }

  uncertainties: nonneg.Uncertainties = [[1.0, 1.0, 1.0, 1.0, 1.0], [1.0, 1.0, 0.0, 1.0, 5.0]]
  daylight = Pattern { name: "daylight", weights: [1.0, 1.0, 1.0, 1.0, 1.0] }
  options = nonneg.Options { max_new_parts: 0 }
  var rng = random.new(1)
  found = nonneg.find_weighted_parts(table, uncertainties, [daylight], edit rng, options)

  for row, recipe in found.factors.recipes {
    misfit = found.quality.row_misfits[row] else continue
    Console.print("{recipe.label}: {recipe.amounts[0].to_fixed(1)}, misfit {misfit.to_fixed(1)}")
  }

  for outlier in found.quality.outliers {
    Console.print("{outlier.row_label}, {outlier.column_label}: residual {outlier.residual.round()}")
  }
}
```

```text
hall: 11.1, misfit 39.8
desk: 20.2, misfit 1.1
hall, blue: residual 89
```

A cell's residual is its value less its estimate, divided by its uncertainty. In every fit it costs
its residual squared. Beyond the limit it's an outlier, and costs 2 × limit × |residual| − limit²,
so it pulls no harder than a cell at the limit.

| In the result | What it holds |
|-|-|
| `factors` | All that `find_parts` returns, still in the table's own units. |
| `quality.residuals` | Each cell's residual, by row and column, or `none` if it's missing. |
| `quality.row_misfits`, `quality.column_misfits` | The root mean square of each one's residuals, or `none` if it has no measured cell. |
| `quality.outliers` | They come furthest from zero first, with ties by row and then by column. Each has its `row`, `column`, `row_label`, `column_label`, `value`, `estimate` and `residual`. |

**Reading a misfit.** About 1 means that the row or column is fitted as well as its uncertainties
allow. Well above 1, it holds something that the parts don't explain, or its uncertainties are too
small. One spike is enough, as in the hall, so look at its outliers first. Well below 1, its
uncertainties are too large, or it has so few cells that the parts follow their noise.

**A trial's error** is the total of the hidden cells' misses, over the total of their signals. A
cell's miss is its absolute residual, and its signal is its value over its uncertainty. So that a
spike can't decide the number of parts, the misses are capped, unless the limit is off.

- The cap is the limit, or the mean signal of the measured cells if that's more. That mean leaves
  out the largest hundredth of the signals that are over the limit, rounded up.
- An estimate that's too high counts for at most the cap.
- One that's too low counts for at most 100 caps, and the rest of that miss is left out of the
  cell's signal too.

**A column's unit doesn't matter.** If you multiply a column's cells, uncertainties and known
weights by one factor, its estimates change by that factor, and no other estimate or residual
changes. The same goes for a share. [Limits](#limits) lists the rules that still go by the table's
own units.

`find_weighted_parts` fails with a `Problem` as above, and `:too_large` then covers a residual that
would overflow. It can also fail with an `UncertaintyProblem`, which comes after every `Problem` but
`:too_large`.

| UncertaintyProblem | When |
|-|-|
| `:uncertainty_shape` | There isn't one uncertainty for each cell. |
| `:bad_uncertainty(row, column)` | It's the first measured cell, row by row, whose uncertainty is zero, negative, infinite or NaN. |

## Uncertainties from each column's mean

`find_parts_with_share` takes one number in place of the uncertainties. Each measured cell's is then
that share of the mean of its column's measured cells, and a zero counts in the mean. If that comes
to zero, the column takes the smallest of the others that's above zero, or 1 if there's none.

```stet
import local/nonneg { Row, Table }
import random

fn main() {
  table = Table {
    columns: ["kWh", "liters", "visits"],
    rows: [
      Row { label: "hall", cells: [2.1, 390.0, 21.0] },
      Row { label: "desk", cells: [3.9, 820.0, none] },
      Row { label: "loft", cells: [6.0, 1190.0, 59.0] },
    ],
  }

  var rng = random.new(1)
  found = nonneg.find_parts_with_share(table, 0.1, [], edit rng)
  Console.print("parts: {found.factors.parts.size}, outliers: {found.quality.outliers.size}")

  for column, label in table.columns {
    uncertainty = found.column_uncertainties[column] else continue
    Console.print("{label}: ±{uncertainty.to_fixed(1)}")
  }
}
```

```text
parts: 1, outliers: 0
kWh: ±0.4
liters: ±80.0
visits: ±4.0
```

The result has `factors` and `quality` as above, and `column_uncertainties`, in which a column with
no measured cell has `none`. The share is finite and above zero, and may be over 1. Any other fails
with the `ShareProblem` `:bad_share`, which comes after every `Problem` but `:too_large`. That also
covers a column's uncertainty that would overflow.

A trial fit takes its means from the cells that it sees, so that the hidden ones can't sway it. Its
misses are judged by the whole table's uncertainties. If you pass those to `find_weighted_parts`,
`trials` can differ, and so can a close choice of the number of parts. For the same number, the
answer is the same.

## How it works

A fit makes several random starts, and refines each in rounds. A round solves for the amounts and
then for the patterns, by nonnegative least squares on the measured cells. The start with the lowest
score is kept. The score says how badly it fits, with its worst cell counted only as far as the
outlier limit, if there is one. Each number of parts gets such a fit with each fold hidden in turn,
and the winning number is then fitted again with nothing hidden.

Two safeguards keep noise from passing for a huge amount. New parts pay a small price for growing,
called a ridge, which fades as the fit gets closer. A known part pays likewise in a row that shows
much less of it than another row does.

With uncertainties, both safeguards go by the uncertainty that's usual for a cell's row and column,
so they treat a very uncertain cell as they do a missing one. They never do that to a clearly
measured cell, however uncertain it is beside its neighbors. **A cell is clearly measured if it's at
least 4.5 times its uncertainty.**

## Limits

An answer has no flag for these cases, so check whether your table is one of them.

### The number of parts

- The number is a statistical estimate, so look at `trials`. It can be off on a very small table, on
  counts that are mostly 0 and 1, or when a part covers only two or three columns.
- Missing cells that form a pattern can add a part. Measuring only a diagonal band did that in 2 of
  10 exact tables, and measuring only a checkerboard did it in 4 of 10.
- One very precise cell can decide the number of parts. With one uncertainty of 1e-6, 12 of 20
  tables got their three.
- A part that's under about a hundred-thousandth of the table's total isn't found, since the errors
  are rounded. Subtract most of a very high floor first.
- Forcing needless parts inflates the estimates of missing cells. Four parts on noise under 1, with
  uneven uncertainties, gave estimates of up to 8.

### The patterns and their amounts

- A table can often be factored in several ways that fit equally well. If a part never appears
  without another, their patterns may come back mixed. Known patterns get all the credit they can.
- A new pattern can come back twice, as it does with the rows [1, 2], [2, 4] and [3, 6], and a known
  [1, 1].
- If a known pattern's peak is missing from a row, the amount comes from its tails, and shrinks
  toward zero if they're lost in the noise. Even with no noise, it comes out low if the peak is over
  10,000 times the tails: by 0.5% to 14% at 100,000 times, and by a third or more at a million. With
  uncertainties, each weight is first divided by its column's usual one.
- Such an amount can also be far too high. On a known floor 100 times the peaks, a row that was
  missing a known peak's whole band got an amount of 212, where every true one was under 1.
- A known pattern's size includes its unmeasured columns, so an accepted pattern's size can be ten
  times what it adds to the measured columns. That counts their missing cells too, and one cell is
  enough to make a column measured.

### Spikes

- A spike that outweighs a whole part may still get a part of its own. It's then fitted well, and
  isn't an outlier. Look for a part that's all in one row and one column, and mark that cell
  missing.
- Many spikes together can take a real part's place, and then many sound cells are outliers.
- With a share, a spike raises its column's mean, so that whole column counts for less. One spike of
  1e6 made the sizes add up to six to ten times too much. Mark it missing.

### Uncertainties and units

- **With a share, many ordinary cells of sparse counts, or of spectra with empty stretches, will be
  listed as outliers.** A column that's mostly empty has a small mean, and so an uncertainty that's
  far below its noise. With a tenth, about 4,800 of 20,000 word counts were listed. Those columns'
  noise can also hide a real part, so give such tables uncertainties of your own.
- Square roots of small counts favor the ones that came out low. With those as the uncertainties,
  drawn peaks of up to 100 counts came back 4% too small, and peaks of up to 15 about 15%.
- A band that's very uncertain in every row should be marked missing. A cell counts as measured,
  however uncertain it is, so a known peak there isn't refused, and noise can pass for a huge
  amount.
- In `find_parts`, columns with large numbers count for more. If they're in different units, scale
  them, or give uncertainties or a share.
- Even with uncertainties or a share, four things go by the table's own units: the tenth of a known
  pattern's weight, the order of the parts, what a column of zeros takes as its uncertainty, and the
  limits of a float. Rounding can also tip a fit that has more parts than its cells can settle, and
  with it the choice on a very small table.
- A fit keeps each uncertainty within 1e40 times the table's usual one, whether it's your own or
  from a share. A column that's further off can be fitted badly, and if a residual then overflows,
  the call fails with `:too_large`.

### Time and memory

The trials run on all cores. These were measured with the default options on four.

| Call | 100 by 100 cells | 1,000 by 1,000 | 20,000 by 50 |
|-|-|-|-|
| `find_parts` | 0.3 s | 10 s and 190 MB | 33 s |
| `find_weighted_parts` | 0.6 s | 32 s and 480 MB | 56 s |
| `find_parts_with_share` | | 38 s and 460 MB | |

- A call takes about four times as long if nearly every cell is an outlier.
- Many known patterns are slow. In 50 by 200 cells, 10 of them took 2 s, and 75 took 55 s.

## What's proved

The proofs say which fits are made and how they're reported. They don't say that a fit is close to
your table, or that the number of parts is the true one. [Limits](#limits) has cases where neither
is so.

For every call of `find_parts`, `find_weighted_parts` or `find_parts_with_share` that gives an
answer or a refusal, these are proved:

- No number in the parts, recipes or trials is negative or NaN. That no weight, amount or size is
  infinite is checked on every call.
- Each known pattern comes back under its name, bit for bit, and the fit that gave its amounts held
  it still.
- The numbers of parts that have a trial are just those that the options allow. The number returned
  has the lowest error in `trials`, and is the fewest of those that tie.
- Each of those errors is worked out from fits to the table with each fold hidden in turn, for the
  `folds` that you asked for. Every measured cell is in one fold, and no cell's value affects which.
- A fold's trial fits are the same, bit for bit, whatever its hidden cells hold, even if they're
  missing instead. A missing cell has no value that could reach a fit.
- The trial fits and the final one are all given your known patterns, `starts` and `max_rounds`, and
  the same seed. Each keeps the start that ended with the lowest score. Working out a score is only
  tested.
- The parts and `is_settled` are those of the final fit, described with your `leading_columns`.
- The parts are in order of their `size`, and ties go to the known ones as they were given. Every
  row has a recipe under its label, whose amounts are in the order of the parts.
- No answer has a known pattern with under a tenth of its weight in measured columns.
- Bad input is always refused, for a reason and at a position that are true of it. Otherwise the
  first barely measured pattern is refused, if there is one. Next come uncertainties of the wrong
  shape, and then the first bad one, or else a bad share. Any other input is refused only as
  `:too_large`.

These are also proved for a call with uncertainties or a share:

- Every fit is given your outlier limit. That it's given the right uncertainties, and weighs the
  cells by them, is only tested.
- Each measured cell's residual is that of the parts and recipes that you get, and a missing cell
  has none. That no residual or misfit is infinite or NaN is checked on every call.
- The outliers are exactly the measured cells whose residuals are beyond the limit. Each is listed
  once, in order, with its own labels and numbers. With the limit off, there are none.
- With your own uncertainties, a missing cell's has no effect on the answer, or on whether there is
  one. A hidden cell's has none on the trial fits that it's hidden from.
- With a share, every measured column has an uncertainty above zero, and no other column has one. If
  it comes to zero, the column takes the smallest of the others that's above zero, or else 1. That
  it's finite is checked on every call. That it's your share of the whole column's mean is only
  tested.
- With a share, each residual is worked out from its column's listed uncertainty, and the final fit
  is the one that you'd get by giving those yourself.

The rules on errors and on the final fit are proved by comparing the search with a plainer version,
at the end of nonneg.stet and in src/holdout_claims.stet. That this version always finishes is only
tested. So is the arithmetic that the two share: preparing the cells and their uncertainties,
refining one start, adding up its misses and describing a part.

The rule on a tenth is proved with exact sums. Turning each weight into an exact number is only
tested.

## What's only tested

Tests check each of these, on tables that were written by hand or drawn at random. None is proved.

- A missing cell isn't taken for a zero.
- The folds are spread over each row and column, and none is left empty.
- The fits are good. Planted parts and their number are found, with noise and missing cells, and
  each least-squares step is optimal. A fit may still be a local minimum.
- A start's cost and score are right, it stops at `max_rounds`, and it's only called settled when
  another round would gain next to nothing.
- Known patterns get all the credit they can, unless a trial leaves them all but unmeasured.
- Each known pattern pays for its own guessed amounts, wherever it comes in the list.
- A part's size is at most ten times what it adds to the measured columns.
- Noise doesn't give a huge amount to a row in which a peak that other rows show is missing or very
  uncertain, apart from the cases under Limits.
- No safeguard erases a clearly measured cell.
- A fit weighs each cell by its uncertainty, and an outlier pulls no harder than a cell at the
  limit.
- One spike doesn't cost a real part, if it's under about a trillion times its uncertainty.
- With uncertainties or a share, a column's unit changes only its own estimates.
- The share of a mean matches exact arithmetic on any scale, and a trial is judged by the whole
  table's uncertainties.
- The held-out errors, sizes, shares, leading columns and misfits are worked out as described, and
  the shares are in the order of the parts.
- `:too_large` is only reported for a real overflow, and no input causes a panic. Indexes are
  checked at run time.

## Changing the package

`stet test` runs the quick tests. Before a change lands, run `stet prove --thorough` and then
`stet test --thorough --scripts`. NOTES.md has the rules that a change has to keep.

| Where | What's there |
|-|-|
| nonneg.stet | It has the three calls and their claims. |
| src/holdout.stet | It tries each number of parts. folds.stet deals the cells, and trial_error.stet has the rule for an error. |
| src/fitting.stet | It fits one number of parts, with starts.stet, refining.stet and credit.stet. |
| src/grid.stet | It names all that a fit does differently with uncertainties. plain_grid.stet and weighted_grid.stet are its two cases. |
| src/report.stet, src/quality.stet | They turn a fit into the answer. |
| tests/ | These test whole calls, with a file for each subject. A module's own tests are beside it. |
| test/, drawn/ | The scripts in test/ only run with `--scripts`. One of them runs the checks in drawn/, which try larger drawn tables. |

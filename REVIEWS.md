# Reviews

## 2027-01-07, at e0a610b

I called all three functions from a program of my own. I tried planted tables with up to 95% of the
cells missing, columns and rows rescaled, shares from 1e-12 to 1e100, spikes, very precise and very
uncertain cells, repeated rows and known patterns, ties, and sizes up to 1,000 by 1,000 and 20,000
by 3. In 3,000 small awkward tables, nothing panicked or was slow.

Rows and columns count from 0. There are no known patterns, the options are the defaults and the
generator is `random.new(1)`, unless it says otherwise.

### Bugs

The two may be one fault. In both, a column's unit changes the answer. With a share it shouldn't,
since the column's uncertainty changes by the same factor, and so every residual stays the same.

**1. With columns in different units and a missing cell or two, whole rows can be fitted as zero.**
Call `find_parts_with_share` with a share of 0.1 on this table, which is exactly one part:

```text
1  1  1000  1000
2  2  2000  2000
3  3  3000  3000
4  4  4000  4000
5  5  5000  none
6  6  none  6000
```

- Right: one part of size 42,042, amounts of 2,002 times 1 to 6, and no outlier. `find_parts` gives
  that size. With the last two columns divided by 1,000, the share fits every cell too.
- Got: size 17,100, and rows 0, 4 and 5 estimated at next to nothing, such as 0.045 for the 6000.
  All six measured cells of rows 4 and 5 are outliers, with residuals of 14 to 19. Nothing warns of
  it: the trial's error is 0, and `is_settled` is true.
- It's the same for seeds 1 to 10, with 20 starts, and from `find_weighted_parts` with 0.35, 0.35,
  300 and 320 in every row. With the limit off, the size is 16,050.
- Another, with a share of 0.5: the rows are [i / 100, i, 2i, 3i] for i from 1 to 6, and the last
  row's first cell is missing. The size should be 126.2, and is 47.9. Row 0's 1, 2 and 3 are
  estimated as 0.003, 0.006 and 0.008, and the missing 0.06 as 16. No outlier is listed.

**2. With columns in different units, the trials can choose the wrong number of parts, even with no
cell missing.** The rows are [i / 100, i, 2i, 3i] for i from 1 to 6, and the share is 0.5.

- Right: one part, with an error of about 0, since the table is exactly one part.
- Got: four parts of size 31.55. The errors are 62.4, 62.4, 62.5 and 61.5, where guessing zero for
  every cell would score 1.
- Larger tables show it too. I drew 20 of 60 by 12 cells, with 3 parts, 5% noise and 30% missing,
  and used a share of 0.1 and up to 5 new parts. Multiplying each column by ten to a power between
  −3 and 3 turned 3 parts into 2, 4 or 5 in three of them. One went from no outliers to 76.

### For the owner to decide

These follow the rules as they're written, but could hurt a user. The drawn tables have 60 by 20
cells and 3 parts, which add up to about 1,000. Each cell's noise and uncertainty are 0.02 plus 3%
of it. Left alone, all 20 such tables got 3 parts.

- **One spike can cost a real part.** With one cell set to 300, 8 of the 20 got only 1 or 2 parts,
  and 92 to 371 outliers. README.md warns only that a spike may get a part of its own. For a small
  case, take 12 by 8 cells of (1 + i % 5)(1 + j % 3) + (3i % 7)(j % 4), each with uncertainty 0.1.
  Set row 3, column 4 to 999, and its 2 parts become 1, with 61 outliers.
- **One very precise cell can decide the number of parts,** since it outweighs the rest of a trial's
  error. With one uncertainty set to 1e-6, only 3 of the 20 got 3 parts, and the rest got from 1 to
  8. README.md doesn't warn of this.
- **With a share, a spike can inflate the sizes.** One cell of 1e6 turned sizes of 469, 342 and 182
  into 1,456, 1,258 and 466. It was listed as an outlier, but cells of about 0.2 in its column were
  estimated at 4 to 48. README.md says only that the column counts for less.
- **The gaps that README.md names are real, and the answer doesn't flag them:**
  - Sparse counts, 200 by 100 with a share of 0.1, got 1, 2 and 3 of 4 parts, and over 6,000
    outliers each. `find_parts` found all 4 each time.
  - A known floor of 1e5 under a drawn table left 1 of its 3 parts, and a floor of 1e6 left none.
  - A known peak whose column is very uncertain in every row got amounts of 500 and 1,000 from noise.
  - On exact data, a missing peak of 5 that's a million times its tails came back as 0.19.
- An uncertainty that overflows is refused with "a part's size or amount is too large for a float",
  which points at the wrong thing. The one row [1e300, 1e300] with a share of 1e10 shows it.

## 2027-01-07, a second review, at 7f22bb7

I looked where the first review didn't, from a program of my own. I tried uncertainties that grow
with the cell's value, parts that most rows lack, missing cells in blocks and bands, and 300 small
tables of one part. I also tried up to 150 known patterns, some that are sums of others or on scales
from 1e-300 to 1e300, each option of the search at its edges, and tables of 1 by 5,000 and 3 by
20,000. Nothing panicked.

Rows and columns count from 0. The options are the defaults and the generator is `random.new(1)`,
unless it says otherwise.

### Bugs

Both are in `find_weighted_parts`, with no cell missing and all columns in one unit. In both, a large
cell has a larger uncertainty than a small one, as it does with counts or with a percentage.

**1. Counts whose uncertainties are their square roots can lose most of the table, or all of it.**
Take 12 rows and 9 columns, and no known pattern. A cell is 100(1 + i % 4)(1 + j % 3) where
i / 4 = j / 3, rounding down, and 0 elsewhere. So this block appears three times down the diagonal:

```text
100  200   300
200  400   600
300  600   900
400  800  1200
```

Each uncertainty is the square root of its cell, or 1 for a zero.

- Right: three parts of size 6,000, and no outlier. They fit every cell exactly, and each count is
  at least 10 times its uncertainty. `find_parts` gives that, and so do uncertainties that are all 1.
- Got: one part of size 0, so every cell is estimated as 0. All 36 counts are outliers, every
  trial's error is about 1, and `is_settled` is true.
- Every size is also 0 for seeds 2 to 10, with 20 starts, and with exactly 3 new parts asked for.
  So it is with the limit off, and then no outlier warns of it.
- It doesn't need zeros. With 1 added to every cell, the sizes add up to 91, and not 18,108.
- Ordinary spectra show it too. I drew 10 tables of 60 by 40 counts, from three bells with a height
  of 10,000 and a standard deviation of 2, at columns 8, 20 and 31. Each amount was 0 half of the
  time, and otherwise between 0 and 1. The noise was that of counting, and the uncertainties were as
  above. All 10 got 4 to 8 parts, which held only 63% to 81% of the counts, and 255 to 471 outliers.
  With amounts that were 0 four times in five, the parts held 15% to 42%. `find_parts` found 3 parts
  in all 20. In the first 10, giving the bells as known fitted all the counts, with at most 1 outlier.

README.md leads users here: it says to give sparse counts, and spectra with empty stretches,
uncertainties of their own.

**2. A known peak that's clearly measured in one row is wiped out by adding rows that lack it.**
Take 40 rows and 10 columns of 9 + (i + j) % 3, and set row 0, column 4 to 1,010. Each uncertainty
is a tenth of its cell. The known patterns are a floor of all ones, and a peak that's 1 in column 4
and 0 elsewhere. `max_new_parts` is 0.

- Right: row 0 has about 1,000 of the peak, and there's no outlier. The cell is 1,010 ± 101 on a
  floor of 10, so it stands 10 uncertainties above the noise, and the peak fits it exactly.
  `find_parts` gives 1,000.
- Got: an amount of 4.5. The cell is listed as an outlier, though it's just the pattern that I gave.
  With the limit off, the amount is 10.2, and nothing warns of it.
- Row 0's amount depends on how many other rows there are: 926 with 10 rows, 837 with 20, 700 with
  30, and under 6 with 40, 50, 100 or 300.
- It's the same with the default options and 10% random noise: 10 of 10 tables of 100 rows gave
  under 5. A bell that's several columns wide, in one of 300 rows, gave 50 in place of 1,000.

### For the owner to decide

- **Many known patterns can take minutes.** With `find_parts`, 50 by 200 cells that mix 150 known
  patterns hadn't finished when I stopped it at 400 s. With 100 known patterns and three in each
  row, it took 28 s, or 0.4 s for as close a fit with `max_new_parts` at 0. README.md's times don't
  say that known patterns matter. I timed each once.
- **Missing cells that form a pattern can add parts, even on exact data.** I drew tables of 40 by 20
  cells with 3 parts. With only a diagonal band measured, `find_parts` gave 5 parts. With a
  checkerboard missing below the first three rows it gave 4, and its estimates were off by 27% of
  the table's total, though the trial's error was 0.00015. That's one table of each kind. README.md
  doesn't list this among the cases where the number can be off.

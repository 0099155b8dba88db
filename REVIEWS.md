# Reviews

Of the bugs below, only 2 is still open.

## 2027-01-08, at c99a6c5

**Tried.** About 65,000 small random tables, against test/reference.py's model, and with `--omit`,
`--final` and `--transform`. None panicked, disagreed with the model or gave a broken SVG. I followed
each "Check reading" with `--omit`, which found bugs 1 and 4. By hand, I tried odd headings,
comments and numbers, wrong options, saving over the table through links, and piping the chart back
in, and looked at four charts. Tables of 10,000 rows, of 5,000-digit numbers and with exponents of
±324 each took under 5 s.

### Bugs, worst first

**1. The advice can name only a good reading, and leave out the miscopied one.** This is a
first-order decay, with reading 2 copied as 0.52 for 0.62:

    time (s),c (M),uncertainty
    0,0.89,0.02
    60,0.52,0.02
    120,0.42,0.02
    180,0.29,0.02
    240,0.20,0.02

- Right: reading 2 is among those to check. README.md says that they're "just those without which a
  line fits the rest", and `--kinetics --omit 2` gives "First order".
- Seen: "Check reading 3: without it, a line fits the rest.", with no hint that there are others.
  `--kinetics --omit 3` then gives "Second order", with no "If". Only `--transform ln` says to check
  readings 1 and 2.
- Of 2,340 random first-order decays that had one reading off by 0.1 and got advice, 122 weren't
  told to check that reading.

**2. Headings that start with # are dropped without a word if one has a quoted comma.**

    # of drops,"c, M",error (%)
    0,0.80,2
    100,0.62,2
    200,0.49,2
    300,0.38,2
    400,0.29,2
    600,0.18,2

- Right: a refusal, as there is for `# of drops,c (M),error (%)`. NOTES.md refuses a table whose
  comment "would, as its headings, change what the uncertainties mean". With its first cell in
  quotes, this one gives the logarithms, and −0.00250 ± 0.00006.
- Seen: exit 0, with each 2% read as ± 2 M. It prints "Several transformations fit" and
  −0.001 ± 0.007. `# of drops,c (M),"error, %"` does the same, and `# of drops,"c (M)","u (mM)"`
  isn't refused either.

**3. A trial's number hides the percent in a heading.** Take the rows of bug 2 under
`t (s),c (M),Trial 1 percentage uncertainty`.

- Right: the logarithms, and −0.00250 ± 0.00006 per s, as under `Trial A percentage uncertainty`.
  The heading says percent, and the 1 isn't that percentage's own number, as it is in `95% CI`.
- Seen: exit 0, with each 2% read as ± 2 M, and −0.001 ± 0.007 M per s. `Trial 1 % error` does the
  same.

**4. "Without it, a line fits the rest" can be contradicted by `--omit`.**

    time (s),c (M),uncertainty
    0,1.00,0.02
    30,0.51,0.02
    60,0.00,0.02
    90,0.00,0.02
    120,0.00,0.02

- Right: the two runs agree. The first says "Check readings 1 and 2: without any one of them, a line
  fits the rest.", and `--omit 2` is to work as if that row weren't there.
- Seen: `--omit 2` says "No straight line passes through every error bar", and now "Check reading
  1". It happens with `--final` too, for a gas that's all collected by the third reading.

**5. A row that starts with another language's #N/A vanishes.**

    t (s);c (M);u
    0;0,80;0,02
    100;0,62;0,02
    #NV;0,49;0,02
    300;0,38;0,02

- Right: a refusal of line 4, as there is for `#N/A` and `#WERT!`. `#NV` is a German spreadsheet's
  error, and by NOTES.md such a line isn't a comment, and no reading is left out unsaid.
- Seen: exit 0, with three readings, and neither the chart nor the report mentions the other. So the
  last row becomes reading 3. `#N/D` and `#N/B` vanish too.

### For the owner to decide

These follow NOTES.md, but could mislead a student.
- **A reaction that's over by the second reading.** 1.00, 0.00 and 0.00, each ± 0.02, give "No
  straight line passes through every error bar" and "Check readings 1, 2 and 3", though a fast
  first-order decay fits them all. 1.00, −0.01, −0.005 and −0.01 give "…but the reciprocals do", and
  "If second order" as the only block. Should first order be offered?
- **One reading that's well below zero skips the logarithms.** In bug 2's rows with ± 0.02, write
  −0.38 for 0.38. No reading is named to check, though `--omit 4` gives a straight line.
- **Some mismatched units pass without warning.** `c (mol/L)` beside `u [mM]`, and `V (L)` beside
  `± mL`, are each read as one unit, so the bars are 1,000 times too long.
- **A line break in a heading changes its meaning.** With one between `relative` and `error`, a bare
  number is an amount and isn't refused. With one before `(M)`, the slope loses its unit.
- **A first row with several slips becomes the headings.** With no headings, `0 s,1 M,n/a` is left
  out, and the graph is called "1 M against 0 s".

## 2027-01-08, a second review, at 150b8eb

The code is the same as above, so bugs 1 to 5 still stand, and the numbers go on from there.

**Tried.** 12,000 random tables: many ties, bars that just graze a curve, sizes from 10⁻¹² to 10¹⁴,
and short school runs. None panicked. Shuffling the rows changed no slope, order or choice of chart,
and nor did doubling the table or shifting x, where there was a slope. By hand, I tried about 120
headings, comments, byte-order marks, separators and spellings of numbers. I also tried pipes, a
full disk and a save that's cut short, which kept the old chart. I looked at five charts, with
repeated x values, timestamps and a late reading of zero. 100,000 rows took 25 s and 785 MB, and
setting aside 10,001 of 20,000 took 6 s.

### Bugs, worst first

**6. A percentage with its own number still counts, unless it's written like `10%` or `10 %`.**
NOTES.md says that such a percentage doesn't count. It goes wrong in either heading, with exit 0 and
no warning.

    t (s),c with 10 mol% catalyst (M),% error
    0,0.80,2
    100,0.62,2
    200,0.49,2
    300,0.38,2
    400,0.29,2
    600,0.18,2

- Right: the logarithms, and −0.00250 ± 0.00006 per s, as with `10% catalyst`. The readings are in
  M, and the third column is plainly in percent.
- Seen: each 2% is read as ± 2 M. It prints "Several transformations fit", and −0.001 ± 0.007 M per
  s. `5 wt% HCl` and `5 vol% HCl` do the same, and so does `10 % HCl` with a no-break space.

Now write 0.02 for each 2, under `t (s),c (M),CI95%`.
- Right: the logarithms, and −0.0025 ± 0.0002 per s, as under `95% CI` or `CI 95%`.
- Seen: each 0.02 M is read as 0.02%, so "No straight line passes through every error bar". With
  just the first two rows, the slope is −0.001800 ± 0.000003, and not −0.0018 ± 0.0004.
  `95 % CI` with a no-break space (U+00A0 or U+202F) does the same, and so do `95-percent CI`,
  `95-%-KI` and `CI95% (M)`, though that one gives its unit.

**7. Some units that differ only by a prefix aren't refused.**

    t (s),p [hPa],u [Pa]
    0,800,2000
    100,620,2000
    200,490,2000
    300,380,2000
    400,290,2000
    600,180,2000

- Right: a refusal, as there is for `p [kPa],u [Pa]`. NOTES.md refuses a table "if the
  uncertainties' heading has that unit with another prefix".
- Seen: exit 0, with bars 100 times too long, "Several transformations fit" and −1 ± 7. In one unit,
  it's the logarithms, and −0.0025 ± 0.0002. `p [hPa],u [kPa]`, `p/MPa,u/kPa` and `R [kΩ],u [Ω]`
  aren't refused either.

**8. With repeated readings, the conflicts' red numbers are printed on top of each other.**

    t (s),c (M),u
    0,0.80,0.02
    0,0.80,0.02
    100,0.62,0.02
    100,0.62,0.02
    200,0.30,0.02
    200,0.30,0.02

- Right: each of the six numbers can be read. README.md lets rows repeat an x, and duplicate runs
  are common.
- Seen: 1 and 2, 3 and 4, and 5 and 6 are each drawn at the very same point, in the graph and in the
  strip, so they can't be read. The sentences above the graph are right.

### For the owner to decide

These follow NOTES.md, but could mislead a student.
- **The final value's error is counted afresh for each reading,** though it's one error that they
  all share. Take 0.0, 5.0, 10.0 and 15.0 mL, each ± 0.1, at 0, 10, 20 and 30 s. `--final 48+-0` and
  `--final 52+-0` each give "Zero order" and k = 0.500 ± 0.007. But `--final 50+-2` offers all three
  orders, and k = 0.50 ± 0.14 for zero order, whose k doesn't depend on the final value.
- **A half-life can be printed as zero.** 1.00, 0.96, 0.93 and 0.89, each ± 0.05, at 0, 30, 60 and
  90 s give "first half-life = (0 ± 2) × 10³ s (2 × 10² to 4.3 × 10³)". The best fit's is 416 s.
- **A thousands mark is read as a decimal point if no number has the other mark.** The rows
  `1.000;80;2`, `2.000;62;2` and `3.000;49;2` give a slope that's 1,000 times too large.
- **A % in a comment can still be lost.** Bug 6's rows are read as ± 2 under `# t c error(%)`, and
  under `t,c,error` with a line of units, `# s,M,%`, below it.
- **One late reading of zero flattens the strip,** since every panel shows its bar's closed end.
  Take 1.00, 0.50, 0.25, 0.12, 0.06 and 0.03 every 30 s, and 0.00 at 3600 s, each ± 0.02. The strip
  runs up to 80, so the other leftover errors can't be seen.
- **Numbers near the limits are slow,** though no lab would have them. One reading with 4,900 digits
  among 100 plain ones took 44 s, and 10,000 rows that fall to 10⁻³⁰⁰ took 41 s.

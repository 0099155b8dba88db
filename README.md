# labgraph

labgraph is a plotter for school lab measurements. You give it a table of readings and their
uncertainties. It tries the plain values, their logarithms and their reciprocals, and finds which of
them a straight line can fit by passing through every error bar. It prints that line's slope with an
uncertainty, and draws a chart. If no line fits, it names the readings that conflict. For a
reaction, it can also give the order, the rate constant and the half-life.

## A first run

This table is in examples/first-order.csv. Each row has a time, a reading and its uncertainty.

    # Hydrogen peroxide decomposing over an iodide catalyst.
    time (s),[H₂O₂] (mol/L),uncertainty
    0,0.88,0.04
    60,0.70,0.03
    120,0.58,0.03
    180,0.44,0.02
    240,0.37,0.02
    300,0.28,0.02
    420,0.19,0.015
    540,0.115,0.015

From the project's top folder, build the program and run it on the table:

    stet build -o tmp/labgraph
    tmp/labgraph examples/first-order.csv --out tmp/chart.svg

The second command prints:

    The logarithms give a straight line.

      plain values  readings 4, 6 and 8 conflict, as do others
      logarithms    a line touches every bar
      reciprocals   readings 1, 5 and 8 conflict, as do others

    ln([H₂O₂] / (mol/L)) against time (s)
      slope = −0.0037 ± 0.0002 per s
      steepest line    −0.00395
      shallowest line  −0.00346

Readings conflict when no straight line can touch all of their bars. The steepest and the shallowest
line that touch every bar are called the limiting lines, and the slope's uncertainty is half the gap
between their slopes.

Open tmp/chart.svg in a browser to see the best fit, both limiting lines, a slope triangle and a
strip of the leftover errors. Then try examples/too-short.csv, where several transformations fit,
and examples/outlier.csv, where none does.

## Options

- `--out chart.svg` saves the chart. Without it, the program prints the SVG, and the report goes to
  standard error.
- `--transform plain`, `ln` or `reciprocal` charts that transformation in place of the straightest.
- `--omit 4` or `--omit 7,4` sets those readings aside.
- `--kinetics` adds a reaction's order, rate constant and half-life.
- `--final 48.0+-0.5` does that for readings that level off at this value, and not at zero.

If you name no file, the program reads standard input. It exits with 0 if it made a chart, even one
with a conflict. It exits with 1 for a table that can't be charted, with 2 for a wrong option or a
file that can't be read, and with 3 if the output couldn't be written.

### Setting a reading aside

For examples/outlier.csv, the report says "Check reading 4: without it, a line fits the rest." If
you find that it was copied down wrongly, keep its row and give its number:

    tmp/labgraph examples/outlier.csv --omit 4 --out tmp/chart.svg

That prints:

    The reciprocals give a straight line.
    Reading 4 is set aside (time = 150 s).

      plain values  readings 3, 5 and 7 conflict, as do others
      logarithms    readings 1, 3 and 7 conflict
      reciprocals   a line touches every bar

    1 / [NO₂] (L/mol) against time (s)
      slope = 0.55 ± 0.03 L/mol per s
      steepest line    0.577
      shallowest line  0.524

The row still has to be well formed, though its uncertainty may be zero, as in `0,0.0,2%`. All else
is worked out as if it weren't there, but the other readings keep their numbers. The chart has the
same sentence, and its main graph marks the reading with a grey cross and its number. If the reading
is far off, or would have no dot there, a grey arrow at the edge replaces the cross.

### The order, rate constant and half-life

`--kinetics` takes x as time, and each reading as the amount left. If the readings level off at some
other value than zero, as when you collect a gas, give that value and its uncertainty by `--final`,
which turns on `--kinetics` too:

    tmp/labgraph examples/gas.csv --final 48.0+-0.5 --out tmp/chart.svg

That charts the gas that's still to come, and prints:

    The logarithms give a straight line.
    The final value is 48.0 ± 0.5 mL.

      plain values  readings 1, 4 and 7 conflict, as do others
      logarithms    a line touches every bar
      reciprocals   readings 1, 5 and 7 conflict, as do others

    ln((final − V) / mL) against time (s)
      slope = −0.0199 ± 0.0015 per s
      steepest line    −0.02149
      shallowest line  −0.01849

    First order
      k = 0.0199 ± 0.0015 per s (0.01849 to 0.02149)
      starting value = 48.0 ± 1.0 mL (47.00 to 49.00)
      half-life = 35 ± 3 s (32.3 to 37.5)

If the plain values fit, the reaction is zero order. The logarithms mean first order, and the
reciprocals mean second order. If several fit, each has a block of its own, with a heading such as
"If first order". The heading also has "If" when any transformation had to be skipped. Each value is
the best fit's, and the range in brackets runs from the least to the greatest that any line through
every bar gives. The chart has the same blocks.

A reaction may be followed to its end. Among the logarithms and reciprocals, a reading such as
0.00 ± 0.01 or −0.002 ± 0.01 has a bar but no dot. NOTES.md says just when.

A reading that's before time zero, or past the reaction's end by more than its uncertainty allows,
is refused. NOTES.md says when a value can't be given.

## Writing your own table

    # Comments and the row of headings are optional.
    time (s),[H₂O₂] (mol/L),uncertainty
    0,0.88,0.04
    60,0.70,4%
    120,5.8e-1,±0.03

Each row has an x value, a reading and its uncertainty, separated by commas, tabs or semicolons.
Rows may be in any order, and may repeat an x. Write a unit as `time (s)` or `time / s`. Give each
uncertainty in the readings' own unit, or else put a % in its cell, which always means a percentage
of the reading. If you do that, you'll seldom need the fine points.

### Fine points of comments and headings

**Comments.** A line that starts with # is a comment, unless it has more than one cell and the first
is a spreadsheet's error. Such a line is refused. An error is a # followed by only capital letters
and slashes, as in `#N/A` or `#NV`, or by a word with no small letters that ends in ! or ?, as in
`#DIV/0!`. So `#TODO, ask` is refused too, and needs a space after its #. Any other error, such as
`#GETTING_DATA` or `#n/a`, is taken for a comment, as are `#200,0.49,0.02` and `# CHECK, please`.

**Units.** A heading's last bracket is its unit, and the uncertainties' unit has to match the
readings'. So `error (SD)` beside `c (M)` is refused, and `error (SD) (M)` works. A last bracket
that holds just `aq` or `±` is part of the name, so `HCl (aq)` and `uncertainty (±)` have no unit.

In `p [hPa]`, `p/hPa`, `p(hPa)`, `p in hPa` or `p, hPa`, the program can't be sure that the ending
is a unit, so it keeps it as part of the name. It refuses the table only if the two headings' units
differ by SI prefixes from pico to giga, before any letter, as they do beside `u [Pa]`. Other
differences pass without warning, and are read as one unit: `fM` beside `M`, `atm` beside `Pa`, or
`mol/L` beside `mM`. A name can look like a prefixed unit, so `m(Mg)` beside `u (g)` is refused, and
`m(Mg) (g)` works.

**Percentages.** A bare `4`, with no % in its cell, means 4% of the reading under a heading that
says % or percent, unless the readings' heading does too. But a % can also be part of a name.
- A word that's just a number and %, as in `95% CI`, doesn't count.
- Any other % or "percent" is doubtful if it's outside brackets, round or square, and there's a
  digit in its own word or the word before. Any kind of space separates words.
- In a heading that has a unit, a doubtful one doesn't count. Elsewhere the table is refused if
  counting it would change what a bare uncertainty means. So beside `c (M)`, `CI95%` and
  `Trial 1 % error` are refused, and `CI95% (M)` and `Trial 1 error (%)` work. The unit has to be
  written as `(M)` or `/ M`, with a plain space before it.

That rule goes only by digits and brackets, so it can still misread a heading without warning.
A % that has no digit near it always counts, as in `c with ten percent acid (M)`. One in brackets
counts unless it follows a number, so it does in `c (10 mol% catalyst) (M)`. Beside either of
those, a `% error` of 2 is ± 2 M, and so is a 2 under `Trial 1% error`.

**Relative errors.** A heading means a relative error if it has `relative error`,
`relative uncertainty` or `relative uncertainties` in it, in capitals or not. A relative error is
refused unless it has a %, in its cell or in its heading, as in `relative error (%)`. No other
wording counts, so under `rel. error` or `fractional uncertainty`, 0.02 is an amount in the
readings' unit.

## How sure is it?

A test tries some tables, but a proof covers them all. Once your table has been read, these things
are **proved** of the program's answers:
- When it gives a slope, the best fit and both limiting lines touch every error bar, and no line
  that touches them all has a slope outside the two limits.
- If no line touches every bar, the program finds readings that really do conflict.
- The headline says that nothing fits, or that several transformations do, just when that's so.
- The slope and its uncertainty are correctly rounded to the same decimal place.
- No line through every bar gives a rate constant, starting value or half-life outside the range
  that's found, before rounding.
- A reading that you set aside has no effect on any line, slope or order.

These things are **only tested**:
- Your table and its headings are read as you meant them.
- Logarithms and eˣ are worked out closely enough, and the best fit is the best of the lines that
  touch every bar.
- The program always finishes with an answer.
- The drawing, and most of the report's wording, show what was found.

## Known limits

These can give **a wrong slope or uncertainty without warning.**
- **A thousands mark can be read as a decimal mark,** if no number has the other mark. Times of
  `1.000`, `2.000` and `3.000` then give a slope that's 1,000 times too large.
- **A % or a unit in a comment can be lost,** so that 2% is read as ± 2. That happens with
  `# t c error(%)`, with `# s,M,%` under the headings, and with headings that start with # and have
  quotes further on, as in `# of drops,"c, M",error (%)`. Put quotes around `# of drops` too.
- **Units that differ can be read as one.** `c (mol/L)` beside `u [mM]`, or `V (L)` beside `± mL`,
  makes the bars 1,000 times too long. The fine points above give other headings that are misread.
- **A line break in a heading changes its meaning.** One between `relative` and `error` makes a bare
  number an amount, and one before `(M)` loses the slope's unit.
- **A first row with several slips can become the headings.** In a table that has none,
  `0 s,1 M,n/a` is left out, and the graph is called "1 M against 0 s".
- **The final value's error is counted afresh for each reading,** though they all share it. So an
  uncertain `--final` can widen k, and let more orders fit, than it should.

These can mislead you or slow you down.
- **A reaction that's over by the second reading isn't offered as first order.** Readings of 1.00,
  0.00 and 0.00, each ± 0.02, are said to fit no line, though a fast decay fits them. If the later
  ones are just below zero, "If second order" may be the only block.
- **A very uncertain half-life can be printed as zero,** as in `(0 ± 2) × 10³ s`. Go by its range.
- **One very late reading of zero flattens the strip,** so the other leftover errors can't be seen.
- **Extreme numbers are slow.** One reading with 4,900 digits, or 10,000 rows that fall to 10⁻³⁰⁰,
  can take over half a minute.

## The proofs and tests in detail

### What's proved

These hold in exact arithmetic, for any readings, once the table has been read.
- **The bars.** Each transformation that isn't skipped has one bar for each reading, at exactly its
  x. A plain bar is exactly the reading ± its uncertainty. A reciprocal's bar covers the reciprocal
  of every allowed value on the true values' side of zero, which is the side that NOTES.md gives. An
  end is open only if it reaches zero. Every reading has a plain value, and has a logarithm or a
  reciprocal for its dot just when it's on that side.
- **The lines.** When a graph has limiting lines, both of them and the best fit touch
  every bar. No line through every bar has a slope outside the two limiting slopes, and the steepest
  is at least as steep as the shallowest.
- **Conflicts.** If no line touches every bar, at least one group of readings is found, and no line
  touches all the bars of such a group. Other readings are found to conflict just when they do.
- **Skips.** A transformation is skipped only if lines fit but open bars leave their slope
  unlimited, or if the true values aren't taken to be above zero and a reading has no value under
  it.
- **The choice.** The charted graph is the one that you asked for. Otherwise it's the one that
  NOTES.md prefers, going by the χ² that was worked out for each.
- **The headline** says that no line fits just when none does, and that several transformations fit
  just when two or more do, and names those. A transformation that's skipped because a reading has
  no logarithm or reciprocal never counts as fitting, even if the true values would fit it.
- **The advice.** When some transformation fits, no sentence under the headline starts with "Check".
  If a reading is found to be worth checking, and you add it to `--omit` and get a chart, then some
  transformation fits, with `--final` or without.
- **The slope** is the best fit's, and its uncertainty is half the gap between the limiting slopes,
  or zero if that gap is small enough to have come from rounding the bars. In `slope = … ± …`, both
  are correctly rounded to the same decimal place. An uncertainty that isn't zero keeps one or two
  figures.
- **The amounts.** With `--final`, each amount is final − reading or reading − final, as the
  earliest reading decides. Its uncertainty takes in every amount that the two uncertainties allow,
  and its bars are made like any reading's. The amounts are refused just when a time is negative, or
  an amount plus its uncertainty isn't above zero. The check finds the first such reading.
- **The orders.** Each transformation that fits has a block, and its heading lacks "If" just when no
  other fits and none is skipped. Where the slope is limited, a rate constant is found just when
  every line through every bar has the amount falling. No such line gives a k, starting value or
  half-life outside the range that's found, before rounding.
- **Setting aside.** Just the readings whose numbers are given are set aside, and a number is
  refused just when no reading has it. The amounts, the lines, the conflicts, the choice of chart
  and what's found for each order depend only on the readings that are kept. If any are set aside,
  the sentence about them is the first under the headline, or the second after a final value. No
  reading that's kept has an uncertainty of zero.
- **The command** writes the chart and the report from one analysis, of the readings that it read
  and kept, or of their amounts.

### Where the proofs stop

- Reading the table is only tested. That includes which rows count as readings, and whether an
  uncertainty is an amount or a percentage.
- The headline and the sentences under it are proved to reach the code that draws the chart, and the
  sentences to reach the code that prints the report. That they then show up, and that the slope's
  line and the blocks do, is only tested.
- Logarithms and eˣ can't be exact, so the program rounds them to a very fine grid. A logarithm's
  bar, and the ranges of a first-order starting value and half-life, are proved to allow one step of
  that grid for the error. That one step is enough, so that they cover the true values, is only
  tested.
- The proofs cover runs that finish. Each candidate line or group is checked on every run, by checks
  that are proved right. So is each red number's place, against those of the other red numbers.
  That the searches always finish with an answer is only tested.
- Apart from the headline, the advice, the slope's line and the blocks' headings, they cover what's
  found, and not how it's worded. When just one transformation fits, that the headline names the
  right one is only tested.
- That the advice appears, that it names every reading whose setting aside would help, and that the
  table isn't refused without one that it names, are only tested. It goes by the rounded bars, so it
  could miss a reading where a conflict is narrower than 10⁻¹⁹ of a bar's length.

### What else is only tested

- No proof covers χ², that the best fit has the least, or how fine the grid is.
- None covers the other sentences and the reading numbers in them, the printed limits and powers of
  ten, saving the file, or the rest of the drawing.
- For a reaction, only tests cover reading `--final`, the best fit's three values, that each range
  is no wider than it has to be, when a range counts as one value, when the readings begin too late,
  and the rounding and printing of all these.
- For `--omit`, only tests cover reading the option, the words and numbers in its sentence, the
  markers, and that a reading that's set aside changes nothing else in the wording.

### How it's tested

`stet prove --thorough` checks the proofs, and `stet test --thorough --scripts` runs the tests.
- Tests read the SVG back, on random tables. They see that the drawn lines touch the drawn bars,
  that the bars are where the axes say, that the red readings are the named ones, and that the
  triangle's Δy / Δx is the printed slope. In every panel, they see that an open bar has its closed
  end and an arrow, and that a reading near zero doesn't squash the rest. They see that no bar or
  line crosses the triangle's labels, and that the blocks are clear of the graphs. They see that
  a grey cross is where the axes say, that an arrow points the right way, and that neither squashes
  the rest. They see that each red number is near its bar, and overlaps no other text.
- On random tables, each reading is set aside in turn, and the advice has to have named just those
  that let something fit.
- A decay whose true curve is within every uncertainty is said to fit, on random tables.
- test/reference.py compares the report with an independent model, on random tables with readings
  of either sign, and on reactions that run to zero. It checks the choice of chart, the headline,
  the conflicts, the advice, the sentence about dots and the slopes. With `--kinetics` and
  `--final`, it checks the refusals and every block, by trying each line that grazes two bars. With
  `--omit`, it checks that the report is the one for the table without those rows, but for the
  readings' numbers and the sentence, and that the chart names and marks each.

## Finding your way in the code

A run goes through the modules of src/ in this order, and main.stet ties them together.
1. parsing.stet reads the rows, and quantity.stet their headings, into the types of readings.stet.
   omission.stet applies `--omit`, and amounts.stet applies `--kinetics` and `--final`.
2. analysis.stet tries each transformation, using transform.stet for the bars, and lines.stet and
   best_fit.stet for the lines. advice.stet finds the readings to check.
3. wording.stet writes the report, with the numbers that slope.stet and kinetics.stet work out.
4. chart.stet lays out the page. Its red numbers, grey markers and triangle all ask space.stet where
   their labels can go.

Each module's tests are beside it, and share the helpers in helpers.tests, main.tests and
viewer.tests. In test/, reference.py compares the program with model.py, by running checks.py on
random tables from tables.py. Keep that model, and every `spec fn`, apart from the code it checks.

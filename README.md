# labgraph

A plotter for school lab measurements. It tries the plain readings, their logarithms and their
reciprocals, carrying the error bars through each, and finds which a straight line can pass through.
Its SVG chart shows the best fit, the steepest and shallowest lines that the bars allow, a slope
triangle and a strip of the leftover errors. If no line fits, it names the readings that conflict.

## Running it

    stet build -o tmp/labgraph
    tmp/labgraph examples/first-order.csv --out tmp/chart.svg

That saves the chart and prints:

    The logarithms give a straight line.

      plain values  readings 4, 6 and 8 conflict, as do others
      logarithms    a line touches every bar
      reciprocals   readings 1, 5 and 8 conflict, as do others

    ln([H₂O₂] / (mol/L)) against time (s)
      slope = −0.0037 ± 0.0002 per s
      steepest line    −0.00395
      shallowest line  −0.00346

In examples/too-short.csv several transformations fit, and in examples/outlier.csv none does.

- `--transform plain`, `ln` or `reciprocal` charts that one in place of the straightest.
- With no file, it reads standard input. With no `--out`, it prints the SVG, and the report goes to
  standard error.
- It exits with 0 if it made a chart, even one with a conflict. 1 means a table that can't be
  charted, 2 a wrong option or a file that can't be read, and 3 that the output couldn't be written.

## The table

    # Comments and the row of headings are optional.
    time (s),[H₂O₂] (mol/L),uncertainty
    0,0.88,0.04
    60,0.70,4%
    120,5.8e-1,±0.03

Each row has an x value, a reading and its uncertainty, separated by commas, tabs or semicolons.
Rows may be in any order, and may repeat an x. Write a unit as `time (s)` or `time / s`.
A relative error needs a %, in its cell or in a heading such as `relative error (%)`.

A heading's last bracket is its unit, and the uncertainties' unit has to match the readings'. So
`error (SD)` beside `c (M)` is refused, and `error (SD) (M)` works.

A reaction may be followed to its end. Among the logarithms and reciprocals, a reading such as
0.00 ± 0.01 or −0.002 ± 0.01 has a bar but no dot. NOTES.md says just when.

## How sure is it?

**Proved,** in exact arithmetic, for any readings once the table has been read:
- **The bars.** Each transformation that isn't skipped has one bar for each reading, at exactly its
  x. A plain bar is exactly the reading ± its uncertainty. A reciprocal's bar covers the reciprocal
  of every allowed value on the true values' side of zero, which is the side that NOTES.md gives. An
  end is open only if it reaches zero. Every reading has a plain value, and has a logarithm or a
  reciprocal for its dot just when it's on that side.
- **The lines.** When a graph has limiting lines, both of them and the best fit touch
  every bar. No line through every bar has a slope outside the two limiting slopes, and the steepest
  is at least as steep as the shallowest.
- **Conflicts.** If no line touches every bar, at least one group of readings is found, and no line
  touches all the bars of such a group. Other readings are found to conflict just when they do. The
  readings to check are just those without which a line fits the rest.
- **Skips.** A transformation is skipped only if lines fit but open bars leave their slope
  unlimited, or if the true values aren't taken to be above zero and a reading has no value under
  it.
- **The choice.** The charted graph is the one that you asked for. Otherwise it's the one that
  NOTES.md prefers, going by the χ² that was worked out for each.
- **The headline** says that no line fits just when none does, and that several transformations fit
  just when two or more do, and names those. A transformation that's skipped for a reading with
  no value doesn't count. The headline is handed to the SVG as its title and first text.
- **The advice.** When some transformation fits, no sentence under the headline starts with "Check".
- **The slope** is the best fit's, and its uncertainty is half the gap between the limiting slopes,
  or zero if that gap is small enough to have come from rounding the bars. In `slope = … ± …`, both
  are correctly rounded to the same decimal place. An uncertainty that isn't zero keeps one or two
  figures.
- **The command** writes the chart and the report from one analysis, of the table that it read.

**Where the proofs stop:**
- A logarithm's bar is proved to end one grid unit beyond the logarithms that the program computes
  for the reading's two ends. That those are within a unit of the true ones, so that the bar
  covers its reading, is only tested, against separate bounds on eˣ.
- The proofs cover runs that finish. Each candidate line or group is checked on every run, by checks
  that are proved right. That the searches always finish with an answer is only tested.
- Apart from the headline, the advice and the slope's line, they cover what's found, and not how
  it's worded. When just one transformation fits, that the headline names the right one is only
  tested. So is that the advice does appear when none fits.

**Only tested:** reading the table, χ² and that the best fit has the least, how fine the grid is,
the other sentences and the reading numbers in them, the printed limits and powers of ten, saving
the file, and all of the drawing. That includes that the headline and the slope's line show up in
the chart and the report.
- Tests read the SVG back, on random tables. They see that the drawn lines touch the drawn bars,
  that the bars are where the axes say, that the red readings are the named ones, and that the
  triangle's Δy / Δx is the printed slope. In every panel, they see that an open bar has its closed
  end and an arrow, and that a reading near zero doesn't squash the rest.
- A decay whose true curve is within every uncertainty is said to fit, on random tables.
- test/reference.py compares the report with an independent model, on random tables with readings
  of either sign, and on reactions that run to zero. It checks the choice of chart, the headline,
  the conflicts, the advice, the sentence about dots and the slopes.

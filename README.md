# labgraph

A plotter for school lab measurements. It tries the plain readings, their logarithms and their
reciprocals, carrying the error bars through each, and finds which a straight line can pass through.
Its SVG chart shows the best fit, the steepest and shallowest lines that the bars allow, a slope
triangle and a strip of the leftover errors. If no line fits, it names the readings that conflict.

## Running it

    stet build -o tmp/labgraph
    tmp/labgraph examples/first-order.csv --out tmp/chart.svg

That saves the chart and prints:

    The logarithms give a straight line.

      plain values  readings 4, 6 and 8 conflict, as do others
      logarithms    a line touches every bar
      reciprocals   readings 1, 5 and 8 conflict, as do others

    ln([H₂O₂] / (mol/L)) against time (s)
      slope = −0.0037 ± 0.0002 per s
      steepest line    −0.00395
      shallowest line  −0.00346

In examples/too-short.csv several transformations fit, and in examples/outlier.csv none does.

- `--transform plain`, `ln` or `reciprocal` charts that one in place of the straightest.
- With no file, it reads standard input. With no `--out`, it prints the SVG, and the report goes to
  standard error.
- It exits with 0 if it made a chart, even one with a conflict. 1 means a table that can't be
  charted, 2 a wrong option or a file that can't be read, and 3 that the output couldn't be written.

## The table

    # Comments and the row of headings are optional.
    time (s),[H₂O₂] (mol/L),uncertainty
    0,0.88,0.04
    60,0.70,4%
    120,5.8e-1,±0.03

Each row has an x value, a reading and its uncertainty, separated by commas, tabs or semicolons.
Rows may be in any order, and may repeat an x. Write a unit as `time (s)` or `time / s`.

## How sure is it?

**Proved,** for any set of transformed error bars, in exact arithmetic:
- When a transformation is said to fit, both limiting lines and the best fit touch every bar.
- No line through every bar has a slope outside the two limiting slopes.
- When it's said not to fit, at least one group of readings is found, and no line touches all the
  bars of such a group.
- If two bars at different x values have both their ends, the slope is never called unlimited.

Those rules hold because each candidate line or group is checked on every run, by checks that are
proved right. That the searches always finish with an answer is only tested.

**Only tested:** reading the table, carrying the bars through a transformation, that the best fit has
the least scatter, the choice of what to chart, the advice on which reading to check, saying that
several fit, the slope's uncertainty and rounding, and the drawing. One test reads the SVG back to
see that the drawn lines touch the drawn bars, and test/reference.py compares the program with an
independent model on random tables.

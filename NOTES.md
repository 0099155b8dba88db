# Notes

## Open questions about the spec
- **What is the slope's uncertainty?** We take half the gap between the two limiting slopes, as
  most school courses do. The best fit needn't lie midway, so both limits are printed too.
- **What is the best fit?** Least squares, weighted by the error bars, among the lines that touch
  every bar. So it can differ from a spreadsheet's trend line, which may miss a bar.
- **Which line is the steepest when the values fall?** The one that falls fastest.
- **What about a last reading of 0.00 ± 0.01?** It has no logarithm or reciprocal, so those are
  skipped and the reading is named. We don't drop a student's reading for them. So a first-order
  decay that's followed to zero gets "No straight line passes through every error bar". The
  alternative is a bar with no dot, that runs from ln 0.01 downward.
- **Does rule 4 cover a value of the other sign?** No. A reading of 1 ± 3 allows −1, but its
  reciprocal's bar runs from 0.25 upward, since we take the true value to have the reading's sign.
  So a second-order decay that ends with −0.002 ± 0.01 is said to conflict, though its curve is
  within every uncertainty. The alternative is to go by the sign of the other readings.
- **What is an uncertainty of 2 when the readings are in %?** Two percentage points, even under
  `relative error (%)`, while `2%` in the cell is 2% of the reading. Either could be meant the other
  way, so the alternative is to refuse such a table.
- **Must every dot be in the frame?** Yes. So 0.001 ± 0.03, whose reciprocal is 1,000, can squash the
  other readings flat. The alternative is to draw only the near end of its bar.
- **Do the times have error bars?** No. The spec gives one uncertainty for each reading.

## Rules that must always hold
1. Both limiting lines touch every error bar.
2. No line through every bar has a slope beyond the two limiting lines.
3. If no line touches every bar, I'm told which readings conflict, and those really do conflict.
4. A transformed error bar covers every value that my reading's uncertainty allows.
5. When several transformations fit, the chart says so.
6. The printed slope is rounded to the same decimal place as its uncertainty.

## Other rules
- Touching counts, so a line may graze the very end of a bar. Plain values are exact. The other bars
  are rounded outward, by less than 10⁻¹⁹ of their length.
- Logarithms are natural ones. Each end of a bar is transformed by itself, so bars can be lopsided.
- An end that reaches zero is open after a logarithm or a reciprocal: the true value is taken to have
  the reading's sign. An open or very long end is drawn as an arrow.
- Logarithms are skipped if a reading isn't above zero, and reciprocals if one is zero. Either is
  skipped if open bars leave the slope unlimited, but then it still counts as fitting, since lines
  touch all of its bars. Asking for a skipped one is an error.
- The chart prefers a transformation that fits, then one that fits without a single reading, and
  among equals the one with the least χ², to 12 significant figures. A tie goes to the plain values,
  and then the logarithms.
- An uncertainty is rounded to one significant figure, or two if the first is a 1. Ties round away
  from zero. The limiting slopes are printed with one more digit.
- If only one line fits, the uncertainty is printed as zero, with a warning.
- If the limiting lines slope in opposite directions, the less steep is still called the shallowest,
  and the chart says that a flat line fits.
- If no line fits, the chart has the least-squares line, but no slope, limits or triangle.
- Readings are numbered from 1 in the table's order. Up to three separate groups of two or three
  conflicting readings are named, and the chart says if there are more.
- An uncertainty has to be above zero. `4%` means 4% of the reading, and so does `4` under a heading
  that says % or percent, unless the readings' heading does too. A percentage with its own number, as
  in `95% CI`, doesn't count. Any other unit must match the readings'.
- A heading's unit is its last bracket, if a space comes before that, or else what follows ` / `. So
  `c(HCl)` and `1 / T` are just names. So are `c(M)`, `c [M]`, `c in M`, `c, M` and `c/M`, but the
  table is refused if the uncertainties' heading has that unit with another prefix, such as mM.
- A line that starts with # is a comment, unless its first cell is a spreadsheet's error such as
  `#REF!`. The first row is a reading if any cell is a number, or if each starts with one.
- A table with no headings is refused if a comment above it would, as its headings, change what the
  uncertainties mean.
- A decimal comma is accepted only in a table that's separated by semicolons, and in which no number
  has a point.
- A number may have up to 5,000 digits, and an exponent of up to ±324.
- The chart is never saved over the table, whether that's named or comes by `<`. A pipe hides
  which file it came from, so that can't be checked.

# Notes

## Open questions about the spec
None.

## Rules that must always hold
1. Both limiting lines and the best fit touch every error bar, with or without a dot, and no line
   through every bar has a slope beyond the two limiting lines.
2. If no line touches every bar, I'm told which readings conflict, and those really do conflict.
3. A bar covers every value that my uncertainty allows on the true values' side of zero, after any
   transformation. With `--final`, that's every amount that the two uncertainties allow.
4. When several transformations fit, the chart says so.
5. The printed slope is rounded to the same decimal place as its uncertainty.
6. I'm told to check a reading just when no transformation fits them all, and setting that reading
   aside lets one fit.
7. No line through every bar gives a k, starting value or half-life outside its range, before
   rounding.
8. An order is stated without "If" only when no other transformation fits, and none is skipped.
9. No reading is left out unless both the chart and the report say that it's set aside, and then it
   has no effect on any line, slope or order.
10. A doubtful % never decides what my uncertainties mean.
11. No number, red or grey, covers a red one.

## Other rules

### Bars
- The x values have no error bars.
- Touching counts, so a line may graze the very end of a bar.
- Logarithms are natural ones. Each end of a bar is transformed by itself, so bars can be lopsided.
  A transformed bar is rounded outward, by less than 10⁻¹⁹ of its length.
- The true values are taken to be above zero when every reading plus its uncertainty is above zero,
  and the readings above zero have two different x values. Otherwise each has its reading's sign.
- If the true values are above zero, a reading at or below zero has a bar that runs downward from
  ln(reading + uncertainty), or upward from 1 / (reading + uncertainty). It counts like any other
  bar, but has no dot and adds nothing to χ². If the charted graph has one, the last sentence under
  the headline says so.
- In any other table, logarithms are skipped if a reading isn't above zero, and reciprocals if one
  is zero.
- An end that reaches zero is open after a logarithm or a reciprocal. A transformation that's
  skipped because open bars leave its slope unlimited still counts as fitting.
- Asking for a transformation that's skipped is an error.

### Lines and slopes
- The best fit is by least squares, weighted by the error bars, among the lines that touch every
  bar. So it can differ from a spreadsheet's trend line, which may miss a bar, and it needn't lie
  midway between the limiting lines.
- The steepest line is the one that rises or falls fastest. If the limiting lines slope in opposite
  directions, the other is still called the shallowest, and the chart says that a flat line fits.
- The chart prefers a transformation that fits, then one that fits without a single reading, and
  among equals the one with the least χ², to 12 significant figures. A tie goes to the plain values,
  and then the logarithms.
- An uncertainty is rounded to one significant figure, or two if the first is a 1. Ties round away
  from zero. The limiting slopes are printed with one more digit.
- Among the logarithms and reciprocals, the values and bars have been rounded already, so an exact
  tie in a slope, its uncertainty or its limits may go either way. The reciprocals of `29,8,2`,
  `30,5,2` and `30,0,4` give 0.12 for exactly 0.125.
- If only one line fits, the uncertainty is printed as zero, with a warning.

### Conflicts
- If no line fits, the chart has the least-squares line, but no slope, limits or triangle.
- Readings are numbered from 1 in the table's order. Up to three separate groups of two or three
  conflicting readings are named, and the chart says if there are more. They're named even when
  another transformation fits.
- The advice is the same whichever graph is charted, so it may name a reading that isn't red. It
  leaves out a reading if the table would be refused without it, as when `--final` then subtracts
  the other way. A `--transform` that would be skipped doesn't count as such a refusal.

### The table
- A reading's own uncertainty has to be above zero, even with `--final`. A negative one is refused
  even if it's set aside.
- The first row is a reading if any cell is a number, or if each starts with one or is a
  spreadsheet's error.
- A table with no headings is refused if a comment above it would, as its headings, change what the
  uncertainties mean.
- A decimal comma is accepted only in a table that's separated by semicolons, and in which no number
  has a point.
- A number may have up to 5,000 digits, and an exponent of up to ±324.
- A last bracket is a unit only if a space comes before it, and failing that, the unit is what
  follows ` / `. `c(HCl)` and `1 / T` are just names.
- A bracket before a last `(aq)` or `(±)` is part of the name, as in `Fe (III) (aq)`, but is checked
  for a prefix as `p(hPa)` is. `c / M (aq)` is `c (aq)`, in M.
- A relative error whose heading says % or percent is a percentage of the reading, even if the
  readings' heading says so too.
- If both headings have a doubtful %, the table is refused if counting either would matter.
- The chart is never saved over the table, whether that's named or comes by `<`. A pipe hides
  which file it came from, so that can't be checked.

### Reactions
- The blocks go in the order zero, first, second, whichever graph is charted, and the chart has them
  under its graphs. If nothing fits, they're replaced by "No order can be given."
- k is the slope without its sign, and is printed with the same digits. The starting value is the
  amount at time zero, and the half-life is the time to fall to half of that.
- The uncertainty of each is half of its range, and they're rounded like the slope and its limits. A
  range that's one value is given alone, to three significant figures.
- A starting value or a half-life that's within 10⁻¹² of its last place from a tie is rounded as a
  tie, so that the rounding of the bars doesn't decide its last digit.
- There's no rate constant if open bars leave the slope unlimited, or else if any line through every
  bar has the amount level or rising.
- There's no starting value if it could be unlimited, or over 1,000 times the largest amount, not
  counting that amount's uncertainty. Then only first order has a half-life. For first and second
  order, an excess of under one part in 10¹⁵ is put down to the rounding of the bars.
- If a reading is both before time zero and past the reaction's end, the message is about its time.
- `--final` takes two numbers joined by `+-` or `±`, with no spaces, % or decimal comma. Only the
  first may have a sign.
- The amount is final − reading if the earliest reading (the table's first, on a tie) is below the
  final value, and else reading − final. Its uncertainty is the sum of the two, and a percentage is
  of the reading as written. All else but the advice goes as for a table of those amounts.
- The amounts' column is named `final − V` or `V − final`, with brackets around a name that's a
  formula. The first sentence under the headline gives the final value as it was typed.

### Setting aside
- `--omit` takes digits and commas, with no spaces. A repeated number counts once, and a second
  `--omit` adds to the first. Any other form, or a number that no reading has, exits with 2, but a
  mistake in the table is reported before a number that no reading has.
- The sentence names the readings lowest number first.

### Drawing
- An open or very long end of a bar is drawn as an arrow. Each panel shows an open bar's closed end,
  but its dot only if that's near the rest.
- An axis grows to take in a grey cross, by up to the range of the rest at each end. If the reading
  is farther off, in x or in y, the grey arrow points toward it. The strip shares the main graph's x
  axis, but it and the small graphs have no such marks.
- The arrow for a reading that would have no dot, were it put back, points down among the
  logarithms. Among the reciprocals it points up, or down if no other reading is above zero.
- A red number goes above its bar, or beside it at the top of a panel. If another is in the way, it
  goes to the nearest free place.
- A grey number goes beside its marker, clear of bars, lines and other numbers if there's room
  nearby.
- The triangle's labels go beside its sides, where no bar, line or number is in the way. A label
  that has no such place goes just under the graph.

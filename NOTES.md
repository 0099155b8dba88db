# Notes

## Open questions about the spec
None but the cases that REVIEWS.md lists for the owner to decide.

## Rules that must always hold
1. Both limiting lines and the best fit touch every error bar, with or without a dot.
2. No line through every bar has a slope beyond the two limiting lines.
3. If no line touches every bar, I'm told which readings conflict, and those really do conflict.
4. A transformed bar covers every value that my uncertainty allows on the true values' side of zero.
5. When several transformations fit, the chart says so.
6. The printed slope is rounded to the same decimal place as its uncertainty.
7. I'm never told to check a reading when some transformation fits them all.
8. No line through every bar gives a k, starting value or half-life outside its range, before
   rounding.
9. An order is stated without "If" only when no other transformation fits, and none is skipped.
10. With `--final`, a bar covers every amount that the two uncertainties allow, on the true values'
    side of zero.
11. A reading that's set aside has no effect on any line, slope or order.
12. No reading is left out unless both the chart and the report say so.
13. When nothing fits, I'm told to check a reading just when setting it aside lets some
    transformation fit.
14. A doubtful % never decides what my uncertainties mean.
15. No red number covers another.

## Other rules
- The slope's uncertainty is half the gap between the two limiting slopes. The best fit needn't lie
  midway, so both limits are printed too.
- The best fit is by least squares, weighted by the error bars, among the lines that touch every
  bar. So it can differ from a spreadsheet's trend line, which may miss a bar.
- When the values fall, the steepest line is the one that falls fastest.
- The x values have no error bars.
- Touching counts, so a line may graze the very end of a bar. Plain values are exact. The other bars
  are rounded outward, by less than 10⁻¹⁹ of their length.
- Logarithms are natural ones. Each end of a bar is transformed by itself, so bars can be lopsided.
- The true values are taken to be above zero when every reading plus its uncertainty is above zero,
  and the readings above zero have two different x values. Otherwise each has its reading's sign.
- An end that reaches zero is open after a logarithm or a reciprocal. An open or very long end is
  drawn as an arrow. Each panel shows the dot on an open bar only if it's near the rest.
- If the true values are above zero, a reading at or below zero has a bar but no dot, except among
  the plain values. The bar runs downward from ln(reading + uncertainty), or upward from
  1 / (reading + uncertainty), and every panel shows that end. It counts like any other bar, but
  adds nothing to χ². If the charted graph has one, the last sentence under the headline says so.
- In any other table, logarithms are skipped if a reading isn't above zero, and reciprocals if one
  is zero.
- A transformation is skipped if open bars leave the slope unlimited, but then it still counts as
  fitting, since lines touch all of its bars. Asking for a skipped one is an error.
- The chart prefers a transformation that fits, then one that fits without a single reading, and
  among equals the one with the least χ², to 12 significant figures. A tie goes to the plain values,
  and then the logarithms.
- An uncertainty is rounded to one significant figure, or two if the first is a 1. Ties round away
  from zero. The limiting slopes are printed with one more digit.
- Among the logarithms and reciprocals, the values and bars have been rounded already, so an exact
  tie in a slope, its uncertainty or its limits may go either way. The reciprocals of `29,8,2`,
  `30,5,2` and `30,0,4` give 0.12 for exactly 0.125.
- If only one line fits, the uncertainty is printed as zero, with a warning.
- If the limiting lines slope in opposite directions, the less steep is still called the shallowest,
  and the chart says that a flat line fits.
- If no line fits, the chart has the least-squares line, but no slope, limits or triangle.
- Readings are numbered from 1 in the table's order. Up to three separate groups of two or three
  conflicting readings are named, and the chart says if there are more. They're named even when
  another transformation fits.
- The advice is the same whichever graph is charted, so it may name a reading that isn't red. It
  leaves out a reading if the table would be refused without it, as when `--final` then subtracts
  the other way. A `--transform` that would be skipped doesn't count as such a refusal.
- A reading's own uncertainty has to be above zero, even with `--final`, so `0,0.0,2%` is refused
  unless it's set aside. A negative one is refused even then.
- `4%` means 4% of the reading, and so does `4` under a heading that says % or percent, unless the
  readings' heading does too. README.md says which % counts, and which is doubtful. Any other unit
  must match the readings'.
- A doubtful % is refused only if some uncertainty has no % in its own cell. If both headings have
  one, the table is refused if counting either would matter.
- Under a heading that means a relative error, a bare number is a percentage of the reading if that
  heading says % or percent, whatever the readings' heading says. Otherwise it's refused.
- A heading's unit is its last bracket, if a space comes before that, or else what follows ` / `. So
  `c(HCl)` and `1 / T` are just names. So are `c(M)`, `c [M]`, `c in M`, `c, M` and `c/M`, but the
  table is refused if the uncertainties' heading has that unit with another prefix, from pico to
  giga.
- A bracket before a last `(aq)` or `(±)` is part of the name too, as in `Fe (III) (aq)`, but is
  checked for a prefix as `c(M)` is. `c / M (aq)` is `c (aq)`, in M.
- The first row is a reading if any cell is a number, or if each starts with one or is a
  spreadsheet's error.
- A table with no headings is refused if a comment above it would, as its headings, change what the
  uncertainties mean.
- A decimal comma is accepted only in a table that's separated by semicolons, and in which no number
  has a point.
- A number may have up to 5,000 digits, and an exponent of up to ±324.
- The chart is never saved over the table, whether that's named or comes by `<`. A pipe hides
  which file it came from, so that can't be checked.
- The triangle's labels go beside its sides, where no bar or line crosses them. A label that has no
  such place goes just under the graph.
- `--kinetics` adds a block for each transformation that fits, whichever is charted, in the order
  zero, first, second. The chart has them under its graphs. With none, "No order can be given."
- k is the slope without its sign, and is printed with the same digits. The starting value is the
  amount at time zero, and the half-life is the time to fall to half of that.
- Each of those is the best fit's. Its range runs from the least to the greatest that any line
  through every bar gives, and its uncertainty is half that gap. They're rounded like the slope and
  its limits. A range that's one value is given alone, to three significant figures.
- A starting value or a half-life that's within 10⁻¹² of its last place from a tie is rounded as a
  tie, so that the rounding of the bars doesn't decide its last digit.
- There's no rate constant if open bars leave the slope unlimited, or else if any line through every
  bar has the amount level or rising.
- There's no starting value if it could be unlimited, or over 1,000 times the largest amount, not
  counting that amount's uncertainty. Then only first order has a half-life. For first and second
  order, an excess of under one part in 10¹⁵ is put down to the rounding of the bars.
- `--kinetics` refuses the first reading in the table whose time is negative, or whose amount plus
  uncertainty isn't above zero. If both are so, the message is about its time.
- `--final` takes two numbers joined by `+-` or `±`, with no spaces, % or decimal comma. Only the
  first may have a sign.
- With `--final`, the amount is final − reading if the earliest reading (the table's first, on a
  tie) is below the final value, and else reading − final. Its uncertainty is the sum of the two,
  and a percentage is of the reading as written. All else but the advice goes as for a table of
  those amounts.
- The amounts' column is named `final − V` or `V − final`, with brackets around a name that's a
  formula. The first sentence under the headline gives the final value as it was typed.
- `--omit` takes readings' numbers, in digits, with commas between them and no spaces. A repeated
  number counts once, and a second `--omit` adds to the first. Any other form, or a number that no
  reading has, exits with 2.
- The whole table has to be well formed, and that's checked first. All else goes as if the rows that
  are set aside weren't there, but every reading keeps its number. So they can't be refused by
  `--kinetics`, and don't decide which way `--final` subtracts.
- The sentence that names them, lowest number first, is the first under the headline, or the second
  after a final value.
- The main graph marks each with a grey cross and its number. An axis grows to take it in, by up to
  the range of the rest at each end. If it's farther off, in x or in y, a grey arrow at the edge
  points toward it. The strip shares the main graph's x axis, but it and the small graphs have no
  such marks.
- It also gets an arrow if it would have no dot on that graph, were it put back. That points down
  among the logarithms. Among the reciprocals it points up, or down if no other reading is above
  zero.
- A red number goes above its bar, or beside it at the top of a panel. If another is in the way, it
  goes to the nearest free place.
- A grey number goes beside its marker, clear of bars, lines and other numbers if there's room
  nearby, and never over a red one. The triangle's labels keep clear of both.

# Notes

## Open questions about the spec
- **What is the slope's uncertainty?** We take half the gap between the two limiting slopes, as
  most school courses do. The best fit needn't lie midway, so both limits are printed too.
- **What is the best fit?** Least squares, weighted by the error bars, among the lines that touch
  every bar. So it can differ from a spreadsheet's trend line, which may miss a bar.
- **Which line is the steepest when the values fall?** The one that falls fastest.
- **Do the times have error bars?** No. The spec gives one uncertainty for each reading.

## Rules that must always hold
1. Both limiting lines touch every error bar.
2. No line through every bar has a slope beyond the two limiting lines.
3. If no line touches every bar, I'm told which readings conflict, and those really do conflict.
4. A transformed error bar covers every value that my reading's uncertainty allows.
5. When several transformations fit, the chart says so.
6. The printed slope is rounded to the same decimal place as its uncertainty.

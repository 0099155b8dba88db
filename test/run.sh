#!/bin/sh
# Runs the built program, $PROGRAM, on the example tables. It starts in an empty folder.
set -e

examples=$(dirname "$0")/../examples

# Checks that the report and the chart both have some words, and that the chart is well-formed XML.
expect_both() {
  for file in report chart.svg; do
    grep -qF -- "$1" "$file" || { echo "expected '$1' in $file"; exit 1; }
  done
  python3 -c 'import xml.dom.minidom as dom; dom.parse("chart.svg")'
}

"$PROGRAM" "$examples/first-order.csv" -o chart.svg > report
expect_both 'The logarithms give a straight line'

"$PROGRAM" "$examples/too-short.csv" -o chart.svg > report
expect_both 'Several transformations fit: plain values, logarithms and reciprocals'

"$PROGRAM" "$examples/outlier.csv" -o chart.svg > report
expect_both 'No line touches the bars of readings 1, 4 and 7'

"$PROGRAM" "$examples/gas.csv" --final 48.0+-0.5 -o chart.svg > report
expect_both 'half-life = 35 ± 3 s (32.3 to 37.5)'

"$PROGRAM" "$examples/outlier.csv" --omit 4 -o chart.svg > report
expect_both 'Reading 4 is set aside (time = 150 s).'
expect_both 'slope = 0.55 ± 0.03 L/mol per s'

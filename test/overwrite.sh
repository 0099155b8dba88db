#!/bin/sh
# The chart never replaces the table. The simulated machine can't redirect a file to standard input.
set -e

original=$(dirname "$0")/../examples/first-order.csv
cp "$original" table.csv
ln -s table.csv soft.csv
ln table.csv hard.csv
"$PROGRAM" table.csv -o expected.svg > report

for source in table.csv soft.csv hard.csv /dev/stdin - ''; do
  for target in table.csv ./table.csv soft.csv hard.csv; do
    status=0
    "$PROGRAM" $source -o $target < table.csv > report 2> error || status=$?
    test $status = 2 || { echo "'$source' to $target exited with $status"; exit 1; }
    grep -qF 'the chart would replace the table' error
    cmp "$original" $target
  done

  # Any other file can be made, and then replaced.
  rm -f chart.svg
  for _ in new existing; do
    "$PROGRAM" $source -o chart.svg < table.csv > report
    cmp expected.svg chart.svg
  done
done

cat table.csv | "$PROGRAM" -o chart.svg > report
cmp expected.svg chart.svg

#!/bin/sh
# Runs the built program, $PROGRAM, on the example tables. It starts in an empty folder.
set -e

examples=$(dirname "$0")/../examples

expect_text() {
  grep -qF -- "$2" "$1" || { echo "expected '$2' in $1, but got: $(cat "$1")"; exit 1; }
}

"$PROGRAM" "$examples/first-order.csv" > report
expect_text report 'The logarithms give a straight line'

"$PROGRAM" "$examples/too-short.csv" > report
expect_text report 'Several transformations fit: plain values, logarithms and reciprocals'

"$PROGRAM" "$examples/outlier.csv" > report
expect_text report 'Check reading 4: without it, a line fits the rest'

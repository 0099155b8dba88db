#!/bin/sh
# The chart never replaces the table. The simulated machine can't redirect a file to standard input.
set -e

original=$(dirname "$0")/../examples/first-order.csv
cp "$original" table.csv

status=0
"$PROGRAM" -o table.csv < table.csv > report || status=$?
cmp "$original" table.csv
test $status = 2

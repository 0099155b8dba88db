#!/bin/sh
# A data logger's worth of readings, from a decay whose rate constant is 0.003.
set -e

awk 'BEGIN {
  for (i = 0; i < 10000; i++) printf "%.1f,%.5f,0.005\n", i / 10, exp(-0.0003 * i) + 0.004 * sin(i)
}' > large.csv

"$PROGRAM" large.csv -o chart.svg > report
grep -qF 'The logarithms give a straight line' report
grep -qF 'slope = −0.002999 ± 0.000011' report

# The same decay, followed until a sixth of its readings are at or below zero.
awk 'BEGIN {
  for (i = 0; i < 10000; i++) printf "%.1f,%.5f,0.005\n", i * 0.3, exp(-0.0009 * i) + 0.004 * sin(i)
}' > finished.csv

"$PROGRAM" finished.csv -o chart.svg > report
grep -qF 'The logarithms give a straight line' report
grep -qF 'slope = −0.002991 ± 0.000011' report

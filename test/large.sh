#!/bin/sh
# A data logger's worth of readings, from a decay whose rate constant is 0.003.
set -e

awk 'BEGIN {
  for (i = 0; i < 10000; i++) printf "%.1f,%.5f,0.005\n", i / 10, exp(-0.0003 * i) + 0.004 * sin(i)
}' > large.csv

"$PROGRAM" large.csv -o chart.svg > report
grep -qF 'The logarithms give a straight line' report
grep -qF 'slope = −0.002999 ± 0.000011' report

# The same readings, with a spoiled copy after every fifth, which is set aside.
awk -F, '{ print } NR % 5 == 0 { print $1 "," 2 * $2 "," $3 }' large.csv > spoiled.csv
"$PROGRAM" spoiled.csv --omit "$(seq -s, 6 6 12000)" -o chart.svg > omitted
sed 2d omitted | grep -v conflict > rest
grep -v conflict report | cmp - rest
test "$(grep -c '<g class="set-aside">' chart.svg)" = 2000

# One of them is miscopied. Finding it mustn't take a run for each reading.
awk -F, 'NR == 5001 { $2 *= 2 } { print $1 "," $2 "," $3 }' large.csv > miscopied.csv
"$PROGRAM" miscopied.csv -t plain -o chart.svg > report
grep -qF 'Check reading 5001: without it' report

# The same decay, followed until a sixth of its readings are at or below zero.
awk 'BEGIN {
  for (i = 0; i < 10000; i++) printf "%.1f,%.5f,0.005\n", i * 0.3, exp(-0.0009 * i) + 0.004 * sin(i)
}' > finished.csv

"$PROGRAM" finished.csv -o chart.svg > report
grep -qF 'The logarithms give a straight line' report
grep -qF 'slope = −0.002991 ± 0.000011' report

# Gas that's collected at a steady 0.05 mL per s, until there's 50 mL of it.
awk 'BEGIN {
  for (i = 0; i < 10000; i++) printf "%.1f,%.5f,0.4\n", i / 10, 0.005 * i + 0.3 * sin(i)
}' > gas.csv

"$PROGRAM" gas.csv --final 50+-0.1 -o chart.svg > report
grep -qx 'Zero order' report
grep -qF 'k = 0.0500 ± 0.0004' report
grep -qF 'first half-life = 500 ± 2' report

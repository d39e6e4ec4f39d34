#!/bin/sh
# Runs the built program, $PROGRAM, on a small storm and on the longest records.
set -eu

expect_line() {
  grep -qxF -- "$1" out || { echo "expected '$1', but got:"; cat out; exit 1; }
}

# This fills 21 bottles, each with four doses: 12 at 2000 m3, 6 at 4000 and 3 at 8000.
printf '0,0\n300,10\n1000,0\n' > storm.csv
"$PROGRAM" storm.csv --interval 2000 --leaves 0 > out
expect_line 'Flow: 300000 m3 in all, 288000 m3 of it covered by good doses.'

# Every bottle is listed, and holds what was estimated, to within 2%.
awk '$1 ~ /^[0-9]+$/ { rows++; if (($8 - $9) ^ 2 > (0.02 * $8 + 1) ^ 2) wrong++ }
  END { exit !(rows == 24 && !wrong) }' out || { cat out; exit 1; }

# The highest flow, for the longest time, into the largest bottles.
printf '0,100000\n52596000,100000\n' |
  "$PROGRAM" --interval 1000000000 --hose 30 --dose 10000 --bottle 20000 --battery 1000000 --leaves 0 > out
expect_line 'Flow: 315576000000000 m3 in all, 68000000000 m3 of it covered by good doses.'

# A reading each minute for four years.
awk 'BEGIN { for (minute = 0; minute <= 2000000; minute++) print minute ",1" }' |
  "$PROGRAM" --interval 600 --dose 900 --leaves 0 > out
expect_line 'The bottles ran out at 11:20.'
expect_line 'Flow: 120000000 m3 in all, 40800 m3 of it covered by good doses.'

# One storm that lasts the whole century, but for its first minute.
printf '0,1\n52596000,1\n' |
  "$PROGRAM" --start 1 --hold 10080 --interval 1000000000 --battery 1000000 --leaves 0 > out
expect_line '    1   0:01      -      1-2  3155759940  3000000000'
expect_line "Storm 1 hadn't ended by 876600:00, and its flow is counted only that far."

# The highest flow, every other minute for four years. Each storm takes one bottle, for its flush.
awk 'BEGIN { for (minute = 0; minute <= 2000000; minute++) print minute "," minute % 2 * 100000 }' |
  "$PROGRAM" --start 100000 --hold 0 --interval 1000000000 --leaves 0 > out
expect_line '   23   0:45   0:46       23  3000000           0'
expect_line 'The bottles ran out at 0:47.'

# The same storms through the longest hose, with the largest flush. Each takes several minutes.
awk 'BEGIN { for (minute = 0; minute <= 2000000; minute++) print minute "," minute % 2 * 100000 }' |
  "$PROGRAM" --start 100000 --hold 0 --interval 1000000000 --hose 30 --dose 50 --flush 10000 \
    --bottle 20000 --battery 1000000 --leaves 0 > out
awk '$4 == "flush" && $5 == 1 && $8 == 10000 && ($9 - $8) ^ 2 <= 302 ^ 2 { rows++ }
  END { exit rows != 24 }' out || { cat out; exit 1; }

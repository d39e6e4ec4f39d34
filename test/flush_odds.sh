#!/bin/sh
# Checks README.md's odds of a good first flush against the built program, $PROGRAM.
set -eu

printf '0,4\n1,4\n' > storm.csv

expect_odds() {
  seed=1
  while [ "$seed" -le 500 ]; do
    "$PROGRAM" storm.csv --start 3 --bottle 20000 --flush "$1" --seed "$seed"
    seed=$((seed + 1))
  done > out
  percent=$(awk '$4 == "flush" { good += $5 } END { printf "%.0f", good / 5 }' out)
  [ "$percent" = "$2" ] || { echo "a flush of $1 mL was good $percent% of the time, not $2%"; exit 1; }
}

expect_odds 200 95
expect_odds 750 89
expect_odds 5000 51
expect_odds 10000 27

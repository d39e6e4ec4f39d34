#!/bin/sh
# Checks that the built program, $PROGRAM, needs no more memory for a long input than a short one.
set -eu

if ! env time -f %M -o peak true 2> /dev/null; then
  echo 'GNU time is needed to measure memory' > "$SKIP_FILE"
  exit 0
fi

# Runs the program, expects that exit code, and prints the most memory that it held, in KB.
peak_kb() {
  expected=$1
  shift
  code=0
  env time -f %M -o peak "$PROGRAM" "$@" > out 2> err || code=$?
  [ "$code" = "$expected" ] || { echo "exit $code from: $*" >&2; cat err >&2; exit 1; }
  tail -n 1 peak
}

# Runs differ by a few pages. Keeping one byte for each reading would take four times this much.
slack_kb=512

expect_no_growth() {
  [ "$2" -le $((short_kb + slack_kb)) ] || { echo "$1 took $2 KB, against $short_kb KB"; exit 1; }
}

record() {
  awk -v last="$1" 'BEGIN { for (minute = 0; minute <= last; minute++) print minute ",1\n# dry" }'
}

# No water can be lifted 10 m, so the bottles never run out, and it samples to the record's end.
options='--verbose --hose 10 --height 10 --interval 12000 --battery 1000000'

record 1000 > short.csv
record 2000000 > long.csv
short_kb=$(peak_kb 0 short.csv $options)

kb=$(peak_kb 0 long.csv $options)
expect_no_growth 'A long file' "$kb"
[ "$(grep -c missed, out)" = 10000 ] || { echo 'expected 10000 samples'; tail -n 3 out; exit 1; }

kb=$(cat long.csv | peak_kb 0 $options)
expect_no_growth 'A long pipe' "$kb"

kb=$(peak_kb 0 long.csv $options --start 1)
expect_no_growth 'A long storm' "$kb"

kb=$(head -c 50000000 /dev/zero | peak_kb 2 $options)
expect_no_growth 'An endless line' "$kb"

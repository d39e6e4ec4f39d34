#!/bin/sh
# Checks that the built program, $PROGRAM, exits with 3 when its output goes to a full disk.
set -eu

if [ ! -c /dev/full ]; then
  echo '/dev/full is needed to stand for a full disk' > "$SKIP_FILE"
  exit 0
fi

printf '0,1\n30,1\n' > steady.csv
for options in steady.csv --help -h; do
  code=0
  "$PROGRAM" $options > /dev/full 2> err || code=$?
  [ "$code" = 3 ] || { echo "exit $code from: $options"; cat err; exit 1; }
  grep -qxF 'sampler: the output is incomplete: "standard output": the disk is full' err ||
    { echo "the wrong message from: $options"; cat err; exit 1; }
done

#!/bin/sh
# Checks that each example in README.md prints what's shown there, with $PROGRAM as tmp/main.
set -eu

project=$(cd "$(dirname "$0")/.." && pwd)
mkdir tmp
ln -s "$PROGRAM" tmp/main
ln -s "$project/records" records

# An example is an indented block that begins with "$ COMMAND". The rest of it is the output.
awk '/^    \$ / { count++; inside = 1; gap = ""; print substr($0, 7) > (count ".command"); next }
  inside && /^$/ { gap = gap "\n"; next }
  inside && /^    / { print gap substr($0, 5) > (count ".shown"); gap = ""; next }
  { inside = 0 }' "$project/README.md"

for command in *.command; do
  sh "$command" > printed
  diff "${command%.command}.shown" printed || { echo "from: $(cat "$command")"; exit 1; }
done

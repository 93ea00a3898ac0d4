#!/bin/sh
# Runs the example in README.md, and checks that it prints what's shown there. It starts in an empty
# folder, with the built program in $PROGRAM.
set -eu

top=$(dirname "$0")/..
mkdir tmp examples
cp "$PROGRAM" tmp/loft
cp "$top/examples/heron.txt" examples

# A command begins with "$ ", and what it prints runs to the end of its indented block.
awk '/^    \$ / { shown = 1 } !/^    / { shown = 0 } shown { print substr($0, 5) }' \
  "$top/README.md" > shown
[ -s shown ]

sed -n 's/^\$ //p' shown | while IFS= read -r command; do
  printf '$ %s\n' "$command"
  expected_code=0
  if [ "$command" = 'tmp/loft check examples/heron.txt' ]; then expected_code=1; fi
  code=0
  sh -c "$command" 2>&1 < /dev/null || code=$?
  [ "$code" = "$expected_code" ] || echo "exit code $code"
done > printed

diff shown printed

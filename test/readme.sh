#!/bin/sh
# Runs the commands that README.md shows after a $ with the built program, $PROGRAM, and expects
# just the output that it shows.
. "$(dirname "$0")/helpers.sh"

project=$(dirname "$0")/..
mkdir examples tmp
cp "$project"/examples/*.asm examples
ln -s "$PROGRAM" tmp/jitter

# An example is an indented block that begins with a command. It may have empty lines inside it.
awk '
  /^    \$ / { in_example = 1; gap = "" }
  /^$/ { gap = gap "\n"; next }
  !/^    / { in_example = 0 }
  in_example { print gap substr($0, 5); gap = "" }
' "$project/README.md" > shown
expect_line shown '^\$ tmp/jitter compare '

sed -n 's/^\$ //p' shown | while IFS= read -r command; do
  printf '$ %s\n' "$command"
  timeout 50 sh -c "$command" 2>&1
done > printed
diff shown printed

#!/bin/sh
# Times the built program, $PROGRAM, on stacks that keep going down and back up.
. "$(dirname "$0")/helpers.sh"

# Prints the milliseconds that a run takes.
time_of() {
  start=$(date +%s%N)
  jitter run "$@" > out || return
  echo $((($(date +%s%N) - start) / 1000000))
}

# Sampling should make a run take at most about four times as long. A busy machine can slow any one
# run, so this fails if it's over five times in each of three tries.
expect_cheap_samples() {
  for options in '' '--save p.json' '--lines'; do
    for try in 1 2 3; do
      unsampled=$(time_of "$1" --interval 1000000000000 --seed 1)
      sampled=$(time_of "$1" --seed 1 $options)
      echo "$1 $options: $sampled ms, and $unsampled ms with no samples"
      [ "$sampled" -gt $((5 * unsampled)) ] || break
      test "$try" != 3
    done
  done
}

# A chain of functions that each call the next from a loop, which main goes down again and again.
chain() {
  awk -v depth="$1" -v times="$2" 'BEGIN {
    print "fn main\nagain:\ncall f0\nadd r1, r1, 1\njlt r1, " times ", again\nret"
    for (i = 0; i < depth; i++) print "fn f" i "\ntop:\ncall f" i + 1 "\njne r0, 0, top\nret"
    print "fn f" depth "\nret"
  }'
}
chain 99998 1000 > deepest.asm
expect_cheap_samples deepest.asm
chain 300 340000 > deep.asm
expect_cheap_samples deep.asm

# Calls 5,000 deep, around a ring of one or of many functions. Each calls the one
# below or above it in the program, from inside no loop or several.
ring() {
  awk -v size="$1" -v step="$2" -v loops="$3" 'BEGIN {
    print "fn main\nagain:\nset r2, 5000\ncall f0\nadd r1, r1, 1\njlt r1, 2000, again\nret"
    for (i = 0; i < size; i++) {
      print "fn f" i
      for (l = 0; l < loops; l++) print "l" l ":"
      print "jeq r2, 0, end\nsub r2, r2, 1\ncall f" (i + step + size) % size "\nend:\nret"
      for (l = 0; l < loops; l++) print "jump l" l
    }
  }'
}
for shape in '1 1 0' '1 1 3' '3 1 3' '5000 1 0' '5000 1 3' '5000 -1 3'; do
  echo "ring $shape"
  ring $shape > ring.asm
  expect_cheap_samples ring.asm
done

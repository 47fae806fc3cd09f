#!/bin/sh
# Runs the built program, $PROGRAM, on the largest shapes: the deepest stacks, and the most loops,
# chains of lines and functions. Each has to give the right answer in good time, and a profile
# mustn't keep growing with its samples.
. "$(dirname "$0")/helpers.sh"

# The deepest stack that the machine allows, with 20 million samples at the top of it.
cat > deep.asm <<'END'
fn main
  set r1, 99997
  call descend
  ret
fn descend
  call leaf
  jeq r1, 0, bottom
  sub r1, r1, 1
  call descend
  ret
bottom:
  work 20000000
  ret
fn leaf
  ret
END
jitter run deep.asm --interval 1 --tree --save deep.json > out
grep -qE '^descend .* 20,999,976 .* 21,199,972$' out
grep -qE '^leaf .* 199,996 .* 199,996$' out
grep -qF '[99998] descend' out
jitter report deep.json --tree | cmp - out

# The same depth, reached through 99,998 functions that each call the next from a loop.
awk 'BEGIN {
  print "fn main\ncall f0\nret"
  for (i = 0; i < 99998; i++) print "fn f" i "\ntop:\ncall f" i + 1 "\njne r0, 0, top\nret"
  print "fn f99998\ntop:\nwork 8\nadd r1, r1, 1\njlt r1, 1000000, top\nret"
}' > chain.asm
jitter run chain.asm --interval 1 --lines --save chain.json > out
grep -qE '^f0:5-7 top .* 4 .* 10,599,988$' out
grep -qE '^f99998:499996 work 8 .* 8,000,000 .* 8,000,000$' out
jitter report chain.json --lines | cmp - out

# A recursion from inside 100,000 loops that all overlap, with 12 million samples in all of them.
awk 'BEGIN {
  print "fn main\njump hot"
  for (i = 0; i < 100000; i++) print "l" i ":\nwork 0"
  print "hot:\njne r1, 0, back\nset r1, 1\ncall main\nset r1, 0"
  print "add r2, r2, 1\njlt r2, 1000000, hot"
  for (i = 0; i < 100000; i++) print "jne r0, 0, l" i
  print "back:\nret"
}' > loops.asm
jitter run loops.asm --interval 1 --lines > out
grep -qE '^main:200003-200009 hot .* 9,000,000 .* 12,000,000$' out
grep -qE '^main:3-200010 l0 .* 9,000,001 .* 12,000,001$' out
grep -qE '^main:200001-300009 l99999 .* 9,100,000 .* 12,100,000$' out

# Nearly every sample of this has a new chain of lines. With 100 times the samples, a saved profile
# only gains some digits and a few of the rarest depths.
cat > twice.asm <<'END'
fn main
  set r1, 21
  call twice
  ret
fn twice
  jeq r1, 0, end
  sub r1, r1, 1
  call twice
  call twice
  add r1, r1, 1
end:
  ret
END
jitter run twice.asm --interval 1000 --seed 1 --save few.json > out
jitter run twice.asm --interval 10 --seed 1 --save many.json > out
test "$(wc -c < many.json)" -lt "$(($(wc -c < few.json) + 300))"

# 100,000 functions, of which one gets slower.
wide_program 0 > before.asm
wide_program 10000 > after.asm
jitter run before.asm --interval 100 --seed 1 --save before.json > out
jitter run after.asm --interval 100 --seed 2 --save after.json > out
jitter compare before.json after.json > out
test "$(grep -cE '^f777 .*SLOWER$' out)" = 2
test "$(grep -cE '^f[0-9]+ .*(SLOWER|faster)$' out)" = 2

# Noise makes thousands of the others grow by more than 10%, and none of them is named.
expect_exit 4 compare before.json after.json --fail-over 10 > judged
printf '\nSlower by more than 10%%: f777.\n' | cat out - | cmp - judged

# That's far more than a pipe holds, so a reader that leaves early gives 141, and not 4.
record_exit jitter compare before.json after.json --fail-over 10 2> err | head -n 1 > out
expect_recorded_exit 141

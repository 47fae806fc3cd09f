#!/bin/sh
# Runs the built program, $PROGRAM, on the shapes that would be slow if a sample or a total cost as
# much as the stack is deep, or a call as much as the program is wide.
set -eu

# The deepest stack that the machine allows, with 20 million samples at the top of it.
cat > deep.asm <<'END'
fn main
  set r1, 99997
  call descend
  ret
fn descend
  call leaf
  jeq r1, 0, bottom
  sub r1, r1, 1
  call descend
  ret
bottom:
  work 20000000
  ret
fn leaf
  ret
END
timeout 50 "$PROGRAM" run deep.asm --interval 1 --tree --save deep.json > out
grep -qE '^descend .* 20,999,976 .* 21,199,972$' out
grep -qE '^leaf .* 199,996 .* 199,996$' out
grep -qF '[99998] descend' out
timeout 50 "$PROGRAM" report deep.json --tree | cmp - out

# 100,000 functions, of which one gets slower.
wide() {
  awk -v extra="$1" 'BEGIN {
    print "fn main"
    for (i = 0; i < 100000; i++) print "call f" i
    print "ret"
    for (i = 0; i < 100000; i++) print "fn f" i "\nwork " (i == 777 ? 5000 + extra : 5000) "\nret"
  }'
}
wide 0 > before.asm
wide 10000 > after.asm
timeout 50 "$PROGRAM" run before.asm --interval 100 --seed 1 --save before.json > out
timeout 50 "$PROGRAM" run after.asm --interval 100 --seed 2 --save after.json > out
timeout 50 "$PROGRAM" compare before.json after.json > out
test "$(grep -cE '^f777 .*SLOWER$' out)" = 2
test "$(grep -cE '^f[0-9]+ .*(SLOWER|faster)$' out)" = 2

# A failed save still gives the whole report, which is far more than a pipe holds. A reader that
# leaves after one line hides neither the complaint nor the exit code.
run_unsaved() {
  code=0
  timeout 50 "$PROGRAM" run after.asm -i 100 --seed 2 --save missing/p.json 2> err || code=$?
  echo "exit $code" >> err
}
cat > expected <<'END'
jitter: the profile wasn't saved: "missing/p.json": no such file or folder
exit 3
END
timeout 50 "$PROGRAM" report after.json > out
run_unsaved | cmp - out
cmp err expected
run_unsaved | head -n 1 > out
cmp err expected
test ! -e missing

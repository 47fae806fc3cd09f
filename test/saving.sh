#!/bin/sh
# Tests that a save by the built program, $PROGRAM, costs its user nothing else. These cases need
# real links, pipes and redirections.
set -eu

printf 'fn main\n work 998\n ret\n' > text
"$PROGRAM" run text -i 1 --seed 1 --save profile > report

# Saves to out.json, and makes the given change in the middle of the run. The program comes through
# a named pipe, which holds jitter up after its first checks, and which then gives way to a file.
save_despite() {
  echo "during the run: $1"
  rm -f p.asm out.json
  mkfifo p.asm
  timeout 50 "$PROGRAM" run p.asm -i 1 --seed 1 --save out.json > out 2> err &
  timeout 50 sh -ec "exec > p.asm; cp text new; mv new p.asm; $1; cat text"
  code=0
  wait $! || code=$?
  cmp out report
}

expect_failed_save() {
  test "$code" = 3
  grep -q "^jitter: the profile wasn't saved: " err
}

for change in 'ln -s p.asm out.json' 'ln p.asm out.json' 'mv p.asm out.json; ln -s out.json p.asm'
do
  save_despite "$change"
  cmp p.asm text
  cmp out.json text
  expect_failed_save
done

# With a loop of links, the system can't say where the program is.
save_despite 'rm p.asm; ln -s p.asm p.asm'
test ! -e out.json
expect_failed_save

# Changes that put nothing at risk don't stop the save.
for change in 'rm p.asm' 'cp p.asm out.json' 'ln -s elsewhere.json out.json'; do
  save_despite "$change"
  test "$code" = 0
  cmp out.json profile
done

# A save that would replace the file that the report goes to is refused before the run.
echo earlier > out
code=0
"$PROGRAM" run text --save out >> out 2> err || code=$?
test "$code" = 2
echo earlier | cmp - out
echo 'jitter: --save would overwrite the file that standard output goes to' | cmp - err

#!/bin/sh
# Tests that a save by the built program, $PROGRAM, costs its user nothing else. These cases need
# real links, pipes and redirections.
set -eu

printf 'fn main\n work 998\n ret\n' > text
"$PROGRAM" run text -i 1 --seed 1 --save profile > report

# Saves to out.json, and makes the given change in the middle of the run. The program comes through
# a named pipe, which holds jitter up after its first checks, and which then gives way to a file.
save_despite() {
  echo "during the run: $1"
  rm -f p.asm out.json
  mkfifo p.asm
  timeout 50 "$PROGRAM" run p.asm -i 1 --seed 1 --save out.json > out 2> err &
  timeout 50 sh -ec "exec > p.asm; cp text new; mv new p.asm; $1; cat text"
  code=0
  wait $! || code=$?
  cmp out report
}

expect_failed_save() {
  test "$code" = 3
  grep -q "^jitter: the profile wasn't saved: " err
}

for change in 'ln -s p.asm out.json' 'ln p.asm out.json' 'mv p.asm out.json; ln -s out.json p.asm'
do
  save_despite "$change"
  cmp p.asm text
  cmp out.json text
  expect_failed_save
done

# With a loop of links, the system can't say where the program is.
save_despite 'rm p.asm; ln -s p.asm p.asm'
test ! -e out.json
expect_failed_save

# Changes that put nothing at risk don't stop the save.
for change in 'rm p.asm' 'cp p.asm out.json' 'ln -s elsewhere.json out.json'; do
  save_despite "$change"
  test "$code" = 0
  cmp out.json profile
done

# A save that would replace the file that the report goes to is refused before the run.
echo earlier > out
code=0
"$PROGRAM" run text --save out >> out 2> err || code=$?
test "$code" = 2
echo earlier | cmp - out
echo 'jitter: --save would overwrite the file that standard output goes to' | cmp - err

# However the save's path is spelled and the output redirected, the user ends up with the program,
# what the file held before, and the report. Only a run that's refused, with 2, has no report.
mkdir folder
ln -s . here
ln -s out link
ln -s /dev/stdout stream
save_beside_report() {
  expected_code=$1
  shift
  for path in "$@"; do
    for redirection in '>' '>>' '1<>'; do
      echo "--save $path $redirection out"
      : > out
      ln -f out twin
      cp text p.asm
      code=0
      eval "{ echo earlier; \"\$PROGRAM\" run p.asm -i 1 --seed 1 --save \"\$path\" 3>&1; } \
        $redirection out 2> err" || code=$?
      cmp p.asm text
      grep -vxFf profile out > rest || true
      { echo earlier; [ "$code" = 2 ] || cat report; } | cmp - rest
      test "$code" = "$expected_code"
    done
  done
}
save_beside_report 0 out.json /dev/null /dev/stdout /dev/fd/1 /dev/fd/3 stream link
save_beside_report 2 out ./out "$PWD/out" folder/../out here/out twin p.asm here/p.asm
save_beside_report 3 folder /dev missing/out out/below

# A pipe or a device can take both the profile and the report.
cat profile report > both
"$PROGRAM" run text -i 1 --seed 1 --save stream | cmp - both
"$PROGRAM" run text --save /dev/null > /dev/null
mkfifo pipe
timeout 50 "$PROGRAM" run text -i 1 --seed 1 --save pipe > pipe &
timeout 50 cmp pipe both
wait $!

# The path may also come to be the report's file during the run.
save_despite 'ln out out.json'
expect_failed_save

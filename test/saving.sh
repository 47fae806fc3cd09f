#!/bin/sh
# Tests that a save by the built program, $PROGRAM, costs its user nothing else. These cases need
# real links, pipes and redirections.
. "$(dirname "$0")/helpers.sh"

printf 'fn main\n work 998\n ret\n' > text
jitter run text -i 1 --seed 1 --save profile > report

# A link to the program is still the program.
ln -s text link.json
expect_exit 2 run text --save link.json > out
expect_line text '^fn main$'

# A path that can't be told apart from the program is refused before the run too.
ln -s loop.json loop.json
expect_exit 2 run text --save loop.json > out
test ! -s out

# Saves to out.json, and makes the given change in the middle of the run. The program comes through
# a named pipe, which holds jitter up after its first checks, and which then gives way to a file.
save_despite() {
  echo "during the run: $1"
  rm -f p.asm out.json
  mkfifo p.asm
  jitter run p.asm -i 1 --seed 1 --save out.json > out 2> err &
  timeout 50 sh -ec "exec > p.asm; cp text new; mv new p.asm; $1; cat text"
  record_exit wait $!
  cmp out report
}

expect_failed_save() {
  expect_recorded_exit 3
  expect_line err "^jitter: the profile wasn't saved: "
}

for change in 'ln -s p.asm out.json' 'ln p.asm out.json' 'mv p.asm out.json; ln -s out.json p.asm'
do
  save_despite "$change"
  cmp p.asm text
  cmp out.json text
  expect_failed_save
done

# With a loop of links, the system can't say where the program is.
save_despite 'rm p.asm; ln -s p.asm p.asm'
test ! -e out.json
expect_failed_save

# Changes that put nothing at risk don't stop the save.
for change in 'rm p.asm' 'cp p.asm out.json' 'ln -s elsewhere.json out.json'; do
  save_despite "$change"
  expect_recorded_exit 0
  cmp out.json profile
done

# A save that would replace the file that the report goes to is refused before the run.
echo earlier > out
expect_exit 2 run text --save out >> out
echo earlier | cmp - out
echo 'jitter: --save would overwrite the file that standard output goes to' | cmp - err

# However the save's path is spelled and the output redirected, the user ends up with the program,
# what the file held before, and the report. Only a run that's refused, with 2, has no report.
mkdir folder
ln -s . here
ln -s out link
ln -s /dev/stdout stream
save_beside_report() {
  expected_code=$1
  shift
  for path in "$@"; do
    for redirection in '>' '>>' '1<>'; do
      echo "--save $path $redirection out"
      : > out
      ln -f out twin
      cp text p.asm
      record_exit eval "{ echo earlier; jitter run p.asm -i 1 --seed 1 --save \"\$path\" 3>&1; } \
        $redirection out 2> err"
      expect_recorded_exit "$expected_code"
      cmp p.asm text
      grep -vxFf profile out > rest || true
      { echo earlier; [ "$expected_code" = 2 ] || cat report; } | cmp - rest
    done
  done
}
save_beside_report 0 out.json /dev/null /dev/stdout /dev/fd/1 /dev/fd/3 stream link
save_beside_report 2 out ./out "$PWD/out" folder/../out here/out twin p.asm here/p.asm
save_beside_report 3 folder /dev missing/out out/below

# A pipe or a device can take both the profile and the report.
cat profile report > both
jitter run text -i 1 --seed 1 --save stream | cmp - both
jitter run text --save /dev/null > /dev/null
mkfifo pipe
jitter run text -i 1 --seed 1 --save pipe > pipe &
timeout 50 cmp pipe both
wait $!

# The path may also come to be the report's file during the run.
save_despite 'ln out out.json'
expect_failed_save

# If the report is lost too, there are two complaints. Not every system has /dev/full.
if [ -w /dev/full ]; then
  expect_exit 3 run text --save missing/p.json > /dev/full
  expect_line err "the profile wasn't saved"
  expect_line err 'the output is incomplete'
fi

# A failed save still gives the whole report, which is far more than a pipe holds. A reader that
# leaves after one line hides neither the complaint nor the exit code.
wide_program 10000 > wide.asm
jitter run wide.asm -i 100 --seed 2 --save wide.json > out
failed_save_read_by() {
  record_exit jitter run wide.asm -i 100 --seed 2 --save missing/p.json 2> err | "$@" > out
  expect_recorded_exit 3
  echo "jitter: the profile wasn't saved: \"missing/p.json\": no such file or folder" | cmp - err
  test ! -e missing
}
failed_save_read_by cat
jitter report wide.json > wide_report
cmp out wide_report
failed_save_read_by head -n 1

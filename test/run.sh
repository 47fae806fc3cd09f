#!/bin/sh
# Tests the output and exit codes of the built program, $PROGRAM. It runs in an empty folder.
set -eu

# Runs the program, saves what it prints in the files out and err, and checks its exit code.
expect_exit() {
  expected_code=$1
  shift
  code=0
  "$PROGRAM" "$@" > out 2> err || code=$?
  if [ "$code" != "$expected_code" ]; then
    echo "$*: expected exit code $expected_code, but got $code: $(cat err)"
    exit 1
  fi
}

expect_line() {
  grep -qE -- "$2" "$1" || { echo "expected '$2' in $1, but got: $(head -n 40 "$1")"; exit 1; }
}

printf 'fn main\n work 998\n ret\n' > short.asm
expect_exit 0 run short.asm --interval 1
expect_line out '^main +100.0% +1,000 +±0 '

printf 'fn main\n work 1099\n ret\n' > longer.asm
expect_exit 0 run short.asm --interval 1 --save short.json
expect_exit 0 run longer.asm --interval 1 --save longer.json
expect_exit 0 compare short.json longer.json --fail-over 11
expect_exit 4 compare short.json longer.json --fail-over 10
expect_line out '^Slower by more than 10%: whole run, main\.$'

# Every write to /dev/full fails, on the systems that have it.
if [ -w /dev/full ]; then
  code=0
  "$PROGRAM" run short.asm > /dev/full 2> err || code=$?
  test "$code" = 3
  expect_line err 'the output is incomplete'

  code=0
  "$PROGRAM" run short.asm --save missing/p.json > /dev/full 2> err || code=$?
  test "$code" = 3
  expect_line err "the profile wasn't saved"
  expect_line err 'the output is incomplete'

  code=0
  "$PROGRAM" compare short.json longer.json --fail-over 10 > /dev/full 2> err || code=$?
  test "$code" = 3
  expect_line err 'the output is incomplete'
fi

# A link to the program is still the program.
ln -s short.asm link.json
expect_exit 2 run short.asm --save link.json
expect_line short.asm '^fn main$'

# A path that can't be told apart from the program is refused before the run too.
ln -s loop.json loop.json
expect_exit 2 run short.asm --save loop.json
test ! -s out

printf 'fn main\n call main\n ret\n' > endless.asm
expect_exit 1 run endless.asm
expect_line err 'endless.asm:2: the call stack is full'

expect_exit 2 run missing
expect_line err 'no such file or folder'

expect_exit 0 --help
expect_line out usage

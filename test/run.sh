#!/bin/sh
# Tests the output and exit codes of the built program, $PROGRAM. It runs in an empty folder.
. "$(dirname "$0")/helpers.sh"

printf 'fn main\n work 998\n ret\n' > short.asm
expect_exit 0 run short.asm --interval 1 > out
expect_line out '^main +100.0% +1,000 +±0 '

printf 'fn main\n work 1099\n ret\n' > longer.asm
expect_exit 0 run short.asm --interval 1 --save short.json > out
expect_exit 0 run longer.asm --interval 1 --save longer.json > out
expect_exit 0 compare short.json longer.json --fail-over 11 > out
expect_exit 4 compare short.json longer.json --fail-over 10 > out
expect_line out '^Slower by more than 10%: whole run, main\.$'

# Every write to /dev/full fails, on the systems that have it.
if [ -w /dev/full ]; then
  expect_exit 3 run short.asm > /dev/full
  expect_line err 'the output is incomplete'

  expect_exit 3 compare short.json longer.json --fail-over 10 > /dev/full
  expect_line err 'the output is incomplete'
fi

printf 'fn main\n call main\n ret\n' > endless.asm
expect_exit 1 run endless.asm > out
expect_line err 'endless.asm:2: the call stack is full'

expect_exit 2 run missing > out
expect_line err 'no such file or folder'

expect_exit 0 --help > out
expect_line out usage

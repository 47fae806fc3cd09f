# What the scripts in this folder share. Each runs in an empty folder, with the built program's path
# in $PROGRAM. This file has no #! line, so it isn't run as a test.
set -eu

jitter() { timeout 50 "$PROGRAM" "$@"; }

fail() {
  echo "$1" >&2
  exit 1
}

# Runs a command, and keeps its exit code in a file, which works even from inside a pipeline.
record_exit() {
  code=0
  "$@" || code=$?
  echo "$code" > exit_code
}

expect_recorded_exit() {
  [ "$(cat exit_code)" = "$1" ] || fail "expected exit code $1, but got $(cat exit_code err)"
  rm exit_code
}

# Takes an exit code and jitter's arguments. Any complaint goes to the file err.
expect_exit() {
  expected_code=$1
  shift
  echo "jitter $*" >&2
  record_exit jitter "$@" 2> err
  expect_recorded_exit "$expected_code"
}

expect_line() {
  grep -qE -- "$2" "$1" || fail "expected '$2' in $1, but got: $(head -n 40 "$1")"
}

# Prints a program with 100,000 functions, of which f777 takes this many cycles more than the rest.
wide_program() {
  awk -v extra="$1" 'BEGIN {
    print "fn main"
    for (i = 0; i < 100000; i++) print "call f" i
    print "ret"
    for (i = 0; i < 100000; i++) print "fn f" i "\nwork " (i == 777 ? 5000 + extra : 5000) "\nret"
  }'
}

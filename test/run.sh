#!/bin/sh
# Tests the output and exit codes of the built program, $PROGRAM. It runs in an empty folder.
set -eu

# Runs a command, saves what it prints in the files out and err, and checks its exit code.
expect_exit() {
  expected_code=$1
  shift
  code=0
  "$@" > out 2> err || code=$?
  if [ "$code" != "$expected_code" ]; then
    echo "$*: expected exit code $expected_code, but got $code: $(cat err)"
    exit 1
  fi
}

expect_text() {
  grep -qF -- "$2" "$1" || { echo "expected '$2' in $1, but got: $(cat "$1")"; exit 1; }
}

cat > scenario <<'END'
search ann server=1 at=0s route=LHR-JFK dates=2027-03-01..2027-03-04
search bob server=2 at=1s route=LHR-JFK dates=2027-03-02..2027-03-03
END
expect_exit 0 "$PROGRAM" run scenario
expect_text out 'searches: 2, 2 complete'
expect_text out 'calls: 1 (2 without sharing), 1 avoided'

printf '\377' > binary
expect_exit 1 "$PROGRAM" run binary
expect_text err UTF-8

expect_exit 2 "$PROGRAM" run missing
expect_text err 'no such file or folder'

expect_exit 0 "$PROGRAM" --help
expect_text out usage

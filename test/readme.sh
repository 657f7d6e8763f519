#!/bin/sh
# Checks that the built program prints the promotion figures that README.md gives.
set -eu

grep -E '^    (searches|calls|dates [a-z ]*|moves|waits[a-z ]*): ' "$(dirname "$0")/../README.md" | cut -c 5- > expected
"$PROGRAM" promotion --faults > scenario
"$PROGRAM" run scenario --summary > printed
"$PROGRAM" run scenario --summary --keep 5s >> printed
{ cat scenario; echo 'move 100ms'; } | "$PROGRAM" run --summary >> printed
diff expected printed

#!/bin/sh
# Checks that the built program prints the promotion figures that README.md gives.
set -eu

grep -E '^    (searches|calls|dates fetched|waits[a-z ]*): ' "$(dirname "$0")/../README.md" | cut -c 5- > expected
"$PROGRAM" promotion --faults | "$PROGRAM" run --summary > printed
diff expected printed

#!/bin/sh
# Checks that the built program prints the first report and the promotion figures that README.md
# gives.
set -eu

readme="$(dirname "$0")/../README.md"

# Prints what's in the code blocks of one section of README.md, for one language.
blocks() {
  awk -v title="## $1" -v fence="\`\`\`$2" '
    /^## / { is_in_section = ($0 == title) }
    /^```/ { is_in_block = (is_in_section && $0 == fence); next }
    is_in_block
  ' "$readme"
}

blocks 'A first run' text > expected
blocks 'A first run' sh | sed -e '/^stet build$/d' -e 's|^tmp/main|"$PROGRAM"|' | sh > printed
test -s printed
diff expected printed

blocks 'A large crowd' text > expected
"$PROGRAM" promotion --faults > scenario
"$PROGRAM" run scenario --summary > printed
"$PROGRAM" run scenario --summary --keep 5s >> printed
{ cat scenario; echo 'move 100ms'; } | "$PROGRAM" run --summary >> printed
diff expected printed

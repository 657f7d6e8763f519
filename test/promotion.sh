#!/bin/sh
# Runs a large promotion with faults through the built program, with and without keeping and
# moves, and checks the printed report.
set -eu

"$PROGRAM" promotion --visitors 50000 --faults > scenario

check='
  function fail(why) { print why; has_failed = 1; exit 1 }
  function end_answer() { if (is_complete && next_day != last_day + 1) fail("a date is missing before line " NR) }

  # All of a promotion is in one month, so a date is its last two digits.
  /^v[0-9]+: / {
    end_answer()
    answers++
    is_complete = ($2 == "complete")
    complete += is_complete
    next_day = substr($NF, 9, 2) + 0
    last_day = substr($NF, length($NF) - 1) + 0
  }
  /^v[0-9]+: server / { lost++ }
  match($0, /moved from [0-9, ]+/) { moves += split(substr($0, RSTART, RLENGTH), earlier, ",") }
  /^moves: / { reported_moves = $NF }
  /^  2027-/ && is_complete { if (substr($1, 9, 2) + 0 != next_day++) fail("a wrong date on line " NR) }
  /, kept$/ { kept++ }
  /^dates from kept results: / { reported_kept = $NF }
  /^call [0-9]+: / { calls++ }
  /^calls: / { reported_calls = $2; avoided = $(NF - 1) }

  END {
    if (has_failed) exit 1
    end_answer()
    if (answers != 50000) fail("expected 50000 answers, but got " answers)
    if (complete < 40000) fail("only " complete " searches were complete")
    if (calls != reported_calls) fail("the summary disagrees with the " calls " calls listed")
    if (kept != reported_kept) fail("the summary disagrees with the " kept " kept dates listed")
    if ((kept > 0) != (keep != "0s")) fail(kept + 0 " dates were kept with --keep " keep)
    if (moves != reported_moves) fail("the summary disagrees with the " moves " moves listed")
    if ((moves > 0) != (move != "")) fail("there were " moves + 0 " moves with the setting " move)
    if ((lost > 0) != (move == "")) fail(lost + 0 " visitors were lost with the setting " move)
    if (avoided < 45000) fail("only " avoided " calls were avoided")
  }
'

for keep in 0s 5s; do
  for move in '' 'move 100ms'; do
    { cat scenario; echo "$move"; } | "$PROGRAM" run --keep "$keep" > report
    tail -7 report
    awk -v keep="$keep" -v move="$move" "$check" report
  done
done

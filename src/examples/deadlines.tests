// Examples of what happens in a deadline's own millisecond.
import ../protocol { Outcome }
import ./play { outcomes, play, search }

test "an answer has to come before the deadline" {
  (wait, outcome) = each(("wait=2020ms", Outcome.timed_out), ("wait=2021ms", Outcome.complete))
  expect outcomes(play([search("a", 1, "0s", 1, 1, wait)])) == [outcome]
}

test "a reply that was already on its way when I arrived has to beat my deadline too" {
  (wait, outcome) = each(("wait=5ms", Outcome.timed_out), ("wait=6ms", Outcome.complete))
  played = play([search("a", 1, "0s", 1, 1), search("b", 1, "2015ms", 1, 1, wait)])
  expect outcomes(played) == [:complete, outcome]
}

test "a turn that someone else booked makes no call for a search that's at its deadline" {
  played = play([search("a", 2, "0s", 1, 1), search("b", 2, "5ms", 2, 2, "wait=6ms")])
  expect played.calls.size == 1
}

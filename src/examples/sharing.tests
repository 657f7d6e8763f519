// Examples of searches that share a piece, and of how long it's kept going for them.
import ../parser
import ../protocol { Outcome }
import ../random_checks/extra_calls { crossings }
import ../simulation { run }
import ./play { day_counts, outcomes, owners, play, search }

test "searches that arrive together on three servers make one call" {
  played =
    play([search("a", 1, "1ms", 1, 5), search("b", 2, "1ms", 1, 5), search("c", 3, "1ms", 1, 5)])
  expect owners(played) == [2]
  expect played.answers.map(answer => answer.at) == [2041, 2031, 2041]
}

test "the remainder on both sides of a piece is one call" {
  played = play([search("a", 1, "0s", 4, 6), search("b", 2, "1s", 1, 9)])
  expect day_counts(played) == [3, 6]
  expect played.answers[1].entries.map(entry => Int(entry.source.owner))
    == [2, 2, 2, 1, 1, 1, 2, 2, 2]
}

test "work is shared only if it's fresh enough and the filters match" {
  (more, call_count) = each(("fresh=1s", 1), ("fresh=999ms", 2), ("filters=nonstop", 2))
  played = play([search("a", 1, "0s", 1, 3), search("b", 2, "1s", 1, 3, more)])
  expect played.calls.size == call_count
  expect outcomes(played) == [:complete, :complete]
}

test "a piece outlives its first visitor" {
  (more, outcome) = each(("leave=1s", Outcome.left), ("wait=1s", Outcome.timed_out))
  played = play([search("a", 1, "0s", 1, 3, more), search("b", 2, "500ms", 1, 3)])
  expect outcomes(played) == [outcome, :complete]
  expect owners(played) == [1]
}

test "a crashed subscriber keeps a piece only until its visitor's deadline" {
  played = play([
    search("a", 1, "0s", 1, 3, "leave=500ms"),
    search("b", 2, "100ms", 1, 3, "wait=1s"),
    "crash server=2 at=200ms",
  ])
  expect played.calls.value_at(0).fate == :canceled(1250)
}

test "on a slow network, a subscription that crosses the end of its piece gets the results" {
  // The piece finishes at 6s, which b's server hears at 8s.
  played = run(
    parser.parse(
      "delay 2s\n{search("a", 1, "0s", 1, 1)}\n{search("b", 2, "7990ms", 1, 1, "fresh=1m")}"
    )
  )
  expect owners(played) == [1]
  expect played.answers.map(answer => answer.at) == [6000, 11_990]
}

test "a subscription that crosses a cancellation can make a healthy run cost an extra call" {
  // The results that b asked for also answer c, whose piece is canceled just as d joins it.
  scenario = parser.parse("""
    servers 2
    delay 4ms
    call 0ms
    {search("a", 1, "35ms", 2, 2)}
    {search("b", 2, "50ms", 1, 2)}
    {search("c", 2, "55ms", 2, 2)}
    {search("d", 1, "55ms", 2, 3, "fresh=0s")}
    """)
  played = run(scenario)
  expect outcomes(played).all(outcome => outcome is :complete)
  expect owners(played) == [1, 2, 2, 1, 1]
  expect crossings(played, scenario) == 1
}

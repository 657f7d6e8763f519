// Examples of searches that wait on a piece in vain, and of the calls that make up for it.
import ../parser
import ../protocol { Outcome }
import ../simulation { Run, run }
import ./play { day_counts, outcomes, owners, play, search }

test "one waiting server takes over for all of them" {
  (line, outcome, taken_at) = each(
    ("crash server=1 at=1s", Outcome.server_crashed, 1760),
    ("crash server=1 at=1s back=1100ms", Outcome.server_crashed, 1760),
    ("quit server=1 at=1s", Outcome.server_quit, 1012),
  )
  played = play([
    search("a", 1, "0s", 1, 9),
    search("b", 2, "100ms", 1, 3),
    search("c", 3, "100ms", 7, 9),
    line,
  ])
  expect outcomes(played) == [outcome, :complete, :complete]
  expect day_counts(played) == [9, 9]
  expect played.calls.value_at(1).piece.started == taken_at
}

test "a piece can change hands twice" {
  played = play([
    search("a", 1, "0s", 1, 3),
    search("b", 2, "100ms", 1, 3),
    search("c", 3, "100ms", 1, 3),
    "quit server=1 at=990ms",
    "crash server=2 at=2s",
  ])
  expect owners(played) == [1, 2, 3]
  expect outcomes(played) == [:server_quit, :server_crashed, :complete]
}

test "a server that can't reach the airline gets its answer from one that can" {
  played = play([
    search("a", 1, "0s", 1, 3),
    search("b", 2, "100ms", 1, 3),
    "fault hosts=1,airline loss=100%",
  ])
  expect owners(played) == [1, 2]
  expect outcomes(played) == [:complete, :complete]
}

test "a piece that got no reply changes hands even if it's given up at a pulse" {
  // A round of turns takes 250ms, so each of the first server's pulses falls on its turn.
  scenario = parser.parse("""
    servers 5
    delay 49ms
    {search("a", 1, "0s", 1, 1)}
    {search("b", 2, "500ms", 1, 1)}
    fault hosts=1,airline loss=100%
    """)
  played = run(scenario)
  expect owners(played) == [1, 2]
  expect outcomes(played) == [:complete, :complete]
}

test "a visitor isn't passed from one unanswered piece to the next" {
  // Each of these needs a fresher piece than the last, so there's always another underway.
  var lines = List.filled_by(10, at => search("a{at}", 1, "{at * 1500}ms", 1, 1, "fresh=1s"))
  lines += [search("b", 2, "500ms", 1, 1), "fault hosts=1,airline loss=100%"]
  played = play(lines)
  expect (played.answers[10].outcome, played.answers[10].at) == (:complete, 4077)
}

// I lose the first server's calls from 0 and 33ms, and have heard of its next by my turn at 77ms.
fn play_two_losses(more: Str) -> Run {
  play([
    search("me", 2, "12ms", 1, 1),
    search("a", 1, "0s", 1, 1, "leave=15ms"),
    search("b", 1, "20ms", 1, 1, "leave=50ms"),
    search("c", 1, "60ms", 1, 1, "fresh=0s"),
    more,
  ])
}

test "after two losses my server calls, unless it's already fetching a suitable piece" {
  (more, callers, at) = each(
    ("", [1, 1, 1, 2][..], 2097),
    (search("d", 2, "40ms", 1, 1, "fresh=0s"), [1, 1, 2, 1][..], 2064),
  )
  played = play_two_losses(more)
  expect owners(played) == callers
  expect played.answers[0].at == at
}

test "after two losses I still take another server's results, and join again if I move" {
  played = play_two_losses(each("keep 1m", "move 0s\nquit server=2 at=100ms"))
  expect owners(played) == [1, 1, 1, 2]
  expect (played.answers[0].at, Int(played.answers[0].entries[0].source.owner)) == (2096, 1)
}

test "servers that can't reach each other both fetch" {
  played = play([
    search("a", 1, "0s", 1, 3),
    search("b", 2, "100ms", 1, 3),
    "fault hosts=1,2 from=500ms loss=100%",
  ])
  expect owners(played) == [1, 2]
  expect outcomes(played) == [:complete, :complete]
}

test "a visitor who hears that a piece finished, but never gets its results, calls again" {
  // The notice gets through at 2030ms. The results that b's subscription asks for are lost.
  played = play([
    search("a", 1, "0s", 1, each(1, 3)),
    search("b", 2, "2015ms", 1, 1),
    "fault hosts=1,2 from=2021ms until=4s loss=100%",
  ])
  expect owners(played) == [1, 2]
  expect day_counts(played)[1] == 1 and played.calls.value_at(1).piece.replaces is none
  expect outcomes(played) == [:complete, :complete]
  expect played.answers[1].at == 5034
}

test "a server that was down as a piece finished takes it over, if an older notice comes later" {
  played = play([
    search("a", 1, "0s", 1, 3),
    search("b", 2, "3100ms", 1, 1),
    "fault hosts=1,2 from=2s until=2001ms lag=1s",
    "crash server=2 at=2025ms back=2100ms",
  ])
  expect played.calls.value_at(1).piece.replaces == played.calls.value_at(0).piece.id
  expect outcomes(played) == [:complete, :complete]
}

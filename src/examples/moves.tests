// Examples of visitors who move off a server that's down.
import ../protocol { Outcome }
import ./play { day_counts, kept_dates, outcomes, play, search }

test "a visitor moves off a server that crashes, quits or is down" {
  (line, called) = each(
    ("crash server=3 at=10ms", 132),
    ("quit server=3 at=1s", 1122),
    ("crash server=3 at=0s", 132),
  )
  played = play(["move 100ms", search("a", 3, "0s", 1, 3), line])
  expect played.paths == [[3, 1]]
  expect (played.answers[0].outcome, played.answers[0].at) == (:complete, called + 2020)
}

test "a move ends at the first server that's up by then, and the lost one comes last" {
  (lines, path) = each(
    ("", [2, 3][..]),
    ("crash server=3 at=0s back=1100ms", [2, 3][..]),
    ("crash server=3 at=1100ms", [2, 1][..]),
    ("crash server=3 at=1101ms", [2, 3, 1][..]),
    ("crash server=3 at=0s\nquit server=1 at=0s", [2, 2][..]),
  )
  played =
    play(["move 100ms", search("a", 2, "0s", 1, 1), "quit server=2 at=1s back=1050ms", lines])
  expect played.paths[0] == path
  expect outcomes(played) == [:complete]
}

test "a move that takes no time still comes after every outage of its millisecond" {
  played =
    play(["move 0s", search("a", 1, "0s", 1, 1), "crash server=1 at=1s", "quit server=2 at=1s"])
  expect played.paths == [[1, 3]]
}

test "a search ends as its move does, if no server is up" {
  played =
    play(["servers 1", "move 1s", search("a", 1, "0s", 1, 1), "quit server=1 at=1s back=2001ms"])
  expect (played.answers[0].outcome, played.answers[0].at) == (:server_down, 2000)
  expect played.paths == [[1]]
}

test "a visitor can leave or time out on the way, as the move ends or afterwards" {
  (at, path) = each((1000, [1][..]), (1999, [1][..]), (2000, [1, 2][..]), (2500, [1, 2][..]))
  (field, outcome) = each(("leave", Outcome.left), ("wait", Outcome.timed_out))
  played = play([
    "move 1s",
    search("a", 1, "0s", 1, 1, "{field}={at}ms"),
    "{each("crash", "quit")} server=1 at=1s back=1500ms",
  ])
  expect (played.answers[0].outcome, played.answers[0].at) == (outcome, at)
  expect played.paths[0] == path
}

test "a move to a server that keeps my dates has to beat my deadline" {
  (wait, outcome, lines) =
    each(("wait=100ms", Outcome.timed_out, 0), ("wait=101ms", Outcome.complete, 1))
  played = play([
    "move 100ms",
    "keep 1m",
    "crash server=1 at=0s",
    search("a", 2, "0s", 1, 1),
    search("b", 1, "3s", 1, 1, wait),
  ])
  answer = played.answers[1]
  expect (answer.outcome, answer.at, answer.entries.size) == (outcome, 3100, lines)
}

test "a moved search's freshness counts from its first arrival" {
  (fresh, call_count) = each(("fresh=989ms", 1), ("fresh=988ms", 2))
  played = play([
    "move 500ms",
    "crash server=1 at=0s",
    search("a", 3, "0s", 1, 1),
    search("b", 1, "1011ms", 1, 1, fresh),
  ])
  expect played.calls.size == call_count
}

test "a visitor brings no dates to their new server" {
  played = play([
    "move 100ms",
    search("a", 1, "0s", 1, 1),
    search("b", 1, "1s", 1, 2),
    "quit server=1 at=2500ms",
  ])
  expect day_counts(played) == [1, 1, 2]
  expect played.answers[1].entries.map(entry => Int(entry.source.owner)) == [2, 2]
}

test "visitors who lose a server together arrive in the scenario's order" {
  played = play([
    "move 100ms",
    search("a", 1, "500ms", 1, 3),
    search("b", 1, "0s", 1, 1),
    "quit server=1 at=1s",
  ])
  expect day_counts(played) == [1, 2, 3]
}

test "a change that my server knew of still counts after I move to one that missed it" {
  // The news reaches the first server at 1010ms. If I came before that, it isn't for me.
  (arrives, is_kept) = each(("1010ms", true), ("1011ms", false))
  played = play([
    "move 1s",
    "keep 1m",
    "change route=LHR-JFK at=1s",
    "fault hosts=2,airline from=1s until=1001ms loss=100%",
    search("a", 2, "0s", 1, 1),
    search("b", 1, arrives, 1, 1),
    "{each("crash", "quit")} server=1 at=1500ms",
  ])
  expect kept_dates(played.answers[1]) == [is_kept]
}

test "my new server applies a change that came after my first arrival" {
  (at, is_kept) = each(("2990ms", true), ("2989ms", false))
  played = play([
    "move 2s",
    "keep 1m",
    "change route=LHR-JFK at={at}",
    "crash server=1 at=0s",
    search("a", 2, "0s", 1, 1),
    search("b", 1, "1s", 1, 1),
  ])
  expect kept_dates(played.answers[1]) == [is_kept]
}

test "a moved visitor who joins the same piece again gets its results on their new server" {
  played = play([
    "move 100ms",
    "call 2100ms",
    search("a", 1, "0s", 1, 3),
    search("b", 2, "100ms", 1, 3),
    "crash server=2 at=1s",
  ])
  expect played.answers.map(answer => answer.at) == [2120, 2130]
}

test "a server that I've moved from can't withdraw me" {
  // It says that I've gone once it's back, or as it quits but late. I may be on the piece's owner.
  played = play([
    "move 100ms",
    search("a", 1, "0s", 1, 3, "leave=500ms"),
    search("b", 2, "100ms", 1, 3),
    each(
      "crash server=2 at=900ms back=950ms\nfault hosts=1,2 from=1010ms until=1011ms lag=100ms",
      "quit server=2 at=1s\nfault hosts=1,2 from=1s lag=300ms",
      "quit server=2 at=1s\nfault hosts=1,2 from=1s lag=300ms\ncrash server=3 at=0s",
    ),
  ])
  expect played.calls.map((_, call) => call.fate) == [:answered(2020)]
  expect played.answers[1].at <= 2030
}

test "a piece isn't kept going for a moved visitor who joined it again and then left" {
  played = play(["move 100ms", search("a", 1, "0s", 1, 3, "leave=2500ms"), "crash server=1 at=1s"])
  expect played.calls.map((_, call) => call.fate) == [:unanswered, :canceled(2500)]
}

test "a quitting server cancels a call whose only visitor had moved to it" {
  played = play([
    "move 100ms",
    search("a", 1, "0s", 1, 3, "leave=500ms"),
    search("b", 3, "100ms", 1, 3),
    "crash server=3 at=1s",
    "quit server=1 at=1500ms",
  ])
  expect played.calls.value_at(0).fate == :canceled(1500)
  expect played.paths[1] == [3, 1, 2]
}

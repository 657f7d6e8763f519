import ./parser

// A search for some days of January 1970, whose day numbers are one less.
fn search(name: Str, server: Int, at: Str, first: Int, last: Int, more: Str = "") -> Text {
  dates = "1970-01-{first.zero_pad(2)}..1970-01-{last.zero_pad(2)}"
  "search {name} server={server} at={at} route=LHR-JFK dates={dates} {more}"
}

// Each message takes 10ms and each call 2s. The three servers' turns begin at 0, 11 and 22ms.
fn play(lines: [Text]) -> Run { run(parser.parse("delay 10ms\n{lines.join("\n")}")) }

fn Run.outcomes(self) -> List<Outcome> { @answers.map(answer => answer.outcome) }
fn Run.owners(self) -> List<Int> { @calls.map((id, _) => Int(id.owner)) }
fn Run.day_counts(self) -> List<Int> { @calls.map((_, call) => call.piece.days.size) }

test "searches that arrive together on three servers make one call" {
  played =
    play([search("a", 1, "1ms", 1, 5), search("b", 2, "1ms", 1, 5), search("c", 3, "1ms", 1, 5)])
  expect played.owners() == [2]
  expect played.answers.map(answer => answer.at) == [2041, 2031, 2041]
}

test "the remainder on both sides of a piece is one call" {
  played = play([search("a", 1, "0s", 4, 6), search("b", 2, "1s", 1, 9)])
  expect played.day_counts() == [3, 6]
  expect played.answers[1].entries.map(entry => Int(entry.source.owner))
    == [2, 2, 2, 1, 1, 1, 2, 2, 2]
}

test "work is shared only if it's fresh enough and the filters match" {
  (more, call_count) = each(("fresh=1s", 1), ("fresh=999ms", 2), ("filters=nonstop", 2))
  played = play([search("a", 1, "0s", 1, 3), search("b", 2, "1s", 1, 3, more)])
  expect played.calls.size == call_count
  expect played.outcomes() == [:complete, :complete]
}

test "a piece outlives its first visitor" {
  (more, outcome) = each(("leave=1s", Outcome.left), ("wait=1s", Outcome.timed_out))
  played = play([search("a", 1, "0s", 1, 3, more), search("b", 2, "500ms", 1, 3)])
  expect played.outcomes() == [outcome, :complete]
  expect played.owners() == [1]
}

test "a crashed subscriber keeps a piece only until its visitor's deadline" {
  played = play([
    search("a", 1, "0s", 1, 3, "leave=500ms"),
    search("b", 2, "100ms", 1, 3, "wait=1s"),
    "crash server=2 at=200ms",
  ])
  expect played.calls.value_at(0).fate == :canceled(1250)
}

test "one waiting server takes over for all of them" {
  (line, outcome, taken_at) = each(
    ("crash server=1 at=1s", Outcome.server_crashed, 1760),
    ("crash server=1 at=1s back=1100ms", Outcome.server_crashed, 1760),
    ("quit server=1 at=1s", Outcome.server_quit, 1012),
  )
  played = play([
    search("a", 1, "0s", 1, 9),
    search("b", 2, "100ms", 1, 3),
    search("c", 3, "100ms", 7, 9),
    line,
  ])
  expect played.outcomes() == [outcome, :complete, :complete]
  expect played.day_counts() == [9, 9]
  expect played.calls.value_at(1).piece.started == taken_at
}

test "a piece can change hands twice" {
  played = play([
    search("a", 1, "0s", 1, 3),
    search("b", 2, "100ms", 1, 3),
    search("c", 3, "100ms", 1, 3),
    "quit server=1 at=990ms",
    "crash server=2 at=2s",
  ])
  expect played.owners() == [1, 2, 3]
  expect played.outcomes() == [:server_quit, :server_crashed, :complete]
}

test "a server that can't reach the airline gets its answer from one that can" {
  played = play([
    search("a", 1, "0s", 1, 3),
    search("b", 2, "100ms", 1, 3),
    "fault hosts=1,airline loss=100%",
  ])
  expect played.owners() == [1, 2]
  expect played.outcomes() == [:complete, :complete]
}

test "servers that can't reach each other both fetch" {
  played = play([
    search("a", 1, "0s", 1, 3),
    search("b", 2, "100ms", 1, 3),
    "fault hosts=1,2 from=500ms loss=100%",
  ])
  expect played.owners() == [1, 2]
  expect played.outcomes() == [:complete, :complete]
}

test "a reply that comes after its call was given up is still used" {
  played = play([search("a", 1, "0s", 1, 3), "fault lag=500ms"])
  expect played.answers[0].at == 3020
  expect played.calls.map((_, call) => call.fate) == [:answered(3020), :canceled(3020)]
}

test "a server is down until the last of its outages ends" {
  played = play([
    "crash server=1 at=0s back=2s",
    "quit server=1 at=1s back=3s",
    search("a", 1, "0s", 1, 1),
    search("b", 1, "2s", 1, 1),
    search("c", 1, "3s", 1, 1),
  ])
  expect played.outcomes() == [:server_down, :server_down, :complete]
}

test "an answer has to come before the deadline" {
  (wait, outcome) = each(("wait=2020ms", Outcome.timed_out), ("wait=2021ms", Outcome.complete))
  expect play([search("a", 1, "0s", 1, 1, wait)]).outcomes() == [outcome]
}

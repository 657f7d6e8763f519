import ./parser
import ./random_checks/extra_calls { crossings }

// An event that's about to happen, and what a test may ask about the run so far.
pub type Step { pub at: Millis, pub event: read Event, world: read World }

pub fn Step.fate(self, id: PieceId) -> Fate { @world.calls[id].fate }
pub fn Step.has_ended(self, visitor: VisitorId) -> Bool { @world.has_ended(visitor) }
pub fn Step.boot(self, server: ServerId) -> Int { @world.machines[server - 1].boot }

// Plays a scenario as `run` does, and shows each event to `watch` just before it happens.
pub fn run_watching(scenario: Scenario, watch: fn(Step)) -> Run {
  var world = World(scenario)
  while world.queue.peek() is some(next) {
    watch(Step { at: next.at, event: next.event, world })
    _ = world.step()
  }

  world.finish()
}

// A search for some days of January 1970, whose day numbers are one less.
fn search(name: Str, server: Int, at: Str, first: Int, last: Int, more: Str = "") -> Text {
  dates = "1970-01-{first.zero_pad(2)}..1970-01-{last.zero_pad(2)}"
  "search {name} server={server} at={at} route=LHR-JFK dates={dates} {more}"
}

// Each message takes 10ms and each call 2s. The three servers' turns begin at 0, 11 and 22ms.
fn play(lines: [Text]) -> Run { run(parser.parse("delay 10ms\n{lines.join("\n")}")) }

fn Run.outcomes(self) -> List<Outcome> { @answers.map(answer => answer.outcome) }
fn Run.owners(self) -> List<Int> { @calls.map((id, _) => Int(id.owner)) }
fn Run.day_counts(self) -> List<Int> { @calls.map((_, call) => call.piece.days.size) }

test "searches that arrive together on three servers make one call" {
  played =
    play([search("a", 1, "1ms", 1, 5), search("b", 2, "1ms", 1, 5), search("c", 3, "1ms", 1, 5)])
  expect played.owners() == [2]
  expect played.answers.map(answer => answer.at) == [2041, 2031, 2041]
}

test "the remainder on both sides of a piece is one call" {
  played = play([search("a", 1, "0s", 4, 6), search("b", 2, "1s", 1, 9)])
  expect played.day_counts() == [3, 6]
  expect played.answers[1].entries.map(entry => Int(entry.source.owner))
    == [2, 2, 2, 1, 1, 1, 2, 2, 2]
}

test "work is shared only if it's fresh enough and the filters match" {
  (more, call_count) = each(("fresh=1s", 1), ("fresh=999ms", 2), ("filters=nonstop", 2))
  played = play([search("a", 1, "0s", 1, 3), search("b", 2, "1s", 1, 3, more)])
  expect played.calls.size == call_count
  expect played.outcomes() == [:complete, :complete]
}

test "a piece outlives its first visitor" {
  (more, outcome) = each(("leave=1s", Outcome.left), ("wait=1s", Outcome.timed_out))
  played = play([search("a", 1, "0s", 1, 3, more), search("b", 2, "500ms", 1, 3)])
  expect played.outcomes() == [outcome, :complete]
  expect played.owners() == [1]
}

test "a crashed subscriber keeps a piece only until its visitor's deadline" {
  played = play([
    search("a", 1, "0s", 1, 3, "leave=500ms"),
    search("b", 2, "100ms", 1, 3, "wait=1s"),
    "crash server=2 at=200ms",
  ])
  expect played.calls.value_at(0).fate == :canceled(1250)
}

test "one waiting server takes over for all of them" {
  (line, outcome, taken_at) = each(
    ("crash server=1 at=1s", Outcome.server_crashed, 1760),
    ("crash server=1 at=1s back=1100ms", Outcome.server_crashed, 1760),
    ("quit server=1 at=1s", Outcome.server_quit, 1012),
  )
  played = play([
    search("a", 1, "0s", 1, 9),
    search("b", 2, "100ms", 1, 3),
    search("c", 3, "100ms", 7, 9),
    line,
  ])
  expect played.outcomes() == [outcome, :complete, :complete]
  expect played.day_counts() == [9, 9]
  expect played.calls.value_at(1).piece.started == taken_at
}

test "a piece can change hands twice" {
  played = play([
    search("a", 1, "0s", 1, 3),
    search("b", 2, "100ms", 1, 3),
    search("c", 3, "100ms", 1, 3),
    "quit server=1 at=990ms",
    "crash server=2 at=2s",
  ])
  expect played.owners() == [1, 2, 3]
  expect played.outcomes() == [:server_quit, :server_crashed, :complete]
}

test "a server that can't reach the airline gets its answer from one that can" {
  played = play([
    search("a", 1, "0s", 1, 3),
    search("b", 2, "100ms", 1, 3),
    "fault hosts=1,airline loss=100%",
  ])
  expect played.owners() == [1, 2]
  expect played.outcomes() == [:complete, :complete]
}

test "a piece that got no reply changes hands even if it's given up at a pulse" {
  // A round of turns takes 250ms, so each of the first server's pulses falls on its turn.
  scenario = parser.parse("""
    servers 5
    delay 49ms
    {search("a", 1, "0s", 1, 1)}
    {search("b", 2, "500ms", 1, 1)}
    fault hosts=1,airline loss=100%
    """)
  played = run(scenario)
  expect played.owners() == [1, 2]
  expect played.outcomes() == [:complete, :complete]
}

test "a visitor isn't passed from one unanswered piece to the next" {
  // Each of these needs a fresher piece than the last, so there's always another underway.
  var lines = List.filled_by(10, at => search("a{at}", 1, "{at * 1500}ms", 1, 1, "fresh=1s"))
  lines += [search("b", 2, "500ms", 1, 1), "fault hosts=1,airline loss=100%"]
  played = play(lines)
  expect (played.answers[10].outcome, played.answers[10].at) == (:complete, 4077)
}

// I lose the first server's calls from 0 and 33ms, and have heard of its next by my turn at 77ms.
fn play_two_losses(more: Str) -> Run {
  play([
    search("me", 2, "12ms", 1, 1),
    search("a", 1, "0s", 1, 1, "leave=15ms"),
    search("b", 1, "20ms", 1, 1, "leave=50ms"),
    search("c", 1, "60ms", 1, 1, "fresh=0s"),
    more,
  ])
}

test "after two losses my server calls, unless it's already fetching a suitable piece" {
  (more, owners, at) = each(
    ("", [1, 1, 1, 2][..], 2097),
    (search("d", 2, "40ms", 1, 1, "fresh=0s"), [1, 1, 2, 1][..], 2064),
  )
  played = play_two_losses(more)
  expect played.owners() == owners
  expect played.answers[0].at == at
}

test "after two losses I still take another server's results, and join again if I move" {
  played = play_two_losses(each("keep 1m", "move 0s\nquit server=2 at=100ms"))
  expect played.owners() == [1, 1, 1, 2]
  expect (played.answers[0].at, Int(played.answers[0].entries[0].source.owner)) == (2096, 1)
}

test "servers that can't reach each other both fetch" {
  played = play([
    search("a", 1, "0s", 1, 3),
    search("b", 2, "100ms", 1, 3),
    "fault hosts=1,2 from=500ms loss=100%",
  ])
  expect played.owners() == [1, 2]
  expect played.outcomes() == [:complete, :complete]
}

test "a visitor who hears that a piece finished, but never gets its results, calls again" {
  // The notice gets through at 2030ms. The results that b's subscription asks for are lost.
  played = play([
    search("a", 1, "0s", 1, each(1, 3)),
    search("b", 2, "2015ms", 1, 1),
    "fault hosts=1,2 from=2021ms until=4s loss=100%",
  ])
  expect played.owners() == [1, 2]
  expect played.day_counts()[1] == 1 and played.calls.value_at(1).piece.replaces is none
  expect played.outcomes() == [:complete, :complete]
  expect played.answers[1].at == 5034
}

test "on a slow network, a subscription that crosses the end of its piece gets the results" {
  // The piece finishes at 6s, which b's server hears at 8s.
  played = run(
    parser.parse(
      "delay 2s\n{search("a", 1, "0s", 1, 1)}\n{search("b", 2, "7990ms", 1, 1, "fresh=1m")}"
    )
  )
  expect played.owners() == [1]
  expect played.answers.map(answer => answer.at) == [6000, 11_990]
}

test "a subscription that crosses a cancellation can make a healthy run cost an extra call" {
  // The results that b asked for also answer c, whose piece is canceled just as d joins it.
  scenario = parser.parse("""
    servers 2
    delay 4ms
    call 0ms
    {search("a", 1, "35ms", 2, 2)}
    {search("b", 2, "50ms", 1, 2)}
    {search("c", 2, "55ms", 2, 2)}
    {search("d", 1, "55ms", 2, 3, "fresh=0s")}
    """)
  played = run(scenario)
  expect played.outcomes().all(outcome => outcome is :complete)
  expect played.owners() == [1, 2, 2, 1, 1]
  expect crossings(played, scenario) == 1
}

test "a reply that comes after its call was given up is still used" {
  played = play([search("a", 1, "0s", 1, 3), "fault lag=500ms"])
  expect played.answers[0].at == 3020
  expect played.calls.map((_, call) => call.fate) == [:answered(3020), :canceled(3020)]
}

test "a reply is passed on however often its piece has changed hands" {
  played = play([
    search("a", 1, "0s", 1, 3, "leave=1s"),
    search("b", 2, "100ms", 1, 3),
    search("c", 3, "100ms", 1, 3),
    "fault hosts=1,airline lag=3500ms",
    "fault hosts=2,airline loss=100%",
    "fault hosts=3,airline loss=100%",
  ])
  expect played.owners() == [1, 2, 3, 2, 3]
  expect played.answers.map(answer => answer.at) == [1000, 9030, 9030]
}

test "a subscription that crosses the giving up of its call still gets the late reply" {
  // The call is given up at 2046ms. By then its only other visitor may be about to time out.
  played = play([
    search("a", 1, "0s", 1, 3, each("", "wait=2047ms")),
    search("b", 2, "2040ms", 1, 3),
    "fault hosts=airline lag=100ms",
  ])
  expect played.answers[1].at == 2230
}

test "a subscription that comes long after its call was given up still gets the late reply" {
  // The call is given up at 2046ms, and has left the board when the subscription comes at 3525ms.
  played = play([
    search("a", 1, "0s", 1, 1),
    search("b", 2, "2015ms", 1, 1),
    "fault hosts=1,airline lag=2s",
    "fault hosts=2,airline loss=100%",
    "fault hosts=1,2 from=2015ms until=2040ms lag=1500ms",
  ])
  expect played.outcomes() == [:complete, :complete]
  expect played.answers.map(answer => answer.at) == [6020, 6030]
}

test "a visitor who can't be sent the late reply still has the replacement call" {
  played = play([
    search("a", 1, "0s", 1, 3),
    search("b", 2, "100ms", 1, 3),
    "fault hosts=airline lag=100ms",
    each(
      "fault hosts=1,2 from=2100ms loss=100%",
      "quit server=1 at=2100ms",
      "crash server=1 at=2100ms back=2150ms",
    ),
  ])
  expect played.answers[1].at == 4277
  expect played.answers[1].entries.all(entry => entry.source.owner == 2)
}

test "waiting for a reply that was lost doesn't keep a run going until a far deadline" {
  played = play([
    search("a", 1, "0s", 1, 3, "wait=1000000h"),
    search("b", 2, "100ms", 1, 3, "wait=1000000h"),
    "fault hosts=1,airline loss=100%",
  ])
  expect played.outcomes() == [:complete, :complete]
}

test "the airline doesn't answer a canceled call" {
  played = play([search("a", 1, "0s", 1, 1, "leave=500ms"), search("b", 1, "1s", 1, 1)])
  expect played.calls.map((_, call) => call.fate) == [:canceled(500), :answered(3043)]
}

test "a call stays canceled if its reply was already on the way" {
  played = play([search("a", 1, "0s", 1, 1, "leave=2015ms")])
  expect played.calls.value_at(0).fate == :canceled(2015)
}

test "the airline answers a duplicated call once, and the first copy of its reply counts" {
  scenario = parser.parse("delay 1ms..500ms\nfault duplicate=100%\n{search("a", 1, "0s", 1, 1)}")
  var replies = 0
  played = run_watching(scenario, step => {
    if step.event is :call_ends(_) { replies += 1 }
  })

  expect replies == 1
  expect played.calls.value_at(0).fate == :answered(played.answers[0].at)
}

test "a server is down until the last of its outages ends" {
  played = play([
    "crash server=1 at=0s back=2s",
    "quit server=1 at=1s back=3s",
    search("a", 1, "0s", 1, 1),
    search("b", 1, "2s", 1, 1),
    search("c", 1, "3s", 1, 1),
  ])
  expect played.outcomes() == [:server_down, :server_down, :complete]
}

test "a server that was down as a piece finished takes it over, if an older notice comes later" {
  played = play([
    search("a", 1, "0s", 1, 3),
    search("b", 2, "3100ms", 1, 1),
    "fault hosts=1,2 from=2s until=2001ms lag=1s",
    "crash server=2 at=2025ms back=2100ms",
  ])
  expect played.calls.value_at(1).piece.replaces == played.calls.value_at(0).piece.id
  expect played.outcomes() == [:complete, :complete]
}

test "a restarted server isn't woken by its timers from before" {
  // The old pulses would come at 1250ms, and the new ones come at 1132 and 1382ms.
  played = play([
    search("z", 1, "0s", 9, 9),
    "crash server=1 at=10ms back=20ms",
    search("a", 1, "132ms", 1, 1, "leave=500ms"),
    search("b", 2, "200ms", 1, 1, "wait=1s"),
    "crash server=2 at=300ms",
  ])
  expect played.calls.value_at(1).fate == :canceled(1382)
}

test "an answer has to come before the deadline" {
  (wait, outcome) = each(("wait=2020ms", Outcome.timed_out), ("wait=2021ms", Outcome.complete))
  expect play([search("a", 1, "0s", 1, 1, wait)]).outcomes() == [outcome]
}

test "a reply that was already on its way when I arrived has to beat my deadline too" {
  (wait, outcome) = each(("wait=5ms", Outcome.timed_out), ("wait=6ms", Outcome.complete))
  played = play([search("a", 1, "0s", 1, 1), search("b", 1, "2015ms", 1, 1, wait)])
  expect played.outcomes() == [:complete, outcome]
}

test "a turn that someone else booked makes no call for a search that's at its deadline" {
  played = play([search("a", 2, "0s", 1, 1), search("b", 2, "5ms", 2, 2, "wait=6ms")])
  expect played.calls.size == 1
}

fn Answer.kept_dates(self) -> List<Bool> { @entries.map(entry => entry.was_kept) }

test "a search is complete on arrival if its dates are kept, and are fresh enough" {
  (keep, more, is_kept) = each(
    ("3001ms", "", true),
    ("3s", "", false),
    ("1000000h", "fresh=3s", true),
    ("5s", "fresh=2999ms", false),
    ("5s", "filters=nonstop", false),
  )
  played = play(["keep {keep}", search("a", 1, "0s", 1, 3), search("b", 1, "3s", 2, 3, more)])
  expect played.answers[1].kept_dates() == [is_kept, is_kept]
  expect (played.answers[1].at, played.calls.size) == if is_kept { (3000, 1) } else { (5023, 2) }
}

test "kept dates are taken although a newer call is underway, and they stay" {
  // The newer call brings days 1 to 3 after the kept day has expired.
  played = play([
    "keep 4s",
    search("a", 1, "0s", 2, 2),
    search("b", 1, "2500ms", 1, 3, "fresh=0s"),
    search("c", 1, "3s", 1, 4),
  ])
  expect played.day_counts() == [1, 3, 1]
  expect played.answers[2].entries.map(entry => entry.source.serial) == [2, 1, 2, 3]
  expect played.answers[2].kept_dates() == [false, true, false, false]
}

test "a takeover calls for the whole piece, although some of it is kept" {
  played = play([
    "keep 1m",
    search("a", 2, "0s", 1, 1),
    search("b", 1, "3s", 1, 2, "fresh=0s"),
    search("c", 2, "3100ms", 1, 2),
    "quit server=1 at=4s",
  ])
  expect played.day_counts() == [1, 2, 2]
  expect played.answers[2].kept_dates() == [true, false]
}

test "a reply is kept everywhere, although its call was canceled or given up" {
  played = play([
    "keep 1m",
    search("a", 1, "0s", 1, 1, each("leave=2015ms", "wait=2100ms\nfault hosts=airline lag=3s")),
    search("b", each(1, 2, 3), "9s", 1, 1, "fresh=9s"),
  ])
  expect played.answers[1].kept_dates() == [true]
  expect played.answers[1].entries[0].source == played.calls.value_at(0).piece.id
}

test "a waiting search uses a copy like any other results, even one that's too old to keep" {
  // The second server never hears of the first call, and the copy reaches it at 2030ms.
  played = play([
    each("keep 2021ms", "keep 1m"),
    "fault hosts=1,2 until=2020ms loss=100%",
    search("a", 1, "0s", 1, 1),
    search("b", 2, "1s", 1, 1),
  ])
  expect played.answers[1].at == 2030
  expect played.answers[1].kept_dates() == [false]
  expect played.calls.map((_, call) => call.fate) == [:answered(2020), :canceled(2030)]
}

test "a lost copy isn't made up for, and a restarted server starts with nothing" {
  played = play([
    "keep 1m",
    each(
      "fault hosts=1,2 from=2020ms until=2021ms loss=100%",
      "crash server=2 at=2500ms back=2600ms",
      "quit server=2 at=2500ms back=2600ms",
    ),
    search("a", 1, "0s", 1, 1),
    search("b", 2, "4s", 1, 1),
    search("c", 3, "4s", 1, 1),
  ])
  expect played.owners() == [1, 2]
  expect played.answers.map(answer => answer.entries[0].was_kept) == [false, false, true]
}

test "a change rules out just the calls that started before it, for every filter" {
  // The first call starts at 33ms, and is underway at 1s. At 3s it's over.
  (at, call_count) = each(("33ms", 1), ("34ms", 2))
  (keep, arrives) = each(("0s", "1s"), ("1m", "1s"), ("1m", "3s"))
  played = play([
    "keep {keep}",
    "change route=LHR-JFK at={at}",
    "change route=LHR-SFO at=500ms",
    search("a", 1, "1ms", 1, 1, "filters=nonstop"),
    search("b", 2, arrives, 1, 1, "filters=nonstop"),
  ])
  expect played.calls.size == call_count
  expect played.answers.map(answer => Int(answer.entries[0].source.owner)) == [1, call_count]
}

test "the latest change counts, even if an earlier one is heard after it" {
  played = play([
    "keep 1m",
    "change route=LHR-JFK at=0s",
    "change route=LHR-JFK at=1s",
    "fault hosts=2,airline until=1ms lag=2s",
    search("a", 1, "1ms", 1, 1),
    search("b", 2, "3s", 1, 1),
  ])
  expect played.owners() == [1, 2]
}

test "a server goes by freshness alone only if the network keeps a change from it" {
  (line, is_kept) = each(
    ("", false),
    ("fault hosts=2,airline until=1001ms loss=100%", true),
    ("fault hosts=2,airline until=1001ms lag=1990ms", true),
    ("fault hosts=2,airline until=1001ms lag=1989ms", false),
    ("crash server=2 at=1005ms back=1011ms", false),
    ("crash server=2 at=1011ms back=1100ms", false),
    ("crash server=2 at=900ms back=1010ms", false),
    ("quit server=2 at=900ms back=1s", false),
    ("quit server=2 at=1100ms back=1200ms\nfault from=1200ms until=1201ms loss=100%", true),
    ("quit server=2 at=1100ms back=1200ms\nfault from=1200ms until=1201ms lag=1790ms", true),
    ("quit server=2 at=1100ms back=1200ms\nfault from=1200ms until=1201ms lag=1789ms", false),
  )
  played = play([
    "keep 1m",
    "change route=LHR-JFK at=1s",
    line,
    search("a", 1, "0s", 1, 1),
    search("b", 2, "3s", 1, 1),
  ])
  expect played.answers[1].kept_dates() == [is_kept]
}

test "a late reply from before a change goes only to those who had already arrived" {
  played = play([
    each("keep 0s", "keep 1m"),
    "change route=LHR-JFK at=1s",
    "fault hosts=1,airline from=2s lag=500ms",
    search("a", 2, "1005ms", 1, 1),
    search("b", 2, "1500ms", 1, 1),
    search("c", 1, "0s", 1, 1),
  ])
  expect played.answers.map(answer => answer.at) == [2530, 3549, 2520]
}

test "a visitor moves off a server that crashes, quits or is down" {
  (line, called) = each(
    ("crash server=3 at=10ms", 132),
    ("quit server=3 at=1s", 1122),
    ("crash server=3 at=0s", 132),
  )
  played = play(["move 100ms", search("a", 3, "0s", 1, 3), line])
  expect played.paths == [[3, 1]]
  expect (played.answers[0].outcome, played.answers[0].at) == (:complete, called + 2020)
}

test "a move ends at the first server that's up by then, and the lost one comes last" {
  (lines, path) = each(
    ("", [2, 3][..]),
    ("crash server=3 at=0s back=1100ms", [2, 3][..]),
    ("crash server=3 at=1100ms", [2, 1][..]),
    ("crash server=3 at=1101ms", [2, 3, 1][..]),
    ("crash server=3 at=0s\nquit server=1 at=0s", [2, 2][..]),
  )
  played =
    play(["move 100ms", search("a", 2, "0s", 1, 1), "quit server=2 at=1s back=1050ms", lines])
  expect played.paths[0] == path
  expect played.outcomes() == [:complete]
}

test "a move that takes no time still comes after every outage of its millisecond" {
  played =
    play(["move 0s", search("a", 1, "0s", 1, 1), "crash server=1 at=1s", "quit server=2 at=1s"])
  expect played.paths == [[1, 3]]
}

test "a search ends as its move does, if no server is up" {
  played =
    play(["servers 1", "move 1s", search("a", 1, "0s", 1, 1), "quit server=1 at=1s back=2001ms"])
  expect (played.answers[0].outcome, played.answers[0].at) == (:server_down, 2000)
  expect played.paths == [[1]]
}

test "a visitor can leave or time out on the way, as the move ends or afterwards" {
  (at, path) = each((1000, [1][..]), (1999, [1][..]), (2000, [1, 2][..]), (2500, [1, 2][..]))
  (field, outcome) = each(("leave", Outcome.left), ("wait", Outcome.timed_out))
  played = play([
    "move 1s",
    search("a", 1, "0s", 1, 1, "{field}={at}ms"),
    "{each("crash", "quit")} server=1 at=1s back=1500ms",
  ])
  expect (played.answers[0].outcome, played.answers[0].at) == (outcome, at)
  expect played.paths[0] == path
}

test "a move to a server that keeps my dates has to beat my deadline" {
  (wait, outcome, lines) =
    each(("wait=100ms", Outcome.timed_out, 0), ("wait=101ms", Outcome.complete, 1))
  played = play([
    "move 100ms",
    "keep 1m",
    "crash server=1 at=0s",
    search("a", 2, "0s", 1, 1),
    search("b", 1, "3s", 1, 1, wait),
  ])
  answer = played.answers[1]
  expect (answer.outcome, answer.at, answer.entries.size) == (outcome, 3100, lines)
}

test "a moved search's freshness counts from its first arrival" {
  (fresh, call_count) = each(("fresh=989ms", 1), ("fresh=988ms", 2))
  played = play([
    "move 500ms",
    "crash server=1 at=0s",
    search("a", 3, "0s", 1, 1),
    search("b", 1, "1011ms", 1, 1, fresh),
  ])
  expect played.calls.size == call_count
}

test "a visitor brings no dates to their new server" {
  played = play([
    "move 100ms",
    search("a", 1, "0s", 1, 1),
    search("b", 1, "1s", 1, 2),
    "quit server=1 at=2500ms",
  ])
  expect played.day_counts() == [1, 1, 2]
  expect played.answers[1].entries.map(entry => Int(entry.source.owner)) == [2, 2]
}

test "visitors who lose a server together arrive in the scenario's order" {
  played = play([
    "move 100ms",
    search("a", 1, "500ms", 1, 3),
    search("b", 1, "0s", 1, 1),
    "quit server=1 at=1s",
  ])
  expect played.day_counts() == [1, 2, 3]
}

test "a change that my server knew of still counts after I move to one that missed it" {
  // The news reaches the first server at 1010ms. If I came before that, it isn't for me.
  (arrives, is_kept) = each(("1010ms", true), ("1011ms", false))
  played = play([
    "move 1s",
    "keep 1m",
    "change route=LHR-JFK at=1s",
    "fault hosts=2,airline from=1s until=1001ms loss=100%",
    search("a", 2, "0s", 1, 1),
    search("b", 1, arrives, 1, 1),
    "{each("crash", "quit")} server=1 at=1500ms",
  ])
  expect played.answers[1].kept_dates() == [is_kept]
}

test "my new server applies a change that came after my first arrival" {
  (at, is_kept) = each(("2990ms", true), ("2989ms", false))
  played = play([
    "move 2s",
    "keep 1m",
    "change route=LHR-JFK at={at}",
    "crash server=1 at=0s",
    search("a", 2, "0s", 1, 1),
    search("b", 1, "1s", 1, 1),
  ])
  expect played.answers[1].kept_dates() == [is_kept]
}

test "a moved visitor who joins the same piece again gets its results on their new server" {
  played = play([
    "move 100ms",
    "call 2100ms",
    search("a", 1, "0s", 1, 3),
    search("b", 2, "100ms", 1, 3),
    "crash server=2 at=1s",
  ])
  expect played.answers.map(answer => answer.at) == [2120, 2130]
}

test "a server that I've moved from can't withdraw me" {
  // It says that I've gone once it's back, or as it quits but late. I may be on the piece's owner.
  played = play([
    "move 100ms",
    search("a", 1, "0s", 1, 3, "leave=500ms"),
    search("b", 2, "100ms", 1, 3),
    each(
      "crash server=2 at=900ms back=950ms\nfault hosts=1,2 from=1010ms until=1011ms lag=100ms",
      "quit server=2 at=1s\nfault hosts=1,2 from=1s lag=300ms",
      "quit server=2 at=1s\nfault hosts=1,2 from=1s lag=300ms\ncrash server=3 at=0s",
    ),
  ])
  expect played.calls.map((_, call) => call.fate) == [:answered(2020)]
  expect played.answers[1].at <= 2030
}

test "a piece isn't kept going for a moved visitor who joined it again and then left" {
  played = play(["move 100ms", search("a", 1, "0s", 1, 3, "leave=2500ms"), "crash server=1 at=1s"])
  expect played.calls.map((_, call) => call.fate) == [:unanswered, :canceled(2500)]
}

test "a quitting server cancels a call whose only visitor had moved to it" {
  played = play([
    "move 100ms",
    search("a", 1, "0s", 1, 3, "leave=500ms"),
    search("b", 3, "100ms", 1, 3),
    "crash server=3 at=1s",
    "quit server=1 at=1500ms",
  ])
  expect played.calls.value_at(0).fate == :canceled(1500)
  expect played.paths[1] == [3, 1, 2]
}

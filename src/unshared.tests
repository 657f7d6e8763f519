import random
import ./crowds
import ./parser
import ./scenario { Span }
import ./schedules { Request, VisitorId }

const search = "search ann server=1 at=0s route=LHR-JFK dates=2027-03-01..2027-03-03"

test "a lone search costs the same, shared or not" {
  (more, calls, complete) = each(
    ("", 1, 1),
    ("leave=1s", 1, 0),
    ("wait=1s", 1, 0),
    ("\ncrash server=1 at=1s back=1500ms", 1, 0),
    ("\nquit server=1 at=1s back=1500ms", 1, 0),
    ("\nquit server=1 at=2020ms\ndelay 10ms", 1, 0),
    ("\nquit server=1 at=2021ms\ndelay 10ms", 1, 1),
    ("\nquit server=1 at=3s\nfault loss=100%", 2, 0),
    ("\ncrash server=2 at=1s", 1, 1),
    ("\nquit server=1 at=0s", 0, 0),
    ("\nfault until=1s loss=100%", 2, 1),
    ("\nfault lag=500ms", 2, 1),
    ("\nfault duplicate=100%", 1, 1),
    ("\nfault loss=100%", 5, 0),
    ("\nmove 0s\ncrash server=1 at=0s", 1, 1),
    ("\nmove 1s\nquit server=1 at=1s\ncrash server=2 at=3s", 3, 1),
    ("\nmove 1s\nquit server=1 at=1s\nfault hosts=2,airline loss=100%", 5, 0),
    ("\nmove 1s\nquit server=1 at=3s", 1, 1),
    ("leave=2s\nmove 1s\nquit server=1 at=1s", 1, 0),
    ("wait=2s\nmove 1s\nquit server=1 at=1s", 1, 0),
    ("wait=3s\nmove 1s\nquit server=1 at=1s", 2, 0),
    ("\nmove 1s\nquit server=1 at=1s back=3s\ncrash server=2 at=0s\ncrash server=3 at=2s", 1, 0),
  )
  scenario = parser.parse("{search} {more}")
  alone = cost(scenario)
  expect (alone.calls, alone.dates, alone.waits.size) == (calls, 3 * calls, complete)
  played = simulation.run(scenario)
  expect played.calls.size == calls
  expect played.answers.count(answer => answer.outcome is :complete) == complete
}

// With one server and no delay, every millisecond is that server's turn, so the simulation calls
// just when a search with no sharing would. A server's retry waits for its next turn, and so comes
// a millisecond later, which is why network faults are left to the table above.
fn all_on_one_server(edit rng: random.Rng) -> Scenario {
  crowd = crowds.stormy(edit rng)
  Scenario {
    servers: 1,
    delay: Span { shortest: 0, longest: 0 },
    call_time: Span { shortest: crowd.call_time.longest, longest: crowd.call_time.longest },
    visits: crowd.visits.map(visit => Visit { ..visit, server: 1 }),
    outages: crowd.outages.filter(outage => outage.server == 1),
    move_time: if rng.chance(0.5) { none } else { some(rng.below(3000)) },
  }
}

test "the cost without sharing is what the searches cost when each is played alone" (seed: u32) {
  var rng = random.new(seed)
  for _ in 0..10 {
    scenario = all_on_one_server(edit rng)
    var total = Cost {}
    for visit in scenario.visits {
      alone = Visit { ..visit, request: Request { ..visit.request, visitor: VisitorId(0) } }
      played = simulation.run(Scenario { ..scenario, visits: [alone] })
      total.calls += played.calls.size
      for _, call in played.calls { total.dates += call.piece.days.size }
      answer = played.answers[0]
      if answer.outcome is :complete { total.waits.push(answer.at - visit.arrives) }
    }

    expect cost(scenario) == total
  }
}

test "overlapping searches each pay for all of their dates" {
  scenario = parser.parse("delay 10ms\n{search}\n{search.replace("ann", "bob")}")
  expect cost(scenario) == Cost { calls: 2, dates: 6, waits: [2020, 2020] }
}

test "a wait ends with the first reply to come, from whichever call" {
  (fault, wait) = each(("loss=100%", 4041), ("lag=1s", 3020), ("lag=3s", 4041))
  expect cost(parser.parse("delay 10ms\n{search}\nfault until=1s {fault}")).waits == [wait]
}

test "the first copy of a call, and of its reply, is the one that counts" {
  scenario = parser.parse("delay 0s..1s\ncall 2s\nfault duplicate=100%\n{search}")
  var network = Network(scenario), twin = Network(scenario)
  [call, call_again] = twin.arrivals(:server(1), :airline, 0) else panic("it's duplicated")
  replied = min(call, call_again) + twin.draw_call_time()
  [reply, reply_again] = twin.arrivals(:airline, :server(1), replied) else panic("it's duplicated")
  expect call != call_again and reply != reply_again
  expect reply_time(edit network, 1, 0) == min(reply, reply_again)
}

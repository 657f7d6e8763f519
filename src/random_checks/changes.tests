// Random checks that a server hears of changes to fares, even after a restart.
import ../crowds { for_keeping_scenarios }
import ../models/whereabouts { stays }
import ../scenario { Scenario }
import ../schedules { Millis, ServerId }
import ../simulation { run, run_watching }

// Returns the times at which the server comes back.
fn Scenario.restarts(self, server: ServerId) -> Set<Millis> {
  ends = @outages.filter_map(outage => if outage.server == server { outage.until } else { none })
  Set.of(ends.filter(end => not @is_down(server, end)))
}

test "on a healthy network, no restart gets me a fare from before a change" (seed: u32) {
  for_keeping_scenarios(seed, crowds.restarting, scenario => {
    played = run(scenario)
    for at, answer in played.answers {
      visit = scenario.visits[at]
      for stay in stays(scenario, visit, answer.at) {
        heard_before = stay.from - scenario.delay.longest
        if scenario.is_down(stay.server, stay.from) { continue }
        if scenario.restarts(stay.server).any(back => heard_before <= back <= stay.from) {
          continue
        }

        for change in scenario.changes {
          if change.route != visit.request.query.route or change.at >= heard_before { continue }
          expect answer.entries.all(entry => played.calls[entry.source].piece.started >= change.at)
        }
      }
    }
  })
}

test "a server is sent every change, and each route's latest again as it comes back" (seed: u32) {
  for_keeping_scenarios(seed, crowds.restarting, scenario => {
    var expected = List<(Int, Text, Millis)>(), sent = List<(Int, Text, Millis)>()
    for server in 1..=scenario.servers {
      for change in scenario.changes { expected.push((server, change.route, change.at)) }
      for back in scenario.restarts(server) {
        for route in Set.of(scenario.changes.map(change => change.route)) {
          earlier = scenario.changes.filter(change => change.route == route and change.at < back)
          expected.push((server, route, earlier.map(change => change.at).max() else continue))
        }
      }
    }

    _ = run_watching(scenario, step => {
      if step.event is :deliver(id, :change(change)) { sent.push((id, change.route, change.at)) }
    })

    expect sent.sorted() == expected.sorted()
  })
}

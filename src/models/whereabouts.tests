// A slow model of where a visitor is, worked out from the scenario alone.
import ../protocol { Answer }
import ../scenario { Scenario, Visit }
import ../schedules { Millis, ServerId }

// A visitor's time on one server, which they lose at `until`.
pub data Stay { server: ServerId, from: Millis, until: Millis? }

// Returns the servers that the visitor has reached by a time, if their search goes on that long.
pub fn stays(scenario: Scenario, visit: Visit, by: Millis) -> List<Stay> {
  var visited = List<Stay>(), server = visit.server, from = visit.arrives
  while from <= by {
    moments = [from] + scenario.outages.map(outage => outage.from)
    until = moments.filter(moment => moment >= from and scenario.is_down(server, moment)).min()
    visited.push(Stay { server, from, until })
    from = (until else break) + (scenario.move_time else break)
    var up = List<ServerId>()
    for other in 1..=scenario.servers {
      if not scenario.is_down(other, from) { up.push(other) }
    }

    server = up.first_where(other => other > server) else up.first() else break
  }

  visited
}

// Returns the visit as its last server saw it.
pub fn last_arrival(scenario: Scenario, answer: Answer) -> Visit {
  visit = scenario.visits[Int(answer.visitor)]
  visited = stays(scenario, visit, answer.at)
  Visit {
    ..visit,
    server: visited[visited.size - 1].server,
    arrives: visited[visited.size - 1].from,
  }
}

// Returns when the visitor lost their last server, if their search then ended during a move.
pub fn lost_on_the_way(scenario: Scenario, answer: Answer) -> Millis? {
  lost = try stays(scenario, scenario.visits[Int(answer.visitor)], answer.at).last()?.until
  if scenario.move_time is not none and lost <= answer.at { lost } else { none }
}

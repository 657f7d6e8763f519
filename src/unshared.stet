// What the same scenario would cost with no sharing: each search calls the airline at once for all
// of its dates, and calls again whenever the reply is overdue, or it has moved to another server.
import ./network { Network }
import ./scenario { Scenario, Visit }
import ./schedules { Millis, ServerId }
import ./simulation

// There's a wait for each complete search.
pub data Cost { calls: Int = 0, dates: Int = 0, waits: List<Millis> = [] }

// When the server is next down, which may be now, or else the limit.
fn up_until(scenario: Scenario, server: ServerId, now: Millis, limit: Millis) -> Millis {
  if scenario.is_down(server, now) { return now }
  var end = limit
  for outage in scenario.outages {
    if outage.server == server and outage.from > now { end = min(end, outage.from) }
  }

  end
}

// Returns when a call's reply arrives, or none if the call or the reply is lost.
fn reply_time(edit network: Network, server: ServerId, sent: Millis) -> Millis? {
  received = try network.arrivals(:server(server), :airline, sent).min()
  replied = received + network.draw_call_time()
  network.arrivals(:airline, :server(server), replied).min()
}

fn Cost.add_search(edit self, edit network: Network, scenario: Scenario, visit: Visit) {
  gives_up = min(visit.request.deadline, visit.leaves else visit.request.deadline)
  var server = visit.server, now = visit.arrives
  while now < gives_up {
    var end = up_until(scenario, server, now, gives_up), is_complete = false
    while now < end {
      @calls += 1
      @dates += visit.request.dates.last - visit.request.dates.first + 1
      if reply_time(edit network, server, now) is some(at) and at < end {
        end = at
        is_complete = true
      }

      now += simulation.cluster_of(scenario).call_timeout()
    }

    if is_complete { return @waits.push(end - visit.arrives) }
    now = end + (scenario.move_time else return)
    server = scenario.next_server(server, now) else return
  }
}

pub fn cost(scenario: Scenario) -> Cost {
  var network = Network(scenario), total = Cost {}
  for visit in scenario.visits { total.add_search(edit network, scenario, visit) }
  total
}

// What the same scenario would cost with no sharing: each search calls the airline at once for all
// of its dates, and calls again whenever the reply is overdue.
import ./network { Network }
import ./scenario { Scenario, Visit }
import ./schedules { Millis }
import ./simulation

// There's a wait for each complete search.
pub data Cost { calls: Int = 0, dates: Int = 0, waits: List<Millis> = [] }

// When the search ends if no answer comes.
fn cutoff(scenario: Scenario, visit: Visit) -> Millis {
  var end = visit.request.deadline
  if visit.leaves is some(leaves) { end = min(end, leaves) }
  for outage in scenario.outages {
    if outage.server == visit.server and outage.from > visit.arrives { end = min(end, outage.from) }
  }

  end
}

// Returns when a call's reply arrives, or none if the call or the reply is lost.
fn reply_time(edit network: Network, visit: Visit, sent: Millis) -> Millis? {
  received = try network.arrivals(:server(visit.server), :airline, sent).min()
  replied = received + network.draw_call_time()
  network.arrivals(:airline, :server(visit.server), replied).min()
}

pub fn cost(scenario: Scenario) -> Cost {
  var network = Network(scenario), total = Cost {}
  for visit in scenario.visits {
    if scenario.is_down(visit.server, visit.arrives) { continue }
    var now = visit.arrives, end = cutoff(scenario, visit), is_complete = false
    while now < end {
      total.calls += 1
      total.dates += visit.request.dates.last - visit.request.dates.first + 1
      if reply_time(edit network, visit, now) is some(at) and at < end {
        end = at
        is_complete = true
      }

      now += simulation.cluster_of(scenario).call_timeout()
    }

    if is_complete { total.waits.push(end - visit.arrives) }
  }

  total
}

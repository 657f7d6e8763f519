// The simulated network, which delays, loses and repeats messages as a scenario says.
import random
import ./scenario { Fault, Host, Scenario, Span }
import ./schedules { Millis }

pub type Network { delay: Span, call_time: Span, faults: List<Fault>, rng: random.Rng }

pub fn Network.new(scenario: Scenario) -> Network {
  Network {
    delay: scenario.delay,
    call_time: scenario.call_time,
    faults: scenario.faults,
    rng: random.new(scenario.seed),
  }
}

fn draw(edit rng: random.Rng, span: Span) -> Millis {
  span.shortest + rng.below(span.longest - span.shortest + 1)
}

// Returns when each copy of a message arrives. There are none if it's lost.
pub fn Network.arrivals(edit self, sender: Host, receiver: Host, now: Millis) -> List<Millis> {
  var copies = 1, lag = 0
  for fault in @faults {
    if not fault.applies(sender, receiver, now) { continue }
    if @rng.below(100) < fault.loss { return [] }
    if @rng.below(100) < fault.duplication { copies = 2 }
    lag = max(lag, fault.lag)
  }

  List.filled_by(copies, _ => now + lag + draw(edit @rng, @delay))
}

// Returns how long the airline takes over a call.
pub fn Network.draw_call_time(edit self) -> Millis { draw(edit @rng, @call_time) }

test "a fault covers its link in both directions, for just its time" {
  cut = Fault { hosts: [:server(1), :airline], from: 10, until: 20, loss: 100 }
  var network = Network(Scenario { delay: Span { shortest: 5, longest: 5 }, faults: [cut] })
  expect network.arrivals(:server(1), :airline, 9) == [14]
  expect network.arrivals(:server(1), :airline, 10).is_empty()
  expect network.arrivals(:airline, :server(1), 19).is_empty()
  expect network.arrivals(:server(1), :server(2), 15) == [20]
  expect network.arrivals(:server(1), :airline, 20) == [25]
}

test "a message can be slowed and repeated" {
  faults: List<Fault> = [Fault { duplication: 100, lag: 30 }, Fault { lag: 100 }]
  var network = Network(Scenario { delay: Span { shortest: 5, longest: 5 }, faults })
  expect network.arrivals(:server(1), :server(2), 0) == [105, 105]
}

test "a fault loses and repeats its share of the messages" {
  (percent, fewest, most) = each((0, 0, 0), (30, 250, 350), (100, 1000, 1000))
  var lossy = Network(Scenario { faults: [Fault { loss: percent }] })
  var echoing = Network(Scenario { faults: [Fault { duplication: percent }] })
  var lost = 0, repeated = 0
  for now in 0..1000 {
    lost += 1 - lossy.arrivals(:server(1), :airline, now).size
    repeated += echoing.arrivals(:server(1), :airline, now).size - 1
  }

  expect fewest <= lost <= most and fewest <= repeated <= most
}

// Random checks of how long lost pieces can keep a visitor waiting. They work their limits out from
// README.md, and not from the servers' own.
import ../crowds { for_scenarios }
import ../measures { day_count, longest_call, round_length }
import ../models/whereabouts { last_arrival, lost_on_the_way }
import ../scenario { Scenario }
import ../schedules { Millis, PieceId, ServerId, VisitorId }
import ../simulation { Run, run, run_watching }

// At worst I lose two pieces for a date before one is answered. If just one server is cut off I
// lose only one, since I don't go back to it. That makes this bound tighter than the next test's.
test "if my server can reach the airline, those that can't don't keep me waiting" (seed: u32) {
  set_time_limit(120s)
  for_scenarios(seed, each(crowds.cut_off, crowds.cut_off_and_busy), scenario => {
    cut_off = scenario.faults.size
    attempts = 1 + min(cut_off, 2)
    for at, answer in run(scenario).answers {
      visit = scenario.visits[at]
      if scenario.faults.any(fault => fault.hosts.has(:server(visit.server))) { continue }

      // A piece is given up on its owner's turn, and taken over on another's.
      limit =
        attempts * (longest_call(scenario) + 2 * round_length(scenario)) + round_length(scenario)
      expect answer.at - visit.arrives <= limit
      expect answer.outcome is :complete or answer.at == visit.request.deadline
    }
  })
}

fn Scenario.can_reach_airline(self, server: ServerId) -> Bool {
  not @faults.any(
    fault => (fault.loss > 0 or fault.lag > 0)
      and fault.hosts.all(host => host == :airline or host == :server(server))
  )
}

// The longest wait on another server's piece that's then lost. It's answered or given up, the last
// news of it arrives, nothing more comes, and a pulse and then a turn find that out.
fn Scenario.longest_loss(self) -> Millis {
  delay = @delay.longest
  lag = @faults.map(fault => fault.lag).max() else 0
  longest_call(self)
    + round_length(self)
    + lag
    + delay
    + max(3 * 250 + delay, 2 * delay)
    + 250
    + round_length(self)
}

// Plays a scenario, and also returns the other servers' pieces that each visitor was seen to
// subscribe to, by how often they had moved.
fn run_with_subscriptions(scenario: Scenario) -> (Run, Map<(VisitorId, Int), Set<PieceId>>) {
  var subscribed = Map<(VisitorId, Int), Set<PieceId>>()
  played = run_watching(scenario, step => {
    :deliver(_, :message(_, :subscribe(id, visitors))) = step.event else return
    for visitor, given in visitors {
      subscribed.get_or_insert((visitor, given.moves), Set()).add(id)
    }
  })

  (played, subscribed)
}

test "if my server can reach the airline, I wait on two of the others' pieces at most" (seed: u32) {
  set_time_limit(120s)
  for_scenarios(seed, each(crowds.troubled, crowds.moving), scenario => {
    (played, subscribed) = run_with_subscriptions(scenario)
    limit = round_length(scenario) + 2 * scenario.longest_loss() + longest_call(scenario)
    for at, answer in played.answers {
      visit = last_arrival(scenario, answer)
      if not scenario.can_reach_airline(visit.server) { continue }
      expect (lost_on_the_way(scenario, answer) else answer.at) - visit.arrives <= limit

      // A subscription doesn't say which dates it's for, so this is exact only for a single date.
      pieces = subscribed.get((answer.visitor, played.paths[at].size - 1)) else continue
      expect pieces.size <= 2 * day_count(visit)
    }
  })
}

test "if my server can't reach the airline, another's calls still answer me" (seed: u32) {
  set_time_limit(120s)
  for_scenarios(seed, crowds.cut_off_until_helped, scenario => {
    for at, answer in run(scenario).answers {
      expect scenario.can_reach_airline(scenario.visits[at].server) or answer.outcome is :complete
    }
  })
}

// Random checks of what a visitor can count on once they're registered for a piece.
import ../crowds { for_scenarios }
import ../fetches { Registration }
import ../measures { asks_for, day_count, round_length }
import ../models/whereabouts { last_arrival, lost_on_the_way, stays }
import ../scenario { Scenario }
import ../schedules { Millis, PieceId, ServerId, VisitorId }
import ../simulation { Event, Run, run, run_watching }

// Returns the visitors that an event shows to be registered for a piece.
fn registrations_shown(event: Event) -> (PieceId, Map<VisitorId, Registration>)? {
  :deliver(_, :message(_, message)) = event else return none
  match message {
    :subscribe(id, visitors) => (id, visitors)
    :notice(notice) if notice.status is :underway(visitors) | :abandoned(visitors) =>
      (notice.piece.id, visitors)
    else => none
  }
}

// Plays a scenario, and also returns the visitors who were seen to register for each piece, with
// how often they had moved.
fn run_with_registrations(scenario: Scenario) -> (Run, Map<PieceId, Set<(VisitorId, Int)>>) {
  var registered = Map<PieceId, Set<(VisitorId, Int)>>()
  played = run_watching(scenario, step => {
    if registrations_shown(step.event) is some((id, visitors)) and step.fate(id) is :unanswered {
      registered.get_or_insert(id, Set()).extend(visitors.map((who, given) => (who, given.moves)))
    }
  })

  (played, registered)
}

test "whatever fails, a piece is never canceled while a registered visitor waits" (seed: u32) {
  for_scenarios(seed, each(crowds.stormy, crowds.lagging, crowds.moving), scenario => {
    (played, registered) = run_with_registrations(scenario)
    for id, visitors in registered {
      :canceled(at) = played.calls[id].fate else continue
      for (visitor, moves) in visitors {
        if played.answers[Int(visitor)].at <= at { continue }
        stay = stays(scenario, scenario.visits[Int(visitor)], at)[moves]
        expect scenario.move_time is not none and stay.until is some(lost) and lost <= at
      }
    }
  })
}

// Returns when a message between two servers has certainly arrived, or none if their link is
// faulty.
fn arrives_by(scenario: Scenario, sender: ServerId, receiver: ServerId, sent: Millis) -> Millis? {
  if sender == receiver { return sent }
  is_faulty = scenario.faults.any(
    fault => (fault.loss > 0 or fault.lag > 0)
      and fault.applies(:server(sender), :server(receiver), sent)
  )
  if is_faulty { none } else { sent + scenario.delay.longest }
}

test "I get the dates of an answered call that I registered for, one delay later" (seed: u32) {
  for_scenarios(seed, each(crowds.stormy, crowds.lagging, crowds.moving), scenario => {
    (played, registered) = run_with_registrations(scenario)
    for at, answer in played.answers {
      visit = last_arrival(scenario, answer)
      lost = lost_on_the_way(scenario, answer)

      // The time by which each date has to have come.
      var due = Map<Int, Millis>()
      for id, visitors in registered {
        call = played.calls[id]
        :answered(replied) = call.fate else continue
        if not visitors.has((answer.visitor, played.paths[at].size - 1)) { continue }
        limit = arrives_by(scenario, id.owner, visit.server, replied) else continue
        if lost is some(moving_from) and moving_from <= limit { continue }
        for day in call.piece.days {
          if asks_for(visit, day) { due[day] = min(limit, due.get(day) else limit) }
        }
      }

      if due.size == day_count(visit) { expect due.any((_, limit) => answer.at <= limit) }

      if answer.outcome is not :complete | :timed_out or lost is not none { continue }
      for day, limit in due {
        if answer.at <= limit { continue }
        expect answer.entries.any(
          entry => entry.schedule.day == day and entry.schedule.read_at <= limit
        )
      }
    }
  })
}

// A canceled piece would cost its visitors a second call's time, which this bound leaves no room
// for.
test "other visitors leaving never makes me wait for a second call" (seed: u32) {
  for_scenarios(seed, crowds.impatient, scenario => {
    delay = scenario.delay.longest
    round = round_length(scenario)
    for at, answer in run(scenario).answers {
      waited = answer.at - scenario.visits[at].arrives
      expect waited <= scenario.call_time.longest + 3 * round + 5 * delay
    }
  })
}

// Random checks of how soon a lost piece is taken over, and what that costs. They work their limits
// out from README.md, and not from the servers' own.
import ../crowds { for_scenarios }
import ../measures { longest_call, round_length }
import ../models/whereabouts { last_arrival }
import ../scenario { Outage, Scenario, Visit }
import ../schedules { Day, Millis, PieceId }
import ../simulation { Run, run }
import ./extra_calls { crossed_cancellations, follows_two_losses }

// When every waiting server knows that it's no use waiting for the server that stopped.
fn known_lost_by(scenario: Scenario, played: Run, outage: Outage) -> Millis {
  delay = scenario.delay.longest

  // A server that quits has nothing to hand over of a piece that it has just finished, although a
  // subscription may still be on its way.
  has_just_finished = played.calls.any(
    (id, call) => id.owner == outage.server
      and call.fate is :answered(at)
      and outage.from - 2 * delay <= at <= outage.from
  )
  if not outage.is_crash and not has_just_finished { return outage.from + delay }

  // Its last notice arrives, three more are missed, and the next pulse finds that out. A finished
  // piece's results are also given a round trip.
  silence = max(3 * 250 + delay, if has_just_finished { 2 * delay } else { 0 })
  outage.from + delay + silence + 250
}

// Whether a call that could give the visitor this date was out by that time, and wasn't lost.
fn Run.has_called_for(self, visit: Visit, day: Day, by: Millis) -> Bool {
  @calls.any(
    (_, call) => call.fate is not :unanswered
      and call.piece.query == visit.request.query
      and call.piece.days.has(day)
      and visit.request.fresh_since <= call.piece.started <= by
  )
}

test "after a crash or a quit, my dates are called for within one more round" (seed: u32) {
  for_scenarios(seed, each(crowds.one_outage, crowds.one_outage_and_moves), scenario => {
    played = run(scenario)
    outage = scenario.outages[0]
    known = known_lost_by(scenario, played, outage)
    for answer in played.answers {
      visit = last_arrival(scenario, answer)
      if visit.server == outage.server and scenario.is_down(visit.server, answer.at) { continue }
      expect answer.outcome is :complete

      crossed = crossed_cancellations(played, visit, answer, scenario.delay.longest).max()
      called_by = max(max(visit.arrives, known), crossed else known) + round_length(scenario)
      for entry in answer.entries {
        expect played.has_called_for(visit, entry.schedule.day, called_by)
      }

      // The call, its reply and the results each take one delay.
      expect answer.at <= called_by + scenario.call_time.longest + 3 * scenario.delay.longest
    }
  })
}

// A second server calls again only after two losses, or if the first heir's call ended before it
// could join, since a takeover doesn't look at kept results.
test "only a lost piece is taken over, and by one server at a time" (seed: u32) {
  for_scenarios(seed, each(crowds.one_outage, crowds.one_outage_and_moves), scenario => {
    played = run(scenario)
    outage = scenario.outages[0]
    var heir_ended = Map<PieceId, Millis>()
    for _, call in played.calls {
      id = call.piece.replaces else continue
      lost = played.calls[id]
      expect call.piece.days == lost.piece.days

      // To a server that was down as a piece ended, its owner seems to have fallen silent.
      missed_its_end = call.piece.id.owner == outage.server
        and lost.fate is :answered(at) | :canceled(at)
        and outage.until is some(back)
        and outage.from - scenario.delay.longest <= at < back
      if missed_its_end { continue }

      expect id.owner == outage.server and lost.fate is :unanswered
      expect lost.piece.started < outage.from <= call.piece.started
      if heir_ended.get(id) is some(ended) {
        expect ended <= call.piece.started or follows_two_losses(played, scenario, call.piece)
      }

      heir_ended[id] = match call.fate {
        :answered(at) | :canceled(at) => at
        :unanswered => panic("an heir's call ends, since only one server stops")
      }
    }
  })
}

test "until a second loss, each call that an outage cuts off costs at most one more" (seed: u32) {
  for_scenarios(seed, crowds.stopping_midway, scenario => {
    played = run(scenario)
    cut_off = played.calls.count(
      (id, call) => call.fate is not :answered(_)
        and scenario.outages.any(outage => outage.server == id.owner)
    )
    var taken_over = Set<PieceId>(), excused = 0
    for _, call in played.calls {
      is_first_heir = taken_over.add(call.piece.replaces else continue)
      if not is_first_heir and follows_two_losses(played, scenario, call.piece) { excused += 1 }
    }

    without_outages = run(Scenario { ..scenario, outages: [] }).calls.size
    expect played.calls.size <= without_outages + cut_off + excused
    for at, answer in played.answers {
      expect answer.outcome is :complete or scenario.is_down(scenario.visits[at].server, answer.at)
    }
  })
}

test "a server that got no reply tries again only once the others have had a turn" (seed: u32) {
  set_time_limit(120s)
  for_scenarios(seed, each(crowds.cut_off, crowds.lagging), scenario => {
    played = run(scenario)
    for id, call in played.calls {
      lost = call.piece.replaces else continue
      if lost.owner != id.owner { continue }
      overdue = played.calls[lost].piece.started + longest_call(scenario)
      expect call.piece.started > overdue + round_length(scenario)
    }
  })
}

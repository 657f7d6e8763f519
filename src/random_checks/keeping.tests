// Random checks of which kept results a search takes, and which of them a change rules out.
import ../crowds { for_keeping_scenarios }
import ../measures { day_count, has_change_between }
import ../models/hearing { run_with_model }
import ../models/whereabouts { last_arrival, lost_on_the_way }
import ../schedules { Day, PieceId }
import ../simulation { run }

test "I take just what my server keeps for me, and nothing from before a change it knew" (
  seed: u32,
) {
  make = each(crowds.impatient, crowds.stormy, crowds.lagging, crowds.moving)
  for_keeping_scenarios(seed, make, scenario => {
    (played, on_arrival) = run_with_model(scenario)
    for at, answer in played.answers {
      (visit, heard) = (last_arrival(scenario, answer), on_arrival[at])
      if visit.arrives == visit.request.deadline {
        expect answer.outcome is :timed_out | :left and answer.entries.is_empty()
        continue
      }

      var kept = List<(Day, PieceId)>()
      for day in visit.request.dates.first..=visit.request.dates.last {
        if heard.source(visit, day, scenario.keep) is some(id) { kept.push((day, id)) }
      }

      if kept.size == day_count(visit) {
        expect (answer.outcome, answer.at) == (:complete, visit.arrives)
      }

      if answer.outcome is not :complete | :timed_out { continue }
      if lost_on_the_way(scenario, answer) is not none { continue }
      taken = answer.entries.filter(entry => entry.was_kept)
      expect taken.map(entry => (entry.schedule.day, entry.source)) == kept
      expect not answer.entries.any(entry => heard.rules_out(played.calls[entry.source].piece))
    }
  })
}

test "on a healthy network, replies and changes count everywhere one delay later" (seed: u32) {
  for_keeping_scenarios(seed, each(crowds.patient, crowds.impatient), scenario => {
    played = run(scenario)
    for at, answer in played.answers {
      visit = scenario.visits[at]
      heard_before = visit.arrives - scenario.delay.longest
      for entry in answer.entries {
        started = played.calls[entry.source].piece.started
        expect not scenario.changes.any(
          change => change.route == visit.request.query.route and started < change.at < heard_before
        )

        for _, call in played.calls {
          :answered(replied) = call.fate else continue
          piece = call.piece
          is_usable = piece.query == visit.request.query
            and piece.days.has(entry.schedule.day)
            and visit.arrives - piece.started < scenario.keep
            and piece.started >= visit.request.fresh_since
            and not has_change_between(scenario, piece.started, visit)
          if is_usable and replied < heard_before {
            expect entry.was_kept and started >= piece.started
          }
        }
      }
    }
  })
}

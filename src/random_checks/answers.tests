// Random checks of what an answer holds, and when it comes.
import ../airline
import ../crowds { for_scenarios }
import ../measures { asks_for, day_count }
import ../models/whereabouts { last_arrival, stays }
import ../simulation { run }

test "whatever fails, each line of an answer is right, fresh and there once" (seed: u32) {
  for_scenarios(seed, each(crowds.stormy, crowds.lagging, crowds.moving), scenario => {
    played = run(scenario)
    for at, answer in played.answers {
      visit = scenario.visits[at]
      request = visit.request
      expect answer.visitor == request.visitor
      expect visit.arrives <= answer.at <= min(request.deadline, visit.leaves else request.deadline)

      expect (answer.entries.size == day_count(visit)) == (answer.outcome is :complete)
      expect Set.of(answer.entries.map(entry => entry.schedule.day)).size == answer.entries.size
      for entry in answer.entries {
        schedule = entry.schedule
        expect asks_for(visit, schedule.day)
        expect schedule == airline.schedule(request.query, schedule.day, schedule.read_at)
        expect request.fresh_since <= schedule.read_at <= answer.at

        call = played.calls[entry.source]
        expect call.piece.query == request.query and call.piece.days.has(schedule.day)
        expect call.fate is not :unanswered
      }
    }
  })
}

test "nothing is done for me in my deadline's millisecond, or after it" (seed: u32) {
  for_scenarios(seed, each(crowds.last_moment, crowds.stormy, crowds.moving), scenario => {
    played = run(scenario)
    for at, answer in played.answers {
      visit = scenario.visits[at]
      if answer.outcome is :complete { expect answer.at < visit.request.deadline }
      for entry in answer.entries {
        if played.calls[entry.source].fate is :answered(replied) {
          expect replied < visit.request.deadline
        }
      }
    }

    for id, call in played.calls {
      expect scenario.visits.any(
        visit => stays(scenario, visit, call.piece.started).last()?.server == id.owner
          and visit.request.query == call.piece.query
          and visit.arrives <= call.piece.started < visit.request.deadline
          and call.piece.days.any(day => asks_for(visit, day))
      )
    }
  })
}

test "once the faults are over, everyone who's still waiting gets an answer" (seed: u32) {
  for_scenarios(seed, each(crowds.stormy, crowds.moving), scenario => {
    for answer in run(scenario).answers {
      visit = last_arrival(scenario, answer)
      expect answer.at < crowds.calm_from + 15_000
      match answer.outcome {
        :complete => {}
        :left => expect visit.leaves == answer.at
        :timed_out => expect visit.request.deadline == answer.at
        :server_quit | :server_crashed | :server_down =>
          expect scenario.is_down(visit.server, answer.at)
      }
    }
  })
}

test "a scenario always plays the same way" (seed: u32) {
  for_scenarios(seed, each(crowds.stormy, crowds.moving), scenario => {
    expect run(scenario) == run(scenario)
  })
}

// Random checks that no call is made needlessly, and the excuses for one that seems to be.
import ../crowds { for_scenarios }
import ../measures { asks_for, has_change_between }
import ../models/whereabouts { stays }
import ../protocol { Answer }
import ../scenario { Scenario, Visit }
import ../schedules { Millis, Piece }
import ../simulation { Call, Run, run }

// A subscription that crosses a cancellation has its dates fetched again, with or without an
// outage. Returns when the visitor's server heard of each cancellation that theirs may have
// crossed.
pub fn crossed_cancellations(
  played: Run,
  visit: Visit,
  answer: Answer,
  delay: Millis,
) -> List<Millis> {
  played.calls.filter_map((id, call) => {
    :canceled(at) = call.fate else return none
    could_cross = id.owner != visit.server
      and visit.arrives - delay <= at < answer.at
      and call.piece.query == visit.request.query
      and call.piece.days.any(day => asks_for(visit, day))
    if could_cross { some(at + delay) } else { none }
  })
}

// The most subscriptions that can have crossed a cancellation.
pub fn crossings(played: Run, scenario: Scenario) -> Int {
  scenario.visits.sum(visit => {
    answer = played.answers[Int(visit.request.visitor)]
    crossed_cancellations(played, visit, answer, scenario.delay.longest).size
  })
}

// Whether the visitor, on a healthy network, could have waited on this call in vain.
fn Scenario.could_lose(self, visit: Visit, call: Call) -> Bool {
  delay = @delay.longest
  call.piece.query == visit.request.query
    and call.piece.started >= visit.request.fresh_since
    and match call.fate {
      :unanswered => true
      :canceled(at) => visit.arrives <= at + delay
      :answered(at) => @outages.any(
        outage => outage.server == call.piece.id.owner and at <= outage.from <= at + 2 * delay
      )
    }
}

// Whether a visitor on the piece's server could have lost two of the others' pieces for one of its
// dates. That's the one excuse for calling although another server is.
pub fn follows_two_losses(played: Run, scenario: Scenario, piece: Piece) -> Bool {
  others = played.calls.values()
    .filter(call => call.piece.id.owner != piece.id.owner and call.piece.started < piece.started)
  scenario.visits.any(
    visit => visit.request.query == piece.query
      and piece.started <= played.answers[Int(visit.request.visitor)].at
      and stays(scenario, visit, piece.started).last()?.server == piece.id.owner
      and piece.days.any(
        day => asks_for(visit, day)
          and others.count(call => call.piece.days.has(day) and scenario.could_lose(visit, call))
            >= 2
      )
  )
}

test "when all is well, a date is fetched twice at once only for freshness or after two losses" (
  seed: u32,
) {
  for_scenarios(seed, each(crowds.patient, crowds.distant), scenario => {
    played = run(scenario)
    expect played.answers.all(answer => answer.outcome is :complete)
    expect played.calls.size <= scenario.visits.size + crossings(played, scenario)

    calls = played.calls.values()
    for position, earlier in calls {
      :answered(ended) = earlier.fate else continue
      for later in calls[position + 1..] {
        if later.piece.query != earlier.piece.query or later.piece.started >= ended { continue }
        is_elsewhere = later.piece.id.owner != earlier.piece.id.owner
        if is_elsewhere and follows_two_losses(played, scenario, later.piece) { continue }
        for day in later.piece.days.filter(each_day => earlier.piece.days.has(each_day)) {
          expect scenario.visits.any(
            visit => visit.server == later.piece.id.owner
              and visit.arrives <= later.piece.started
              and visit.request.query == later.piece.query
              and asks_for(visit, day)
              and (visit.request.fresh_since > earlier.piece.started
                or has_change_between(scenario, earlier.piece.started, visit))
          )
        }
      }
    }
  })
}

// The dates and times that the tests reason with. They're worked out from README.md, and not from
// the servers' own code.
import ./scenario { Scenario, Visit }
import ./schedules { Day, Millis }

pub fn asks_for(visit: Visit, day: Day) -> Bool {
  visit.request.dates.first <= day <= visit.request.dates.last
}

pub fn day_count(visit: Visit) -> Int { visit.request.dates.last - visit.request.dates.first + 1 }

// How long a round of turns takes, which is the longest wait for a server's turn.
pub fn round_length(scenario: Scenario) -> Millis {
  scenario.servers * (scenario.delay.longest + 1)
}

// The longest that a call and its reply take on a healthy network.
pub fn longest_call(scenario: Scenario) -> Millis {
  scenario.call_time.longest + 2 * scenario.delay.longest
}

// Whether the fares of the visitor's route changed after this time, and before they arrived.
pub fn has_change_between(scenario: Scenario, started: Millis, visit: Visit) -> Bool {
  scenario.changes.any(
    change => change.route == visit.request.query.route and started < change.at < visit.arrives
  )
}

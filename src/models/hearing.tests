// A slow model of what a server knows: all that has reached it since it started, in order.
import ../scenario { Scenario, Visit }
import ../schedules { Change, Day, Millis, Piece, PieceId, Results }
import ../simulation { Run, run_watching }
import ./whereabouts { stays }

pub data Heard { results: List<Results> = [], changes: List<Change> = [] }

pub fn Heard.rules_out(self, piece: Piece) -> Bool {
  @changes.any(change => change.route == piece.query.route and piece.started < change.at)
}

// Returns the call that an arriving visitor should take a date from.
pub fn Heard.source(self, visit: Visit, day: Day, keep: Millis) -> PieceId? {
  usable = @results
    .map(results => results.piece)
    .filter(
      piece => piece.query == visit.request.query
        and piece.days.has(day)
        and visit.arrives - piece.started < keep
        and piece.started >= visit.request.fresh_since
        and not @rules_out(piece)
    )
  usable.first_where(piece => usable.all(other => other.started <= piece.started))?.id
}

// Plays a scenario, and also returns what each visitor's server had heard when they arrived. After
// a move, that's the new server's results, and the changes that any of theirs had heard.
pub fn run_with_model(scenario: Scenario) -> (Run, List<Heard>) {
  var heard = List.filled(scenario.servers, Heard {})
  var on_arrival = List.filled(scenario.visits.size, Heard {})
  played = run_watching(scenario, step => match step.event {
    :stop(outage) => heard[outage.server - 1] = Heard {}
    :arrive(visitor) => on_arrival[Int(visitor)] = heard[scenario.visits[Int(visitor)].server - 1]
    :finish_move(visitor) if not step.has_ended(visitor) => {
      visited = stays(scenario, scenario.visits[Int(visitor)], step.at)
      stay = visited[visited.size - 1]
      if stay.from == step.at {
        on_arrival[Int(visitor)].results = heard[stay.server - 1].results
        on_arrival[Int(visitor)].changes += heard[stay.server - 1].changes
      }
    }
    :deliver(id, input) if not scenario.is_down(id, step.at) => match input {
      :change(change) => heard[id - 1].changes.push(change)
      :message(_, :results(results)) => heard[id - 1].results.push(results)
      :reply(results) if results.piece.id.boot == step.boot(id) =>
        heard[id - 1].results.push(results)
      else => {}
    }
    else => {}
  })

  (played, on_arrival)
}

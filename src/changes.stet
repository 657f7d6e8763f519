// The latest changes to fares that a server, or the airline, knows of.
import ./schedules { Change, Millis, Request }

pub type Changes { pub readonly latest: Map<Text, Millis> }  // By route.

pub fn Changes.new() -> Changes { Changes { latest: Map() } }

pub fn Changes.hear(edit self, change: Change) {
  edit at = @latest.get_or_insert(change.route, change.at)
  at = max(at, change.at)
}

// Returns the earliest start of a call that's fresh enough, and isn't from before a change.
pub fn Changes.fresh_since(self, request: Request) -> Millis {
  changed = @latest.get(request.query.route) else return request.fresh_since
  max(request.fresh_since, changed)
}

// Makes the calls from before a change too old for a search that's arriving. Nothing is thrown
// away, so the searches that have already arrived carry on as before.
pub fn Changes.apply_to(self, take request: Request) -> Request {
  request.fresh_since = @fresh_since(request)
  request
}

// What visitors ask for, and what the airline's schedule system returns.
import time

// A length of time, or the time since the simulation began, in milliseconds.
pub type Millis = Int

pub type Day = time.DayNumber
pub type ServerId = Int where 1 <= it <= 65_535
pub type VisitorId = distinct Int

// Both ends are included.
pub data Dates { first: Day, last: Day } where first <= last

// The filters are sorted and have no repeats, so that the same set always compares as equal.
pub type Query { pub readonly route: Text, pub readonly filters: List<Text> }

pub fn Query.new(route: Str, filters: [Text]) -> Query {
  var distinct_filters = filters.sorted()
  distinct_filters.dedup()
  Query { route, filters: distinct_filters }
}

pub data Request {
  visitor: VisitorId,
  query: Query,
  dates: Dates,
  fresh_since: Millis,  // A call that started before this is too old for the visitor.
  deadline: Millis,
  moves: Int = 0,  // How often the visitor has moved, so that older news of them can be ignored.
}

// A server forgets its serial numbers when it stops, so an id also says which boot it's from.
pub data PieceId { owner: ServerId, boot: Int, serial: Int }

// One call to the airline. A piece that changes hands gets a new id, since its call starts again.
pub data Piece {
  id: PieceId,
  query: Query,
  days: Set<Day>,
  started: Millis,
  replaces: PieceId? = none,
}

// When the piece's results become too old to keep.
pub fn Piece.expiry(self, keep: Millis) -> Millis { @started + keep }

// One date's schedule, as the airline had it at `read_at`.
pub data Schedule { day: Day, flights: Int, lowest_fare: Int, read_at: Millis }

pub data Results { piece: Piece, schedules: List<Schedule> }

// The airline's news that a route's fares changed.
pub data Change { route: Text, at: Millis }

test "filters match in any order, and only if they're the same set" {
  query = Query.new("LHR-JFK", ["nonstop", "economy"])
  expect query == Query.new("LHR-JFK", ["economy", "nonstop", "economy"])
  expect query != Query.new("LHR-JFK", ["economy"])
  expect query != Query.new("JFK-LHR", ["economy", "nonstop"])
}

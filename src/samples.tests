// Small values for the tests of the servers' rules. Dates are plain day numbers.
import ./schedules { Dates, Day, Piece, PieceId, Query, Request, Results, Schedule, VisitorId }

pub fn economy() -> Query { Query.new("LHR-JFK", ["economy"]) }

pub fn request(first: Day, last: Day, visitor: Int = 1) -> Request {
  Request {
    visitor: VisitorId(visitor),
    query: economy(),
    dates: Dates { first, last },
    fresh_since: 0,
    deadline: 10_000,
  }
}

pub fn piece(serial: Int, days: [Day]) -> Piece {
  Piece {
    id: PieceId { owner: 1, boot: 0, serial },
    query: economy(),
    days: Set.of(days),
    started: 0,
  }
}

pub fn results(fetched: Piece) -> Results {
  Results {
    piece: fetched,
    schedules: fetched.days.map(day => Schedule { day, flights: 1, lowest_fare: 99, read_at: 0 }),
  }
}

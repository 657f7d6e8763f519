// The airline's made-up schedules. They differ by route, filters and date, and fares change every
// second, so a wrong or stale line in an answer shows.
import fnv
import splitmix
import ./schedules { Day, Millis, Piece, Query, Results, Schedule }

pub fn schedule(query: Query, day: Day, now: Millis) -> Schedule {
  key = splitmix.mix(fnv.hash_64("{query.route} {query.filters.join(",")} {day}"))
  surcharge = splitmix.mix(key +% u64(now / 1000)) % 40
  Schedule {
    day,
    flights: 1 + Int(key % 6),
    lowest_fare: 150 + Int((key >> 8) % 400) + Int(surcharge),
    read_at: now,
  }
}

pub fn look_up(piece: Piece, now: Millis) -> Results {
  Results { piece, schedules: piece.days.map(day => schedule(piece.query, day, now)) }
}

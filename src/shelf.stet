// The finished results that a server keeps for one route and set of filters.
import ./schedules { Day, Millis, Piece, Results, Schedule }

// One date of a call's results.
pub data Kept { schedule: Schedule, results: Frozen<Results> }

// Only the call that started last is kept for a date. It's the freshest, and the last to expire.
pub type Shelf { pub readonly days: Map<Day, Kept> }
  claim every day, kept in @days {
    kept.schedule.day == day and kept.results.schedules.has(kept.schedule)
  }

pub fn Shelf.new() -> Shelf { Shelf { days: Map() } }

pub fn Shelf.get(self, day: Day, now: Millis, keep: Millis) -> read Kept? {
  kept = try @days.get(day)
  if now < kept.results.piece.expiry(keep) { kept } else { none }
}

pub fn Shelf.add(edit self, results: Frozen<Results>) {
  claim @has_all(results)
  claim every day, before in old @days {
    @days.get(day) is some(after) and may_replace(after, before)
  }

  claim every day, kept in @days {
    identical(kept.results, results) or identical((old @days).get(day), kept)
  }

  for schedule in results.schedules {
    if @days.get(schedule.day) is some(kept)
        and kept.results.piece.started >= results.piece.started {
      continue
    }

    @days[schedule.day] = Kept { schedule, results }
  }
}

// Frees the results' dates, apart from any that a later call has replaced.
pub fn Shelf.discard(edit self, results: Results, now: Millis, keep: Millis) {
  claim retains(old self, self, now, keep)
  claim every day, kept in @days { identical((old @days).get(day), kept) }

  for schedule in results.schedules {
    if @get(schedule.day, now, keep) is none { @days.swap_remove(schedule.day) }
  }
}

// The terms for the claims, which are kept apart from the code that they judge.

pub spec fn is_young(piece: Piece, now: Millis, keep: Millis) -> Bool { now - piece.started < keep }

// Whether each of the results' dates is kept, from their call or one that started no earlier.
pub spec fn Shelf.has_all(self, results: Results) -> Bool {
  every schedule in results.schedules {
    @days.get(schedule.day) is some(kept) and kept.results.piece.started >= results.piece.started
  }
}

pub spec fn may_replace(after: Kept, before: Kept) -> Bool {
  identical(after, before) or after.results.piece.started > before.results.piece.started
}

// Whether each date that's young enough is still there, unless a later call has replaced it.
pub spec fn retains(before: Shelf, after: Shelf, now: Millis, keep: Millis) -> Bool {
  every day, kept in before.days {
    if is_young(kept.results.piece, now, keep) {
      after.days.get(day) is some(successor) and may_replace(successor, kept)
    }
  }
}

// The finished results that a server keeps for one route and set of filters.
import ./schedules { Day, Millis, Results, Schedule }

// One date of a call's results.
pub data Kept { schedule: Schedule, results: Frozen<Results> }

// Only the call that started last is kept for a date. It's the freshest, and the last to expire.
pub type Shelf { pub readonly days: Map<Day, Kept> }

pub fn Shelf.new() -> Shelf { Shelf { days: Map() } }

pub fn Shelf.get(self, day: Day, now: Millis, keep: Millis) -> read Kept? {
  kept = try @days.get(day)
  if now < kept.results.piece.expiry(keep) { kept } else { none }
}

pub fn Shelf.add(edit self, results: Frozen<Results>) {
  for schedule in results.schedules {
    if @days.get(schedule.day) is some(kept)
        and kept.results.piece.started >= results.piece.started {
      continue
    }

    @days[schedule.day] = Kept { schedule, results }
  }
}

// Frees the results' dates, apart from any that a later call has replaced.
pub fn Shelf.discard(edit self, results: Results, now: Millis, keep: Millis) {
  for schedule in results.schedules {
    if @get(schedule.day, now, keep) is none { @days.swap_remove(schedule.day) }
  }
}

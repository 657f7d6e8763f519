// One visitor's search: which piece each date is waiting for, and what has come back so far.
part search_losses

import ./schedules { Day, Millis, Piece, PieceId, Request, Results, Schedule, ServerId }
import ./shelf { Kept, Shelf, is_young }

// A line of an answer, with the piece that fetched it.
pub data Entry {
  schedule: Schedule,
  source: PieceId,
  was_kept: Bool = false,  // Whether it was taken from kept results on arrival.
}

pub type Slot = unplanned | awaiting(PieceId) | filled(Entry)

// There's one slot for each requested date, so pieces that overlap or arrive twice can't repeat
// one.
pub type Search {
  pub readonly request: Request,
  pub readonly server: ServerId,  // A visitor who moves begins a new search on their next one.
  pub readonly slots: List<Slot>,
  pub readonly joined: Set<PieceId> = Set(),  // The pieces whose owners should hear when it ends.

  // These decide which pieces it may wait on, by the rules in search_losses.stet.
  losses: Map<Day, Int> = Map(),       // How many of other servers' pieces each date has lost.
  let_down_by: Set<ServerId> = Set(),  // The servers that gave up its pieces, or fell silent.
  last_let_down: PieceId? = none,      // The latest of those pieces.
}
  claim @slots.size == @request.dates.last - @request.dates.first + 1
  claim every at, slot in @slots {
    if slot is :filled(entry) { entry.schedule.day == @request.dates.first + at }
  }

  // A date never loses more than two of other servers' pieces in a row, nor waits on a third.
  claim every day: Day { 0 <= @losses_on(day) <= 2 }
  claim every at, slot in @slots {
    if slot is :awaiting(id) and id.owner != @server { @losses_on(@request.dates.first + at) < 2 }
  }

pub fn Search.new(take request: Request, server: ServerId) -> Search {
  claim result.request == old request and result.server == server
  claim every day: Day { result.losses_on(day) == 0 }
  claim result.let_down_by.is_empty()
  claim every slot in result.slots { slot is :unplanned }

  day_count = request.dates.last - request.dates.first + 1
  Search { request, server, slots: List.filled(day_count, Slot.unplanned) }
}

fn may_use(request: Request, piece: Piece) -> Bool {
  piece.started >= request.fresh_since and piece.query == request.query
}

// The same rule for the claims, which are kept apart from the code that they judge.
pub spec fn suits(piece: Piece, request: Request) -> Bool {
  piece.query.route == request.query.route
    and piece.query.filters == request.query.filters
    and not (piece.started < request.fresh_since)
}

// Whether the results are suitable, and have every date that the search still lacks.
pub spec fn Search.is_completed_by(self, results: Results) -> Bool {
  suits(results.piece, @request) and every at, slot in @slots {
    slot is :filled(_)
      or any schedule in results.schedules { schedule.day == @request.dates.first + at }
  }
}

// The line that an arriving search should take from what's kept for one of its dates, if any.
pub spec fn usable_entry(candidate: Kept?, request: Request, now: Millis, keep: Millis) -> Entry? {
  kept = candidate else return none
  piece = kept.results.piece
  if not is_young(piece, now, keep) or not suits(piece, request) { return none }
  Entry { schedule: kept.schedule, source: piece.id, was_kept: true }
}

// Takes each date that's kept and fresh enough. This is for a search that has just arrived.
pub fn Search.take_kept(edit self, shelf: Shelf, now: Millis, keep: Millis) {
  claim @request == old @request
  claim every at, before in old @slots {
    usable = usable_entry(shelf.days.get(@request.dates.first + at), @request, now, keep)
    @slots[at] == if usable is some(entry) { :filled(entry) } else { before }
  }

  for at in 0..@slots.size {
    kept = shelf.get(@request.dates.first + at, now, keep) else continue
    piece = kept.results.piece
    if may_use(@request, piece) {
      @slots[at] = :filled(Entry { schedule: kept.schedule, source: piece.id, was_kept: true })
    }
  }
}

// Waits on the piece for each unplanned date that it has, unless the search's losses rule that out.
// Returns whether there were any.
pub fn Search.join(edit self, piece: Piece) -> Bool {
  claim @request == old @request and @losses == old @losses
  claim if result { suits(piece, @request) } else { @slots == old @slots }
  claim every at, before in old @slots {
    if before is :unplanned
        and suits(piece, @request)
        and piece.days.has(@request.dates.first + at)
        and (piece.id.owner == @server
          or (@losses_on(@request.dates.first + at) < 2 and not @avoids(piece))) {
      result and @slots[at] == :awaiting(piece.id)
    } else {
      @slots[at] == before
    }
  }

  if not may_use(@request, piece) { return false }
  var has_joined = false
  for at in 0..@slots.size {
    day = @request.dates.first + at
    if @slots[at] is :unplanned and piece.days.has(day) and @may_wait_on(piece, day) {
      @slots[at] = :awaiting(piece.id)
      has_joined = true
    }
  }

  if has_joined { @joined.add(piece.id) }
  has_joined
}

// Takes each missing date from the results, whichever piece it was waiting on.
pub fn Search.fill(edit self, results: Results) {
  claim @request == old @request and @losses == old @losses
  claim every at, before in old @slots {
    @slots[at] == before
      or (before is not :filled(_)
        and suits(results.piece, @request)
        and @slots[at] is :filled(entry)
        and entry.source == results.piece.id
        and results.schedules.has(entry.schedule))
  }

  claim if suits(results.piece, @request) {
    every schedule in results.schedules {
      if @request.dates.first <= schedule.day <= @request.dates.last {
        @slots[schedule.day - @request.dates.first] is :filled(_)
      }
    }
  }

  claim if (old self).is_completed_by(results) {
    every slot in @slots { slot is :filled(_) }
  }

  if not may_use(@request, results.piece) { return }
  for schedule in results.schedules {
    at = schedule.day - @request.dates.first
    if 0 <= at < @slots.size and @slots[at] is not :filled(_) {
      @slots[at] = :filled(Entry { schedule, source: results.piece.id })
    }
  }
}

pub fn Search.is_complete(self) -> Bool { @slots.all(slot => slot is :filled(_)) }

pub fn Search.has_gaps(self) -> Bool { @slots.any(slot => slot is :unplanned) }

// Returns the dates that no piece is fetching for this search.
pub fn Search.gaps(self) -> Set<Day> {
  claim every at, slot in @slots {
    result.has(@request.dates.first + at) == (slot is :unplanned)
  }

  claim every day in result { @request.dates.first <= day <= @request.dates.last }

  var days = Set<Day>()
  for at, slot in @slots {
    if slot is :unplanned { days.add(@request.dates.first + at) }
  }

  days
}

pub fn Search.awaited_pieces(self) -> Set<PieceId> {
  var pieces = Set<PieceId>()
  for slot in @slots {
    if slot is :awaiting(piece) { pieces.add(piece) }
  }

  pieces
}

// Returns the answer if every date has come.
pub fn Search.complete_answer(self) -> List<Entry>? {
  claim (result is not none) == every slot in @slots { slot is :filled(_) }
  claim if result is some(entries) {
    entries.size == @request.dates.last - @request.dates.first + 1 and every at, entry in entries {
      entry.schedule.day == @request.dates.first + at and @slots[at] == :filled(entry)
    }
  }

  var entries = List<Entry>()
  for slot in @slots {
    :filled(entry) = slot else return none
    entries.push(entry)
  }

  entries
}

// Returns the dates that have come so far.
pub fn Search.partial_answer(self) -> List<Entry> {
  claim every entry in result {
    any slot in @slots { slot == :filled(entry) }
  }

  claim every slot in @slots {
    if slot is :filled(entry) { result.has(entry) }
  }

  claim every at in 1..result.size { result[at - 1].schedule.day < result[at].schedule.day }

  @slots.filter_map(slot => if slot is :filled(entry) { entry } else { none })
}

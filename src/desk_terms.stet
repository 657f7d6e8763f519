// The terms that the claims about a desk are written in. None of this is run.
part of desk

// Whether each search was asked for, and all that it and the desk hold came in results.
pub spec fn Desk.is_explained_by(self, history: [Input]) -> Bool {
  (every visitor, search in @searches {
    search.request.visitor == visitor and explains(history, search)
  })
    and every _, held in @ended.held { has_received(history, held.results) }
    and every _, kept in @shelf.days { has_received(history, kept.results) }
}

pub spec fn Desk.holds(self, visitor: VisitorId, entry: Entry) -> Bool {
  @searches.get(visitor) is some(search) and search.slots.has(:filled(entry))
}

// Whether an arriving search was answered at once, or else holds each date that was kept for it and
// lacks some other.
spec fn takes_kept(
  before: Desk,
  after: Desk,
  now: Millis,
  keep: Millis,
  request: Request,
  actions: [Action],
) -> Bool {
  (first, last) = (request.dates.first, request.dates.last)
  holds_each = every day in first..=last {
    if usable_entry(before.shelf.days.get(day), request, now, keep) is some(entry) {
      after.holds(request.visitor, entry)
    }
  }

  lacks_one = any day in first..=last {
    usable_entry(before.shelf.days.get(day), request, now, keep) is none
  }

  completes(actions, request.visitor) or (holds_each and lacks_one)
}

// Whether the results' dates are kept, if they're young enough.
spec fn Desk.has_kept(self, node: Node, results: Results) -> Bool {
  if is_young(results.piece, node.now, node.cluster.keep) { @shelf.has_all(results) }
}

spec fn others_stay_registered(before: Fetches, after: Fetches, leaver: VisitorId) -> Bool {
  every id: PieceId, other: VisitorId {
    if other != leaver and before.is_registered(id, other) { after.is_registered(id, other) }
  }
}

// Whether the reply to a call that was given up is owed to the visitor's server.
pub spec fn Desk.owes(self, id: PieceId, registration: Registration) -> Bool {
  @ended.owes(id, registration)
}

pub spec fn Desk.registration(self, id: PieceId, visitor: VisitorId) -> Registration? {
  @fetches.registration(id, visitor)
}

pub spec fn Desk.search(self, visitor: VisitorId) -> Search? { @searches.get(visitor) }

// Whether every search that lacked nothing but these results got its complete answer.
pub spec fn answers_all(before: Desk, results: Results, actions: [Action]) -> Bool {
  every visitor, search in before.searches {
    if search.is_completed_by(results) { completes(actions, visitor) }
  }
}

pub spec fn Desk.is_fetching(self, id: PieceId) -> Bool { @fetches.underway.has(id) }

// Whether a visitor who has no search here is registered for the piece.
pub spec fn Desk.fetches_for_guest(self, id: PieceId, visitor: VisitorId) -> Bool {
  @fetches.is_registered(id, visitor) and not @searches.has(visitor)
}

// Whether each call that was newly canceled was the desk's, and only for its own searches.
pub spec fn cancels_no_guest(desk: Desk, before: [Action], after: [Action]) -> Bool {
  every id: PieceId {
    if cancels(after, id) and not cancels(before, id) {
      desk.is_fetching(id) and every visitor: VisitorId { not desk.fetches_for_guest(id, visitor) }
    }
  }
}

// Whether the desk remembers that the piece was answered or canceled.
pub spec fn Desk.knows_ended(self, id: PieceId) -> Bool {
  @ended.held.has(id) or @board.get(id) is some(sighting) and sighting.notice.status is :canceled
}

// Whether each visitor who's new to the piece, or has moved since, was registered as given, if it
// was underway.
spec fn registers(
  before: Desk,
  after: Desk,
  id: PieceId,
  visitors: Map<VisitorId, Registration>,
) -> Bool {
  every visitor, registration in visitors {
    if before.is_fetching(id) {
      after.registration(id, visitor) == renewed(before.registration(id, visitor), registration)
    }
  }
}

// Whether the visitor is registered as before, or has moved to this server and registered again.
pub spec fn Desk.still_registers(
  self,
  here: ServerId,
  id: PieceId,
  visitor: VisitorId,
  earlier: Registration,
) -> Bool {
  @registration(id, visitor) is some(current)
    and (current == earlier
      or (@searches.has(visitor)
        and current.server == here
        and current.moves > earlier.moves
        and current.deadline == earlier.deadline))
}

// Whether the reply is owed to where the visitor registered, or to this server if they're here now.
pub spec fn Desk.still_owes(
  self,
  here: ServerId,
  id: PieceId,
  visitor: VisitorId,
  earlier: Registration,
) -> Bool {
  @owes(id, earlier)
    or (@searches.has(visitor) and @owes(id, Registration { ..earlier, server: here }))
}

pub spec type Spared =
  | everyone
  | all_but(VisitorId)
  | all_but_withdrawn(VisitorId, moves: Int)
  | all_but_moved(PieceId, Map<VisitorId, Registration>)
  | other_pieces_than(PieceId)

spec fn Spared.covers(self, id: PieceId, visitor: VisitorId, registration: Registration) -> Bool {
  match self {
    :everyone => true
    :all_but(leaver) => leaver != visitor
    :all_but_withdrawn(leaver, moves) => leaver != visitor or moves < registration.moves
    :all_but_moved(piece, visitors) => not (piece == id
      and visitors.get(visitor) is some(given)
      and given.moves > registration.moves)
    :other_pieces_than(piece) => piece != id
  }
}

// What any step but a turn does to the pieces. It starts none, and any that it cancels was this
// desk's and is gone. The visitors whom it spares keep their searches unless they're answered, and
// stay registered, or are still owed a late reply, if they're still waiting.
pub spec fn spares(before: Desk, was: Node, after: Desk, node: Node, spared: Spared) -> Bool {
  starts_none = every id: PieceId {
    if after.is_fetching(id) { before.is_fetching(id) }
  }

  cancels_its_own = every id: PieceId {
    if cancels(node.outbox, id) and not cancels(was.outbox, id) {
      before.is_fetching(id) and not after.is_fetching(id)
    }
  }

  keeps_searches = every visitor: VisitorId {
    if before.searches.has(visitor) and spared != :all_but(visitor) {
      after.searches.has(visitor) or completes(node.outbox, visitor)
    }
  }

  keeps_registrations = every id: PieceId, visitor: VisitorId {
    if before.registration(id, visitor) is some(registration)
        and registration.deadline > node.now
        and not completes(node.outbox, visitor)
        and spared.covers(id, visitor, registration) {
      after.still_registers(node.id, id, visitor, registration)
    }
  }

  keeps_debts = every id: PieceId, registration: Registration {
    if before.owes(id, registration)
        and registration.deadline > node.now
        and spared != :other_pieces_than(id) {
      after.owes(id, registration)
    }
  }

  was.outbox.is_prefix_of(node.outbox)
    and starts_none
    and cancels_its_own
    and keeps_searches
    and keeps_registrations
    and keeps_debts
}

// Whether no search began, and each visitor who was unsubscribed has no search here.
pub spec fn withdraws_only_ended(before: Desk, was: Node, after: Desk, node: Node) -> Bool {
  every visitor: VisitorId {
    if after.searches.has(visitor) {
      before.searches.has(visitor)
        and unsubscribes(node.outbox, visitor) == unsubscribes(was.outbox, visitor)
    }
  }
}

// What a turn does. It ends no search and cancels no piece, and any that it starts has a new id. If
// it gives one up, the reply is owed to everyone who was registered.
pub spec fn hands_over(before: Desk, was: Node, after: Desk, node: Node) -> Bool {
  starts_new_ones = was.pieces_started <= node.pieces_started and every id: PieceId {
    if after.is_fetching(id) and not before.is_fetching(id) {
      was.pieces_started < id.serial <= node.pieces_started
    }
  }

  keeps_searches = every visitor: VisitorId {
    if before.searches.has(visitor) { after.searches.has(visitor) }
  }

  keeps_registrations = every id: PieceId, visitor: VisitorId {
    if before.registration(id, visitor) is some(registration) {
      after.still_registers(node.id, id, visitor, registration)
        or after.still_owes(node.id, id, visitor, registration)
    }
  }

  keeps_debts = every id: PieceId, registration: Registration {
    if before.owes(id, registration) { after.owes(id, registration) }
  }

  cancels_nothing(was.outbox, node.outbox)
    and starts_new_ones
    and keeps_searches
    and keeps_registrations
    and keeps_debts
}

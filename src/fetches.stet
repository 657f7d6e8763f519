// The calls that a server has underway, and the visitors who are registered for each.
import ./schedules { Millis, Piece, PieceId, ServerId, VisitorId }

// Only the visitor's deadline makes a registration lapse. If silence did, a bad network could get a
// piece canceled while somebody still needed it.
pub data Registration { server: ServerId, deadline: Millis, moves: Int = 0 }

pub data Fetch { piece: Piece, registered: Map<VisitorId, Registration> }

pub type Fetches { pub readonly underway: Map<PieceId, Fetch> }
  claim every id, fetch in @underway { fetch.piece.id == id }

pub fn Fetches.new() -> Fetches { Fetches { underway: Map() } }

pub spec fn Fetches.is_registered(self, id: PieceId, visitor: VisitorId) -> Bool {
  @underway.get(id) is some(fetch) and fetch.registered.has(visitor)
}

pub spec fn Fetches.registration(self, id: PieceId, visitor: VisitorId) -> Registration? {
  if @underway.get(id) is some(fetch) { fetch.registered.get(visitor) } else { none }
}

// Whether the visitor is registered, and will still be waiting after this time.
pub spec fn Fetches.is_needed_after(self, id: PieceId, visitor: VisitorId, now: Millis) -> Bool {
  @underway.get(id) is some(fetch)
    and fetch.registered.get(visitor) is some(registration)
    and registration.deadline > now
}

// What a visitor's registration should be after a subscription. It's the same search after a move,
// so the deadline stays.
pub spec fn renewed(earlier: Registration?, given: Registration) -> Registration {
  known = earlier else return given
  if given.moves > known.moves { Registration { ..given, deadline: known.deadline } } else { known }
}

pub fn Fetches.open(edit self, take fetch: Fetch) {
  require not @underway.has(fetch.piece.id)

  id = fetch.piece.id
  @underway[id] = fetch
}

// Ends a fetch whoever is registered, because it was answered or is being handed over.
pub fn Fetches.close(edit self, id: PieceId) -> Fetch? { @underway.swap_remove(id) }

// Does nothing if the piece is no longer underway. A visitor who's already registered for it is
// followed to their new server, if they've moved since.
pub fn Fetches.register(edit self, id: PieceId, visitor: VisitorId, registration: Registration) {
  claim @is_registered(id, visitor) == (old @underway).has(id)
  claim if (old @underway).has(id) {
    @registration(id, visitor) == renewed((old self).registration(id, visitor), registration)
  }

  claim every piece: PieceId, other: VisitorId {
    if (old self).is_registered(piece, other) { @is_registered(piece, other) }
  }

  edit fetch = @underway.get(id) else return
  edit known = fetch.registered.get_or_insert(visitor, registration)
  if registration.moves > known.moves {
    known.server = registration.server
    known.moves = registration.moves
  }
}

// Spares a registration from after further moves. Returns the fetch to cancel, if nobody is left.
pub fn Fetches.unregister(edit self, id: PieceId, visitor: VisitorId, moves: Int) -> Fetch? {
  spec earlier = (old self).registration(id, visitor)
  spec is_outdated = earlier is some(known) and known.moves > moves
  claim @registration(id, visitor) == if is_outdated { earlier } else { none }
  claim every piece: PieceId, other: VisitorId {
    if other != visitor and (old self).is_registered(piece, other) { @is_registered(piece, other) }
  }

  claim (result is not none) == ((old @underway).has(id) and not @underway.has(id))
  claim if result is some(fetch) { fetch.registered.is_empty() }
  claim if @underway.get(id) is some(fetch) { not fetch.registered.is_empty() }

  edit fetch = @underway.get(id) else return none
  if fetch.registered.get(visitor) is some(known) and known.moves > moves { return none }
  fetch.registered.swap_remove(visitor)
  if fetch.registered.is_empty() { @underway.swap_remove(id) } else { none }
}

// Drops the visitors whose deadlines have passed. Returns the fetch to cancel, if nobody is left.
pub fn Fetches.expire(edit self, id: PieceId, now: Millis) -> Fetch? {
  claim every piece: PieceId, visitor: VisitorId {
    if (old self).is_needed_after(piece, visitor, now) { @is_needed_after(piece, visitor, now) }
  }

  claim (result is not none) == ((old @underway).has(id) and not @underway.has(id))
  claim if result is some(fetch) { fetch.registered.is_empty() }

  edit fetch = @underway.get(id) else return none
  fetch.registered.retain((_, registration) => registration.deadline > now)
  if fetch.registered.is_empty() { @underway.swap_remove(id) } else { none }
}

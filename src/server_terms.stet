// The terms that the claims about a server are written in. None of this is run.
part of server

spec fn Server.search(self, query: Query, visitor: VisitorId) -> Search? {
  if @desks.get(query) is some(desk) { desk.search(visitor) } else { none }
}

spec fn Server.holds(self, query: Query, visitor: VisitorId, entry: Entry) -> Bool {
  @desks.get(query) is some(desk) and desk.holds(visitor, entry)
}

spec fn Server.kept(self, query: Query, day: Day) -> Kept? {
  if @desks.get(query) is some(desk) { desk.shelf.days.get(day) } else { none }
}

// The kept line that a search should take for a date, if it arrives now.
spec fn Server.offer(self, asked: Request, day: Day, now: Millis) -> Entry? {
  request = after_changes(@node.history, asked)
  usable_entry(@kept(asked.query, day), request, now, @node.cluster.keep)
}

spec fn Server.is_fetching(self, query: Query, id: PieceId) -> Bool {
  @desks.get(query) is some(desk) and desk.is_fetching(id)
}

spec fn Server.registration(self, query: Query, id: PieceId, visitor: VisitorId) -> Registration? {
  if @desks.get(query) is some(desk) { desk.registration(id, visitor) } else { none }
}

spec fn Server.owes(self, query: Query, id: PieceId, registration: Registration) -> Bool {
  @desks.get(query) is some(desk) and desk.owes(id, registration)
}

spec fn Server.still_registers(
  self,
  query: Query,
  id: PieceId,
  visitor: VisitorId,
  earlier: Registration,
) -> Bool {
  @desks.get(query) is some(desk) and desk.still_registers(@node.id, id, visitor, earlier)
}

spec fn Server.still_owes(
  self,
  query: Query,
  id: PieceId,
  visitor: VisitorId,
  earlier: Registration,
) -> Bool {
  @desks.get(query) is some(desk) and desk.still_owes(@node.id, id, visitor, earlier)
}

spec fn Server.knows_ended(self, query: Query, id: PieceId) -> Bool {
  @desks.get(query) is some(desk) and desk.knows_ended(id)
}

// Whether the input says that this visitor has left or run out of time.
spec fn is_exit_of(input: Input, visitor: VisitorId) -> Bool {
  match input {
    :leave(_, who) | :timer(_, :deadline(who)) => who == visitor
    else => false
  }
}

// Whether the input unsubscribes the visitor, and isn't from a server that they had already lost.
spec fn withdraws(input: Input, visitor: VisitorId, registration: Registration) -> Bool {
  input is :message(_, :unsubscribe(_, who, moves))
    and who == visitor
    and moves >= registration.moves
}

// Whether the input subscribes the visitor to the piece again, after a further move.
spec fn resubscribes(
  input: Input,
  query: Query,
  id: PieceId,
  visitor: VisitorId,
  earlier: Registration,
) -> Bool {
  input is :message(about, :subscribe(piece, visitors))
    and about == query
    and piece == id
    and visitors.get(visitor) is some(given)
    and given.moves > earlier.moves
}

// The results that the input brings about a query, to a server on this boot.
spec fn results_for(input: Input, query: Query, boot: Int) -> Results? {
  match input {
    :message(about, :results(results)) if about == query => results
    :reply(results) if results.piece.query == query and results.piece.id.boot == boot => results
    else => none
  }
}

spec fn is_reply_to(input: Input, query: Query, id: PieceId) -> Bool {
  input is :reply(results) and results.piece.query == query and results.piece.id == id
}

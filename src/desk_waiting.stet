// The searches that wait on this server.
//
// A search takes the dates that the server keeps, joins the pieces that it has heard of, and waits
// for the server's turn to start a piece for the remainder. If a piece's owner gives up or falls
// silent, the first waiting server to have a turn takes it over, along with its registered
// visitors. search_losses.stet says which pieces a search won't join after that.
part of desk

pub fn Desk.arrive(edit self, edit node: Node, request: Request) {
  proved require @is_explained_by(node.history)
  proved require has_arrived(node.history, request)
  claim @is_explained_by(node.history)
  claim cancels_nothing(old node.outbox, node.outbox)
  claim spares(old self, old node, self, node, :everyone)
  claim completes(node.outbox, request.visitor)
    or (@searches.has(request.visitor)
      and node.outbox.has(:wake(request.deadline, @query, :deadline(request.visitor))))

  claim takes_kept(old self, self, node.now, node.cluster.keep, request, node.outbox)

  var search = Search.new(request, node.id)
  search.take_kept(@shelf, node.now, node.cluster.keep)
  if search.complete_answer() is some(entries) {
    node.answer(Answer { visitor: request.visitor, outcome: :complete, at: node.now, entries })
    return
  }

  @searches[request.visitor] = search
  node.wake(request.deadline, @query, :deadline(request.visitor))
  @plan(edit node, request.visitor)
}

// Joins what's underway, and leaves the remainder for this server's turn.
fn Desk.plan(edit self, edit node: Node, visitor: VisitorId) {
  proved require @is_explained_by(node.history)
  claim cancels_nothing(old node.outbox, node.outbox)
  claim spares(old self, old node, self, node, :everyone)
  claim every entry: Entry {
    if (old self).holds(visitor, entry) { @holds(visitor, entry) }
  }

  @join_known_pieces(edit node, visitor)
  if @searches[visitor].has_gaps() {
    @needs_turn.push(visitor)
    @book_turn(edit node, node.now)
  }
}

fn Desk.join_known_pieces(edit self, edit node: Node, visitor: VisitorId) {
  proved require @is_explained_by(node.history)
  claim @is_explained_by(node.history)
  claim cancels_nothing(old node.outbox, node.outbox)
  claim hands_over(old self, old node, self, node)
  claim spares(old self, old node, self, node, :everyone)
  claim every entry: Entry {
    if (old self).holds(visitor, entry) { @holds(visitor, entry) }
  }

  edit search = @searches[visitor]
  var joined = List<PieceId>()
  if not search.has_gaps() { return }
  for id, sighting in @board {
    if sighting.is_joinable(node) and search.join(sighting.notice.piece) {
      joined.push(id)
      if not search.has_gaps() { break }
    }
  }

  for id in joined { @subscribe(edit node, id, [visitor]) }
}

fn Desk.subscribe(edit self, edit node: Node, id: PieceId, visitors: [VisitorId]) {
  proved require @is_explained_by(node.history)
  claim cancels_nothing(old node.outbox, node.outbox)
  claim hands_over(old self, old node, self, node)
  claim spares(old self, old node, self, node, :everyone)

  var registrations = Map<VisitorId, Registration>()
  for visitor in visitors {
    invariant every other, given in registrations {
      given.server == node.id and @searches.has(other)
    }

    Request { deadline, moves, .. } = @searches[visitor].request
    registrations[visitor] = Registration { server: node.id, deadline, moves }
  }

  if id.owner == node.id {
    @accept_subscription(edit node, id, registrations)
  } else {
    node.send(id.owner, @query, :subscribe(id, registrations))
  }
}

// Starts a piece for each search that still has gaps, once it has joined all that it can.
fn Desk.call_for_gaps(edit self, edit node: Node) {
  proved require @is_explained_by(node.history)
  claim @is_explained_by(node.history)
  claim hands_over(old self, old node, self, node)

  for visitor in replace(edit @needs_turn, []) {
    if not @searches.has(visitor) { continue }
    @join_known_pieces(edit node, visitor)
    gaps = @searches[visitor].gaps()
    if not gaps.is_empty() {
      @start(edit node, gaps, Map(), replaces: none)
      @join_known_pieces(edit node, visitor)
    }
  }
}

// Gives the results to every search that they suit, and answers those that are then complete.
fn Desk.use_results(edit self, edit node: Node, results: Results) {
  proved require @is_explained_by(node.history), has_received(node.history, results)
  claim @is_explained_by(node.history)
  claim withdraws_only_ended(old self, old node, self, node)
  claim spares(old self, old node, self, node, :everyone)
  claim answers_all(old self, results, node.outbox)

  @note(edit node, Frozen.of(Notice { piece: results.piece, status: :finished }))
  var completed = List<VisitorId>()
  for visitor, edit search in @searches {
    search.fill(results)
    if search.is_complete() { completed.push(visitor) }
  }

  prove every visitor, search in old @searches {
    if search.is_completed_by(results) { completed.has(visitor) and @searches.has(visitor) }
  }

  spec filled = @searches
  for at, visitor in completed {
    invariant every other, _ in filled { @searches.has(other) or completes(node.outbox, other) }
    invariant every other in completed[..at] { not @searches.has(other) }

    // Only the visitors who are answered lose anything.
    invariant spares(old self, old node, self, node, :everyone)

    @end(edit node, visitor, :complete)
  }
}

// Answers a search, unless it has already ended.
pub fn Desk.end(edit self, edit node: Node, visitor: VisitorId, outcome: Outcome) {
  proved require @is_explained_by(node.history)
  claim @is_explained_by(node.history)
  claim withdraws_only_ended(old self, old node, self, node)
  spec spared = if outcome is :complete { Spared.everyone } else { Spared.all_but(visitor) }
  claim spares(old self, old node, self, node, spared)
  claim others_stay_registered(old @fetches, @fetches, visitor)
  claim every other: VisitorId {
    identical(@search(other), if other == visitor { none } else { (old self).search(other) })
  }

  claim if (old @searches).has(visitor) {
    ends(node.outbox, visitor) and if outcome is :complete { completes(node.outbox, visitor) }
  }

  search = @searches.swap_remove(visitor) else return
  entries = match outcome {
    :complete => search.complete_answer() else panic("only a search with every date is complete")
    :timed_out => search.partial_answer()
    :left | :server_quit | :server_crashed | :server_down => []
  }

  node.answer(Answer { visitor, outcome, at: node.now, entries })
  @withdraw(edit node, search)
}

// Tells the owners of the pieces that a search joined that it's no longer here.
fn Desk.withdraw(edit self, edit node: Node, search: Search) {
  claim spares(old self, old node, self, node, :all_but(search.request.visitor))
  claim others_stay_registered(old @fetches, @fetches, search.request.visitor)
  claim every other: VisitorId {
    if other != search.request.visitor {
      unsubscribes(node.outbox, other) == unsubscribes(old node.outbox, other)
    }
  }

  Request { visitor, moves, .. } = search.request
  for id in search.joined {
    if id.owner == node.id {
      @unregister(edit node, id, visitor, moves)
    } else if @board.get(id) is some(sighting) and sighting.notice.status is :underway(_) {
      node.send(id.owner, @query, :unsubscribe(id, visitor, moves))
    }
  }
}

// Corrects an owner that still lists visitors who have gone, as it may after a lost message, a
// takeover or this server's restart.
fn Desk.withdraw_absent_visitors(self, edit node: Node, notice: Notice) {
  :underway(registered) = notice.status else return
  id = notice.piece.id
  for visitor, registration in registered {
    if registration.server == node.id and not @searches.has(visitor) {
      node.send(id.owner, @query, :unsubscribe(id, visitor, registration.moves))
    }
  }
}

fn Desk.recover_lost_pieces(edit self, edit node: Node) {
  proved require @is_explained_by(node.history)
  claim @is_explained_by(node.history)
  claim hands_over(old self, old node, self, node)

  for id, visitors in @waiters() {
    if @board[id].is_ready_to_recover(node) { @recover(edit node, id, visitors) }
  }
}

// Returns this server's visitors, by the pieces that they're waiting on.
fn Desk.waiters(self) -> Map<PieceId, List<VisitorId>> {
  var waiters = Map<PieceId, List<VisitorId>>()
  for visitor, search in @searches {
    for id in search.awaited_pieces() { waiters.get_or_insert(id, []).push(visitor) }
  }

  waiters
}

// Finds other pieces for the visitors who were waiting on a lost one, or else takes it over.
fn Desk.recover(edit self, edit node: Node, id: PieceId, stranded: [VisitorId]) {
  proved require @is_explained_by(node.history)
  claim @is_explained_by(node.history)
  claim hands_over(old self, old node, self, node)

  loss = if @board[id].notice.status is :finished | :canceled { Loss.ended } else { Loss.let_down }
  for visitor in stranded {
    // The proof doesn't need this, but is much quicker with it.
    invariant hands_over(old self, old node, self, node)

    @searches[visitor].lose(id, loss)
    @plan(edit node, visitor)
  }

  // The other subscribers of a finished or canceled piece don't need it fetched again.
  lost = @board[id].notice
  (:underway(registered) | :abandoned(registered)) = lost.status else return
  if stranded.any(visitor => @searches[visitor].gaps().has_any(lost.piece.days)) {
    // This server's own visitors register as they join, later in this turn.
    inherited = registered.filter((_, registration) => registration.server != node.id)
    @start(edit node, lost.piece.days, inherited, replaces: id)
  }
}

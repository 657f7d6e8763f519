// The rules that a server follows for one route and set of filters.
//
// A search takes the dates that the server keeps, joins the pieces that it has heard of, and waits
// for the server's turn to start a piece for the remainder. The owner of a piece announces it,
// calls the airline and sends the results to its subscribers. If the owner gives up or falls
// silent, the first waiting server to have a turn takes the piece over, along with its registered
// visitors. A search that has lost two of other servers' pieces for a date joins no third, so its
// own server calls. An owner that gave up still passes on the reply, if one comes. A reply that's
// young enough to keep goes to every server.
part desk_terms

import ./actions { cancels, cancels_nothing, completes, ends, unsubscribes }
import ./ended_calls { EndedCalls }
import ./fetches { Fetch, Fetches, Registration, renewed }
import ./history { explains, has_arrived, has_received }
import ./node { Node }
import ./protocol { Action, Answer, Input, Message, Notice, Outcome, Timer, pulse_interval }
import ./schedules { Day, Millis, Piece, PieceId, Query, Request, Results, ServerId, VisitorId }
import ./search { Entry, Loss, Search, usable_entry }
import ./shelf { Shelf, is_young, retains }

// The latest news of a piece, which may be this server's own.
type Sighting { notice: Frozen<Notice>, heard_at: Millis }

fn Sighting.is_silent(self, node: Node) -> Bool {
  cluster = node.cluster
  limit = if @notice.status is :finished {
    cluster.results_limit()
  } else {
    cluster.silence_limit()
  }

  node.now - @heard_at > limit
}

fn Sighting.is_joinable(self, node: Node) -> Bool {
  @notice.status is :underway(_) and not @is_silent(node)
}

// Whether it's no use waiting for the piece. A finished one's results may still be on their way.
fn Sighting.is_lost(self, node: Node) -> Bool {
  @notice.status is :canceled | :abandoned(_) or @is_silent(node)
}

// Whether a turn that's taken now should deal with the piece's loss. A server leaves a piece that
// it has just given up to the others, even if a pulse or a notice brings it a second turn at once.
fn Sighting.is_ready_to_recover(self, node: Node) -> Bool {
  was_lost_here_just_now = @notice.piece.id.owner == node.id and @heard_at == node.now
  @is_lost(node) and not was_lost_here_just_now
}

pub type Desk {
  pub readonly query: Query,
  searches: Map<VisitorId, Search> = Map(),
  needs_turn: List<VisitorId> = [],  // The searches that had gaps, some of which may have ended.
  board: Map<PieceId, Sighting> = Map(),  // Oldest first, so a search joins what ends soonest.
  fetches: Fetches,
  ended: EndedCalls,
  pub readonly shelf: Shelf,
  booked_turns: Set<Millis> = Set(),
  is_pulsing: Bool = false,
}

pub fn Desk.new(query: Query) -> Desk {
  Desk { query, fetches: Fetches.new(), ended: EndedCalls.new(), shelf: Shelf.new() }
}

// Whether the desk holds nothing that's worth remembering.
pub fn Desk.is_idle(self) -> Bool {
  @searches.is_empty()
    and @fetches.underway.is_empty()
    and @ended.owed.is_empty()
    and @shelf.days.is_empty()
    and not @is_pulsing
}

pub fn Desk.arrive(edit self, edit node: Node, request: Request) {
  proved require @is_explained_by(node.history)
  proved require has_arrived(node.history, request)
  claim @is_explained_by(node.history)
  claim cancels_nothing(old node.outbox, node.outbox)
  claim spares(old self, old node, self, node, :everyone)
  claim completes(node.outbox, request.visitor)
    or (@searches.has(request.visitor)
      and node.outbox.has(:wake(request.deadline, @query, :deadline(request.visitor))))

  claim takes_kept(old self, self, node.now, node.cluster.keep, request, node.outbox)

  var search = Search.new(request, node.id)
  search.take_kept(@shelf, node.now, node.cluster.keep)
  if search.complete_answer() is some(entries) {
    node.answer(Answer { visitor: request.visitor, outcome: :complete, at: node.now, entries })
    return
  }

  @searches[request.visitor] = search
  node.wake(request.deadline, @query, :deadline(request.visitor))
  @plan(edit node, request.visitor)
}

// Answers a search, unless it has already ended.
pub fn Desk.end(edit self, edit node: Node, visitor: VisitorId, outcome: Outcome) {
  proved require @is_explained_by(node.history)
  claim @is_explained_by(node.history)
  claim withdraws_only_ended(old self, old node, self, node)
  spec spared = if outcome is :complete { Spared.everyone } else { Spared.all_but(visitor) }
  claim spares(old self, old node, self, node, spared)
  claim others_stay_registered(old @fetches, @fetches, visitor)
  claim every other: VisitorId {
    identical(@search(other), if other == visitor { none } else { (old self).search(other) })
  }

  claim if (old @searches).has(visitor) {
    ends(node.outbox, visitor) and if outcome is :complete { completes(node.outbox, visitor) }
  }

  search = @searches.swap_remove(visitor) else return
  entries = match outcome {
    :complete => search.complete_answer() else panic("only a search with every date is complete")
    :timed_out => search.partial_answer()
    :left | :server_quit | :server_crashed | :server_down => []
  }

  node.answer(Answer { visitor, outcome, at: node.now, entries })
  @withdraw(edit node, search)
}

// Tells the owners of the pieces that a search joined that it's no longer here.
fn Desk.withdraw(edit self, edit node: Node, search: Search) {
  Request { visitor, moves, .. } = search.request
  for id in search.joined {
    if id.owner == node.id {
      @unregister(edit node, id, visitor, moves)
    } else if @board.get(id) is some(sighting) and sighting.notice.status is :underway(_) {
      node.send(id.owner, @query, :unsubscribe(id, visitor, moves))
    }
  }
}

pub fn Desk.receive(edit self, edit node: Node, message: Message) {
  proved require @is_explained_by(node.history)
  proved require if message is :results(results) { has_received(node.history, results) }
  claim @is_explained_by(node.history)
  claim withdraws_only_ended(old self, old node, self, node)
  spec spared = match message {
    :subscribe(id, visitors) => Spared.all_but_moved(id, visitors)
    :unsubscribe(_, leaver, moves) => Spared.all_but_withdrawn(leaver, moves)
    :notice(_) | :results(_) => Spared.everyone
  }

  claim spares(old self, old node, self, node, spared)
  claim retains(old @shelf, @shelf, node.now, node.cluster.keep)
  claim if message is :results(results) {
    answers_all(old self, results, node.outbox) and @has_kept(node, results)
  }

  claim if message is :subscribe(id, visitors) and not (old self).knows_ended(id) {
    every visitor, registration in visitors {
      @registration(id, visitor) is not none or @owes(id, registration)
    }
  }

  claim if message is :subscribe(id, visitors) { registers(old self, self, id, visitors) }

  match message {
    :notice(notice) => {
      @note(edit node, notice)
      @withdraw_absent_visitors(edit node, notice)
    }
    :subscribe(id, visitors) => @accept_subscription(edit node, id, visitors)
    :unsubscribe(id, visitor, moves) => @unregister(edit node, id, visitor, moves)
    :results(results) => {
      @keep(edit node, results)
      @use_results(edit node, results)
    }
  }
}

pub fn Desk.wake(edit self, edit node: Node, timer: Timer) {
  proved require @is_explained_by(node.history)
  claim @is_explained_by(node.history)
  claim withdraws_only_ended(old self, old node, self, node)
  claim retains(old @shelf, @shelf, node.now, node.cluster.keep)
  claim match timer {
    :turn => hands_over(old self, old node, self, node)
    :deadline(visitor) => spares(old self, old node, self, node, :all_but(visitor))
    :pulse | :forget(_) | :discard(_) => spares(old self, old node, self, node, :everyone)
  }

  claim if timer is :deadline(visitor) and (old @searches).has(visitor) {
    ends(node.outbox, visitor) and not @searches.has(visitor)
  }

  @ended.forget(timer, node.now)
  match timer {
    :turn => @take_turn(edit node)
    :pulse => @pulse(edit node)
    :deadline(visitor) => @end(edit node, visitor, :timed_out)
    :discard(results) => @shelf.discard(results, node.now, node.cluster.keep)
    :forget(_) => {}
  }
}

// Handles the airline's reply to one of this server's calls.
pub fn Desk.finish(edit self, edit node: Node, results: Frozen<Results>) {
  proved require @is_explained_by(node.history), has_received(node.history, results)
  claim @is_explained_by(node.history)
  claim withdraws_only_ended(old self, old node, self, node)
  claim spares(old self, old node, self, node, :other_pieces_than(results.piece.id))
  claim answers_all(old self, results, node.outbox)
  claim retains(old @shelf, @shelf, node.now, node.cluster.keep)
  claim @has_kept(node, results)
  claim every registration: Registration {
    if registration.server != node.id and (old self).owes(results.piece.id, registration) {
      node.is_sending(registration.server, @query, :results(results))
    }
  }

  claim if (old @fetches).underway.get(results.piece.id) is some(answered) {
    every _, registration in answered.registered {
      registration.server == node.id
        or node.is_sending(registration.server, @query, :results(results))
    }
  }

  id = results.piece.id
  var told = Set<ServerId>()
  if @ended.settle(id) is some(call) {
    @send_to_subscribers(edit node, results, call.subscribers)
    told.add_all(call.subscribers)
  }

  if @fetches.close(id) is some(fetch) {
    subscribers = Set.of(fetch.registered.map((_, registration) => registration.server))
    @send_to_subscribers(edit node, results, subscribers)
    told.add_all(subscribers)
    @announce(edit node, Notice { piece: fetch.piece, status: :finished })
  }

  @send_copies_to_keep(edit node, results, told)
  @keep(edit node, results)
  @use_results(edit node, results)
}

// Sends a reply that's young enough to keep to the servers that haven't been told of it.
fn Desk.send_copies_to_keep(
  edit self,
  edit node: Node,
  results: Frozen<Results>,
  told: Set<ServerId>,
) {
  proved require has_received(node.history, results)
  claim cancels_nothing(old node.outbox, node.outbox)

  if node.now >= results.piece.expiry(node.cluster.keep) { return }
  if not @ended.mark_copied(results.piece.id) { return }
  for server in 1..=node.cluster.servers {
    if server != node.id and not told.has(server) { node.send(server, @query, :results(results)) }
  }
}

// Does nothing if the results are already too old.
fn Desk.keep(edit self, edit node: Node, results: Frozen<Results>) {
  proved require @is_explained_by(node.history), has_received(node.history, results)
  claim @is_explained_by(node.history)
  claim cancels_nothing(old node.outbox, node.outbox)
  claim retains(old @shelf, @shelf, node.now, node.cluster.keep)
  claim @has_kept(node, results)

  until = results.piece.expiry(node.cluster.keep)
  if node.now >= until { return }
  @shelf.add(results)
  node.wake(until, @query, :discard(results))
}

// Sends a reply to the servers whose visitors registered for it, and holds it for any that ask
// later.
fn Desk.send_to_subscribers(
  edit self,
  edit node: Node,
  results: Frozen<Results>,
  subscribers: Set<ServerId>,
) {
  proved require @is_explained_by(node.history), has_received(node.history, results)
  claim @is_explained_by(node.history)
  claim cancels_nothing(old node.outbox, node.outbox)
  claim every server in subscribers {
    server == node.id or node.is_sending(server, @query, :results(results))
  }

  for server in subscribers {
    if server != node.id { node.send(server, @query, :results(results)) }
  }

  @ended.hold(results, until: node.now + node.cluster.results_limit())
}

// Withdraws this server's visitors, and hands over the pieces that others still need.
pub fn Desk.quit(edit self, edit node: Node) {
  proved require @is_explained_by(node.history)
  claim (old node.outbox).is_prefix_of(node.outbox)
  claim cancels_no_guest(old self, old node.outbox, node.outbox)
  claim every id: PieceId, visitor: VisitorId {
    if (old self).fetches_for_guest(id, visitor) { node.offers_to_all(id, visitor) }
  }

  for _, search in replace(edit @searches, Map()) {
    invariant (old node.outbox).is_prefix_of(node.outbox)
    invariant cancels_no_guest(old self, old node.outbox, node.outbox)
    invariant every id: PieceId {
      if @is_fetching(id) { (old self).is_fetching(id) }
    }

    invariant every id: PieceId, guest: VisitorId {
      if (old self).fetches_for_guest(id, guest) { @fetches.is_registered(id, guest) }
    }

    @withdraw(edit node, search)
  }

  spec ended = node.outbox
  spec left = @fetches
  for at, id in @fetches.underway.keys() {
    invariant cancels_nothing(ended, node.outbox)
    invariant every piece: PieceId, guest: VisitorId {
      if left.is_registered(piece, guest) {
        @fetches.is_registered(piece, guest) or node.offers_to_all(piece, guest)
      }
    }

    invariant every piece: PieceId {
      if @is_fetching(piece) { left.underway.has(piece) }
    }

    invariant every piece in left.underway.keys()[..at] { not @is_fetching(piece) }

    @abandon(edit node, id)
  }
}

// Joins what's underway, and leaves the remainder for this server's turn.
fn Desk.plan(edit self, edit node: Node, visitor: VisitorId) {
  proved require @is_explained_by(node.history)
  claim cancels_nothing(old node.outbox, node.outbox)
  claim spares(old self, old node, self, node, :everyone)
  claim every entry: Entry {
    if (old self).holds(visitor, entry) { @holds(visitor, entry) }
  }

  @join_known_pieces(edit node, visitor)
  if @searches[visitor].has_gaps() {
    @needs_turn.push(visitor)
    @book_turn(edit node, node.now)
  }
}

fn Desk.join_known_pieces(edit self, edit node: Node, visitor: VisitorId) {
  proved require @is_explained_by(node.history)
  claim @is_explained_by(node.history)
  claim cancels_nothing(old node.outbox, node.outbox)
  claim hands_over(old self, old node, self, node)
  claim spares(old self, old node, self, node, :everyone)
  claim every entry: Entry {
    if (old self).holds(visitor, entry) { @holds(visitor, entry) }
  }

  edit search = @searches[visitor]
  var joined = List<PieceId>()
  if not search.has_gaps() { return }
  for id, sighting in @board {
    if sighting.is_joinable(node) and search.join(sighting.notice.piece) {
      joined.push(id)
      if not search.has_gaps() { break }
    }
  }

  for id in joined { @subscribe(edit node, id, [visitor]) }
}

fn Desk.subscribe(edit self, edit node: Node, id: PieceId, visitors: [VisitorId]) {
  proved require @is_explained_by(node.history)
  claim cancels_nothing(old node.outbox, node.outbox)
  claim hands_over(old self, old node, self, node)
  claim spares(old self, old node, self, node, :everyone)

  var registrations = Map<VisitorId, Registration>()
  for visitor in visitors {
    invariant every other, given in registrations {
      given.server == node.id and @searches.has(other)
    }

    Request { deadline, moves, .. } = @searches[visitor].request
    registrations[visitor] = Registration { server: node.id, deadline, moves }
  }

  if id.owner == node.id {
    @accept_subscription(edit node, id, registrations)
  } else {
    node.send(id.owner, @query, :subscribe(id, registrations))
  }
}

fn Desk.book_turn(edit self, edit node: Node, earliest: Millis) {
  at = node.cluster.next_turn(node.id, earliest)
  if @booked_turns.add(at) { node.wake(at, @query, :turn) }
}

fn Desk.take_turn(edit self, edit node: Node) {
  proved require @is_explained_by(node.history)
  claim @is_explained_by(node.history)
  claim hands_over(old self, old node, self, node)

  @recover_lost_pieces(edit node)
  @call_for_gaps(edit node)

  // This comes last, so that every other server has a turn to take an overdue piece before this one
  // tries again. It may be this server's own link to the airline that's broken.
  @give_up_overdue_calls(edit node)
  @booked_turns.swap_remove(node.now)
}

fn Desk.recover_lost_pieces(edit self, edit node: Node) {
  proved require @is_explained_by(node.history)
  claim @is_explained_by(node.history)
  claim hands_over(old self, old node, self, node)

  for id, visitors in @waiters() {
    if @board[id].is_ready_to_recover(node) { @recover(edit node, id, visitors) }
  }
}

// Starts a piece for the dates of each search that it still can't join a piece for.
fn Desk.call_for_gaps(edit self, edit node: Node) {
  proved require @is_explained_by(node.history)
  claim @is_explained_by(node.history)
  claim hands_over(old self, old node, self, node)

  for visitor in replace(edit @needs_turn, []) {
    if not @searches.has(visitor) { continue }
    @join_known_pieces(edit node, visitor)
    gaps = @searches[visitor].gaps()
    if not gaps.is_empty() {
      @start(edit node, gaps, Map(), replaces: none)
      @join_known_pieces(edit node, visitor)
    }
  }
}

fn Desk.give_up_overdue_calls(edit self, edit node: Node) {
  claim hands_over(old self, old node, self, node)

  for id in @fetches.underway.keys() {
    invariant hands_over(old self, old node, self, node)

    if node.now - @fetches.underway[id].piece.started >= node.cluster.call_timeout() {
      @abandon(edit node, id)
      @book_turn(edit node, node.now + 1)
    }
  }
}

// Returns this server's visitors, by the pieces that they're waiting on.
fn Desk.waiters(self) -> Map<PieceId, List<VisitorId>> {
  var waiters = Map<PieceId, List<VisitorId>>()
  for visitor, search in @searches {
    for id in search.awaited_pieces() { waiters.get_or_insert(id, []).push(visitor) }
  }

  waiters
}

// Finds other pieces for the visitors who were waiting on a lost one, or else takes it over.
fn Desk.recover(edit self, edit node: Node, id: PieceId, stranded: [VisitorId]) {
  proved require @is_explained_by(node.history)
  claim @is_explained_by(node.history)
  claim hands_over(old self, old node, self, node)

  loss = if @board[id].notice.status is :finished | :canceled { Loss.ended } else { Loss.let_down }
  for visitor in stranded {
    // The proof doesn't need this, but is much quicker with it.
    invariant hands_over(old self, old node, self, node)

    @searches[visitor].lose(id, loss)
    @plan(edit node, visitor)
  }

  // The other subscribers of a finished or canceled piece don't need it fetched again.
  lost = @board[id].notice
  (:underway(registered) | :abandoned(registered)) = lost.status else return
  if stranded.any(visitor => @searches[visitor].gaps().has_any(lost.piece.days)) {
    // This server's own visitors register as they join, later in this turn.
    inherited = registered.filter((_, registration) => registration.server != node.id)
    @start(edit node, lost.piece.days, inherited, replaces: id)
  }
}

fn Desk.start(
  edit self,
  edit node: Node,
  take days: Set<Day>,
  take registered: Map<VisitorId, Registration>,
  replaces: PieceId?,
) {
  claim hands_over(old self, old node, self, node)

  piece = Piece { id: node.new_piece_id(), query: @query, days, started: node.now, replaces }
  node.call(piece)
  @book_turn(edit node, node.now + node.cluster.call_timeout())
  @fetches.open(Fetch { piece, registered })
  @announce(edit node, Notice { piece, status: :underway(registered) })
}

fn Desk.abandon(edit self, edit node: Node, id: PieceId) {
  claim hands_over(old self, old node, self, node)
  claim if (old @fetches).underway.get(id) is some(given_up) {
    every _, registration in given_up.registered { @owes(id, registration) }
  }

  claim every visitor: VisitorId {
    if (old @fetches).is_registered(id, visitor) { node.offers_to_all(id, visitor) }
  }

  fetch = @fetches.close(id) else panic("only a piece that's underway is abandoned")
  @await_late_reply(edit node, id, fetch.registered)
  @announce(edit node, Notice { piece: fetch.piece, status: :abandoned(fetch.registered) })
}

// This sets a timer of its own, since pulsing until a far deadline for a lost reply would be slow.
fn Desk.await_late_reply(
  edit self,
  edit node: Node,
  id: PieceId,
  visitors: Map<VisitorId, Registration>,
) {
  claim every _, registration in visitors { @owes(id, registration) }
  claim every piece: PieceId, earlier: Registration {
    if (old self).owes(piece, earlier) { @owes(piece, earlier) }
  }

  until = @ended.owe(id, visitors, node.now)
  node.wake(until, @query, :forget(id))
}

fn Desk.announce(edit self, edit node: Node, take notice: Notice) {
  claim cancels_nothing(old node.outbox, node.outbox)
  claim if notice.status is :abandoned(registered) {
    every visitor, _ in registered { node.offers_to_all(notice.piece.id, visitor) }
  }

  frozen = Frozen.of(notice)
  node.broadcast(@query, :notice(frozen))
  @note(edit node, frozen)
}

fn Desk.note(edit self, edit node: Node, notice: Frozen<Notice>) {
  id = notice.piece.id

  // A notice that was overtaken mustn't bring a piece back.
  if @board.get(id) is some(known) and known.notice.status is not :underway(_) { return }
  @board[id] = Sighting { notice, heard_at: node.now }
  if @board[id].is_lost(node) { @book_turn(edit node, node.now) }
  @keep_pulsing(edit node)
}

// Corrects an owner that still lists visitors who have gone, as it may after a lost message, a
// takeover or this server's restart.
fn Desk.withdraw_absent_visitors(self, edit node: Node, notice: Notice) {
  :underway(registered) = notice.status else return
  id = notice.piece.id
  for visitor, registration in registered {
    if registration.server == node.id and not @searches.has(visitor) {
      node.send(id.owner, @query, :unsubscribe(id, visitor, registration.moves))
    }
  }
}

fn Desk.accept_subscription(
  edit self,
  edit node: Node,
  id: PieceId,
  visitors: Map<VisitorId, Registration>,
) {
  proved require @is_explained_by(node.history)
  claim cancels_nothing(old node.outbox, node.outbox)
  claim spares(old self, old node, self, node, :all_but_moved(id, visitors))
  claim if every visitor, given in visitors { given.server == node.id and @searches.has(visitor) } {
    hands_over(old self, old node, self, node) and spares(old self, old node, self, node, :everyone)
  }

  claim registers(old self, self, id, visitors)
  claim if not (old self).knows_ended(id) {
    every visitor, registration in visitors {
      @registration(id, visitor) is not none or @owes(id, registration)
    }
  }

  if @fetches.underway.has(id) {
    for visitor, registration in visitors {
      invariant every other, given in visitors {
        earlier = (old self).registration(id, other)
        @registration(id, other)
          == if _rest.has(other) { earlier } else { some(renewed(earlier, given)) }
      }

      @fetches.register(id, visitor, registration)
    }
  } else if @ended.held.get(id) is some(held) {
    if not visitors.is_empty() {
      node.send(visitors.value_at(0).server, @query, :results(held.results))
    }
  } else if @board.get(id)?.notice.status is not some(:canceled) {
    // The call may have been given up while the subscription was on its way.
    @await_late_reply(edit node, id, visitors)
  }
}

fn Desk.use_results(edit self, edit node: Node, results: Results) {
  proved require @is_explained_by(node.history), has_received(node.history, results)
  claim @is_explained_by(node.history)
  claim withdraws_only_ended(old self, old node, self, node)
  claim spares(old self, old node, self, node, :everyone)
  claim answers_all(old self, results, node.outbox)

  @note(edit node, Frozen.of(Notice { piece: results.piece, status: :finished }))
  var completed = List<VisitorId>()
  for visitor, edit search in @searches {
    search.fill(results)
    if search.is_complete() { completed.push(visitor) }
  }

  prove every visitor, search in old @searches {
    if search.is_completed_by(results) { completed.has(visitor) and @searches.has(visitor) }
  }

  spec filled = @searches
  for at, visitor in completed {
    invariant every other, _ in filled { @searches.has(other) or completes(node.outbox, other) }
    invariant every other in completed[..at] { not @searches.has(other) }

    // Only the visitors who are answered lose anything.
    invariant spares(old self, old node, self, node, :everyone)

    @end(edit node, visitor, :complete)
  }
}

fn Desk.unregister(edit self, edit node: Node, id: PieceId, visitor: VisitorId, moves: Int) {
  claim others_stay_registered(old @fetches, @fetches, visitor)

  if @fetches.unregister(id, visitor, moves) is some(unneeded) { @cancel(edit node, unneeded) }
}

fn Desk.cancel(edit self, edit node: Node, fetch: Fetch) {
  proved require fetch.registered.is_empty()

  node.cancel(fetch)
  @announce(edit node, Notice { piece: fetch.piece, status: :canceled })
}

fn Desk.keep_pulsing(edit self, edit node: Node) {
  if @is_pulsing { return }
  @is_pulsing = true
  node.wake(node.now + pulse_interval, @query, :pulse)
}

fn Desk.expire_registrations(edit self, edit node: Node) {
  claim withdraws_only_ended(old self, old node, self, node)
  claim spares(old self, old node, self, node, :everyone)
  claim every id: PieceId, visitor: VisitorId {
    if (old @fetches).is_needed_after(id, visitor, node.now) {
      @fetches.is_needed_after(id, visitor, node.now)
    }
  }

  for id in @fetches.underway.keys() {
    if @fetches.expire(id, node.now) is some(unneeded) { @cancel(edit node, unneeded) }
  }
}

// Repeats whatever the network may have lost, and looks for owners that have fallen silent.
fn Desk.pulse(edit self, edit node: Node) {
  proved require @is_explained_by(node.history)
  claim withdraws_only_ended(old self, old node, self, node)
  claim spares(old self, old node, self, node, :everyone)

  @expire_registrations(edit node)
  for fetch in take @fetches.underway.values() {
    @announce(edit node, Notice { piece: fetch.piece, status: :underway(fetch.registered) })
  }

  waiters = @waiters()
  for id, visitors in waiters {
    invariant spares(old self, old node, self, node, :everyone)
    invariant withdraws_only_ended(old self, old node, self, node)

    if @board[id].is_lost(node) {
      @book_turn(edit node, node.now)
    } else if id.owner != node.id {
      @subscribe(edit node, id, visitors)
    }
  }

  @board.retain((id, sighting) => waiters.has(id) or not sighting.is_silent(node))
  @is_pulsing = false
  if not @board.is_empty() or not @ended.held.is_empty() { @keep_pulsing(edit node) }
}

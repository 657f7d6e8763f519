// The rules that a server follows for one route and set of filters. This file has the desk's state,
// and the events that involve more than one of its jobs. Each job has a part of its own:
// - desk_board.stet tracks the pieces that the server has heard of.
// - desk_waiting.stet gets dates for the server's own searches.
// - desk_owning.stet calls the airline, for whoever is registered.
// - desk_keeping.stet keeps results for later searches.
part desk_board, desk_waiting, desk_owning, desk_keeping, desk_terms

import ./actions { cancels, cancels_nothing, completes, ends, unsubscribes }
import ./ended_calls { EndedCalls }
import ./fetches { Fetch, Fetches, Registration, renewed }
import ./history { explains, has_arrived, has_received }
import ./node { Node }
import ./protocol { Action, Answer, Input, Message, Notice, Outcome, Timer, pulse_interval }
import ./schedules { Day, Millis, Piece, PieceId, Query, Request, Results, ServerId, VisitorId }
import ./search { Entry, Loss, Search, usable_entry }
import ./shelf { Shelf, is_young, retains }

pub type Desk {
  pub readonly query: Query,

  // The latest news of each piece. The oldest comes first, so a search joins what ends soonest.
  board: Map<PieceId, Sighting> = Map(),

  // For the searches that wait here.
  searches: Map<VisitorId, Search> = Map(),  // Those that haven't ended.
  needs_turn: List<VisitorId> = [],          // Those that had gaps, some of which may have ended.

  // For the pieces that this server owns.
  fetches: Fetches,   // The calls that are underway, and who is registered for each.
  ended: EndedCalls,  // What's still to be done for calls that are over.

  // The results that are kept for later searches.
  pub readonly shelf: Shelf,

  // The timers that are set, so that none is set twice.
  booked_turns: Set<Millis> = Set(),
  is_pulsing: Bool = false,
}

pub fn Desk.new(query: Query) -> Desk {
  Desk { query, fetches: Fetches.new(), ended: EndedCalls.new(), shelf: Shelf.new() }
}

// Whether the desk holds nothing that's worth remembering.
pub fn Desk.is_idle(self) -> Bool {
  @searches.is_empty()
    and @fetches.underway.is_empty()
    and @ended.owed.is_empty()
    and @shelf.days.is_empty()
    and not @is_pulsing
}

pub fn Desk.receive(edit self, edit node: Node, message: Message) {
  proved require @is_explained_by(node.history)
  proved require if message is :results(results) { has_received(node.history, results) }
  claim @is_explained_by(node.history)
  claim withdraws_only_ended(old self, old node, self, node)
  spec spared = match message {
    :subscribe(id, visitors) => Spared.all_but_moved(id, visitors)
    :unsubscribe(_, leaver, moves) => Spared.all_but_withdrawn(leaver, moves)
    :notice(_) | :results(_) => Spared.everyone
  }

  claim spares(old self, old node, self, node, spared)
  claim retains(old @shelf, @shelf, node.now, node.cluster.keep)
  claim if message is :results(results) {
    answers_all(old self, results, node.outbox) and @has_kept(node, results)
  }

  claim if message is :subscribe(id, visitors) and not (old self).knows_ended(id) {
    every visitor, registration in visitors {
      @registration(id, visitor) is not none or @owes(id, registration)
    }
  }

  claim if message is :subscribe(id, visitors) { registers(old self, self, id, visitors) }

  match message {
    :notice(notice) => {
      @note(edit node, notice)
      @withdraw_absent_visitors(edit node, notice)
    }
    :subscribe(id, visitors) => @accept_subscription(edit node, id, visitors)
    :unsubscribe(id, visitor, moves) => @unregister(edit node, id, visitor, moves)
    :results(results) => {
      @keep(edit node, results)
      @use_results(edit node, results)
    }
  }
}

pub fn Desk.wake(edit self, edit node: Node, timer: Timer) {
  proved require @is_explained_by(node.history)
  claim @is_explained_by(node.history)
  claim withdraws_only_ended(old self, old node, self, node)
  claim retains(old @shelf, @shelf, node.now, node.cluster.keep)
  claim match timer {
    :turn => hands_over(old self, old node, self, node)
    :deadline(visitor) => spares(old self, old node, self, node, :all_but(visitor))
    :pulse | :forget(_) | :discard(_) => spares(old self, old node, self, node, :everyone)
  }

  claim if timer is :deadline(visitor) and (old @searches).has(visitor) {
    ends(node.outbox, visitor) and not @searches.has(visitor)
  }

  @ended.forget(timer, node.now)
  match timer {
    :turn => @take_turn(edit node)
    :pulse => @pulse(edit node)
    :deadline(visitor) => @end(edit node, visitor, :timed_out)
    :discard(results) => @shelf.discard(results, node.now, node.cluster.keep)
    :forget(_) => {}  // This one is only for the ended calls.
  }
}

// Withdraws this server's visitors, and hands over the pieces that others still need.
pub fn Desk.quit(edit self, edit node: Node) {
  proved require @is_explained_by(node.history)
  claim (old node.outbox).is_prefix_of(node.outbox)
  claim cancels_no_guest(old self, old node.outbox, node.outbox)
  claim every id: PieceId, visitor: VisitorId {
    if (old self).fetches_for_guest(id, visitor) { node.offers_to_all(id, visitor) }
  }

  for _, search in replace(edit @searches, Map()) {
    invariant (old node.outbox).is_prefix_of(node.outbox)
    invariant cancels_no_guest(old self, old node.outbox, node.outbox)
    invariant every id: PieceId {
      if @is_fetching(id) { (old self).is_fetching(id) }
    }

    invariant every id: PieceId, guest: VisitorId {
      if (old self).fetches_for_guest(id, guest) { @fetches.is_registered(id, guest) }
    }

    @withdraw(edit node, search)
  }

  spec withdrawn = node.outbox
  spec left = @fetches
  for at, id in @fetches.underway.keys() {
    invariant cancels_nothing(withdrawn, node.outbox)
    invariant every piece: PieceId, guest: VisitorId {
      if left.is_registered(piece, guest) {
        @fetches.is_registered(piece, guest) or node.offers_to_all(piece, guest)
      }
    }

    invariant every piece: PieceId {
      if @is_fetching(piece) { left.underway.has(piece) }
    }

    invariant every piece in left.underway.keys()[..at] { not @is_fetching(piece) }

    @abandon(edit node, id)
  }
}

// A server starts calls, and gives up those that are overdue, only on its turn.
fn Desk.take_turn(edit self, edit node: Node) {
  proved require @is_explained_by(node.history)
  claim @is_explained_by(node.history)
  claim hands_over(old self, old node, self, node)

  @recover_lost_pieces(edit node)
  @call_for_gaps(edit node)

  // This comes last, so that every other server has a turn to take an overdue piece before this one
  // tries again. It may be this server's own link to the airline that's broken.
  @give_up_overdue_calls(edit node)
  @booked_turns.swap_remove(node.now)
}

fn Desk.book_turn(edit self, edit node: Node, earliest: Millis) {
  at = node.cluster.next_turn(node.id, earliest)
  if @booked_turns.add(at) { node.wake(at, @query, :turn) }
}

// Repeats whatever the network may have lost, and looks for owners that have fallen silent.
fn Desk.pulse(edit self, edit node: Node) {
  proved require @is_explained_by(node.history)
  claim withdraws_only_ended(old self, old node, self, node)
  claim spares(old self, old node, self, node, :everyone)

  @expire_registrations(edit node)
  for fetch in take @fetches.underway.values() {
    @announce(edit node, Notice { piece: fetch.piece, status: :underway(fetch.registered) })
  }

  waiters = @waiters()
  for id, visitors in waiters {
    invariant spares(old self, old node, self, node, :everyone)
    invariant withdraws_only_ended(old self, old node, self, node)

    if @board[id].is_lost(node) {
      @book_turn(edit node, node.now)
    } else if id.owner != node.id {
      @subscribe(edit node, id, visitors)
    }
  }

  @board.retain((id, sighting) => waiters.has(id) or not sighting.is_silent(node))
  @is_pulsing = false
  if not @board.is_empty() or not @ended.held.is_empty() { @keep_pulsing(edit node) }
}

fn Desk.keep_pulsing(edit self, edit node: Node) {
  if @is_pulsing { return }
  @is_pulsing = true
  node.wake(node.now + pulse_interval, @query, :pulse)
}

// One web server: events go in, and actions come out. It has a desk for each query that's active.
part server_terms

import ./actions { cancels, completes, ends, offers, sends, unsubscribes }
import ./changes { Changes }
import ./desk { Desk }
import ./fetches { Registration, renewed }
import ./history { after_changes, arrivals_stay, justifies, latest_change }
import ./node { Node }
import ./protocol { Action, Cluster, Input }
import ./schedules { Day, Millis, Piece, PieceId, Query, Request, Results, ServerId, VisitorId }
import ./search { Entry, Search, usable_entry }
import ./shelf { Kept, is_young, may_replace }

pub type Server { node: Node, changes: Changes, desks: Map<Query, Desk> = Map() }
  claim every query, desk in @desks { desk.query == query and desk.is_explained_by(@node.history) }
  claim @node.outbox.is_empty()
  claim every route: Text {
    @changes.latest.get(route) == latest_change(@node.history, route)
  }

  // No two pieces have the same id, so canceling one can't cancel another.
  claim every query: Query, id: PieceId {
    if @is_fetching(query, id) { id.serial <= @node.pieces_started }
  }
  claim every query: Query, other: Query, id: PieceId {
    if @is_fetching(query, id) and @is_fetching(other, id) { query == other }
  }

pub fn Server.new(id: ServerId, boot: Int, cluster: Cluster) -> Server {
  claim result.node.history.is_empty()

  Server { node: Node.new(id, boot, cluster), changes: Changes.new() }
}

// Returns the earliest start of a call that would suit a search if it arrived now, given the
// changes that have been heard.
pub fn Server.fresh_since(self, request: Request) -> Millis {
  claim result == after_changes(@node.history, request).fresh_since

  @changes.fresh_since(request)
}

pub fn Server.handle(edit self, now: Millis, input: Input) -> List<Action> {
  claim identical(@node.history, old @node.history + [input])

  // Each answer has its dates once, from results that match the search, are fresh enough and
  // aren't from before a change that had been heard when it arrived.
  claim every action in result { justifies(@node.history, action) }

  // A search is answered as soon as the last of its dates comes.
  claim every query: Query, visitor: VisitorId {
    if (old self).search(query, visitor) is some(search)
        and results_for(input, query, @node.boot) is some(results)
        and search.is_completed_by(results) {
      completes(result, visitor)
    }
  }

  // Results that come young enough are kept, unless a call that started no earlier has the date.
  claim every query: Query {
    if results_for(input, query, @node.boot) is some(results)
        and is_young(results.piece, now, @node.cluster.keep) {
      every schedule in results.schedules {
        @kept(query, schedule.day) is some(kept)
          and kept.results.piece.started >= results.piece.started
      }
    }
  }

  // A date stays kept until it's too old, or a call that started later replaces it.
  claim every query: Query, day: Day {
    if (old self).kept(query, day) is some(before)
        and is_young(before.results.piece, now, @node.cluster.keep) {
      @kept(query, day) is some(after) and may_replace(after, before)
    }
  }

  // An arrival takes every kept date that suits it, and is answered at once if that's all of them.
  claim if input is :arrive(asked) and not completes(result, asked.visitor) {
    every day in asked.dates.first..=asked.dates.last {
      if (old self).offer(asked, day, now) is some(entry) {
        @holds(asked.query, asked.visitor, entry)
      }
    }
  }

  claim if input is :arrive(asked) and not completes(result, asked.visitor) {
    any day in asked.dates.first..=asked.dates.last { (old self).offer(asked, day, now) is none }
  }

  // An arrival is answered at once, or sets a timer for its deadline. That timer ends the search.
  claim if input is :arrive(request) and not completes(result, request.visitor) {
    @search(request.query, request.visitor) is not none
      and result.has(:wake(request.deadline, request.query, :deadline(request.visitor)))
  }

  claim if input is :timer(query, :deadline(visitor))
      and (old self).search(query, visitor) is not none {
    ends(result, visitor) and @search(query, visitor) is none
  }

  // A search goes on until it's complete, or its visitor leaves or runs out of time.
  claim every query: Query, visitor: VisitorId {
    if (old self).search(query, visitor) is not none and not is_exit_of(input, visitor) {
      @search(query, visitor) is not none or completes(result, visitor)
    }
  }

  // Whatever anyone else does, a visitor who's still waiting stays registered and their piece isn't
  // canceled. A turn may give the call up, and then they're owed its reply. If they move and join
  // again, their registration follows them, and the server that they lost can't end it.
  claim every query: Query, id: PieceId, visitor: VisitorId, registration: Registration {
    if (old self).registration(query, id, visitor) == registration
        and registration.deadline > now
        and not is_exit_of(input, visitor)
        and not withdraws(input, visitor, registration)
        and not completes(result, visitor)
        and not is_reply_to(input, query, id) {
      not cancels(result, id)
        and (@still_registers(query, id, visitor, registration)
          or resubscribes(input, query, id, visitor, registration)
          or (input is :timer(_, :turn) and @still_owes(query, id, visitor, registration)))
    }
  }

  // That debt lasts until the reply comes or their deadline passes.
  claim every query: Query, id: PieceId, registration: Registration {
    if (old self).owes(query, id, registration)
        and registration.deadline > now
        and not is_reply_to(input, query, id) {
      @owes(query, id, registration)
    }
  }

  // A server never unsubscribes a visitor whose search goes on.
  claim every visitor: VisitorId {
    if unsubscribes(result, visitor) {
      input.query() is some(query) and @search(query, visitor) is none
    }
  }

  // A subscription counts however late it is, unless its piece is known to have ended.
  claim if input is :message(query, :subscribe(id, visitors))
      and not (old self).knows_ended(query, id) {
    every visitor, registration in visitors {
      @registration(query, id, visitor) is not none or @owes(query, id, registration)
    }
  }

  // If the piece is underway, each new visitor is registered with the server and deadline given.
  // One who's already registered changes servers only if they've moved since.
  claim if input is :message(query, :subscribe(id, visitors))
      and (old self).is_fetching(query, id) {
    every visitor, registration in visitors {
      @registration(query, id, visitor)
        == renewed((old self).registration(query, id, visitor), registration)
    }
  }

  // A reply is sent to the server of everyone who's registered for it, or is owed it.
  claim if input is :reply(results) and results.piece.id.boot == @node.boot {
    Piece { query, id, .. } = results.piece
    every visitor: VisitorId, registration: Registration {
      if (old self).registration(query, id, visitor) == registration
          or (old self).owes(query, id, registration) {
        registration.server == @node.id
          or sends(result, registration.server, query, :results(results))
      }
    }
  }

  proof arrivals_stay(@node.history, input)
  @node.remember(input)
  prove every _, each_desk in @desks { each_desk.is_explained_by(@node.history) }

  // A reply to an earlier boot's call has no connection to arrive on.
  if input is :reply(results) and results.piece.id.boot != @node.boot { return [] }
  if input is :change(change) { @changes.hear(change) }
  query = input.query() else return []
  @node.now = now
  edit desk = @desks.get_or_insert_by(query, () => Desk.new(query))
  match input {
    :arrive(request) => desk.arrive(edit @node, @changes.apply_to(request))
    :leave(_, visitor) => desk.end(edit @node, visitor, :left)
    :message(_, message) => desk.receive(edit @node, message)
    :reply(results) => desk.finish(edit @node, results)
    :timer(_, timer) => desk.wake(edit @node, timer)
    :change(_) => panic("a change has no desk")
  }

  if desk.is_idle() { @desks.swap_remove(query) }
  @node.take_actions()
}

// Shuts down in good order, withdrawing its visitors and handing over its pieces. It doesn't answer
// them, since their searches may go on elsewhere.
pub fn Server.quit(take self, now: Millis) -> List<Action> {
  claim every action in result { justifies(@node.history, action) }

  // A piece that another server's visitor is registered for isn't canceled, and every server is
  // told.
  claim every _, desk in @desks {
    every id: PieceId, visitor: VisitorId {
      if desk.fetches_for_guest(id, visitor) {
        not cancels(result, id) and every peer in 1..=@node.cluster.servers {
          peer == @node.id or offers(result, peer, id, visitor)
        }
      }
    }
  }

  @node.now = now
  spec before = self
  for _, edit desk in @desks {
    invariant every query, waiting in _rest { identical(before.desks.get(query), waiting) }
    invariant every query: Query, id: PieceId, visitor: VisitorId {
      if before.desks.get(query) is some(was) and was.fetches_for_guest(id, visitor) {
        not cancels(@node.outbox, id) and (_rest.has(query) or @node.offers_to_all(id, visitor))
      }
    }

    desk.quit(edit @node)
  }

  @node.take_actions()
}

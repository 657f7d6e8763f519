// The pieces that this server owns.
//
// An owner calls the airline, announces the piece and registers the visitors who subscribe. The
// call ends in one of three ways. It's answered, and the results go to their servers. It's
// canceled, once nobody is registered. Or it's given up, and the reply is still passed on if it
// comes.
part of desk

fn Desk.start(
  edit self,
  edit node: Node,
  take days: Set<Day>,
  take registered: Map<VisitorId, Registration>,
  replaces: PieceId?,
) {
  claim hands_over(old self, old node, self, node)

  piece = Piece { id: node.new_piece_id(), query: @query, days, started: node.now, replaces }
  node.call(piece)
  @book_turn(edit node, node.now + node.cluster.call_timeout())
  @fetches.open(Fetch { piece, registered })
  @announce(edit node, Notice { piece, status: :underway(registered) })
}

fn Desk.announce(edit self, edit node: Node, take notice: Notice) {
  claim cancels_nothing(old node.outbox, node.outbox)
  claim if notice.status is :abandoned(registered) {
    every visitor, _ in registered { node.offers_to_all(notice.piece.id, visitor) }
  }

  frozen = Frozen.of(notice)
  node.broadcast(@query, :notice(frozen))
  @note(edit node, frozen)
}

fn Desk.accept_subscription(
  edit self,
  edit node: Node,
  id: PieceId,
  visitors: Map<VisitorId, Registration>,
) {
  proved require @is_explained_by(node.history)
  claim cancels_nothing(old node.outbox, node.outbox)
  claim spares(old self, old node, self, node, :all_but_moved(id, visitors))
  claim if every visitor, given in visitors { given.server == node.id and @searches.has(visitor) } {
    hands_over(old self, old node, self, node) and spares(old self, old node, self, node, :everyone)
  }

  claim registers(old self, self, id, visitors)
  claim if not (old self).knows_ended(id) {
    every visitor, registration in visitors {
      @registration(id, visitor) is not none or @owes(id, registration)
    }
  }

  if @fetches.underway.has(id) {
    for visitor, registration in visitors {
      invariant every other, given in visitors {
        earlier = (old self).registration(id, other)
        @registration(id, other)
          == if _rest.has(other) { earlier } else { some(renewed(earlier, given)) }
      }

      @fetches.register(id, visitor, registration)
    }
  } else if @ended.held.get(id) is some(held) {
    if not visitors.is_empty() {
      node.send(visitors.value_at(0).server, @query, :results(held.results))
    }
  } else if @board.get(id)?.notice.status is not some(:canceled) {
    // The call may have been given up while the subscription was on its way.
    @await_late_reply(edit node, id, visitors)
  }
}

// Handles the airline's reply to one of this server's calls.
pub fn Desk.finish(edit self, edit node: Node, results: Frozen<Results>) {
  proved require @is_explained_by(node.history), has_received(node.history, results)
  claim @is_explained_by(node.history)
  claim withdraws_only_ended(old self, old node, self, node)
  claim spares(old self, old node, self, node, :other_pieces_than(results.piece.id))
  claim answers_all(old self, results, node.outbox)
  claim retains(old @shelf, @shelf, node.now, node.cluster.keep)
  claim @has_kept(node, results)
  claim every registration: Registration {
    if registration.server != node.id and (old self).owes(results.piece.id, registration) {
      node.is_sending(registration.server, @query, :results(results))
    }
  }

  claim if (old @fetches).underway.get(results.piece.id) is some(answered) {
    every _, registration in answered.registered {
      registration.server == node.id
        or node.is_sending(registration.server, @query, :results(results))
    }
  }

  id = results.piece.id
  var told = Set<ServerId>()
  if @ended.settle(id) is some(call) {
    @send_to_subscribers(edit node, results, call.subscribers)
    told.add_all(call.subscribers)
  }

  if @fetches.close(id) is some(fetch) {
    subscribers = Set.of(fetch.registered.map((_, registration) => registration.server))
    @send_to_subscribers(edit node, results, subscribers)
    told.add_all(subscribers)
    @announce(edit node, Notice { piece: fetch.piece, status: :finished })
  }

  // Every subscriber has been sent the reply by now. Saying so here keeps the proof quick.
  prove if (old @fetches).underway.get(id) is some(answered) {
    every _, registration in answered.registered {
      registration.server == node.id
        or node.is_sending(registration.server, @query, :results(results))
    }
  }

  @send_copies_to_keep(edit node, results, told)
  @keep(edit node, results)
  @use_results(edit node, results)
}

// Sends a reply to the servers whose visitors registered for it, and holds it for any that ask
// later.
fn Desk.send_to_subscribers(
  edit self,
  edit node: Node,
  results: Frozen<Results>,
  subscribers: Set<ServerId>,
) {
  proved require @is_explained_by(node.history), has_received(node.history, results)
  claim @is_explained_by(node.history)
  claim cancels_nothing(old node.outbox, node.outbox)
  claim every server in subscribers {
    server == node.id or node.is_sending(server, @query, :results(results))
  }

  for server in subscribers {
    if server != node.id { node.send(server, @query, :results(results)) }
  }

  @ended.hold(results, until: node.now + node.cluster.results_limit())
}

fn Desk.unregister(edit self, edit node: Node, id: PieceId, visitor: VisitorId, moves: Int) {
  claim others_stay_registered(old @fetches, @fetches, visitor)

  if @fetches.unregister(id, visitor, moves) is some(unneeded) { @cancel(edit node, unneeded) }
}

fn Desk.expire_registrations(edit self, edit node: Node) {
  claim withdraws_only_ended(old self, old node, self, node)
  claim spares(old self, old node, self, node, :everyone)
  claim every id: PieceId, visitor: VisitorId {
    if (old @fetches).is_needed_after(id, visitor, node.now) {
      @fetches.is_needed_after(id, visitor, node.now)
    }
  }

  for id in @fetches.underway.keys() {
    if @fetches.expire(id, node.now) is some(unneeded) { @cancel(edit node, unneeded) }
  }
}

fn Desk.cancel(edit self, edit node: Node, fetch: Fetch) {
  proved require fetch.registered.is_empty()

  node.cancel(fetch)
  @announce(edit node, Notice { piece: fetch.piece, status: :canceled })
}

fn Desk.give_up_overdue_calls(edit self, edit node: Node) {
  claim hands_over(old self, old node, self, node)

  for id in @fetches.underway.keys() {
    invariant hands_over(old self, old node, self, node)

    if node.now - @fetches.underway[id].piece.started >= node.cluster.call_timeout() {
      @abandon(edit node, id)
      @book_turn(edit node, node.now + 1)
    }
  }
}

fn Desk.abandon(edit self, edit node: Node, id: PieceId) {
  claim hands_over(old self, old node, self, node)
  claim if (old @fetches).underway.get(id) is some(given_up) {
    every _, registration in given_up.registered { @owes(id, registration) }
  }

  claim every visitor: VisitorId {
    if (old @fetches).is_registered(id, visitor) { node.offers_to_all(id, visitor) }
  }

  fetch = @fetches.close(id) else panic("only a piece that's underway is abandoned")
  @await_late_reply(edit node, id, fetch.registered)
  @announce(edit node, Notice { piece: fetch.piece, status: :abandoned(fetch.registered) })
}

// This sets a timer of its own, since pulsing until a far deadline for a lost reply would be slow.
fn Desk.await_late_reply(
  edit self,
  edit node: Node,
  id: PieceId,
  visitors: Map<VisitorId, Registration>,
) {
  claim every _, registration in visitors { @owes(id, registration) }
  claim every piece: PieceId, earlier: Registration {
    if (old self).owes(piece, earlier) { @owes(piece, earlier) }
  }

  until = @ended.owe(id, visitors, node.now)
  node.wake(until, @query, :forget(id))
}

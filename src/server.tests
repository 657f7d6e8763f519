// These tests pass each message by hand, to pin down an exact order of events.
import ./samples { economy, request, results }
import ./schedules { Piece, Request, VisitorId }

const cluster = Cluster { servers: 2, max_delay: 9, max_call_time: 2000 }

fn Server.turn(edit self, now: Millis) -> List<Action> { @handle(now, :timer(economy(), :turn)) }

// Delivers the messages that are addressed to this server.
fn Server.hear(edit self, now: Millis, actions: [Action]) -> List<Action> {
  var replies = List<Action>()
  for action in actions {
    if action is :send(to, query, message) and to == @node.id {
      replies += @handle(now, :message(query, message))
    }
  }

  replies
}

fn Server.get_reply(edit self, now: Millis, piece: Piece) -> List<Action> {
  @handle(now, :reply(Frozen.of(results(piece))))
}

fn calls(actions: [Action]) -> List<Piece> {
  actions.filter_map(action => if action is :call(piece) { piece } else { none })
}

fn answered_days(actions: [Action]) -> List<Int> {
  actions.flat_map(action => if action is :answer(answer) {
    answer.entries.map(entry => Int(entry.schedule.day))
  } else {
    []
  })
}

// Two servers, of which the first is fetching days 1 to 3 for visitor 1, and has told the second.
fn one_piece_underway() -> (Server, Server, Piece) {
  var first = Server(1, 0, cluster), second = Server(2, 0, cluster)
  _ = first.handle(0, :arrive(request(1, 3)))
  started = first.turn(0)
  _ = second.hear(5, started)
  (first, second, calls(started)[0])
}

test "a second server subscribes to the overlap, and calls for just the remainder" {
  var (first, second, piece) = one_piece_underway()
  _ = first.hear(8, second.handle(6, :arrive(request(2, 5, visitor: 2))))
  remainder = calls(second.turn(10))
  expect remainder.map(each_piece => each_piece.days.keys()) == [[4, 5]]

  finished = first.get_reply(2000, piece)
  expect answered_days(finished) == [1, 2, 3]
  expect answered_days(second.hear(2005, finished)).is_empty()
  expect answered_days(second.get_reply(2010, remainder[0])) == [2, 3, 4, 5]
}

test "a subscription that crosses the end of its piece still gets the results" {
  var (first, second, piece) = one_piece_underway()
  _ = second.hear(1755, first.pulse(1750))
  subscription = second.handle(1999, :arrive(request(2, 3, visitor: 2)))
  _ = second.hear(2005, first.get_reply(2000, piece))
  expect answered_days(second.hear(2010, first.hear(2005, subscription))) == [2, 3]
}

fn Server.leave(edit self, now: Millis, visitor: Int) -> List<Action> {
  @handle(now, :leave(economy(), VisitorId(visitor)))
}

fn has_cancel(actions: [Action]) -> Bool { actions.any(action => action is :cancel(_)) }

test "an owner whose visitor leaves finishes the piece for a subscriber" {
  var (first, second, piece) = one_piece_underway()
  _ = first.hear(8, second.handle(6, :arrive(request(2, 3, visitor: 2))))
  expect not has_cancel(first.leave(100, 1))
  expect answered_days(second.hear(2005, first.get_reply(2000, piece))) == [2, 3]
}

test "the last visitor to leave cancels the piece, from any server" {
  var (first, second, _) = one_piece_underway()
  _ = first.hear(8, second.handle(6, :arrive(request(2, 3, visitor: 2))))
  _ = first.leave(100, 1)
  expect has_cancel(first.hear(205, second.leave(200, 2)))
}

test "a subscription that crosses a cancellation gets a call for its own dates" {
  var (first, second, _) = one_piece_underway()
  _ = second.handle(99, :arrive(request(2, 3, visitor: 2)))
  _ = second.hear(105, first.leave(100, 1))
  expect calls(second.turn(110)).map(piece => piece.days.keys()) == [[2, 3]]
}

test "a deadline ends a search with the dates that have come" {
  var (first, _, piece) = one_piece_underway()
  _ = first.handle(6, :arrive(request(3, 5, visitor: 2)))
  _ = first.turn(20)
  _ = first.get_reply(2000, piece)
  ended = first.handle(10_000, :timer(economy(), :deadline(VisitorId(2))))
  expect answered_days(ended) == [3]
  expect has_cancel(ended)
}

fn Server.pulse(edit self, now: Millis) -> List<Action> { @handle(now, :timer(economy(), :pulse)) }

test "a subscriber takes over from a silent owner, but not before the limit" {
  var (_, second, piece) = one_piece_underway()
  _ = second.handle(6, :arrive(request(2, 3, visitor: 2)))
  expect calls(second.turn(750)).is_empty()
  expect calls(second.turn(770)).map(heir => (heir.replaces, heir.days.keys()))
    == [(some(piece.id), [1, 2, 3])]
}

test "an heir's visitor leaving doesn't cancel the piece for one that it inherited" {
  var (first, second, _) = one_piece_underway()
  _ = first.hear(8, second.handle(6, :arrive(request(2, 3, visitor: 2))))

  // The airline never replies, so the first server gives up while its visitor is still waiting.
  _ = first.pulse(2000)
  _ = second.hear(2025, first.turn(2020))
  expect calls(second.turn(2030)).size == 1
  expect not has_cancel(second.leave(2031, 2))
}

test "a server that quits hands over at once, and its old notices can't undo that" {
  var (first, second, _) = one_piece_underway()
  _ = first.hear(8, second.handle(6, :arrive(request(2, 3, visitor: 2))))
  overtaken = first.pulse(250)
  farewell = first.quit(251)
  expect not has_cancel(farewell)
  _ = second.hear(255, farewell)
  _ = second.hear(259, overtaken)
  expect calls(second.turn(270)).size == 1
}

test "a server that quits withdraws its visitors, and leaves their searches open" {
  var (first, second, _) = one_piece_underway()
  _ = first.hear(8, second.handle(6, :arrive(request(2, 3, visitor: 2))))
  _ = first.leave(100, 1)
  farewell = second.quit(200)
  expect not farewell.any(action => action is :answer(_))
  expect has_cancel(first.hear(205, farewell))
}

test "lost results are sent again, with no new call" {
  var (first, second, piece) = one_piece_underway()
  _ = first.hear(8, second.handle(6, :arrive(request(2, 3, visitor: 2))))
  _ = first.get_reply(200, piece)
  expect answered_days(second.hear(265, first.hear(260, second.pulse(255)))) == [2, 3]
}

test "a lost unsubscription is repeated when the owner next lists the visitor" {
  var (first, second, _) = one_piece_underway()
  _ = first.hear(8, second.handle(6, :arrive(request(2, 3, visitor: 2))))
  _ = first.leave(100, 1)
  _ = second.leave(200, 2)
  expect has_cancel(first.hear(260, second.hear(255, first.pulse(250))))
}

test "a visitor who comes back to a server isn't withdrawn by what it said before it stopped" {
  var (first, second, _) = one_piece_underway()
  _ = first.hear(8, second.handle(6, :arrive(request(2, 3, visitor: 2))))
  _ = first.leave(100, 1)
  farewell = second.quit(200)

  var restarted = Server(2, 1, cluster)
  _ = restarted.hear(255, first.pulse(250))  // Its unsubscription is lost.
  back = Request { ..request(2, 3, visitor: 2), moves: 1 }
  _ = first.hear(305, restarted.handle(300, :arrive(back)))
  expect not has_cancel(first.hear(310, farewell))
  expect has_cancel(first.hear(405, restarted.leave(400, 2)))
}

test "a restarted server ignores the reply to a call from before" {
  (_, _, piece) = one_piece_underway()
  var restarted = Server(1, 1, cluster)
  _ = restarted.handle(1000, :arrive(request(1, 3, visitor: 2)))
  expect restarted.get_reply(2000, piece).is_empty()
}

test "a call that was given up is remembered until its visitors' last deadline, and no longer" {
  var (first, second, piece) = one_piece_underway()
  _ = second.hear(1755, first.pulse(1750))
  patient = Request { ..request(2, 3, visitor: 2), deadline: 20_000 }
  subscription = second.handle(2015, :arrive(patient))
  forget = Action.wake(10_000, economy(), :forget(piece.id))
  expect first.turn(2020).has(forget)
  expect first.hear(2024, subscription) == [:wake(20_000, economy(), :forget(piece.id))]

  _ = first.leave(2025, 1)
  _ = first.pulse(3000)
  _ = first.handle(10_000, :timer(economy(), :forget(piece.id)))
  expect not first.desks.is_empty()
  _ = first.handle(20_000, :timer(economy(), :forget(piece.id)))
  expect first.desks.is_empty()
}

test "results are sent again until the silence limit, even to one who heard that they'd finished" {
  var (first, second, piece) = one_piece_underway()
  _ = second.hear(1755, first.pulse(1750))
  _ = second.handle(1999, :arrive(request(2, 3, visitor: 2)))  // This subscription is lost.
  _ = second.hear(2005, first.get_reply(2000, piece))
  _ = first.pulse(2750)
  expect answered_days(second.hear(2760, first.hear(2755, second.pulse(2750)))) == [2, 3]
}

test "a late reply is held for a later subscription, after its piece has left the board" {
  var (first, second, piece) = one_piece_underway()
  _ = second.hear(1755, first.pulse(1750))
  subscription = second.handle(2015, :arrive(request(2, 3, visitor: 2)))
  _ = first.turn(2020)
  _ = first.get_reply(2700, piece)
  _ = first.pulse(3000)
  expect answered_days(second.hear(3105, first.hear(3100, subscription))) == [2, 3]
}

test "a call is given up only once its reply is certainly overdue" {
  var (first, _, _) = one_piece_underway()
  _ = first.pulse(2000)
  expect first.turn(2018).is_empty()
  expect not first.turn(2019).is_empty()
}

test "an heir doesn't keep a piece going for a visitor of its own who has left" {
  var (first, second, _) = one_piece_underway()
  _ = first.hear(8, second.handle(6, :arrive(request(2, 3, visitor: 2))))
  _ = first.hear(9, second.handle(7, :arrive(request(2, 3, visitor: 3))))
  _ = second.hear(105, first.quit(100))
  _ = second.leave(106, 3)
  expect calls(second.turn(110)).size == 1
  expect has_cancel(second.leave(120, 2))
}

test "a lost piece isn't taken over if another has the dates that were wanted from it" {
  var (first, second, _) = one_piece_underway()
  _ = second.handle(6, :arrive(Request { ..request(3, 3, visitor: 2), fresh_since: 6 }))
  _ = second.turn(10)
  _ = first.hear(102, second.handle(101, :arrive(request(3, 4, visitor: 3))))
  _ = second.hear(105, first.quit(103))
  expect calls(second.turn(110)).map(piece => piece.days.keys()) == [[4]]
}

test "a piece that's lost just after a turn gets another in the same millisecond" {
  var (first, second, _) = one_piece_underway()
  _ = first.hear(8, second.handle(6, :arrive(request(2, 4, visitor: 2))))
  _ = second.turn(10)
  expect second.hear(10, first.quit(9)).has(:wake(10, economy(), :turn))
}

test "kept results are freed when they expire" {
  var server = Server(1, 0, Cluster { ..cluster, keep: 5000 })
  _ = server.handle(0, :arrive(request(1, 3)))
  piece = calls(server.turn(0))[0]
  expired = Frozen.of(results(piece))
  expect server.get_reply(2000, piece).has(:wake(5000, economy(), :discard(expired)))

  _ = server.pulse(3000)
  expect not server.desks.is_empty()
  _ = server.handle(5000, :timer(economy(), :discard(expired)))
  expect server.desks.is_empty()
}

fn results_receivers(actions: [Action]) -> List<Int> {
  actions.filter_map(action => if action is :send(to, _, :results(_)) { Int(to) } else { none })
}

test "a reply that's young enough to keep is sent once to every other server" {
  keeping = Cluster { servers: 4, max_delay: 9, max_call_time: 2000, keep: 5000 }
  var first = Server(1, 0, keeping), third = Server(3, 0, keeping)
  _ = first.handle(0, :arrive(request(1, 3)))
  started = first.turn(0)
  _ = third.hear(5, started)
  _ = first.hear(8, third.handle(6, :arrive(request(2, 3, visitor: 2))))

  is_given_up = each(false, true)
  if is_given_up { _ = first.turn(2040) }
  (now, receivers) = each((4999, [3, 2, 4][..]), (5000, [3][..]))
  expect results_receivers(first.get_reply(now, calls(started)[0])) == receivers
  expect results_receivers(first.get_reply(now, calls(started)[0])).is_empty()
}

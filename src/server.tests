// These tests pass each message by hand, to pin down an exact order of events.
import ./samples { economy, request, results }
import ./schedules { Piece }

const cluster = Cluster { servers: 2, max_delay: 9, max_call_time: 2000 }

fn Server.turn(edit self, now: Millis) -> List<Action> { @handle(now, :timer(economy(), :turn)) }

// Delivers the messages that are addressed to this server.
fn Server.hear(edit self, now: Millis, actions: [Action]) -> List<Action> {
  var replies = List<Action>()
  for action in actions {
    if action is :send(to, query, message) and to == @node.id {
      replies += @handle(now, :message(query, message))
    }
  }

  replies
}

fn Server.get_reply(edit self, now: Millis, piece: Piece) -> List<Action> {
  @handle(now, :reply(Frozen.of(results(piece))))
}

fn calls(actions: [Action]) -> List<Piece> {
  actions.filter_map(action => if action is :call(piece) { piece } else { none })
}

fn answered_days(actions: [Action]) -> List<Int> {
  actions.flat_map(action => if action is :answer(answer) {
    answer.entries.map(entry => Int(entry.schedule.day))
  } else {
    []
  })
}

// Two servers, of which the first is fetching days 1 to 3 for visitor 1, and has told the second.
fn one_piece_underway() -> (Server, Server, Piece) {
  var first = Server(1, 0, cluster), second = Server(2, 0, cluster)
  _ = first.handle(0, :arrive(request(1, 3)))
  started = first.turn(0)
  _ = second.hear(5, started)
  (first, second, calls(started)[0])
}

test "a second server subscribes to the overlap, and calls for just the remainder" {
  var (first, second, piece) = one_piece_underway()
  _ = first.hear(8, second.handle(6, :arrive(request(2, 5, visitor: 2))))
  remainder = calls(second.turn(10))
  expect remainder.map(each_piece => each_piece.days.keys()) == [[4, 5]]

  finished = first.get_reply(2000, piece)
  expect answered_days(finished) == [1, 2, 3]
  expect answered_days(second.hear(2005, finished)).is_empty()
  expect answered_days(second.get_reply(2010, remainder[0])) == [2, 3, 4, 5]
}

test "a subscription that crosses the end of its piece still gets the results" {
  var (first, second, piece) = one_piece_underway()
  subscription = second.handle(1999, :arrive(request(2, 3, visitor: 2)))
  _ = second.hear(2005, first.get_reply(2000, piece))
  expect answered_days(second.hear(2010, first.hear(2005, subscription))) == [2, 3]
}

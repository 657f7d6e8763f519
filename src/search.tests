import ./samples { piece, request, results }
import ./schedules { Query }

test "a search joins the dates that a piece has, and the rest are its gaps" {
  var search = Search.new(request(1, 6), server: 1)
  expect search.join(piece(1, [3, 4, 9]))
  expect not search.join(piece(2, [3, 7]))
  expect search.gaps().keys() == [1, 2, 5, 6]
  expect search.awaited_pieces().keys() == [piece(1, []).id]

  search.lose(piece(1, []).id, :ended)
  expect search.gaps().size == 6
}

test "a piece with other filters, another route or too early a start is of no use" {
  unsuitable = each(
    Piece { ..piece(1, [1]), query: Query.new("LHR-JFK", []) },
    Piece { ..piece(1, [1]), query: Query.new("LHR-SFO", ["economy"]) },
    Piece { ..piece(1, [1]), started: -1 },
  )
  var search = Search.new(request(1, 1), server: 1)
  expect not search.join(unsuitable)
  search.fill(results(unsuitable))
  expect search.partial_answer().is_empty()
}

test "overlapping, unsorted and repeated results give each date once" {
  var search = Search.new(request(1, 4), server: 1)
  search.fill(results(piece(1, [3, 0, 2])))
  search.fill(results(piece(1, [3, 0, 2])))
  expect search.complete_answer() is none
  expect search.partial_answer().map(entry => entry.schedule.day) == [2, 3]

  search.fill(results(piece(2, [1, 2, 3, 4, 5])))
  answer = search.complete_answer() else panic("every date has come")
  expect answer.map(entry => (entry.schedule.day, entry.source.serial))
    == [(1, 2), (2, 1), (3, 1), (4, 2)]
}

fn piece_of(owner: ServerId, serial: Int, days: [Day]) -> Piece {
  Piece { ..piece(serial, days), id: PieceId { owner, boot: 0, serial } }
}

fn Search.join_and_lose(edit self, lost: Piece, loss: Loss = :ended) {
  expect @join(lost)
  @lose(lost.id, loss)
}

test "only a date that has lost two pieces is left to the search's own server" {
  var search = Search.new(request(1, 3), server: 1)
  search.join_and_lose(piece_of(2, 1, [1, 2]))
  search.join_and_lose(piece_of(3, 1, [2, 3]))
  expect search.join(piece_of(4, 1, [1, 2, 3]))
  expect search.gaps().keys() == [2]
  expect not search.join(piece_of(4, 2, [2]))
  expect search.join(piece_of(1, 1, [2]))
}

test "a lost piece counts only for the dates that were waiting on it" {
  var search = Search.new(request(1, 2), server: 1)
  expect search.join(piece_of(2, 1, [1]))
  search.join_and_lose(piece_of(3, 1, [1, 2]))
  search.lose(piece_of(2, 1, [1]).id, :ended)
  expect search.join(piece_of(4, 1, [1, 2]))
  expect not search.has_gaps()
}

test "losing my own server's piece starts the count again, but only after a second loss" {
  (owners, may_join) = each(
    ([1, 1, 1][..], true),
    ([2, 1][..], true),
    ([2, 1, 2][..], false),
    ([2, 2, 1][..], true),
    ([2, 2, 1, 2][..], true),
    ([2, 2, 1, 2, 2][..], false),
  )
  var search = Search.new(request(1, 1), server: 1)
  for serial, owner in owners { search.join_and_lose(piece_of(owner, serial, [1])) }
  expect search.join(piece_of(3, 1, [1])) == may_join
}

test "a search avoids a server that let it down, unless that takes over the piece just lost" {
  lost = piece_of(2, 1, [1])
  (loss, next, may_join) = each(
    (Loss.let_down, piece_of(2, 2, [1]), false),
    (Loss.let_down, Piece { ..piece_of(2, 2, [1]), replaces: piece_of(3, 1, [1]).id }, false),
    (Loss.let_down, Piece { ..piece_of(2, 2, [1]), replaces: lost.id }, true),
    (Loss.let_down, piece_of(3, 1, [1]), true),
    (Loss.ended, piece_of(2, 2, [1]), true),
  )
  var search = Search.new(request(1, 1), server: 1)
  search.join_and_lose(lost, loss)
  expect search.join(next) == may_join
}

test "a search never avoids its own server" {
  var search = Search.new(request(1, 1), server: 1)
  search.join_and_lose(piece_of(1, 1, [1]), :let_down)
  expect search.join(piece_of(1, 2, [1]))
}

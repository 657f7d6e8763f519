import ./samples { piece, request, results }
import ./schedules { Query }

test "a search joins the dates that a piece has, and the rest are its gaps" {
  var search = Search.new(request(1, 6))
  expect search.join(piece(1, [3, 4, 9]))
  expect not search.join(piece(2, [3, 7]))
  expect search.gaps().keys() == [1, 2, 5, 6]
  expect search.awaited_pieces().keys() == [piece(1, []).id]

  search.release(piece(1, []).id)
  expect search.gaps().size == 6
}

test "a piece with other filters, another route or too early a start is of no use" {
  unsuitable = each(
    Piece { ..piece(1, [1]), query: Query.new("LHR-JFK", []) },
    Piece { ..piece(1, [1]), query: Query.new("LHR-SFO", ["economy"]) },
    Piece { ..piece(1, [1]), started: -1 },
  )
  var search = Search.new(request(1, 1))
  expect not search.join(unsuitable)
  search.fill(results(unsuitable))
  expect search.partial_answer().is_empty()
}

test "overlapping, unsorted and repeated results give each date once" {
  var search = Search.new(request(1, 4))
  search.fill(results(piece(1, [3, 0, 2])))
  search.fill(results(piece(1, [3, 0, 2])))
  expect search.complete_answer() is none
  expect search.partial_answer().map(entry => entry.schedule.day) == [2, 3]

  search.fill(results(piece(2, [1, 2, 3, 4, 5])))
  answer = search.complete_answer() else panic("every date has come")
  expect answer.map(entry => (entry.schedule.day, entry.source.serial))
    == [(1, 2), (2, 1), (3, 1), (4, 2)]
}

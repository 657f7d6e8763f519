import ./samples { piece, results }
import ./schedules { Piece }

const keep = 100

fn call(serial: Int, started: Millis, days: [Day]) -> Frozen<Results> {
  Frozen.of(results(Piece { ..piece(serial, days), started }))
}

fn shelf_of(calls: [Frozen<Results>]) -> Shelf {
  var shelf = Shelf.new()
  for each_call in calls { shelf.add(each_call) }
  shelf
}

// Returns which call each of days 1 to 3 is kept from, or 0 if it isn't kept.
fn Shelf.serials(self, now: Millis) -> List<Int> {
  [1, 2, 3].map(day => @get(day, now, keep)?.results.piece.id.serial else 0)
}

test "the call that started last wins a date, whichever came first" {
  (older, newer) = (call(1, 0, [1, 2]), call(2, 1, [3, 2]))
  expect shelf_of(each([older, newer], [newer, older])).serials(50) == [1, 2, 2]
}

test "on a tie, the first to come stays" {
  expect shelf_of([call(2, 0, [1, 2]), call(1, 0, [2, 3])]).serials(50) == [2, 2, 1]
}

test "a date is gone at exactly its age" {
  shelf = shelf_of([call(1, 0, [1, 2]), call(2, 1, [2, 3])])
  expect [99, 100, 101].map(now => shelf.serials(now)) == [[1, 2, 2], [0, 2, 2], [0, 0, 0]]
}

test "discarding a call leaves the dates that a later one replaced" {
  older = call(1, 0, [1, 2])
  var shelf = shelf_of([older, call(2, 1, [2])])
  shelf.discard(older, 100, keep)
  expect shelf.days.keys() == [2]
}

import ./samples { piece }

const ann = VisitorId(1)
const bob = VisitorId(2)
const id = PieceId { owner: 1, boot: 0, serial: 1 }

fn shared_by_ann_and_bob() -> Fetches {
  var fetches = Fetches.new()
  fetches.open(Fetch { piece: piece(1, [1, 2]), registered: Map() })
  fetches.register(id, ann, Registration { server: 1, deadline: 100 })
  fetches.register(id, bob, Registration { server: 2, deadline: 200 })
  fetches
}

test "only the last visitor to leave cancels a piece, however often the first says so" {
  var fetches = shared_by_ann_and_bob()
  expect fetches.unregister(id, ann, moves: 0) is none
  expect fetches.unregister(id, ann, moves: 0) is none
  expect fetches.unregister(id, VisitorId(3), moves: 0) is none
  expect fetches.unregister(id, bob, moves: 0) is not none
  expect fetches.unregister(id, bob, moves: 0) is none
}

test "a piece lasts until the latest deadline" {
  var fetches = shared_by_ann_and_bob()
  expect fetches.expire(id, 199) is none
  expect fetches.underway[id].registered.keys() == [bob]
  expect fetches.expire(id, 200) is not none
  expect fetches.underway.is_empty()
}

test "a registration follows its visitor's moves, and older news of them is ignored" {
  var fetches = shared_by_ann_and_bob()
  moved = Registration { server: 3, deadline: 200, moves: 2 }
  fetches.register(id, bob, moved)
  fetches.register(id, bob, Registration { server: 1, deadline: 200, moves: 1 })
  expect fetches.unregister(id, ann, moves: 0) is none
  expect fetches.unregister(id, bob, moves: 1) is none
  expect fetches.underway[id].registered.values() == [moved]
  expect fetches.unregister(id, bob, moves: each(2, 3)) is not none
}

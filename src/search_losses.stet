// Which pieces a search may wait on, once it has waited on some in vain. It may always wait on its
// own server's, and two rules limit the others'.
//
// A search avoids a server that has let it down. That server may be cut off from the airline, and
// then its next piece would waste a whole call's time too. The exception is a takeover of the piece
// that was just lost, since takeovers go round the servers.
//
// After two losses, a date is left to the search's own server. This is what bounds the wait. The
// first rule can't, since takeovers may go back and forth, there may be many servers to try, and a
// piece that's canceled or whose results don't come isn't held against its owner.
part of search

const max_losses = 2

pub type Loss =
  | ended     // The piece was canceled, or it finished and its results didn't come.
  | let_down  // Its owner gave it up, quit or fell silent.

fn Search.losses_on(self, day: Day) -> Int { @losses.get(day) else 0 }

fn Search.may_wait_on(self, piece: Piece, day: Day) -> Bool {
  if piece.id.owner == @server { return true }
  is_trusted = not @let_down_by.has(piece.id.owner) or piece.replaces == @last_let_down
  is_trusted and @losses_on(day) < max_losses
}

// Stops waiting on a piece that won't be delivered, and records the loss for both rules.
pub fn Search.lose(edit self, piece: PieceId, loss: Loss) {
  claim @request == old @request
  claim every at, before in old @slots {
    @slots[at] == if before == :awaiting(piece) { :unplanned } else { before }
  }

  claim every at, _ in @slots {
    @losses_on(@request.dates.first + at) == (old self).losses_without(piece, at)
  }

  claim every other: ServerId {
    @let_down_by.has(other)
      == ((old @let_down_by).has(other) or (loss is :let_down and other == piece.owner))
  }

  claim @last_let_down == if loss is :let_down { some(piece) } else { old @last_let_down }

  if loss is :let_down {
    @let_down_by.add(piece.owner)
    @last_let_down = piece
  }

  for at in 0..@slots.size {
    invariant every other, _ in @slots {
      day = @request.dates.first + other
      @losses_on(day)
        == if other < at {
          (old self).losses_without(piece, other)
        } else {
          (old self).losses_on(day)
        }
    }

    if @slots[at] != :awaiting(piece) { continue }
    @slots[at] = :unplanned
    day = @request.dates.first + at
    if piece.owner != @server {
      @losses.increment(day)
    } else if @losses_on(day) == max_losses {
      // It may be this server that can't reach the airline, so the others get another chance.
      @losses.swap_remove(day)
    }
  }
}

// The terms for the claims, which are kept apart from the code that they judge.

spec fn Search.avoids(self, piece: Piece) -> Bool {
  @let_down_by.has(piece.id.owner) and piece.replaces != @last_let_down
}

// What a slot's count should be once the piece is lost.
spec fn Search.losses_without(self, piece: PieceId, at: Int) -> Int {
  count = @losses_on(@request.dates.first + at)
  if @slots[at] != :awaiting(piece) { return count }
  if piece.owner != @server { count + 1 } else if count == 2 { 0 } else { count }
}

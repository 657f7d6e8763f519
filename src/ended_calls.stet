// What a server remembers of its own calls once they're no longer underway, and for how long.
import ./fetches { Registration }
import ./protocol { Timer }
import ./schedules { Millis, PieceId, Results, ServerId, VisitorId }

// Where to send a late reply, and the last of the deadlines of the visitors who are waiting for it.
pub data Owed { subscribers: Set<ServerId>, until: Millis }

pub data Held { results: Frozen<Results>, until: Millis }

pub type EndedCalls {
  // The calls that were given up, whose replies are passed on if they still come.
  pub readonly owed: Map<PieceId, Owed> = Map(),

  // The replies that were sent to their subscribers. Each is held a little while, to send again for
  // a subscription that's late or whose results were lost.
  pub readonly held: Map<PieceId, Held> = Map(),

  // The replies that were copied to every server to keep, so that a duplicate isn't copied again.
  copied: Set<PieceId> = Set(),
}

pub fn EndedCalls.new() -> EndedCalls { EndedCalls {} }

// Owes the call's reply to these visitors too. Returns when the last of all its visitors gives up.
pub fn EndedCalls.owe(
  edit self,
  id: PieceId,
  visitors: Map<VisitorId, Registration>,
  now: Millis,
) -> Millis {
  claim every _, registration in visitors { @owes(id, registration) }
  claim every piece: PieceId, earlier: Registration {
    if (old self).owes(piece, earlier) { @owes(piece, earlier) }
  }

  edit call = @owed.get_or_insert(id, Owed { subscribers: Set(), until: now })
  for _, registration in visitors {
    call.subscribers.add(registration.server)
    call.until = max(call.until, registration.deadline)
  }

  call.until
}

// Ends the wait for a late reply that has come. Returns whom it was owed to, if anyone.
pub fn EndedCalls.settle(edit self, id: PieceId) -> Owed? { @owed.swap_remove(id) }

pub fn EndedCalls.hold(edit self, results: Frozen<Results>, until: Millis) {
  @held[results.piece.id] = Held { results, until }
}

// Returns false if the reply was already copied.
pub fn EndedCalls.mark_copied(edit self, id: PieceId) -> Bool { @copied.add(id) }

// Drops whatever has run out by this timer.
pub fn EndedCalls.forget(edit self, timer: Timer, now: Millis) {
  claim every piece: PieceId, registration: Registration {
    if registration.deadline > now and (old self).owes(piece, registration) {
      @owes(piece, registration)
    }
  }

  match timer {
    // A visitor with a later deadline may have registered since this timer was set.
    :forget(id) => if @owed.get(id) is some(call) and call.until <= now { @owed.swap_remove(id) }
    :pulse => @held.retain((_, held) => now <= held.until)
    :discard(results) => @copied.swap_remove(results.piece.id)
    :turn | :deadline(_) => {}
  }
}

// For the claims: whether the reply to a call that was given up is owed to the visitor's server,
// for as long as the visitor may wait.
pub spec fn EndedCalls.owes(self, id: PieceId, registration: Registration) -> Bool {
  @owed.get(id) is some(call)
    and call.subscribers.has(registration.server)
    and call.until >= registration.deadline
}

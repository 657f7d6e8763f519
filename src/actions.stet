// What a list of actions does, in terms for the claims. None of this is run.
import ./protocol { Action, Message }
import ./schedules { PieceId, Query, ServerId, VisitorId }

pub spec fn sends(actions: [Action], to: ServerId, query: Query, message: Message) -> Bool {
  any action in actions { identical(action, Action.send(to, query, message)) }
}

pub spec fn cancels(actions: [Action], id: PieceId) -> Bool {
  any action in actions { action is :cancel(canceled) and canceled == id }
}

pub spec fn unsubscribes(actions: [Action], visitor: VisitorId) -> Bool {
  any action in actions {
    action is :send(_, _, :unsubscribe(_, who, _)) and who == visitor
  }
}

// Whether the server is told that the piece was abandoned, and that the visitor is waiting for it.
pub spec fn offers(actions: [Action], to: ServerId, id: PieceId, visitor: VisitorId) -> Bool {
  any action in actions {
    action is :send(receiver, _, :notice(notice))
      and receiver == to
      and notice.piece.id == id
      and notice.status is :abandoned(registered)
      and registered.has(visitor)
  }
}

// Whether actions were only added, and none of the new ones cancels a call or a subscription.
pub spec fn cancels_nothing(before: [Action], after: [Action]) -> Bool {
  before.is_prefix_of(after)
    and (every id: PieceId { cancels(after, id) == cancels(before, id) })
    and every visitor: VisitorId {
      unsubscribes(after, visitor) == unsubscribes(before, visitor)
    }
}

pub spec fn ends(actions: [Action], visitor: VisitorId) -> Bool {
  any action in actions { action is :answer(answer) and answer.visitor == visitor }
}

pub spec fn completes(actions: [Action], visitor: VisitorId) -> Bool {
  any action in actions {
    action is :answer(answer) and answer.visitor == visitor and answer.outcome is :complete
  }
}

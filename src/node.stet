// A server's identity, clock and outbox. The rules reach the world only through this.
import ./actions { offers, sends }
import ./fetches { Fetch }
import ./history { has_received, is_right_answer, justifies }
import ./protocol { Action, Answer, Cluster, Input, Message, Timer }
import ./schedules { Millis, Piece, PieceId, Query, ServerId, VisitorId }

pub type Node {
  pub readonly id: ServerId,
  pub readonly boot: Int,
  pub readonly cluster: Cluster,
  pub now: Millis = 0,
  pub readonly pieces_started: Int = 0,
  pub readonly outbox: List<Action> = [],
  pub readonly history: ProofOnly<List<Input>> = proof_only([]),
}
  claim every action in @outbox { justifies(@history, action) }

pub fn Node.new(id: ServerId, boot: Int, cluster: Cluster) -> Node { Node { id, boot, cluster } }

pub fn Node.remember(edit self, input: Input) { @history = proof_only(@history + [input]) }

pub fn Node.new_piece_id(edit self) -> PieceId {
  @pieces_started += 1
  PieceId { owner: @id, boot: @boot, serial: @pieces_started }
}

pub fn Node.send(edit self, to: ServerId, query: Query, take message: Message) {
  proved require if message is :results(results) { has_received(@history, results) }

  @outbox.push(:send(to, query, message))
}

pub spec fn Node.is_sending(self, to: ServerId, query: Query, message: Message) -> Bool {
  sends(@outbox, to, query, message)
}

pub spec fn Node.offers_to_all(self, id: PieceId, visitor: VisitorId) -> Bool {
  every peer in 1..=@cluster.servers { peer == @id or offers(@outbox, peer, id, visitor) }
}

pub fn Node.broadcast(edit self, query: Query, message: Message) {
  proved require message is :notice(_)
  claim every peer in 1..=@cluster.servers { peer == @id or @is_sending(peer, query, message) }

  for peer in 1..=@cluster.servers {
    if peer != @id { @send(peer, query, message) }
  }
}

pub fn Node.call(edit self, piece: Piece) { @outbox.push(:call(piece)) }

// This is the only way to cancel a call.
pub fn Node.cancel(edit self, fetch: Fetch) {
  proved require fetch.registered.is_empty()

  @outbox.push(:cancel(fetch.piece.id))
}

pub fn Node.wake(edit self, at: Millis, query: Query, timer: Timer) {
  @outbox.push(:wake(at, query, timer))
}

pub fn Node.answer(edit self, take answer: Answer) {
  proved require is_right_answer(@history, answer)

  @outbox.push(:answer(answer))
}

pub fn Node.take_actions(edit self) -> List<Action> { replace(edit @outbox, []) }

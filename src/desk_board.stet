// What a server has heard of each piece, and when it counts one as lost.
part of desk

// The latest news of a piece, which may be this server's own.
type Sighting { notice: Frozen<Notice>, heard_at: Millis }

fn Sighting.is_silent(self, node: Node) -> Bool {
  cluster = node.cluster
  limit = if @notice.status is :finished {
    cluster.results_limit()
  } else {
    cluster.silence_limit()
  }

  node.now - @heard_at > limit
}

fn Sighting.is_joinable(self, node: Node) -> Bool {
  @notice.status is :underway(_) and not @is_silent(node)
}

// Whether it's no use waiting for the piece. A finished one's results may still be on their way.
fn Sighting.is_lost(self, node: Node) -> Bool {
  @notice.status is :canceled | :abandoned(_) or @is_silent(node)
}

// Whether a turn that's taken now should deal with the piece's loss. A server leaves a piece that
// it has just given up to the others, even if a pulse or a notice brings it a second turn at once.
fn Sighting.is_ready_to_recover(self, node: Node) -> Bool {
  was_lost_here_just_now = @notice.piece.id.owner == node.id and @heard_at == node.now
  @is_lost(node) and not was_lost_here_just_now
}

// Puts the news on the board, and books a turn to deal with a piece that's lost.
fn Desk.note(edit self, edit node: Node, notice: Frozen<Notice>) {
  id = notice.piece.id

  // A notice that was overtaken mustn't bring a piece back.
  if @board.get(id) is some(known) and known.notice.status is not :underway(_) { return }
  @board[id] = Sighting { notice, heard_at: node.now }
  if @board[id].is_lost(node) { @book_turn(edit node, node.now) }
  @keep_pulsing(edit node)
}

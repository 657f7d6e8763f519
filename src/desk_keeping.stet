// Keeping results for later searches. A reply that's young enough to keep goes to every server.
part of desk

// Does nothing if the results are already too old.
fn Desk.keep(edit self, edit node: Node, results: Frozen<Results>) {
  proved require @is_explained_by(node.history), has_received(node.history, results)
  claim @is_explained_by(node.history)
  claim cancels_nothing(old node.outbox, node.outbox)
  claim retains(old @shelf, @shelf, node.now, node.cluster.keep)
  claim @has_kept(node, results)

  until = results.piece.expiry(node.cluster.keep)
  if node.now >= until { return }
  @shelf.add(results)
  node.wake(until, @query, :discard(results))
}

// Sends a reply that's young enough to keep to the servers that weren't told as subscribers.
fn Desk.send_copies_to_keep(
  edit self,
  edit node: Node,
  results: Frozen<Results>,
  told: Set<ServerId>,
) {
  proved require has_received(node.history, results)
  claim cancels_nothing(old node.outbox, node.outbox)

  if node.now >= results.piece.expiry(node.cluster.keep) { return }
  if not @ended.mark_copied(results.piece.id) { return }
  for server in 1..=node.cluster.servers {
    if server != node.id and not told.has(server) { node.send(server, @query, :results(results)) }
  }
}

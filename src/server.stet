// One web server: events go in, and actions come out. It has a desk for each query that's active.
import ./desk { Desk }
import ./history { justifies }
import ./node { Node }
import ./protocol { Action, Cluster, Input }
import ./schedules { Millis, Query, ServerId }

pub type Server { node: Node, desks: Map<Query, Desk> = Map() }
  claim every _, desk in @desks { desk.is_explained_by(@node.history) }

pub fn Server.new(id: ServerId, boot: Int, cluster: Cluster) -> Server {
  claim result.node.history.is_empty()

  Server { node: Node.new(id, boot, cluster) }
}

pub fn Server.handle(edit self, now: Millis, input: Input) -> List<Action> {
  claim identical(@node.history, old @node.history + [input])
  claim every action in result { justifies(@node.history, action) }

  @node.remember(input)

  // A reply to an earlier boot's call has no connection to arrive on.
  if input is :reply(results) and results.piece.id.boot != @node.boot { return [] }
  query = match input {
    :arrive(request) => request.query
    :reply(results) => results.piece.query
    :leave(about, _) | :message(about, _) | :timer(about, _) => about
  }

  @node.now = now
  edit desk = @desks.get_or_insert_by(query, () => Desk.new(query))
  match input {
    :arrive(request) => desk.arrive(edit @node, request)
    :leave(_, visitor) => desk.end(edit @node, visitor, :left)
    :message(_, message) => desk.receive(edit @node, message)
    :reply(results) => desk.finish(edit @node, results)
    :timer(_, timer) => desk.wake(edit @node, timer)
  }

  if desk.is_idle() { @desks.swap_remove(query) }
  @node.take_actions()
}

// Shuts down in good order, ending its visitors' searches and handing over its pieces.
pub fn Server.quit(take self, now: Millis) -> List<Action> {
  claim every action in result { justifies(@node.history, action) }

  @node.now = now
  for _, edit desk in @desks { desk.quit(edit @node) }
  @node.take_actions()
}

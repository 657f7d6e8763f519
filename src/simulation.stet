// Runs the servers, the airline and the network on one simulated clock, until nothing is left to
// do.
import ./airline
import ./changes { Changes }
import ./network { Network }
import ./protocol { Action, Answer, Cluster, Input, Outcome }
import ./scenario { Outage, Scenario }
import ./schedules { Change, Millis, Piece, PieceId, Request, Results, ServerId, VisitorId }
import ./server { Server }

pub type Fate = unanswered | answered(Millis) | canceled(Millis)
pub data Call { piece: Piece, fate: Fate = :unanswered }

pub data Run {
  answers: List<Answer>,        // In the order of the scenario's visits.
  paths: List<List<ServerId>>,  // Each visitor's first server, and then those that they moved to.
  calls: Map<PieceId, Call>,    // In the order that they were made.
}

pub type Event =
  | stop(Outage)
  | restart(ServerId)
  | arrive(VisitorId)
  | finish_move(VisitorId)
  | leave(VisitorId)
  | time_out_moving(VisitorId)
  | deliver(ServerId, Input)
  | wake(ServerId, boot: Int, Input)
  | call_arrives(Piece)
  | cancel_arrives(PieceId)
  | call_ends(Frozen<Results>)
  | fares_change(Change)

// Events at the same time happen by rank, and then in the order that they were scheduled.
fn Event.rank(self) -> Int {
  match self {
    :stop(_) | :restart(_) => 0
    :arrive(_) | :finish_move(_) => 1
    :leave(_) => 2
    :wake(_, _, :timer(_, :deadline(_))) | :time_out_moving(_) => 3
    else => 4
  }
}

type Scheduled { at: Millis, rank: Int, order: Int, event: Event }

fn is_earlier(a: Scheduled, b: Scheduled) -> Bool {
  (a.at, a.rank, a.order) < (b.at, b.rank, b.order)
}

// The server is none while it's down.
type Machine { server: Server?, boot: Int = 0, visitors: Set<VisitorId> = Set() }

// How far a visitor has got.
type Progress {
  path: List<ServerId>,  // Their first server, and then those that they've moved to.
  fresh_since: Millis,   // As they asked, or later if a server on that path knew of a change.
  answer: Answer? = none,
}

type World {
  scenario: read Scenario,
  network: Network,
  machines: List<Machine>,
  progress: List<Progress>,  // In the order of the scenario's visits.
  calls: Map<PieceId, Call> = Map(),
  changes_at_airline: Changes,
  received_by_airline: Set<PieceId> = Set(),
  canceled_at_airline: Set<PieceId> = Set(),
  queue: Heap<Scheduled> = Heap(),
  scheduled_count: Int = 0,
  now: Millis = 0,
}

pub fn cluster_of(scenario: Scenario) -> Cluster {
  Cluster {
    servers: scenario.servers,
    max_delay: scenario.delay.longest,
    max_call_time: scenario.call_time.longest,
    keep: scenario.keep,
  }
}

pub fn run(scenario: Scenario) -> Run {
  var world = World(scenario)
  while world.step() {}
  world.finish()
}

fn World.new(scenario: Scenario) -> World {
  var world = World {
    scenario,
    network: Network(scenario),
    machines: List.filled_by(scenario.servers, at => Machine {
      server: Server(at + 1, 0, cluster_of(scenario)),
    }),
    progress: scenario.visits.map(visit => Progress {
      path: [visit.server],
      fresh_since: visit.request.fresh_since,
    }),
    changes_at_airline: Changes.new(),
  }

  for outage in scenario.outages {
    world.schedule(outage.from, :stop(outage))
    if outage.until is some(back) { world.schedule(back, :restart(outage.server)) }
  }

  for visit in scenario.visits {
    world.schedule(visit.arrives, :arrive(visit.request.visitor))
    if visit.leaves is some(leaves) { world.schedule(leaves, :leave(visit.request.visitor)) }
  }

  for change in scenario.changes { world.schedule(change.at, :fares_change(change)) }

  world
}

fn World.finish(take self) -> Run {
  var answers = List<Answer>(), paths = List<List<ServerId>>()
  for progress in take @progress {
    answers.push(take progress.answer else panic("every search ends"))
    paths.push(take progress.path)
  }

  Run { answers, paths, calls: take @calls }
}

fn World.schedule(edit self, at: Millis, take event: Event) {
  @scheduled_count += 1
  @queue.push(Scheduled { at, rank: event.rank(), order: @scheduled_count, event }, is_earlier)
}

// Returns false if there were no more events.
fn World.step(edit self) -> Bool {
  next = @queue.pop(is_earlier) else return false
  @now = next.at
  match next.event {
    :stop(outage) => @stop(outage)
    :restart(id) => @restart(id)
    :arrive(visitor) => @arrive(visitor)
    :finish_move(visitor) => @finish_move(visitor)
    :leave(visitor) => @leave(visitor)
    :time_out_moving(visitor) => if not @has_ended(visitor) { @end(visitor, :timed_out) }
    :deliver(id, input) => @deliver(id, input)
    :wake(id, boot, input) => if @machines[id - 1].boot == boot { @deliver(id, input) }
    :call_arrives(piece) => if @received_by_airline.add(piece.id) {
      results = Frozen.of(airline.look_up(piece, @now))
      @schedule(@now + @network.draw_call_time(), :call_ends(results))
    }
    :cancel_arrives(id) => @canceled_at_airline.add(id)
    :call_ends(results) => if not @canceled_at_airline.has(results.piece.id) {
      @send_from_airline(results.piece.id.owner, :reply(results))
    }
    :fares_change(change) => {
      @changes_at_airline.hear(change)
      for id in 1..=@scenario.servers { @send_from_airline(id, :change(change)) }
    }
  }

  true
}

fn World.stop(edit self, outage: Outage) {
  stopping = @machines[outage.server - 1].server.take() else return
  if not outage.is_crash { @perform(outage.server, stopping.quit(@now)) }

  outcome = if outage.is_crash { Outcome.server_crashed } else { Outcome.server_quit }
  stranded = replace(edit @machines[outage.server - 1].visitors, Set())
  for visitor in stranded.keys().sorted() { @move_or_end(visitor, outcome) }
}

fn World.restart(edit self, id: ServerId) {
  edit machine = @machines[id - 1]

  // Outages may overlap, and the server stays down until the last of them ends.
  if machine.server is not none or @scenario.is_down(id, @now) { return }
  machine.boot += 1
  machine.server = Server(id, machine.boot, cluster_of(@scenario))

  // It has forgotten the changes that it heard, and missed those that came while it was down.
  for route, at in copy @changes_at_airline.latest {
    @send_from_airline(id, :change(Change { route, at }))
  }
}

fn World.arrive(edit self, visitor: VisitorId) {
  id = @last_server(visitor)
  receiver = @machines[id - 1].server else return @move_or_end(visitor, :server_down)

  edit progress = @progress[Int(visitor)]
  request = Request {
    ..@scenario.visits[Int(visitor)].request,
    fresh_since: progress.fresh_since,
    moves: progress.path.size - 1,
  }

  // The server applies the changes that it knows of. This is for the visitor's next server, which
  // may have missed them.
  progress.fresh_since = receiver.fresh_since(request)
  @machines[id - 1].visitors.add(visitor)
  @deliver(id, :arrive(request))
}

// Deals with a visitor who has no server. The outcome is for a scenario without moves.
fn World.move_or_end(edit self, visitor: VisitorId, outcome: Outcome) {
  move_time = @scenario.move_time else return @end(visitor, outcome)
  @schedule(@now + move_time, :finish_move(visitor))
  deadline = @request(visitor).deadline
  if deadline <= @now + move_time { @schedule(deadline, :time_out_moving(visitor)) }
}

fn World.finish_move(edit self, visitor: VisitorId) {
  if @has_ended(visitor) { return }
  id = @scenario.next_server(@last_server(visitor), @now) else return @end(visitor, :server_down)
  @progress[Int(visitor)].path.push(id)

  // In the deadline's own millisecond, even an answer from kept results would be too late.
  if @now < @request(visitor).deadline { @arrive(visitor) }
}

fn World.leave(edit self, visitor: VisitorId) {
  id = @last_server(visitor)
  if @machines[id - 1].visitors.has(visitor) {
    @deliver(id, :leave(@request(visitor).query, visitor))
  } else if not @has_ended(visitor) {
    @end(visitor, :left)
  }
}

fn World.request(self, visitor: VisitorId) -> read Request {
  @scenario.visits[Int(visitor)].request
}

fn World.has_ended(self, visitor: VisitorId) -> Bool { @progress[Int(visitor)].answer is not none }

fn World.last_server(self, visitor: VisitorId) -> ServerId {
  @progress[Int(visitor)].path.last() else panic("a path begins with the search's own server")
}

fn World.deliver(edit self, id: ServerId, input: Input) {
  edit machine = @machines[id - 1]
  edit receiver = machine.server else return
  if input is :reply(results) and results.piece.id.boot == machine.boot {
    edit call = @calls[results.piece.id]
    if call.fate is :unanswered { call.fate = :answered(@now) }
  }

  actions = receiver.handle(@now, input)
  @perform(id, actions)
}

fn World.perform(edit self, id: ServerId, take actions: List<Action>) {
  for action in take actions {
    match take action {
      :send(to, query, message) => for at in @network.arrivals(:server(id), :server(to), @now) {
        @schedule(at, :deliver(to, :message(query, message)))
      }
      :call(piece) => {
        if @calls.put(piece.id, Call { piece }) is not none { panic("a piece has one call") }
        @send_to_airline(id, :call_arrives(piece))
      }
      :cancel(piece) => {
        @calls[piece].fate = :canceled(@now)
        @send_to_airline(id, :cancel_arrives(piece))
      }
      :wake(at, query, timer) =>
        @schedule(at, :wake(id, @machines[id - 1].boot, :timer(query, timer)))
      :answer(answer) => @record(answer)
    }
  }
}

fn World.send_to_airline(edit self, sender: ServerId, event: Event) {
  for at in @network.arrivals(:server(sender), :airline, @now) { @schedule(at, event) }
}

fn World.send_from_airline(edit self, receiver: ServerId, input: Input) {
  for at in @network.arrivals(:airline, :server(receiver), @now) {
    @schedule(at, :deliver(receiver, input))
  }
}

fn World.end(edit self, visitor: VisitorId, outcome: Outcome) {
  @record(Answer { visitor, outcome, at: @now })
}

fn World.record(edit self, take answer: Answer) {
  visitor = answer.visitor
  if @has_ended(visitor) { panic("a search ends only once") }
  @machines[@last_server(visitor) - 1].visitors.swap_remove(visitor)
  @progress[Int(visitor)].answer = answer
}

// What servers say to each other, and what they ask of the world around them.
import ./fetches { Registration }
import ./schedules { Change, Millis, Piece, PieceId, Query, Request, Results, ServerId, VisitorId }
import ./search { Entry }

// How often an owner repeats its notices, and a subscriber its subscriptions.
pub const pulse_interval: Millis = 250

// What every server knows of the cluster. A fault may break the bounds on time, which costs calls
// and time but never makes an answer wrong.
pub data Cluster { servers: ServerId, max_delay: Millis, max_call_time: Millis, keep: Millis = 0 }

// Servers take turns to start calls. A turn is longer than the network's delay, so each server has
// heard of the others' pieces before it starts its own.
pub fn Cluster.next_turn(self, server: ServerId, earliest: Millis) -> Millis {
  require @max_delay >= 0
  claim earliest <= result < earliest + @servers * (@max_delay + 1)

  turn_length = @max_delay + 1
  earliest + ((server - 1) * turn_length - earliest).floor_mod(@servers * turn_length)
}

// No two servers' turns are within a network delay of each other.
pub proof fn turns_are_apart(
  cluster: Cluster,
  one: ServerId,
  other: ServerId,
  a: Millis,
  b: Millis,
) {
  require cluster.max_delay >= 0, one < other <= cluster.servers
  claim (cluster.next_turn(one, a) - cluster.next_turn(other, b)).abs() > cluster.max_delay
}

// How long a piece goes without news before it's given up, which allows for two lost notices.
pub fn Cluster.silence_limit(self) -> Millis { 3 * pulse_interval + @max_delay }

// How long a finished piece's results are held and waited for. A subscription may cross the news
// that it finished, so this allows for a round trip, however slow the network is.
pub fn Cluster.results_limit(self) -> Millis { max(@silence_limit(), 2 * @max_delay) }

// How long after a call its reply is certainly overdue.
pub fn Cluster.call_timeout(self) -> Millis { @max_call_time + 2 * @max_delay + 1 }

// A piece that's still needed lists its registered visitors, so that another server can inherit
// them. An abandoned one's owner has quit, or had no reply from the airline.
pub type Status =
  | underway(Map<VisitorId, Registration>)
  | abandoned(Map<VisitorId, Registration>)
  | finished
  | canceled

// What an owner tells every server about its piece.
pub data Notice { piece: Piece, status: Status }

// Each message can be lost, repeated or overtaken. The large parts are frozen, since they go to
// many servers.
pub type Message =
  | notice(Frozen<Notice>)
  | subscribe(PieceId, Map<VisitorId, Registration>)
  | unsubscribe(PieceId, VisitorId, moves: Int)
  | results(Frozen<Results>)

pub type Timer = turn | pulse | deadline(VisitorId) | forget(PieceId) | discard(Frozen<Results>)

pub table Outcome | text: Str {
  complete        | "complete"
  timed_out       | "timed out"
  left            | "left"
  server_quit     | "server quit"
  server_crashed  | "server crashed"
  server_down     | "server down"
}

pub data Answer { visitor: VisitorId, outcome: Outcome, at: Millis, entries: List<Entry> = [] }

pub type Input =
  | arrive(Request)
  | leave(Query, VisitorId)
  | message(Query, Message)
  | reply(Frozen<Results>)
  | timer(Query, Timer)
  | change(Change)

// A change is about every query for its route, and so has none of its own.
pub fn Input.query(self) -> read Query? {
  match self {
    :arrive(request) => request.query
    :reply(results) => results.piece.query
    :leave(about, _) | :message(about, _) | :timer(about, _) => about
    :change(_) => none
  }
}

pub type Action =
  | send(to: ServerId, query: Query, message: Message)
  | call(Piece)
  | cancel(PieceId)
  | wake(at: Millis, query: Query, timer: Timer)
  | answer(Answer)

test "each server's turn comes a network delay after the one before" {
  cluster = Cluster { servers: 3, max_delay: 9, max_call_time: 0 }
  expect [1, 2, 3].map(server => cluster.next_turn(server, 0)) == [0, 10, 20]
  expect [1, 2, 3].map(server => cluster.next_turn(server, 11)) == [30, 40, 20]
}

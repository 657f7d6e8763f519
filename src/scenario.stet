// What a run is given: the cluster, the searches and the faults.
import ./schedules { Change, Millis, Request, ServerId }

// Both ends are included.
pub data Span { shortest: Millis, longest: Millis } where 0 <= shortest <= longest

pub type Percent = Int where 0 <= it <= 100
pub type Host = server(ServerId) | airline

pub data Visit { name: Text, server: ServerId, arrives: Millis, leaves: Millis?, request: Request }

// A server that quits says goodbye, and one that crashes doesn't. It comes back with no memory.
pub data Outage { server: ServerId, is_crash: Bool, from: Millis, until: Millis? }

// A fault applies to the messages, in either direction, that involve every one of its hosts.
pub data Fault {
  hosts: List<Host> = [],
  from: Millis = 0,
  until: Millis? = none,
  loss: Percent = 0,
  duplication: Percent = 0,
  lag: Millis = 0,
}

pub data Scenario {
  servers: ServerId = 3,
  seed: Int = 1,
  delay: Span = Span { shortest: 5, longest: 20 },
  call_time: Span = Span { shortest: 2000, longest: 2000 },
  keep: Millis = 0,
  move_time: Millis? = none,  // Without this, a visitor is lost with their server.
  visits: List<Visit> = [],   // A visitor's id is their position here.
  outages: List<Outage> = [],
  faults: List<Fault> = [],
  changes: List<Change> = [],
}

fn is_during(now: Millis, from: Millis, until: Millis?) -> Bool {
  from <= now and (until is none or until is some(end) and now < end)
}

pub fn Scenario.is_down(self, server: ServerId, now: Millis) -> Bool {
  @outages.any(outage => outage.server == server and is_during(now, outage.from, outage.until))
}

// Returns where a visitor goes: the first server that's up, counting on from the one that they
// lost, which itself comes last.
pub fn Scenario.next_server(self, lost: ServerId, now: Millis) -> ServerId? {
  require lost <= @servers
  claim (result is none) == every server in 1..=@servers { @is_down(server, now) }
  claim if result is some(chosen) {
    chosen <= @servers and not @is_down(chosen, now) and every other in 1..=@servers {
      is_earlier = if (other > lost) == (chosen > lost) { other < chosen } else { other > lost }
      if is_earlier { @is_down(other, now) }
    }
  }

  var down = Set<ServerId>()
  for at, outage in @outages {
    invariant every server in down { @is_down(server, now) }
    invariant every earlier in @outages[..at] {
      if is_during(now, earlier.from, earlier.until) { down.has(earlier.server) }
    }

    if is_during(now, outage.from, outage.until) { down.add(outage.server) }
  }

  for server in lost + 1..=@servers {
    if not down.has(server) { return server }
  }

  for server in 1..=lost {
    if not down.has(server) { return server }
  }

  none
}

pub fn Fault.applies(self, sender: Host, receiver: Host, now: Millis) -> Bool {
  is_during(now, @from, @until) and @hosts.all(host => host == sender or host == receiver)
}

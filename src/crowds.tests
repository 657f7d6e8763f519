// Random scenarios that are small and busy, so that searches overlap and faults hit them.
import random
import ./measures { round_length }
import ./scenario { Fault, Host, Outage, Scenario, Span, Visit }
import ./schedules { Change, Dates, Millis, Query, Request, ServerId, VisitorId }
import ./simulation

// Every fault and outage is over by this time, apart from servers that never come back.
pub const calm_from = 12_000

fn pick(edit rng: random.Rng, choices: [Int]) -> Int { choices[rng.below(choices.size)] }

fn span(edit rng: random.Rng, limit: Int) -> Span {
  longest = rng.below(limit + 1)
  Span { shortest: pick(edit rng, [0, longest / 2, longest]), longest }
}

// Nobody leaves or runs out of time, and nothing fails.
pub fn patient(edit rng: random.Rng) -> Scenario {
  var scenario = Scenario {
    servers: 1 + rng.below(5),
    seed: rng.below(1000),
    delay: span(edit rng, pick(edit rng, [0, 20, 20, 400])),
    call_time: span(edit rng, pick(edit rng, [50, 3000, 3000])),
  }

  spacing = pick(edit rng, [1, 10, 200])
  for visitor in 0..1 + rng.below(25) {
    arrives = spacing * rng.below(30)
    first = rng.below(8)
    filters: List<Text> = if rng.below(5) == 0 { ["nonstop"] } else { [] }
    request = Request {
      visitor: VisitorId(visitor),
      query: Query.new(if rng.below(8) == 0 { "A-C" } else { "A-B" }, filters),
      dates: Dates { first, last: first + rng.below(5) },
      fresh_since: arrives - pick(edit rng, [0, 300, 5000, 5000]),
      deadline: arrives + 60_000,
    }

    server = 1 + rng.below(scenario.servers)
    scenario.visits.push(Visit { name: "v{visitor}", server, arrives, leaves: none, request })
  }

  scenario
}

// The same, on a network whose round trip may be longer than a silent owner is waited for.
pub fn distant(edit rng: random.Rng) -> Scenario {
  Scenario { ..patient(edit rng), delay: span(edit rng, 2500) }
}

// Most visitors leave early or have short deadlines.
pub fn impatient(edit rng: random.Rng) -> Scenario {
  var scenario = patient(edit rng)
  for edit visit in scenario.visits {
    gives_up = visit.arrives + 1 + rng.below(pick(edit rng, [50, 3000]))
    match rng.below(3) {
      0 => visit.leaves = gives_up
      1 => visit.request.deadline = gives_up
      else => {}
    }
  }

  scenario
}

// As well as that, servers stop and the network misbehaves.
pub fn stormy(edit rng: random.Rng) -> Scenario {
  var scenario = impatient(edit rng)
  for _ in 0..rng.below(5) {
    from = rng.below(pick(edit rng, [500, 6000]))
    scenario.outages.push(Outage {
      server: 1 + rng.below(scenario.servers),
      is_crash: rng.chance(0.5),
      from,
      until: if rng.chance(0.2) { none } else { from + 1 + rng.below(3000) },
    })
  }

  for _ in 0..rng.below(5) {
    var hosts = List<Host>()
    for _ in 0..rng.below(3) {
      hosts.push_unique(
        if rng.chance(0.3) { :airline } else { :server(1 + rng.below(scenario.servers)) }
      )
    }

    from = rng.below(pick(edit rng, [1, 6000]))
    scenario.faults.push(Fault {
      hosts,
      from,
      until: from + 1 + rng.below(6000),
      loss: pick(edit rng, [0, 30, 100]),
      duplication: pick(edit rng, [0, 50]),
      lag: pick(edit rng, [0, 0, 100, 3000]),
    })
  }

  scenario
}

// As well as that, the airline's links are slow, so that many calls are answered after they were
// given up.
pub fn lagging(edit rng: random.Rng) -> Scenario {
  var scenario = stormy(edit rng)
  scenario.faults.push(Fault {
    hosts: [:airline],
    until: calm_from,
    lag: pick(edit rng, [30, 100, 600, 3000]),
  })

  scenario
}

// As well as that, visitors move, and servers keep stopping. Some are back before a move ends, and
// some visitors give up just as theirs does.
pub fn moving(edit rng: random.Rng) -> Scenario {
  var scenario = if rng.chance(0.25) { lagging(edit rng) } else { stormy(edit rng) }
  move_time = pick(edit rng, [0, 10, 100, rng.below(1500)])
  scenario.move_time = move_time
  for _ in 0..1 + rng.below(6) {
    visit = scenario.visits[rng.below(scenario.visits.size)]
    from = visit.arrives + pick(edit rng, [0, move_time, rng.below(2500)])
    scenario.outages.push(Outage {
      server: if rng.chance(0.5) { visit.server } else { 1 + rng.below(scenario.servers) },
      is_crash: rng.chance(0.5),
      from,
      until: from + max(1, pick(edit rng, [1, move_time, move_time + 1, rng.below(3000)])),
    })
  }

  for edit visit in scenario.visits {
    outage = scenario.outages[rng.below(scenario.outages.size)]
    moved = max(outage.from, visit.arrives) + move_time
    if outage.server != visit.server or moved == visit.arrives { continue }
    match rng.below(6) {
      0 => visit.leaves = moved
      1 => visit.request.deadline = moved
      else => {}
    }
  }

  scenario
}

// The network is healthy, but servers restart soon after a change and just before a visitor
// arrives, who may move.
pub fn restarting(edit rng: random.Rng) -> Scenario {
  var scenario = impatient(edit rng)
  if rng.chance(0.5) { scenario.move_time = pick(edit rng, [0, 100]) }
  delay = scenario.delay.longest
  for _ in 0..1 + rng.below(6) {
    visit = scenario.visits[rng.below(scenario.visits.size)]
    until = max(1, visit.arrives - pick(edit rng, [delay, delay + 1, rng.below(1000)]))
    from = pick(edit rng, [until - 1, rng.below(until)])
    scenario.outages.push(Outage { server: visit.server, is_crash: rng.chance(0.5), from, until })
    at = max(0, until - pick(edit rng, [0, 1, rng.below(500)]))
    scenario.changes.push(Change { route: visit.request.query.route, at })
  }

  scenario
}

// Everyone is patient and the network is healthy, but one server stops while it has a call out.
pub fn one_outage(edit rng: random.Rng) -> Scenario {
  var scenario = if rng.chance(0.25) { distant(edit rng) } else { patient(edit rng) }
  calls = simulation.run(scenario).calls
  piece = calls.value_at(rng.below(calls.size)).piece
  from = piece.started + 1 + rng.below(scenario.call_time.longest + 2 * scenario.delay.longest + 1)
  scenario.outages.push(Outage {
    server: piece.id.owner,
    is_crash: rng.chance(0.5),
    from,
    until: if rng.chance(0.5) { none } else { from + 1 + rng.below(2000) },
  })

  scenario
}

// The same, and its visitors move.
pub fn one_outage_and_moves(edit rng: random.Rng) -> Scenario {
  Scenario { ..one_outage(edit rng), move_time: pick(edit rng, [0, 100, rng.below(3000)]) }
}

// Everyone is patient and has registered, and no call has ended, when several servers stop in turn.
pub fn stopping_midway(edit rng: random.Rng) -> Scenario {
  var scenario = patient(edit rng)
  scenario.call_time = Span { shortest: 20_000, longest: 22_000 }
  for server in 1..=scenario.servers {
    if rng.chance(0.5) { continue }
    from = 9000 + rng.below(pick(edit rng, [1, 50, 4000]))
    until = if rng.chance(0.5) { none } else { some(from + 1 + rng.below(2000)) }
    scenario.outages.push(Outage { server, is_crash: rng.chance(0.5), from, until })
  }

  scenario
}

// Everyone is patient, but some servers can never reach the airline. In half of these a round of
// turns takes 250ms or so, which often puts a turn and a pulse in the same millisecond.
pub fn cut_off(edit rng: random.Rng) -> Scenario {
  var scenario = patient(edit rng)
  if rng.chance(0.5) {
    longest = 250 / scenario.servers - 1
    scenario.delay = Span { shortest: pick(edit rng, [0, longest]), longest }
  }

  for server in 1..=scenario.servers {
    if rng.chance(0.4) {
      scenario.faults.push(Fault { hosts: [:server(server), :airline], loss: 100 })
    }
  }

  scenario
}

// The same, but visitors who need a fresh answer keep those servers starting new pieces.
pub fn cut_off_and_busy(edit rng: random.Rng) -> Scenario {
  var scenario = cut_off(edit rng)
  cluster = simulation.cluster_of(scenario)
  spacing = max(cluster.call_timeout() / 2, round_length(scenario))
  for fault in scenario.faults {
    :server(server) = fault.hosts[0] else panic("each fault is a server's link to the airline")
    for step in 0..30 {
      scenario.visits.push(busy_visit(scenario, server, step * spacing, wait: 4 * spacing))
    }
  }

  scenario
}

// Only the last server can reach the airline. It has no visitors until the others have lost several
// pieces, and from then on keeps calling for all of their dates.
pub fn cut_off_until_helped(edit rng: random.Rng) -> Scenario {
  var scenario = patient(edit rng)
  for server in 1..=scenario.servers {
    scenario.faults.push(Fault { hosts: [:server(server), :airline], loss: 100 })
  }

  scenario.servers += 1
  round = round_length(scenario)
  call_time = max(1000, 4 * round)
  scenario.call_time = Span { shortest: call_time, longest: call_time }
  helped_from = 6000 + rng.below(4 * call_time)
  for edit visit in scenario.visits {
    visit.request.query = Query.new("A-B", [])
    visit.request.deadline = helped_from + 15 * call_time
  }

  for step in 0..30 {
    arrives = helped_from + step * call_time / 2
    scenario.visits.push(busy_visit(scenario, scenario.servers, arrives, wait: 2 * call_time))
  }

  scenario
}

// The scenario's next visitor, who needs a new call for all the dates that anyone asks for.
fn busy_visit(scenario: Scenario, server: ServerId, arrives: Millis, wait: Millis) -> Visit {
  visitor = scenario.visits.size
  request = Request {
    visitor: VisitorId(visitor),
    query: Query.new("A-B", []),
    dates: Dates { first: 0, last: 11 },
    fresh_since: arrives,
    deadline: arrives + wait,
  }

  Visit { name: "v{visitor}", server, arrives, leaves: none, request }
}

// One server is healthy, and its visitors are patient. Each of the others is busy, and keeps losing
// its pieces in one way or another.
pub fn troubled(edit rng: random.Rng) -> Scenario {
  var scenario = patient(edit rng)
  scenario.servers = max(scenario.servers, 2)
  cluster = simulation.cluster_of(scenario)
  round = round_length(scenario)
  healthy = scenario.visits[0].server
  common = Trouble.all[rng.below(Trouble.all.size)]
  for server in 1..=scenario.servers {
    if server == healthy { continue }
    trouble = if rng.chance(0.75) { common } else { Trouble.all[rng.below(Trouble.all.size)] }
    link: List<Host> = [:server(server), :server(healthy)]
    match trouble {
      :slow_link => scenario.faults.push(Fault { hosts: link, lag: rng.below(3000) })
      :lossy_link => scenario.faults.push(Fault { hosts: link, loss: 70 })
      :cut_off => scenario.faults.push(Fault { hosts: [:server(server), :airline], loss: 100 })
      :restarts | :leavers => {}
    }

    spacing = round + if trouble is :leavers { 0 } else { rng.below(cluster.call_timeout()) }
    start = rng.below(scenario.visits[0].arrives + 1)
    for step in 0..20 {
      arrives = start + step * spacing
      var visit = busy_visit(scenario, server, arrives, wait: 4 * spacing)
      if trouble is :leavers {
        visit.leaves = cluster.next_turn(server, arrives) + 1 + rng.below(2 * cluster.max_delay + 1)
      } else if trouble is :restarts {
        until = arrives + spacing
        scenario.outages.push(Outage { server, is_crash: rng.chance(0.5), from: until - 1, until })
      }

      scenario.visits.push(visit)
    }
  }

  scenario
}

type Trouble = slow_link | lossy_link | cut_off | restarts | leavers

// Nothing fails, but some deadlines fall just when the visitor's server would have made a call, had
// a reply or answered them.
pub fn last_moment(edit rng: random.Rng) -> Scenario {
  var scenario = distant(edit rng)
  played = simulation.run(scenario)
  for at, edit visit in scenario.visits {
    var moments: List<Int> = [played.answers[at].at]
    for id, call in played.calls {
      if id.owner != visit.server { continue }
      moments.push(call.piece.started)
      if call.fate is :answered(replied) { moments.push(replied) }
    }

    moments.retain(moment => visit.arrives < moment <= played.answers[at].at)
    if not moments.is_empty() and rng.chance(0.3) {
      visit.request.deadline = pick(edit rng, moments)
    }
  }

  scenario
}

// Any of those with results kept, changes to fares, or both. Some of the times are chosen so that a
// call expires just as a visitor arrives, or starts just around a change.
pub fn with_keep_and_changes(edit rng: random.Rng, take scenario: Scenario) -> Scenario {
  calls = simulation.run(scenario).calls
  started = if calls.is_empty() { 0 } else { calls.value_at(rng.below(calls.size)).piece.started }
  arrives = scenario.visits[rng.below(scenario.visits.size)].arrives
  scenario.keep = pick(edit rng, [0, rng.below(4000), (arrives - started).abs(), 60_000])
  for _ in 0..rng.below(4) {
    scenario.changes.push(Change {
      route: if rng.chance(0.25) { "A-C" } else { "A-B" },
      at: pick(edit rng, [started, started + 1, rng.below(arrives + 1)]),
    })
  }

  scenario
}

// Checks ten scenarios from `make`, and three with results kept or changes to fares.
pub fn for_scenarios(seed: u32, make: fn(edit random.Rng) -> Scenario, check: fn(Scenario)) {
  var rng = random.new(seed)
  for _ in 0..10 { check(make(edit rng)) }
  for_keeping_scenarios(seed, make, count: 3, check)
}

// Checks scenarios from `make`, each with results kept or changes to fares.
pub fn for_keeping_scenarios(
  seed: u32,
  make: fn(edit random.Rng) -> Scenario,
  count: Int = 10,
  check: fn(Scenario),
) {
  var rng = random.new(seed)
  for _ in 0..count {
    scenario = make(edit rng)
    check(with_keep_and_changes(edit rng, scenario))
  }
}

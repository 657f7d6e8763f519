// A way to watch a run, and tests of the simulated airline and outages. The servers' rules are
// tested by subject, in examples/ and random_checks/.
import ./examples/play { outcomes, play, search }
import ./parser

// An event that's about to happen, and what a test may ask about the run so far.
pub type Step { pub at: Millis, pub event: read Event, world: read World }

pub fn Step.fate(self, id: PieceId) -> Fate { @world.calls[id].fate }
pub fn Step.has_ended(self, visitor: VisitorId) -> Bool { @world.has_ended(visitor) }
pub fn Step.boot(self, server: ServerId) -> Int { @world.machines[server - 1].boot }

// Plays a scenario as `run` does, and shows each event to `watch` just before it happens.
pub fn run_watching(scenario: Scenario, watch: fn(Step)) -> Run {
  var world = World(scenario)
  while world.queue.peek() is some(next) {
    watch(Step { at: next.at, event: next.event, world })
    _ = world.step()
  }

  world.finish()
}

test "the airline doesn't answer a canceled call" {
  played = play([search("a", 1, "0s", 1, 1, "leave=500ms"), search("b", 1, "1s", 1, 1)])
  expect played.calls.map((_, call) => call.fate) == [:canceled(500), :answered(3043)]
}

test "a call stays canceled if its reply was already on the way" {
  played = play([search("a", 1, "0s", 1, 1, "leave=2015ms")])
  expect played.calls.value_at(0).fate == :canceled(2015)
}

test "the airline answers a duplicated call once, and the first copy of its reply counts" {
  scenario = parser.parse("delay 1ms..500ms\nfault duplicate=100%\n{search("a", 1, "0s", 1, 1)}")
  var replies = 0
  played = run_watching(scenario, step => {
    if step.event is :call_ends(_) { replies += 1 }
  })

  expect replies == 1
  expect played.calls.value_at(0).fate == :answered(played.answers[0].at)
}

test "a server is down until the last of its outages ends" {
  played = play([
    "crash server=1 at=0s back=2s",
    "quit server=1 at=1s back=3s",
    search("a", 1, "0s", 1, 1),
    search("b", 1, "2s", 1, 1),
    search("c", 1, "3s", 1, 1),
  ])
  expect outcomes(played) == [:server_down, :server_down, :complete]
}

test "a restarted server isn't woken by its timers from before" {
  // The old pulses would come at 1250ms, and the new ones come at 1132 and 1382ms.
  played = play([
    search("z", 1, "0s", 9, 9),
    "crash server=1 at=10ms back=20ms",
    search("a", 1, "132ms", 1, 1, "leave=500ms"),
    search("b", 2, "200ms", 1, 1, "wait=1s"),
    "crash server=2 at=300ms",
  ])
  expect played.calls.value_at(1).fate == :canceled(1382)
}

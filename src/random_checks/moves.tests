// Random checks of where and when visitors move.
import ../crowds { for_scenarios }
import ../models/whereabouts { lost_on_the_way, stays }
import ../simulation { run }

test "I move just as the model does, and am turned away only if no server is up" (seed: u32) {
  for_scenarios(seed, crowds.moving, scenario => {
    played = run(scenario)
    move_time = scenario.move_time else panic("these visitors move")
    for at, answer in played.answers {
      visit = scenario.visits[at]
      visited = stays(scenario, visit, answer.at)
      expect played.paths[at] == visited.map(stay => stay.server)
      expect answer.outcome is not :server_quit | :server_crashed

      if answer.outcome is :server_down {
        for server in 1..=scenario.servers { expect scenario.is_down(server, answer.at) }
      }

      lost = lost_on_the_way(scenario, answer) else continue
      expect answer.at <= lost + move_time and answer.entries.is_empty()
      expect (answer.outcome is :server_down) == (answer.at == lost + move_time)
    }
  })
}

import ./parser

const search = "search ann server=1 at=0s route=LHR-JFK dates=2027-03-01..2027-03-03"

test "a lone search costs the same, shared or not" {
  (more, calls, complete) = each(
    ("", 1, 1),
    ("leave=1s", 1, 0),
    ("wait=1s", 1, 0),
    ("\ncrash server=1 at=1s back=1500ms", 1, 0),
    ("\ncrash server=2 at=1s", 1, 1),
    ("\nquit server=1 at=0s", 0, 0),
    ("\nfault until=1s loss=100%", 2, 1),
    ("\nfault lag=500ms", 2, 1),
    ("\nfault duplicate=100%", 1, 1),
    ("\nfault loss=100%", 5, 0),
  )
  scenario = parser.parse("{search} {more}")
  expect cost(scenario) == Cost { calls, dates: 3 * calls, complete }
  expect simulation.run(scenario).calls.size == calls
}

test "overlapping searches each pay for all of their dates" {
  scenario = parser.parse("{search}\n{search.replace("ann", "bob")}")
  expect cost(scenario) == Cost { calls: 2, dates: 6, complete: 2 }
}

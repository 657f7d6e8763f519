// Whole reports on a network that repeats, loses and delays messages.
import server/scenarios { CommandResult, run_command, write_file }
import ../main { expect_report, with_tool }

test "messages that come twice change nothing, in a search across a leap day" with scenarios {
  scenario = """
    delay 10ms  # every message comes twice
    fault duplicate=100%
    search ann server=1 at=0s route=LHR-JFK dates=2028-02-28..2028-02-29 filters=economy,nonstop
    search bob server=2 at=1s route=LHR-JFK dates=2028-02-27..2028-03-01 filters=nonstop,economy
    search cat server=3 at=1s route=LHR-JFK dates=2028-02-29 filters=economy
    """
  report = """
    ann: complete at 2.020s, server 1, LHR-JFK [economy,nonstop] 2028-02-28..2028-02-29
      2028-02-28  1 flight  from $457  call 1, as of 0.010s
      2028-02-29  4 flights from $170  call 1, as of 0.010s
    bob: complete at 3.021s, server 2, LHR-JFK [economy,nonstop] 2028-02-27..2028-03-01
      2028-02-27  4 flights from $380  call 2, as of 1.011s
      2028-02-28  1 flight  from $457  call 1, as of 0.010s
      2028-02-29  4 flights from $170  call 1, as of 0.010s
      2028-03-01  6 flights from $359  call 2, as of 1.011s
    cat: complete at 3.032s, server 3, LHR-JFK [economy] 2028-02-29
      2028-02-29  2 flights from $253  call 3, as of 1.022s

    call 1: server 1 at 0.000s, LHR-JFK [economy,nonstop] 2028-02-28..2028-02-29, answered at 2.020s
    call 2: server 2 at 1.001s, LHR-JFK [economy,nonstop] 2028-02-27,2028-03-01, answered at 3.021s
    call 3: server 3 at 1.012s, LHR-JFK [economy] 2028-02-29, answered at 3.032s

    searches: 3, 3 complete (3 complete without sharing)
    calls: 3 (3 without sharing), 0 avoided
    dates fetched: 5 (7 without sharing), 2 avoided
    waits: median 2.021s, 95% 2.032s, longest 2.032s
    waits without sharing: median 2.020s, 95% 2.020s, longest 2.020s
    """
  with_tool(() => {
    write_file("leap.txt", scenario)
    expect run_command("run leap.txt") == CommandResult { stdout: "{report}\n" }
  })
}

test "a seed always gives the same delays and losses" with scenarios {
  scenario = """
    seed 1
    call 1.5s..2.5s
    fault loss=20% duplicate=20%
    search ann server=1 at=0s route=LHR-JFK dates=2027-03-01..2027-03-04
    search bob server=2 at=200ms route=LHR-JFK dates=2027-03-03..2027-03-06
    search cat server=3 at=400ms route=LHR-JFK dates=2027-03-01..2027-03-02
    """
  report = """
    searches: 3, 3 complete (3 complete without sharing)
    calls: 3 (7 without sharing), 4 avoided
    dates fetched: 10 (20 without sharing), 10 avoided
    waits: median 4.843s, 95% 5.093s, longest 5.093s
    waits without sharing: median 5.006s, 95% 9.285s, longest 9.285s
    """
  expect_report(scenario, report, options: "--summary --seed 7")
}

// Whole reports on changes to fares, and servers that restart after one.
import server/scenarios
import ../main { expect_report }

test "a change makes its route's kept results too old, once it's heard" with scenarios {
  scenario = """
    delay 10ms
    keep 10s
    change route=LHR-JFK at=3s
    search ann server=1 at=0s route=LHR-JFK dates=2027-03-01
    search amy server=1 at=0s route=LHR-SFO dates=2027-03-01
    search bob server=2 at=3010ms route=LHR-JFK dates=2027-03-01
    search cat server=2 at=3011ms route=LHR-JFK dates=2027-03-01
    search dev server=3 at=3100ms route=LHR-SFO dates=2027-03-01
    search eve server=3 at=6s route=LHR-JFK dates=2027-03-01
    """
  report = """
    ann: complete at 2.020s, server 1, LHR-JFK 2027-03-01
      2027-03-01  1 flight  from $545  call 1, as of 0.010s
    amy: complete at 2.020s, server 1, LHR-SFO 2027-03-01
      2027-03-01  4 flights from $399  call 2, as of 0.010s
    bob: complete at 3.010s, server 2, LHR-JFK 2027-03-01
      2027-03-01  1 flight  from $545  call 1, as of 0.010s, kept
    cat: complete at 5.034s, server 2, LHR-JFK 2027-03-01
      2027-03-01  1 flight  from $513  call 3, as of 3.024s
    dev: complete at 3.100s, server 3, LHR-SFO 2027-03-01
      2027-03-01  4 flights from $399  call 2, as of 0.010s, kept
    eve: complete at 6.000s, server 3, LHR-JFK 2027-03-01
      2027-03-01  1 flight  from $513  call 3, as of 3.024s, kept

    call 1: server 1 at 0.000s, LHR-JFK 2027-03-01, answered at 2.020s
    call 2: server 1 at 0.000s, LHR-SFO 2027-03-01, answered at 2.020s
    call 3: server 2 at 3.014s, LHR-JFK 2027-03-01, answered at 5.034s

    searches: 6, 6 complete (6 complete without sharing)
    calls: 3 (6 without sharing), 3 avoided
    dates fetched: 3 (6 without sharing), 3 avoided
    dates from kept results: 3
    waits: median 0.000s, 95% 2.023s, longest 2.023s
    waits without sharing: median 2.020s, 95% 2.020s, longest 2.020s
    """
  expect_report(scenario, report)
}

test "a change makes a call that's underway too old for later arrivals" with scenarios {
  scenario = """
    delay 10ms
    keep 10s
    change route=LHR-JFK at=1s
    search ann server=1 at=0s route=LHR-JFK dates=2027-03-01
    search bob server=2 at=500ms route=LHR-JFK dates=2027-03-01
    search cat server=3 at=1500ms route=LHR-JFK dates=2027-03-01
    search dev server=2 at=2500ms route=LHR-JFK dates=2027-03-01
    """
  report = """
    ann: complete at 2.020s, server 1, LHR-JFK 2027-03-01
      2027-03-01  1 flight  from $545  call 1, as of 0.010s
    bob: complete at 2.030s, server 2, LHR-JFK 2027-03-01
      2027-03-01  1 flight  from $545  call 1, as of 0.010s
    cat: complete at 3.527s, server 3, LHR-JFK 2027-03-01
      2027-03-01  1 flight  from $513  call 2, as of 1.517s
    dev: complete at 3.537s, server 2, LHR-JFK 2027-03-01
      2027-03-01  1 flight  from $513  call 2, as of 1.517s

    call 1: server 1 at 0.000s, LHR-JFK 2027-03-01, answered at 2.020s
    call 2: server 3 at 1.507s, LHR-JFK 2027-03-01, answered at 3.527s

    searches: 4, 4 complete (4 complete without sharing)
    calls: 2 (4 without sharing), 2 avoided
    dates fetched: 2 (4 without sharing), 2 avoided
    dates from kept results: 0
    waits: median 1.530s, 95% 2.027s, longest 2.027s
    waits without sharing: median 2.020s, 95% 2.020s, longest 2.020s
    """
  expect_report(scenario, report)
}

test "a server that restarts after a change doesn't give the old fare" with scenarios {
  scenario = """
    delay 10ms
    search v1 server=1 at=0s route=LHR-JFK dates=2027-03-01
    change route=LHR-JFK at=500ms
    crash server=2 at=600ms back=700ms
    search ann server=2 at=1s route=LHR-JFK dates=2027-03-01
    """
  report = """
    v1: complete at 2.020s, server 1, LHR-JFK 2027-03-01
      2027-03-01  1 flight  from $545  call 1, as of 0.010s
    ann: complete at 3.021s, server 2, LHR-JFK 2027-03-01
      2027-03-01  1 flight  from $513  call 2, as of 1.011s

    call 1: server 1 at 0.000s, LHR-JFK 2027-03-01, answered at 2.020s
    call 2: server 2 at 1.001s, LHR-JFK 2027-03-01, answered at 3.021s

    searches: 2, 2 complete (2 complete without sharing)
    calls: 2 (2 without sharing), 0 avoided
    dates fetched: 2 (2 without sharing), 0 avoided
    waits: median 2.020s, 95% 2.021s, longest 2.021s
    waits without sharing: median 2.020s, 95% 2.020s, longest 2.020s
    """
  expect_report(scenario, report)
}

test "a server that was down for a change hears of it one delay after it's back" with scenarios {
  scenario = """
    delay 10ms
    crash server=2 at=100ms back=750ms
    change route=LHR-JFK at=500ms
    search ann server=1 at=0s route=LHR-JFK dates=2027-03-01
    search amy server=1 at=0s route=LHR-SFO dates=2027-03-01
    search bob server=2 at=760ms route=LHR-JFK dates=2027-03-01
    search cat server=2 at=761ms route=LHR-JFK dates=2027-03-01
    search dev server=2 at=1s route=LHR-SFO dates=2027-03-01
    """
  report = """
    ann: complete at 2.020s, server 1, LHR-JFK 2027-03-01
      2027-03-01  1 flight  from $545  call 1, as of 0.010s
    amy: complete at 2.020s, server 1, LHR-SFO 2027-03-01
      2027-03-01  4 flights from $399  call 2, as of 0.010s
    bob: complete at 2.030s, server 2, LHR-JFK 2027-03-01
      2027-03-01  1 flight  from $545  call 1, as of 0.010s
    cat: complete at 2.790s, server 2, LHR-JFK 2027-03-01
      2027-03-01  1 flight  from $545  call 3, as of 0.780s
    dev: complete at 2.030s, server 2, LHR-SFO 2027-03-01
      2027-03-01  4 flights from $399  call 2, as of 0.010s

    call 1: server 1 at 0.000s, LHR-JFK 2027-03-01, answered at 2.020s
    call 2: server 1 at 0.000s, LHR-SFO 2027-03-01, answered at 2.020s
    call 3: server 2 at 0.770s, LHR-JFK 2027-03-01, answered at 2.790s

    searches: 5, 5 complete (5 complete without sharing)
    calls: 3 (5 without sharing), 2 avoided
    dates fetched: 3 (5 without sharing), 2 avoided
    waits: median 2.020s, 95% 2.029s, longest 2.029s
    waits without sharing: median 2.020s, 95% 2.020s, longest 2.020s
    """
  expect_report(scenario, report)
}

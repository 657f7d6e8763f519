// Whole reports on replies that come after their call was given up.
import server/scenarios
import ../main { expect_report }

test "a late reply answers the visitors on every server" with scenarios {
  scenario = """
    servers 6
    delay 10ms
    search v1 server=1 at=0ms route=LHR-JFK dates=2027-03-01
    search v2 server=2 at=100ms route=LHR-JFK dates=2027-03-01
    search v3 server=3 at=200ms route=LHR-JFK dates=2027-03-01
    search v4 server=4 at=300ms route=LHR-JFK dates=2027-03-01
    search v5 server=5 at=400ms route=LHR-JFK dates=2027-03-01
    search v6 server=6 at=500ms route=LHR-JFK dates=2027-03-01
    fault hosts=airline lag=100ms
    """
  report = """
    v1: complete at 2.220s, server 1, LHR-JFK 2027-03-01
      2027-03-01  1 flight  from $545  call 1, as of 0.110s
    v2: complete at 2.230s, server 2, LHR-JFK 2027-03-01
      2027-03-01  1 flight  from $545  call 1, as of 0.110s
    v3: complete at 2.230s, server 3, LHR-JFK 2027-03-01
      2027-03-01  1 flight  from $545  call 1, as of 0.110s
    v4: complete at 2.230s, server 4, LHR-JFK 2027-03-01
      2027-03-01  1 flight  from $545  call 1, as of 0.110s
    v5: complete at 2.230s, server 5, LHR-JFK 2027-03-01
      2027-03-01  1 flight  from $545  call 1, as of 0.110s
    v6: complete at 2.230s, server 6, LHR-JFK 2027-03-01
      2027-03-01  1 flight  from $545  call 1, as of 0.110s

    call 1: server 1 at 0.000s, LHR-JFK 2027-03-01, answered at 2.220s
    call 2: server 2 at 2.057s, LHR-JFK 2027-03-01, replaces call 1, canceled at 2.240s

    searches: 6, 6 complete (6 complete without sharing)
    calls: 2 (12 without sharing), 10 avoided
    dates fetched: 2 (12 without sharing), 10 avoided
    waits: median 1.930s, 95% 2.220s, longest 2.220s
    waits without sharing: median 2.220s, 95% 2.220s, longest 2.220s
    """
  expect_report(scenario, report)
}

test "a late reply is passed on after the caller's own visitor has left" with scenarios {
  scenario = """
    servers 2
    delay 10ms
    search ann server=1 at=0s route=LHR-JFK dates=2027-03-01 leave=1s
    search bob server=2 at=100ms route=LHR-JFK dates=2027-03-01 wait=3s
    fault hosts=airline lag=100ms
    """
  report = """
    ann: left at 1.000s, server 1, LHR-JFK 2027-03-01
    bob: complete at 2.230s, server 2, LHR-JFK 2027-03-01
      2027-03-01  1 flight  from $545  call 1, as of 0.110s

    call 1: server 1 at 0.000s, LHR-JFK 2027-03-01, answered at 2.220s
    call 2: server 2 at 2.035s, LHR-JFK 2027-03-01, replaces call 1, canceled at 2.230s

    searches: 2, 1 complete, 1 left (1 complete without sharing)
    calls: 2 (3 without sharing), 1 avoided
    dates fetched: 2 (3 without sharing), 1 avoided
    waits: median 2.130s, 95% 2.130s, longest 2.130s
    waits without sharing: median 2.220s, 95% 2.220s, longest 2.220s
    """
  expect_report(scenario, report)
}

test "a reply is passed on long after its call was given up" with scenarios {
  scenario = """
    servers 2
    delay 10ms
    search ann server=1 at=0s route=LHR-JFK dates=2027-03-01 leave=1s
    search bob server=2 at=100ms route=LHR-JFK dates=2027-03-01
    fault hosts=airline lag=900ms
    """
  report = """
    ann: left at 1.000s, server 1, LHR-JFK 2027-03-01
    bob: complete at 3.830s, server 2, LHR-JFK 2027-03-01
      2027-03-01  1 flight  from $545  call 1, as of 0.910s

    call 1: server 1 at 0.000s, LHR-JFK 2027-03-01, answered at 3.820s
    call 2: server 2 at 2.035s, LHR-JFK 2027-03-01, replaces call 1, canceled at 3.830s

    searches: 2, 1 complete, 1 left (1 complete without sharing)
    calls: 2 (3 without sharing), 1 avoided
    dates fetched: 2 (3 without sharing), 1 avoided
    waits: median 3.730s, 95% 3.730s, longest 3.730s
    waits without sharing: median 3.820s, 95% 3.820s, longest 3.820s
    """
  expect_report(scenario, report)
}

test "a late reply isn't given to a visitor who needs a fresher one" with scenarios {
  scenario = """
    servers 2
    delay 10ms
    search ann server=1 at=0s route=LHR-JFK dates=2027-03-01
    search bob server=2 at=100ms route=LHR-JFK dates=2027-03-01
    search cat server=2 at=1s route=LHR-JFK dates=2027-03-01 fresh=500ms
    fault hosts=airline lag=100ms
    """
  report = """
    ann: complete at 2.220s, server 1, LHR-JFK 2027-03-01
      2027-03-01  1 flight  from $545  call 1, as of 0.110s
    bob: complete at 2.230s, server 2, LHR-JFK 2027-03-01
      2027-03-01  1 flight  from $545  call 1, as of 0.110s
    cat: complete at 3.221s, server 2, LHR-JFK 2027-03-01
      2027-03-01  1 flight  from $513  call 2, as of 1.111s

    call 1: server 1 at 0.000s, LHR-JFK 2027-03-01, answered at 2.220s
    call 2: server 2 at 1.001s, LHR-JFK 2027-03-01, answered at 3.221s
    call 3: server 2 at 3.047s, LHR-JFK 2027-03-01, replaces call 2, canceled at 3.221s

    searches: 3, 3 complete (3 complete without sharing)
    calls: 3 (6 without sharing), 3 avoided
    dates fetched: 3 (6 without sharing), 3 avoided
    waits: median 2.220s, 95% 2.221s, longest 2.221s
    waits without sharing: median 2.220s, 95% 2.220s, longest 2.220s
    """
  expect_report(scenario, report)
}

test "a late reply that arrives at the deadline is too late" with scenarios {
  scenario = """
    servers 2
    delay 10ms
    search ann server=1 at=0s route=LHR-JFK dates=2027-03-01
    search bob server=2 at=100ms route=LHR-JFK dates=2027-03-01 wait=2130ms
    fault hosts=airline lag=100ms
    """
  report = """
    ann: complete at 2.220s, server 1, LHR-JFK 2027-03-01
      2027-03-01  1 flight  from $545  call 1, as of 0.110s
    bob: timed out at 2.230s, server 2, LHR-JFK 2027-03-01
      missing 2027-03-01

    call 1: server 1 at 0.000s, LHR-JFK 2027-03-01, answered at 2.220s
    call 2: server 2 at 2.035s, LHR-JFK 2027-03-01, replaces call 1, canceled at 2.230s

    searches: 2, 1 complete, 1 timed out (1 complete without sharing)
    calls: 2 (4 without sharing), 2 avoided
    dates fetched: 2 (4 without sharing), 2 avoided
    waits: median 2.220s, 95% 2.220s, longest 2.220s
    waits without sharing: median 2.220s, 95% 2.220s, longest 2.220s
    """
  expect_report(scenario, report)
}

test "if the caller crashes before a late reply, the replacement call answers" with scenarios {
  scenario = """
    servers 2
    delay 10ms
    search ann server=1 at=0s route=LHR-JFK dates=2027-03-01 leave=1s
    search bob server=2 at=100ms route=LHR-JFK dates=2027-03-01
    crash server=1 at=2100ms
    fault hosts=airline lag=100ms
    """
  report = """
    ann: left at 1.000s, server 1, LHR-JFK 2027-03-01
    bob: complete at 4.255s, server 2, LHR-JFK 2027-03-01
      2027-03-01  1 flight  from $519  call 2, as of 2.145s

    call 1: server 1 at 0.000s, LHR-JFK 2027-03-01, unanswered
    call 2: server 2 at 2.035s, LHR-JFK 2027-03-01, replaces call 1, answered at 4.255s
    call 3: server 2 at 4.081s, LHR-JFK 2027-03-01, replaces call 2, canceled at 4.255s

    searches: 2, 1 complete, 1 left (1 complete without sharing)
    calls: 3 (3 without sharing), 0 avoided
    dates fetched: 3 (3 without sharing), 0 avoided
    waits: median 4.155s, 95% 4.155s, longest 4.155s
    waits without sharing: median 2.220s, 95% 2.220s, longest 2.220s
    """
  expect_report(scenario, report)
}

// Whole reports on visitors who move off a server that's down.
import server/scenarios
import ../main { expect_report }

test "a visitor who arrives at a server that's down is moved to the next" with scenarios {
  scenario = """
    delay 10ms
    move 100ms
    crash server=1 at=0s
    search ann server=1 at=2s route=LHR-JFK dates=2027-03-01..2027-03-02
    """
  report = """
    ann: complete at 4.143s, server 2 (moved from 1), LHR-JFK 2027-03-01..2027-03-02
      2027-03-01  1 flight  from $519  call 1, as of 2.133s
      2027-03-02  1 flight  from $510  call 1, as of 2.133s

    call 1: server 2 at 2.123s, LHR-JFK 2027-03-01..2027-03-02, answered at 4.143s

    searches: 1, 1 complete (1 complete without sharing)
    calls: 1 (1 without sharing), 0 avoided
    dates fetched: 2 (2 without sharing), 0 avoided
    moves: 1
    waits: median 2.143s, 95% 2.143s, longest 2.143s
    waits without sharing: median 2.120s, 95% 2.120s, longest 2.120s
    """
  expect_report(scenario, report)
}

test "a quitting server cancels its own visitor's call, and the visitor moves from the last to 1"
    with scenarios {
  scenario = """
    delay 10ms
    move 100ms
    search ann server=3 at=0s route=LHR-JFK dates=2027-03-01..2027-03-02
    quit server=3 at=1s
    """
  report = """
    ann: complete at 3.142s, server 1 (moved from 3), LHR-JFK 2027-03-01..2027-03-02
      2027-03-01  1 flight  from $513  call 2, as of 1.132s
      2027-03-02  1 flight  from $488  call 2, as of 1.132s

    call 1: server 3 at 0.022s, LHR-JFK 2027-03-01..2027-03-02, canceled at 1.000s
    call 2: server 1 at 1.122s, LHR-JFK 2027-03-01..2027-03-02, answered at 3.142s

    searches: 1, 1 complete (1 complete without sharing)
    calls: 2 (2 without sharing), 0 avoided
    dates fetched: 4 (4 without sharing), 0 avoided
    moves: 1
    waits: median 3.142s, 95% 3.142s, longest 3.142s
    waits without sharing: median 3.120s, 95% 3.120s, longest 3.120s
    """
  expect_report(scenario, report)
}

test "a visitor moves twice, past a server that's down and back to their first" with scenarios {
  scenario = """
    delay 10ms
    move 100ms
    search ann server=1 at=1ms route=LHR-JFK dates=2027-03-01
    crash server=2 at=0s
    crash server=1 at=10ms back=1s
    quit server=3 at=1.5s
    """
  report = """
    ann: complete at 3.637s, server 1 (moved from 1, 3), LHR-JFK 2027-03-01
      2027-03-01  1 flight  from $513  call 2, as of 1.627s

    call 1: server 3 at 0.121s, LHR-JFK 2027-03-01, canceled at 1.500s
    call 2: server 1 at 1.617s, LHR-JFK 2027-03-01, answered at 3.637s

    searches: 1, 1 complete (1 complete without sharing)
    calls: 2 (3 without sharing), 1 avoided
    dates fetched: 2 (3 without sharing), 1 avoided
    moves: 2
    waits: median 3.636s, 95% 3.636s, longest 3.636s
    waits without sharing: median 3.619s, 95% 3.619s, longest 3.619s
    """
  expect_report(scenario, report)
}

test "visitors who leave or time out on the way haven't moved" with scenarios {
  scenario = """
    delay 10ms
    move 1s
    crash server=1 at=0s
    search ann server=1 at=1s route=LHR-JFK dates=2027-03-01 leave=1.5s
    search bob server=1 at=1s route=LHR-JFK dates=2027-03-01..2027-03-02 wait=600ms
    """
  report = """
    ann: left at 1.500s, server 1, LHR-JFK 2027-03-01
    bob: timed out at 1.600s, server 1, LHR-JFK 2027-03-01..2027-03-02
      missing 2027-03-01..2027-03-02

    searches: 2, 1 timed out, 1 left (0 complete without sharing)
    calls: 0 (0 without sharing), 0 avoided
    dates fetched: 0 (0 without sharing), 0 avoided
    moves: 0
    waits: none
    waits without sharing: none
    """
  expect_report(scenario, report)
}

test "the lost server comes last, and a search ends only if none is up" with scenarios {
  scenario = """
    servers 2
    delay 10ms
    move 100ms
    search ann server=1 at=0s route=LHR-JFK dates=2027-03-01
    search bob server=1 at=6s route=LHR-JFK dates=2027-03-02
    crash server=2 at=0s
    quit server=1 at=1.01s back=1.05s
    crash server=1 at=5s
    """
  report = """
    ann: complete at 3.142s, server 1 (moved from 1), LHR-JFK 2027-03-01
      2027-03-01  1 flight  from $513  call 2, as of 1.132s
    bob: server down at 6.100s, server 1, LHR-JFK 2027-03-02

    call 1: server 1 at 0.000s, LHR-JFK 2027-03-01, canceled at 1.010s
    call 2: server 1 at 1.122s, LHR-JFK 2027-03-01, answered at 3.142s

    searches: 2, 1 complete, 1 server down (1 complete without sharing)
    calls: 2 (2 without sharing), 0 avoided
    dates fetched: 2 (2 without sharing), 0 avoided
    moves: 1
    waits: median 3.142s, 95% 3.142s, longest 3.142s
    waits without sharing: median 3.130s, 95% 3.130s, longest 3.130s
    """
  expect_report(scenario, report)
}

test "a moved visitor takes kept dates, by the freshness of their first arrival" with scenarios {
  scenario = """
    delay 10ms
    move 100ms
    keep 5s
    crash server=1 at=0s
    search bob server=2 at=0s route=LHR-JFK dates=2027-03-01..2027-03-02
    search ann server=1 at=3s route=LHR-JFK dates=2027-03-02 fresh=3s
    """
  report = """
    bob: complete at 2.031s, server 2, LHR-JFK 2027-03-01..2027-03-02
      2027-03-01  1 flight  from $545  call 1, as of 0.021s
      2027-03-02  1 flight  from $486  call 1, as of 0.021s
    ann: complete at 3.100s, server 2 (moved from 1), LHR-JFK 2027-03-02
      2027-03-02  1 flight  from $486  call 1, as of 0.021s, kept

    call 1: server 2 at 0.011s, LHR-JFK 2027-03-01..2027-03-02, answered at 2.031s

    searches: 2, 2 complete (2 complete without sharing)
    calls: 1 (2 without sharing), 1 avoided
    dates fetched: 2 (3 without sharing), 1 avoided
    dates from kept results: 1
    moves: 1
    waits: median 0.100s, 95% 2.031s, longest 2.031s
    waits without sharing: median 2.020s, 95% 2.120s, longest 2.120s
    """
  expect_report(scenario, report)
}

test "a visitor who moves at once joins a call that's underway" with scenarios {
  scenario = """
    delay 10ms
    move 0s
    crash server=1 at=0s
    search bob server=3 at=0s route=LHR-JFK dates=2027-03-01..2027-03-02
    search ann server=1 at=1s route=LHR-JFK dates=2027-03-02
    """
  report = """
    bob: complete at 2.042s, server 3, LHR-JFK 2027-03-01..2027-03-02
      2027-03-01  1 flight  from $545  call 1, as of 0.032s
      2027-03-02  1 flight  from $486  call 1, as of 0.032s
    ann: complete at 2.052s, server 2 (moved from 1), LHR-JFK 2027-03-02
      2027-03-02  1 flight  from $486  call 1, as of 0.032s

    call 1: server 3 at 0.022s, LHR-JFK 2027-03-01..2027-03-02, answered at 2.042s

    searches: 2, 2 complete (2 complete without sharing)
    calls: 1 (2 without sharing), 1 avoided
    dates fetched: 2 (3 without sharing), 1 avoided
    moves: 1
    waits: median 1.052s, 95% 2.042s, longest 2.042s
    waits without sharing: median 2.020s, 95% 2.020s, longest 2.020s
    """
  expect_report(scenario, report)
}

test "a change goes with a visitor to a server that missed it" with scenarios {
  scenario = """
    delay 10ms
    move 1s
    keep 1m
    change route=LHR-JFK at=1s
    fault hosts=2,airline from=1s until=1001ms loss=100%
    search bob server=2 at=0s route=LHR-JFK dates=2027-03-01
    search ann server=1 at=1011ms route=LHR-JFK dates=2027-03-01
    quit server=1 at=1.5s
    """
  report = """
    bob: complete at 2.031s, server 2, LHR-JFK 2027-03-01
      2027-03-01  1 flight  from $545  call 1, as of 0.021s
    ann: complete at 4.539s, server 2 (moved from 1), LHR-JFK 2027-03-01
      2027-03-01  1 flight  from $519  call 3, as of 2.529s

    call 1: server 2 at 0.011s, LHR-JFK 2027-03-01, answered at 2.031s
    call 2: server 1 at 1.023s, LHR-JFK 2027-03-01, canceled at 1.500s
    call 3: server 2 at 2.519s, LHR-JFK 2027-03-01, answered at 4.539s

    searches: 2, 2 complete (2 complete without sharing)
    calls: 3 (3 without sharing), 0 avoided
    dates fetched: 3 (3 without sharing), 0 avoided
    dates from kept results: 0
    moves: 1
    waits: median 2.031s, 95% 3.528s, longest 3.528s
    waits without sharing: median 2.020s, 95% 3.509s, longest 3.509s
    """
  expect_report(scenario, report)
}

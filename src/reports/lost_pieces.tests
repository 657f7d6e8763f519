// Whole reports on searches that wait on a piece in vain, and the calls that make up for it.
import server/scenarios
import ../main { expect_report }

test "a slow link to a busy server doesn't keep my server from calling" with scenarios {
  scenario = """
    servers 2
    delay 10ms
    fault hosts=1,2 lag=2s
    search ann server=2 at=3s route=LHR-JFK dates=2027-03-01
    search v1 server=1 at=0s route=LHR-JFK dates=2027-03-01
    search v2 server=1 at=2.5s route=LHR-JFK dates=2027-03-01
    search v3 server=1 at=5s route=LHR-JFK dates=2027-03-01
    search v4 server=1 at=7.5s route=LHR-JFK dates=2027-03-01
    search v5 server=1 at=10s route=LHR-JFK dates=2027-03-01
    """
  report = """
    ann: complete at 9.533s, server 2, LHR-JFK 2027-03-01
      2027-03-01  1 flight  from $513  call 5, as of 7.523s
    v1: complete at 2.020s, server 1, LHR-JFK 2027-03-01
      2027-03-01  1 flight  from $545  call 1, as of 0.010s
    v2: complete at 4.528s, server 1, LHR-JFK 2027-03-01
      2027-03-01  1 flight  from $519  call 2, as of 2.518s
    v3: complete at 7.036s, server 1, LHR-JFK 2027-03-01
      2027-03-01  1 flight  from $527  call 3, as of 5.026s
    v4: complete at 9.522s, server 1, LHR-JFK 2027-03-01
      2027-03-01  1 flight  from $513  call 4, as of 7.512s
    v5: complete at 14.538s, server 1, LHR-JFK 2027-03-01
      2027-03-01  1 flight  from $543  call 6, as of 12.528s

    call 1: server 1 at 0.000s, LHR-JFK 2027-03-01, answered at 2.020s
    call 2: server 1 at 2.508s, LHR-JFK 2027-03-01, answered at 4.528s
    call 3: server 1 at 5.016s, LHR-JFK 2027-03-01, answered at 7.036s
    call 4: server 1 at 7.502s, LHR-JFK 2027-03-01, answered at 9.522s
    call 5: server 2 at 7.513s, LHR-JFK 2027-03-01, answered at 9.533s
    call 6: server 1 at 12.518s, LHR-JFK 2027-03-01, answered at 14.538s

    searches: 6, 6 complete (6 complete without sharing)
    calls: 6 (6 without sharing), 0 avoided
    dates fetched: 6 (6 without sharing), 0 avoided
    waits: median 2.028s, 95% 6.533s, longest 6.533s
    waits without sharing: median 2.020s, 95% 2.020s, longest 2.020s
    """
  expect_report(scenario, report)
}

test "servers that keep restarting don't pass my piece back and forth" with scenarios {
  scenario = """
    servers 4
    delay 9ms
    search ann server=1 at=1s route=LHR-JFK dates=2027-03-01
    search v1 server=2 at=0s route=LHR-JFK dates=2027-03-01
    search v2 server=3 at=1.5s route=LHR-JFK dates=2027-03-01
    search v3 server=2 at=3.5s route=LHR-JFK dates=2027-03-01
    search v4 server=3 at=5.5s route=LHR-JFK dates=2027-03-01
    search v5 server=2 at=7.5s route=LHR-JFK dates=2027-03-01
    quit server=2 at=2s back=2.5s
    quit server=3 at=4s back=4.5s
    quit server=2 at=6s back=6.5s
    quit server=3 at=8s back=8.5s
    quit server=2 at=10s back=10.5s
    """
  report = """
    ann: complete at 6.058s, server 1, LHR-JFK 2027-03-01
      2027-03-01  1 flight  from $531  call 4, as of 4.049s
    v1: server quit at 2.000s, server 2, LHR-JFK 2027-03-01
    v2: server quit at 4.000s, server 3, LHR-JFK 2027-03-01
    v3: server quit at 6.000s, server 2, LHR-JFK 2027-03-01
    v4: complete at 6.067s, server 3, LHR-JFK 2027-03-01
      2027-03-01  1 flight  from $531  call 4, as of 4.049s
    v5: complete at 9.548s, server 2, LHR-JFK 2027-03-01
      2027-03-01  1 flight  from $513  call 5, as of 7.539s

    call 1: server 2 at 0.010s, LHR-JFK 2027-03-01, unanswered
    call 2: server 3 at 2.020s, LHR-JFK 2027-03-01, replaces call 1, unanswered
    call 3: server 2 at 4.010s, LHR-JFK 2027-03-01, replaces call 2, unanswered
    call 4: server 1 at 4.040s, LHR-JFK 2027-03-01, replaces call 2, answered at 6.058s
    call 5: server 2 at 7.530s, LHR-JFK 2027-03-01, answered at 9.548s

    searches: 6, 3 complete, 3 server quit (5 complete without sharing)
    calls: 5 (6 without sharing), 1 avoided
    dates fetched: 5 (6 without sharing), 1 avoided
    waits: median 2.048s, 95% 5.058s, longest 5.058s
    waits without sharing: median 2.018s, 95% 2.018s, longest 2.018s
    """
  expect_report(scenario, report)
}

test "four servers that can't reach the airline don't use up my wait" with scenarios {
  scenario = """
    servers 5
    delay 10ms
    search ann server=5 at=100ms route=LHR-JFK dates=2027-03-01
    search v1 server=1 at=0s wait=1m route=LHR-JFK dates=2027-03-01
    fault hosts=1,airline loss=100%
    search v2 server=2 at=0s wait=1m route=LHR-JFK dates=2027-03-01
    fault hosts=2,airline loss=100%
    search v3 server=3 at=0s wait=1m route=LHR-JFK dates=2027-03-01
    fault hosts=3,airline loss=100%
    search v4 server=4 at=0s wait=1m route=LHR-JFK dates=2027-03-01
    fault hosts=4,airline loss=100%
    """
  report = """
    ann: complete at 6.134s, server 5, LHR-JFK 2027-03-01
      2027-03-01  1 flight  from $531  call 5, as of 4.124s
    v1: complete at 6.144s, server 1, LHR-JFK 2027-03-01
      2027-03-01  1 flight  from $531  call 5, as of 4.124s
    v2: complete at 6.144s, server 2, LHR-JFK 2027-03-01
      2027-03-01  1 flight  from $531  call 5, as of 4.124s
    v3: complete at 6.144s, server 3, LHR-JFK 2027-03-01
      2027-03-01  1 flight  from $531  call 5, as of 4.124s
    v4: complete at 6.144s, server 4, LHR-JFK 2027-03-01
      2027-03-01  1 flight  from $531  call 5, as of 4.124s

    call 1: server 1 at 0.000s, LHR-JFK 2027-03-01, unanswered
    call 2: server 2 at 2.046s, LHR-JFK 2027-03-01, replaces call 1, unanswered
    call 3: server 3 at 4.092s, LHR-JFK 2027-03-01, replaces call 2, unanswered
    call 4: server 4 at 4.103s, LHR-JFK 2027-03-01, replaces call 2, unanswered
    call 5: server 5 at 4.114s, LHR-JFK 2027-03-01, replaces call 2, answered at 6.134s

    searches: 5, 5 complete (1 complete without sharing)
    calls: 5 (121 without sharing), 116 avoided
    dates fetched: 5 (121 without sharing), 116 avoided
    waits: median 6.144s, 95% 6.144s, longest 6.144s
    waits without sharing: median 2.020s, 95% 2.020s, longest 2.020s
    """
  expect_report(scenario, report)
}

test "a stream of quick leavers doesn't keep my server from calling" with scenarios {
  scenario = """
    servers 2
    delay 10ms
    search ann server=2 at=15ms route=LHR-JFK dates=2027-03-01 wait=2.2s
    search v1 server=1 at=0ms route=LHR-JFK dates=2027-03-01 leave=15ms
    search v2 server=1 at=22ms route=LHR-JFK dates=2027-03-01 leave=37ms
    search v3 server=1 at=44ms route=LHR-JFK dates=2027-03-01 leave=59ms
    search v4 server=1 at=66ms route=LHR-JFK dates=2027-03-01 leave=81ms
    search v5 server=1 at=88ms route=LHR-JFK dates=2027-03-01 leave=103ms
    search v6 server=1 at=110ms route=LHR-JFK dates=2027-03-01 leave=125ms
    search v7 server=1 at=132ms route=LHR-JFK dates=2027-03-01 leave=147ms
    search v8 server=1 at=154ms route=LHR-JFK dates=2027-03-01 leave=169ms
    search v9 server=1 at=176ms route=LHR-JFK dates=2027-03-01 leave=191ms
    search v10 server=1 at=198ms route=LHR-JFK dates=2027-03-01 leave=213ms
    search v11 server=1 at=220ms route=LHR-JFK dates=2027-03-01 leave=235ms
    search v12 server=1 at=242ms route=LHR-JFK dates=2027-03-01 leave=257ms
    """
  report = """
    ann: complete at 2.075s, server 2, LHR-JFK 2027-03-01
      2027-03-01  1 flight  from $545  call 4, as of 0.065s
    v1: left at 0.015s, server 1, LHR-JFK 2027-03-01
    v2: left at 0.037s, server 1, LHR-JFK 2027-03-01
    v3: left at 0.059s, server 1, LHR-JFK 2027-03-01
    v4: left at 0.081s, server 1, LHR-JFK 2027-03-01
    v5: left at 0.103s, server 1, LHR-JFK 2027-03-01
    v6: left at 0.125s, server 1, LHR-JFK 2027-03-01
    v7: left at 0.147s, server 1, LHR-JFK 2027-03-01
    v8: left at 0.169s, server 1, LHR-JFK 2027-03-01
    v9: left at 0.191s, server 1, LHR-JFK 2027-03-01
    v10: left at 0.213s, server 1, LHR-JFK 2027-03-01
    v11: left at 0.235s, server 1, LHR-JFK 2027-03-01
    v12: left at 0.257s, server 1, LHR-JFK 2027-03-01

    call 1: server 1 at 0.000s, LHR-JFK 2027-03-01, canceled at 0.015s
    call 2: server 1 at 0.022s, LHR-JFK 2027-03-01, canceled at 0.037s
    call 3: server 1 at 0.044s, LHR-JFK 2027-03-01, canceled at 0.059s
    call 4: server 2 at 0.055s, LHR-JFK 2027-03-01, answered at 2.075s

    searches: 13, 1 complete, 12 left (1 complete without sharing)
    calls: 4 (13 without sharing), 9 avoided
    dates fetched: 4 (13 without sharing), 9 avoided
    waits: median 2.060s, 95% 2.060s, longest 2.060s
    waits without sharing: median 2.020s, 95% 2.020s, longest 2.020s
    """
  expect_report(scenario, report)
}

test "a first loss on each of two dates is still taken over by one server" with scenarios {
  scenario = """
    delay 10ms
    search v1 server=1 at=0s route=LHR-JFK dates=2027-03-01
    search v2 server=1 at=0s route=LHR-JFK dates=2027-03-02
    search bob server=2 at=100ms route=LHR-JFK dates=2027-03-01..2027-03-02
    search ann server=3 at=100ms route=LHR-JFK dates=2027-03-01..2027-03-02
    quit server=1 at=990ms
    """
  report = """
    v1: server quit at 0.990s, server 1, LHR-JFK 2027-03-01
    v2: server quit at 0.990s, server 1, LHR-JFK 2027-03-02
    bob: complete at 3.021s, server 2, LHR-JFK 2027-03-01..2027-03-02
      2027-03-01  1 flight  from $513  call 3, as of 1.011s
      2027-03-02  1 flight  from $488  call 4, as of 1.011s
    ann: complete at 3.031s, server 3, LHR-JFK 2027-03-01..2027-03-02
      2027-03-01  1 flight  from $513  call 3, as of 1.011s
      2027-03-02  1 flight  from $488  call 4, as of 1.011s

    call 1: server 1 at 0.000s, LHR-JFK 2027-03-01, unanswered
    call 2: server 1 at 0.000s, LHR-JFK 2027-03-02, unanswered
    call 3: server 2 at 1.001s, LHR-JFK 2027-03-01, replaces call 1, answered at 3.021s
    call 4: server 2 at 1.001s, LHR-JFK 2027-03-02, replaces call 2, answered at 3.021s

    searches: 4, 2 complete, 2 server quit (2 complete without sharing)
    calls: 4 (4 without sharing), 0 avoided
    dates fetched: 4 (6 without sharing), 2 avoided
    waits: median 2.921s, 95% 2.931s, longest 2.931s
    waits without sharing: median 2.020s, 95% 2.020s, longest 2.020s
    """
  expect_report(scenario, report)
}

test "if my own server's piece is lost too, I can join another's again" with scenarios {
  scenario = """
    servers 4
    delay 10ms
    fault hosts=4,airline loss=100%
    search ann server=4 at=100ms route=LHR-JFK dates=2027-03-01
    search v1 server=1 at=0s route=LHR-JFK dates=2027-03-01
    search v2 server=2 at=100ms route=LHR-JFK dates=2027-03-01
    search cat server=3 at=2.5s route=LHR-JFK dates=2027-03-01 fresh=0s
    quit server=1 at=1s
    quit server=2 at=2s
    """
  report = """
    ann: complete at 4.560s, server 4, LHR-JFK 2027-03-01
      2027-03-01  1 flight  from $519  call 4, as of 2.540s
    v1: server quit at 1.000s, server 1, LHR-JFK 2027-03-01
    v2: server quit at 2.000s, server 2, LHR-JFK 2027-03-01
    cat: complete at 4.550s, server 3, LHR-JFK 2027-03-01
      2027-03-01  1 flight  from $519  call 4, as of 2.540s

    call 1: server 1 at 0.000s, LHR-JFK 2027-03-01, unanswered
    call 2: server 2 at 1.023s, LHR-JFK 2027-03-01, replaces call 1, unanswered
    call 3: server 4 at 2.013s, LHR-JFK 2027-03-01, replaces call 2, unanswered
    call 4: server 3 at 2.530s, LHR-JFK 2027-03-01, answered at 4.550s

    searches: 4, 2 complete, 2 server quit (1 complete without sharing)
    calls: 4 (8 without sharing), 4 avoided
    dates fetched: 4 (8 without sharing), 4 avoided
    waits: median 2.050s, 95% 4.460s, longest 4.460s
    waits without sharing: median 2.020s, 95% 2.020s, longest 2.020s
    """
  expect_report(scenario, report)
}

test "a crashed server's piece is taken over whole, although that fetches more dates"
    with scenarios {
  scenario = """
    delay 10ms
    search ann server=1 at=0s route=LHR-JFK dates=2027-03-01..2027-03-03
    search bob server=2 at=100ms route=LHR-JFK dates=2027-03-02
    search cat server=1 at=2s route=LHR-JFK dates=2027-03-01
    crash server=1 at=1s
    """
  report = """
    ann: server crashed at 1.000s, server 1, LHR-JFK 2027-03-01..2027-03-03
    bob: complete at 3.780s, server 2, LHR-JFK 2027-03-02
      2027-03-02  1 flight  from $488  call 2, as of 1.770s
    cat: server down at 2.000s, server 1, LHR-JFK 2027-03-01

    call 1: server 1 at 0.000s, LHR-JFK 2027-03-01..2027-03-03, unanswered
    call 2: server 2 at 1.760s, LHR-JFK 2027-03-01..2027-03-03, replaces call 1, answered at 3.780s

    searches: 3, 1 complete, 1 server crashed, 1 server down (1 complete without sharing)
    calls: 2 (2 without sharing), 0 avoided
    dates fetched: 6 (4 without sharing), -2 avoided
    waits: median 3.680s, 95% 3.680s, longest 3.680s
    waits without sharing: median 2.020s, 95% 2.020s, longest 2.020s
    """
  expect_report(scenario, report)
}

test "I don't join the next piece of a server that has let me down" with scenarios {
  scenario = """
    servers 2
    delay 10ms
    fault hosts=1,airline loss=100%
    search ann server=2 at=100ms route=LHR-JFK dates=2027-03-01
    search v1 server=1 at=0s route=LHR-JFK dates=2027-03-01
    search v2 server=1 at=1.5s route=LHR-JFK dates=2027-03-01 fresh=0s
    """
  report = """
    ann: complete at 4.055s, server 2, LHR-JFK 2027-03-01
      2027-03-01  1 flight  from $519  call 3, as of 2.045s
    v1: complete at 4.065s, server 1, LHR-JFK 2027-03-01
      2027-03-01  1 flight  from $519  call 3, as of 2.045s
    v2: complete at 4.065s, server 1, LHR-JFK 2027-03-01
      2027-03-01  1 flight  from $519  call 3, as of 2.045s

    call 1: server 1 at 0.000s, LHR-JFK 2027-03-01, unanswered
    call 2: server 1 at 1.518s, LHR-JFK 2027-03-01, unanswered
    call 3: server 2 at 2.035s, LHR-JFK 2027-03-01, replaces call 1, answered at 4.055s

    searches: 3, 3 complete (1 complete without sharing)
    calls: 3 (11 without sharing), 8 avoided
    dates fetched: 3 (11 without sharing), 8 avoided
    waits: median 3.955s, 95% 4.065s, longest 4.065s
    waits without sharing: median 2.020s, 95% 2.020s, longest 2.020s
    """
  expect_report(scenario, report)
}

test "a piece that's given up at a pulse is still left to the other servers" with scenarios {
  scenario = """
    servers 5
    delay 49ms
    fault hosts=1,airline loss=100%
    search ann server=1 at=0s route=LHR-JFK dates=2027-03-01
    search bob server=2 at=500ms route=LHR-JFK dates=2027-03-01
    """
  report = """
    ann: complete at 4.447s, server 1, LHR-JFK 2027-03-01
      2027-03-01  1 flight  from $519  call 2, as of 2.349s
    bob: complete at 4.398s, server 2, LHR-JFK 2027-03-01
      2027-03-01  1 flight  from $519  call 2, as of 2.349s

    call 1: server 1 at 0.000s, LHR-JFK 2027-03-01, unanswered
    call 2: server 2 at 2.300s, LHR-JFK 2027-03-01, replaces call 1, answered at 4.398s

    searches: 2, 2 complete (1 complete without sharing)
    calls: 2 (6 without sharing), 4 avoided
    dates fetched: 2 (6 without sharing), 4 avoided
    waits: median 3.898s, 95% 4.447s, longest 4.447s
    waits without sharing: median 2.098s, 95% 2.098s, longest 2.098s
    """
  expect_report(scenario, report)
}

test "after two losses, I can miss a call that ends while my cut-off server is trying"
    with scenarios {
  scenario = """
    servers 4
    delay 10ms
    fault hosts=4,airline loss=100%
    search ann server=4 at=100ms route=LHR-JFK dates=2027-03-01
    search v1 server=1 at=0s route=LHR-JFK dates=2027-03-01
    search v2 server=2 at=100ms route=LHR-JFK dates=2027-03-01
    search cat server=3 at=1.9s route=LHR-JFK dates=2027-03-01 fresh=0s
    quit server=1 at=1s
    quit server=2 at=2s
    """
  report = """
    ann: timed out at 10.100s, server 4, LHR-JFK 2027-03-01
      missing 2027-03-01
    v1: server quit at 1.000s, server 1, LHR-JFK 2027-03-01
    v2: server quit at 2.000s, server 2, LHR-JFK 2027-03-01
    cat: complete at 3.934s, server 3, LHR-JFK 2027-03-01
      2027-03-01  1 flight  from $513  call 3, as of 1.924s

    call 1: server 1 at 0.000s, LHR-JFK 2027-03-01, unanswered
    call 2: server 2 at 1.023s, LHR-JFK 2027-03-01, replaces call 1, unanswered
    call 3: server 3 at 1.914s, LHR-JFK 2027-03-01, answered at 3.934s
    call 4: server 4 at 2.013s, LHR-JFK 2027-03-01, replaces call 2, unanswered
    call 5: server 4 at 4.081s, LHR-JFK 2027-03-01, replaces call 4, unanswered
    call 6: server 4 at 6.149s, LHR-JFK 2027-03-01, replaces call 5, unanswered
    call 7: server 4 at 8.217s, LHR-JFK 2027-03-01, replaces call 6, canceled at 10.100s

    searches: 4, 1 complete, 1 timed out, 2 server quit (1 complete without sharing)
    calls: 7 (8 without sharing), 1 avoided
    dates fetched: 7 (8 without sharing), 1 avoided
    waits: median 2.034s, 95% 2.034s, longest 2.034s
    waits without sharing: median 2.020s, 95% 2.020s, longest 2.020s
    """
  expect_report(scenario, report)
}

// Whole reports on results that the servers keep.
import server/scenarios
import ../main { expect_report }

test "kept dates are taken on every server, and the remainder is called for" with scenarios {
  scenario = """
    delay 10ms
    keep 5s
    search ann server=1 at=0s route=LHR-JFK dates=2027-03-01..2027-03-03
    search bob server=2 at=3s route=LHR-JFK dates=2027-03-02..2027-03-03
    search cat server=3 at=3s route=LHR-JFK dates=2027-03-03..2027-03-04
    search dev server=2 at=3s route=LHR-JFK dates=2027-03-02 filters=nonstop
    """
  report = """
    ann: complete at 2.020s, server 1, LHR-JFK 2027-03-01..2027-03-03
      2027-03-01  1 flight  from $545  call 1, as of 0.010s
      2027-03-02  1 flight  from $486  call 1, as of 0.010s
      2027-03-03  5 flights from $250  call 1, as of 0.010s
    bob: complete at 3.000s, server 2, LHR-JFK 2027-03-02..2027-03-03
      2027-03-02  1 flight  from $486  call 1, as of 0.010s, kept
      2027-03-03  5 flights from $250  call 1, as of 0.010s, kept
    cat: complete at 5.045s, server 3, LHR-JFK 2027-03-03..2027-03-04
      2027-03-03  5 flights from $250  call 1, as of 0.010s, kept
      2027-03-04  2 flights from $328  call 3, as of 3.035s
    dev: complete at 5.034s, server 2, LHR-JFK [nonstop] 2027-03-02
      2027-03-02  2 flights from $545  call 2, as of 3.024s

    call 1: server 1 at 0.000s, LHR-JFK 2027-03-01..2027-03-03, answered at 2.020s
    call 2: server 2 at 3.014s, LHR-JFK [nonstop] 2027-03-02, answered at 5.034s
    call 3: server 3 at 3.025s, LHR-JFK 2027-03-04, answered at 5.045s

    searches: 4, 4 complete (4 complete without sharing)
    calls: 3 (4 without sharing), 1 avoided
    dates fetched: 5 (8 without sharing), 3 avoided
    dates from kept results: 3
    waits: median 2.020s, 95% 2.045s, longest 2.045s
    waits without sharing: median 2.020s, 95% 2.020s, longest 2.020s
    """
  expect_report(scenario, report)
}

test "a kept date has to be fresh enough, and is gone at exactly its age" with scenarios {
  scenario = """
    delay 10ms
    keep 4s
    search ann server=1 at=0s route=LHR-JFK dates=2027-03-01..2027-03-02
    search bob server=2 at=3s route=LHR-JFK dates=2027-03-01 fresh=3s
    search cat server=1 at=3001ms route=LHR-JFK dates=2027-03-02 fresh=3s
    search dev server=3 at=3500ms route=LHR-JFK dates=2027-03-02
    search eve server=2 at=3999ms route=LHR-JFK dates=2027-03-01
    search fay server=3 at=4s route=LHR-JFK dates=2027-03-01
    """
  report = """
    ann: complete at 2.020s, server 1, LHR-JFK 2027-03-01..2027-03-02
      2027-03-01  1 flight  from $545  call 1, as of 0.010s
      2027-03-02  1 flight  from $486  call 1, as of 0.010s
    bob: complete at 3.000s, server 2, LHR-JFK 2027-03-01
      2027-03-01  1 flight  from $545  call 1, as of 0.010s, kept
    cat: complete at 5.023s, server 1, LHR-JFK 2027-03-02
      2027-03-02  1 flight  from $487  call 2, as of 3.013s
    dev: complete at 3.500s, server 3, LHR-JFK 2027-03-02
      2027-03-02  1 flight  from $486  call 1, as of 0.010s, kept
    eve: complete at 3.999s, server 2, LHR-JFK 2027-03-01
      2027-03-01  1 flight  from $545  call 1, as of 0.010s, kept
    fay: complete at 6.035s, server 3, LHR-JFK 2027-03-01
      2027-03-01  1 flight  from $531  call 3, as of 4.025s

    call 1: server 1 at 0.000s, LHR-JFK 2027-03-01..2027-03-02, answered at 2.020s
    call 2: server 1 at 3.003s, LHR-JFK 2027-03-02, answered at 5.023s
    call 3: server 3 at 4.015s, LHR-JFK 2027-03-01, answered at 6.035s

    searches: 6, 6 complete (6 complete without sharing)
    calls: 3 (6 without sharing), 3 avoided
    dates fetched: 4 (7 without sharing), 3 avoided
    dates from kept results: 3
    waits: median 0.000s, 95% 2.035s, longest 2.035s
    waits without sharing: median 2.020s, 95% 2.020s, longest 2.020s
    """
  expect_report(scenario, report)
}

test "late replies are kept, and the call that started last wins" with scenarios {
  scenario = """
    delay 10ms
    keep 20s
    fault hosts=1,airline from=2s until=2011ms lag=4s
    search ann server=1 at=0s route=LHR-JFK dates=2027-03-01
    search amy server=1 at=0s route=LHR-SFO dates=2027-03-01 leave=2050ms
    search bob server=2 at=7s route=LHR-JFK dates=2027-03-01 fresh=10s
    search cat server=3 at=7s route=LHR-SFO dates=2027-03-01 fresh=10s
    """
  report = """
    ann: complete at 4.099s, server 1, LHR-JFK 2027-03-01
      2027-03-01  1 flight  from $519  call 3, as of 2.089s
    amy: left at 2.050s, server 1, LHR-SFO 2027-03-01
    bob: complete at 7.000s, server 2, LHR-JFK 2027-03-01
      2027-03-01  1 flight  from $519  call 3, as of 2.089s, kept
    cat: complete at 7.000s, server 3, LHR-SFO 2027-03-01
      2027-03-01  4 flights from $399  call 2, as of 0.010s, kept

    call 1: server 1 at 0.000s, LHR-JFK 2027-03-01, answered at 6.020s
    call 2: server 1 at 0.000s, LHR-SFO 2027-03-01, answered at 6.020s
    call 3: server 1 at 2.079s, LHR-JFK 2027-03-01, replaces call 1, answered at 4.099s

    searches: 4, 3 complete, 1 left (3 complete without sharing)
    calls: 3 (6 without sharing), 3 avoided
    dates fetched: 3 (6 without sharing), 3 avoided
    dates from kept results: 2
    waits: median 0.000s, 95% 4.099s, longest 4.099s
    waits without sharing: median 2.020s, 95% 4.041s, longest 4.041s
    """
  expect_report(scenario, report)
}

test "a server that missed a copy, or has restarted, calls again" with scenarios {
  scenario = """
    delay 10ms
    keep 10s
    fault hosts=1,3 loss=100%
    crash server=1 at=2500ms back=2600ms
    search ann server=1 at=0s route=LHR-JFK dates=2027-03-01
    search bob server=2 at=3s route=LHR-JFK dates=2027-03-01
    search cat server=1 at=3s route=LHR-JFK dates=2027-03-01
    search dev server=3 at=3s route=LHR-JFK dates=2027-03-01
    """
  report = """
    ann: complete at 2.020s, server 1, LHR-JFK 2027-03-01
      2027-03-01  1 flight  from $545  call 1, as of 0.010s
    bob: complete at 3.000s, server 2, LHR-JFK 2027-03-01
      2027-03-01  1 flight  from $545  call 1, as of 0.010s, kept
    cat: complete at 5.023s, server 1, LHR-JFK 2027-03-01
      2027-03-01  1 flight  from $513  call 2, as of 3.013s
    dev: complete at 5.045s, server 3, LHR-JFK 2027-03-01
      2027-03-01  1 flight  from $513  call 3, as of 3.035s

    call 1: server 1 at 0.000s, LHR-JFK 2027-03-01, answered at 2.020s
    call 2: server 1 at 3.003s, LHR-JFK 2027-03-01, answered at 5.023s
    call 3: server 3 at 3.025s, LHR-JFK 2027-03-01, answered at 5.045s

    searches: 4, 4 complete (4 complete without sharing)
    calls: 3 (4 without sharing), 1 avoided
    dates fetched: 3 (4 without sharing), 1 avoided
    dates from kept results: 1
    waits: median 2.020s, 95% 2.045s, longest 2.045s
    waits without sharing: median 2.020s, 95% 2.020s, longest 2.020s
    """
  expect_report(scenario, report)
}

test "a search that times out shows its kept dates" with scenarios {
  scenario = """
    delay 10ms
    keep 0s
    search ann server=1 at=0s route=LHR-JFK dates=2027-03-01
    search bob server=2 at=3s route=LHR-JFK dates=2027-03-01..2027-03-02 wait=1s
    search cat server=3 at=2030ms route=LHR-JFK dates=2027-03-01
    """
  report = """
    ann: complete at 2.020s, server 1, LHR-JFK 2027-03-01
      2027-03-01  1 flight  from $545  call 1, as of 0.010s
    bob: timed out at 4.000s, server 2, LHR-JFK 2027-03-01..2027-03-02
      2027-03-01  1 flight  from $545  call 1, as of 0.010s, kept
      missing 2027-03-02
    cat: complete at 2.030s, server 3, LHR-JFK 2027-03-01
      2027-03-01  1 flight  from $545  call 1, as of 0.010s

    call 1: server 1 at 0.000s, LHR-JFK 2027-03-01, answered at 2.020s
    call 2: server 2 at 3.014s, LHR-JFK 2027-03-02, canceled at 4.000s

    searches: 3, 2 complete, 1 timed out (2 complete without sharing)
    calls: 2 (3 without sharing), 1 avoided
    dates fetched: 2 (4 without sharing), 2 avoided
    dates from kept results: 1
    waits: median 0.000s, 95% 2.020s, longest 2.020s
    waits without sharing: median 2.020s, 95% 2.020s, longest 2.020s
    """
  expect_report(scenario, report, options: "--keep 5s")
}

// These tests run the real main on a simulated machine.
import server/scenarios { CommandResult, run_command, start_command }

const takeover: [u8] = embed "../scenarios/takeover.txt"
const takeover_report: [u8] = embed "../scenarios/takeover.report"

fn with_tool(scene: fn()) {
  scenarios.run(main, autostart: false, files: [("takeover", takeover.utf8_lossy())], scene)
}

test "the sample scenario, from a file or from standard input" with scenarios {
  expected = CommandResult { stdout: takeover_report.utf8_lossy() }
  with_tool(() => {
    expect run_command("run takeover") == expected
    expect run_command("run", input: takeover.utf8_lossy()) == expected
    expect run_command("run takeover --seed 1") == expected
    expect run_command("run takeover --seed 2").stdout != expected.stdout
  })
}

test "the summary is the end of the report" with scenarios {
  with_tool(() => {
    summary = run_command("run takeover --summary").stdout
    expect summary.starts_with("searches: 5,")
    expect takeover_report.ends_with(summary)
    expect run_command("run", input: "").stdout
      .starts_with("searches: 0 (0 complete without sharing)\n")
  })
}

test "only complete searches have waits" with scenarios {
  search = "search ann server=1 at=0s route=LHR-JFK dates=2027-03-01"
  with_tool(() => {
    expect run_command("run", input: each("", "{search} wait=1s", "{search} leave=1s")).stdout
      .ends_with("avoided\nwaits: none\nwaits without sharing: none\n")
  })
}

test "each exit code" with scenarios {
  with_tool(() => {
    expect run_command("run", input: "\nservers none") == CommandResult {
      exit_code: 1,
      stderr: "flightshare: line 2: expected a number from 1 to 65535, not none\n",
    }

    expect run_command("run", input: "keep 5s\nchange at=1s\n")
      == CommandResult { exit_code: 1, stderr: "flightshare: line 2: route= is missing\n" }
    expect run_command("run", input: "delay 10ms\nmove soon\n") == CommandResult {
      exit_code: 1,
      stderr: "flightshare: line 2: expected whole milliseconds, such as 250ms or 1.5s, not soon\n",
    }

    expect run_command("run x")
      == CommandResult { exit_code: 2, stderr: "flightshare: \"x\": no such file or folder\n" }
    expect run_command("walk").exit_code == 2
    expect run_command("--help").stdout.contains("usage")
  })
}

test "--keep overrides the setting, and the summary counts kept dates" with scenarios {
  scenario = """
    keep 5s
    search ann server=1 at=0s route=LHR-JFK dates=2027-03-01..2027-03-02
    search bob server=2 at=3s route=LHR-JFK dates=2027-03-01..2027-03-02
    search cat server=2 at=3s route=LHR-JFK dates=2027-03-02..2027-03-03 wait=1s
    search dev server=2 at=3s route=LHR-JFK dates=2027-03-02..2027-03-03 leave=4s
    """
  (option, line) = each(
    ("", "dates from kept results: 3\n"),
    ("--keep 1ms", "dates from kept results: 0\n"),
    ("--keep 0s", ""),
  )
  with_tool(() => {
    summary = run_command("run --summary {option}", input: scenario).stdout
    expect summary.contains("avoided\n{line}waits: ")
  })
}

test "the summary counts moves, if the setting is given" with scenarios {
  (scenario, line) = each(
    ("move 0s\ncrash server=1 at=0s", "moves: 1\n"),
    ("move 0s", "moves: 0\n"),
    ("crash server=1 at=0s", ""),
  )
  search = "search ann server=1 at=0s route=LHR-JFK dates=2027-03-01"
  with_tool(() => {
    summary = run_command("run --summary", input: "{scenario}\n{search}").stdout
    expect summary.contains("avoided\n{line}waits: ")
  })
}

test "a bad --keep is a wrong option" with scenarios {
  with_tool(() => {
    refused = run_command("run takeover --keep={each("", "5", "-1s", "1500us", "9999999999h")}")
    expect (refused.exit_code, refused.stdout) == (2, "")
    expect refused.stderr.contains("whole milliseconds")
  })
}

test "a reader that goes away ends the tool with 141" with scenarios {
  with_tool(() => {
    process = start_command("run takeover")
    process.close_output()
    expect process.wait_for_exit(1m) == 141
  })
}

test "a promotion is a scenario that can be run" with scenarios {
  with_tool(() => {
    crowd = run_command("promotion --visitors 40 --servers 2 --faults").stdout
    expect crowd.contains("crash server=1")
    expect run_command("run --summary", input: crowd).stdout.starts_with("searches: 40,")
    expect run_command("promotion --visitors=-1").exit_code == 2
  })
}

fn expect_report(scenario: Str, report: Str, options: Str = "") {
  with_tool(() => {
    expect run_command("run {options}", input: scenario) == CommandResult { stdout: "{report}\n" }
  })
}

test "a late reply answers the visitors on every server" with scenarios {
  scenario = """
    servers 6
    delay 10ms
    search v1 server=1 at=0ms route=LHR-JFK dates=2027-03-01
    search v2 server=2 at=100ms route=LHR-JFK dates=2027-03-01
    search v3 server=3 at=200ms route=LHR-JFK dates=2027-03-01
    search v4 server=4 at=300ms route=LHR-JFK dates=2027-03-01
    search v5 server=5 at=400ms route=LHR-JFK dates=2027-03-01
    search v6 server=6 at=500ms route=LHR-JFK dates=2027-03-01
    fault hosts=airline lag=100ms
    """
  report = """
    v1: complete at 2.220s, server 1, LHR-JFK 2027-03-01
      2027-03-01  1 flight  from $545  call 1, as of 0.110s
    v2: complete at 2.230s, server 2, LHR-JFK 2027-03-01
      2027-03-01  1 flight  from $545  call 1, as of 0.110s
    v3: complete at 2.230s, server 3, LHR-JFK 2027-03-01
      2027-03-01  1 flight  from $545  call 1, as of 0.110s
    v4: complete at 2.230s, server 4, LHR-JFK 2027-03-01
      2027-03-01  1 flight  from $545  call 1, as of 0.110s
    v5: complete at 2.230s, server 5, LHR-JFK 2027-03-01
      2027-03-01  1 flight  from $545  call 1, as of 0.110s
    v6: complete at 2.230s, server 6, LHR-JFK 2027-03-01
      2027-03-01  1 flight  from $545  call 1, as of 0.110s

    call 1: server 1 at 0.000s, LHR-JFK 2027-03-01, answered at 2.220s
    call 2: server 2 at 2.057s, LHR-JFK 2027-03-01, replaces call 1, canceled at 2.240s

    searches: 6, 6 complete (6 complete without sharing)
    calls: 2 (12 without sharing), 10 avoided
    dates fetched: 2 (12 without sharing), 10 avoided
    waits: median 1.930s, 95% 2.220s, longest 2.220s
    waits without sharing: median 2.220s, 95% 2.220s, longest 2.220s
    """
  expect_report(scenario, report)
}

test "a late reply is passed on after the caller's own visitor has left" with scenarios {
  scenario = """
    servers 2
    delay 10ms
    search ann server=1 at=0s route=LHR-JFK dates=2027-03-01 leave=1s
    search bob server=2 at=100ms route=LHR-JFK dates=2027-03-01 wait=3s
    fault hosts=airline lag=100ms
    """
  report = """
    ann: left at 1.000s, server 1, LHR-JFK 2027-03-01
    bob: complete at 2.230s, server 2, LHR-JFK 2027-03-01
      2027-03-01  1 flight  from $545  call 1, as of 0.110s

    call 1: server 1 at 0.000s, LHR-JFK 2027-03-01, answered at 2.220s
    call 2: server 2 at 2.035s, LHR-JFK 2027-03-01, replaces call 1, canceled at 2.230s

    searches: 2, 1 complete, 1 left (1 complete without sharing)
    calls: 2 (3 without sharing), 1 avoided
    dates fetched: 2 (3 without sharing), 1 avoided
    waits: median 2.130s, 95% 2.130s, longest 2.130s
    waits without sharing: median 2.220s, 95% 2.220s, longest 2.220s
    """
  expect_report(scenario, report)
}

test "a reply is passed on long after its call was given up" with scenarios {
  scenario = """
    servers 2
    delay 10ms
    search ann server=1 at=0s route=LHR-JFK dates=2027-03-01 leave=1s
    search bob server=2 at=100ms route=LHR-JFK dates=2027-03-01
    fault hosts=airline lag=900ms
    """
  report = """
    ann: left at 1.000s, server 1, LHR-JFK 2027-03-01
    bob: complete at 3.830s, server 2, LHR-JFK 2027-03-01
      2027-03-01  1 flight  from $545  call 1, as of 0.910s

    call 1: server 1 at 0.000s, LHR-JFK 2027-03-01, answered at 3.820s
    call 2: server 2 at 2.035s, LHR-JFK 2027-03-01, replaces call 1, canceled at 3.830s

    searches: 2, 1 complete, 1 left (1 complete without sharing)
    calls: 2 (3 without sharing), 1 avoided
    dates fetched: 2 (3 without sharing), 1 avoided
    waits: median 3.730s, 95% 3.730s, longest 3.730s
    waits without sharing: median 3.820s, 95% 3.820s, longest 3.820s
    """
  expect_report(scenario, report)
}

test "a late reply isn't given to a visitor who needs a fresher one" with scenarios {
  scenario = """
    servers 2
    delay 10ms
    search ann server=1 at=0s route=LHR-JFK dates=2027-03-01
    search bob server=2 at=100ms route=LHR-JFK dates=2027-03-01
    search cat server=2 at=1s route=LHR-JFK dates=2027-03-01 fresh=500ms
    fault hosts=airline lag=100ms
    """
  report = """
    ann: complete at 2.220s, server 1, LHR-JFK 2027-03-01
      2027-03-01  1 flight  from $545  call 1, as of 0.110s
    bob: complete at 2.230s, server 2, LHR-JFK 2027-03-01
      2027-03-01  1 flight  from $545  call 1, as of 0.110s
    cat: complete at 3.221s, server 2, LHR-JFK 2027-03-01
      2027-03-01  1 flight  from $513  call 2, as of 1.111s

    call 1: server 1 at 0.000s, LHR-JFK 2027-03-01, answered at 2.220s
    call 2: server 2 at 1.001s, LHR-JFK 2027-03-01, answered at 3.221s
    call 3: server 2 at 3.047s, LHR-JFK 2027-03-01, replaces call 2, canceled at 3.221s

    searches: 3, 3 complete (3 complete without sharing)
    calls: 3 (6 without sharing), 3 avoided
    dates fetched: 3 (6 without sharing), 3 avoided
    waits: median 2.220s, 95% 2.221s, longest 2.221s
    waits without sharing: median 2.220s, 95% 2.220s, longest 2.220s
    """
  expect_report(scenario, report)
}

test "a late reply that arrives at the deadline is too late" with scenarios {
  scenario = """
    servers 2
    delay 10ms
    search ann server=1 at=0s route=LHR-JFK dates=2027-03-01
    search bob server=2 at=100ms route=LHR-JFK dates=2027-03-01 wait=2130ms
    fault hosts=airline lag=100ms
    """
  report = """
    ann: complete at 2.220s, server 1, LHR-JFK 2027-03-01
      2027-03-01  1 flight  from $545  call 1, as of 0.110s
    bob: timed out at 2.230s, server 2, LHR-JFK 2027-03-01
      missing 2027-03-01

    call 1: server 1 at 0.000s, LHR-JFK 2027-03-01, answered at 2.220s
    call 2: server 2 at 2.035s, LHR-JFK 2027-03-01, replaces call 1, canceled at 2.230s

    searches: 2, 1 complete, 1 timed out (1 complete without sharing)
    calls: 2 (4 without sharing), 2 avoided
    dates fetched: 2 (4 without sharing), 2 avoided
    waits: median 2.220s, 95% 2.220s, longest 2.220s
    waits without sharing: median 2.220s, 95% 2.220s, longest 2.220s
    """
  expect_report(scenario, report)
}

test "if the caller crashes before a late reply, the replacement call answers" with scenarios {
  scenario = """
    servers 2
    delay 10ms
    search ann server=1 at=0s route=LHR-JFK dates=2027-03-01 leave=1s
    search bob server=2 at=100ms route=LHR-JFK dates=2027-03-01
    crash server=1 at=2100ms
    fault hosts=airline lag=100ms
    """
  report = """
    ann: left at 1.000s, server 1, LHR-JFK 2027-03-01
    bob: complete at 4.255s, server 2, LHR-JFK 2027-03-01
      2027-03-01  1 flight  from $519  call 2, as of 2.145s

    call 1: server 1 at 0.000s, LHR-JFK 2027-03-01, unanswered
    call 2: server 2 at 2.035s, LHR-JFK 2027-03-01, replaces call 1, answered at 4.255s
    call 3: server 2 at 4.081s, LHR-JFK 2027-03-01, replaces call 2, canceled at 4.255s

    searches: 2, 1 complete, 1 left (1 complete without sharing)
    calls: 3 (3 without sharing), 0 avoided
    dates fetched: 3 (3 without sharing), 0 avoided
    waits: median 4.155s, 95% 4.155s, longest 4.155s
    waits without sharing: median 2.220s, 95% 2.220s, longest 2.220s
    """
  expect_report(scenario, report)
}

test "kept dates are taken on every server, and the remainder is called for" with scenarios {
  scenario = """
    delay 10ms
    keep 5s
    search ann server=1 at=0s route=LHR-JFK dates=2027-03-01..2027-03-03
    search bob server=2 at=3s route=LHR-JFK dates=2027-03-02..2027-03-03
    search cat server=3 at=3s route=LHR-JFK dates=2027-03-03..2027-03-04
    search dev server=2 at=3s route=LHR-JFK dates=2027-03-02 filters=nonstop
    """
  report = """
    ann: complete at 2.020s, server 1, LHR-JFK 2027-03-01..2027-03-03
      2027-03-01  1 flight  from $545  call 1, as of 0.010s
      2027-03-02  1 flight  from $486  call 1, as of 0.010s
      2027-03-03  5 flights from $250  call 1, as of 0.010s
    bob: complete at 3.000s, server 2, LHR-JFK 2027-03-02..2027-03-03
      2027-03-02  1 flight  from $486  call 1, as of 0.010s, kept
      2027-03-03  5 flights from $250  call 1, as of 0.010s, kept
    cat: complete at 5.045s, server 3, LHR-JFK 2027-03-03..2027-03-04
      2027-03-03  5 flights from $250  call 1, as of 0.010s, kept
      2027-03-04  2 flights from $328  call 3, as of 3.035s
    dev: complete at 5.034s, server 2, LHR-JFK [nonstop] 2027-03-02
      2027-03-02  2 flights from $545  call 2, as of 3.024s

    call 1: server 1 at 0.000s, LHR-JFK 2027-03-01..2027-03-03, answered at 2.020s
    call 2: server 2 at 3.014s, LHR-JFK [nonstop] 2027-03-02, answered at 5.034s
    call 3: server 3 at 3.025s, LHR-JFK 2027-03-04, answered at 5.045s

    searches: 4, 4 complete (4 complete without sharing)
    calls: 3 (4 without sharing), 1 avoided
    dates fetched: 5 (8 without sharing), 3 avoided
    dates from kept results: 3
    waits: median 2.020s, 95% 2.045s, longest 2.045s
    waits without sharing: median 2.020s, 95% 2.020s, longest 2.020s
    """
  expect_report(scenario, report)
}

test "a kept date has to be fresh enough, and is gone at exactly its age" with scenarios {
  scenario = """
    delay 10ms
    keep 4s
    search ann server=1 at=0s route=LHR-JFK dates=2027-03-01..2027-03-02
    search bob server=2 at=3s route=LHR-JFK dates=2027-03-01 fresh=3s
    search cat server=1 at=3001ms route=LHR-JFK dates=2027-03-02 fresh=3s
    search dev server=3 at=3500ms route=LHR-JFK dates=2027-03-02
    search eve server=2 at=3999ms route=LHR-JFK dates=2027-03-01
    search fay server=3 at=4s route=LHR-JFK dates=2027-03-01
    """
  report = """
    ann: complete at 2.020s, server 1, LHR-JFK 2027-03-01..2027-03-02
      2027-03-01  1 flight  from $545  call 1, as of 0.010s
      2027-03-02  1 flight  from $486  call 1, as of 0.010s
    bob: complete at 3.000s, server 2, LHR-JFK 2027-03-01
      2027-03-01  1 flight  from $545  call 1, as of 0.010s, kept
    cat: complete at 5.023s, server 1, LHR-JFK 2027-03-02
      2027-03-02  1 flight  from $487  call 2, as of 3.013s
    dev: complete at 3.500s, server 3, LHR-JFK 2027-03-02
      2027-03-02  1 flight  from $486  call 1, as of 0.010s, kept
    eve: complete at 3.999s, server 2, LHR-JFK 2027-03-01
      2027-03-01  1 flight  from $545  call 1, as of 0.010s, kept
    fay: complete at 6.035s, server 3, LHR-JFK 2027-03-01
      2027-03-01  1 flight  from $531  call 3, as of 4.025s

    call 1: server 1 at 0.000s, LHR-JFK 2027-03-01..2027-03-02, answered at 2.020s
    call 2: server 1 at 3.003s, LHR-JFK 2027-03-02, answered at 5.023s
    call 3: server 3 at 4.015s, LHR-JFK 2027-03-01, answered at 6.035s

    searches: 6, 6 complete (6 complete without sharing)
    calls: 3 (6 without sharing), 3 avoided
    dates fetched: 4 (7 without sharing), 3 avoided
    dates from kept results: 3
    waits: median 0.000s, 95% 2.035s, longest 2.035s
    waits without sharing: median 2.020s, 95% 2.020s, longest 2.020s
    """
  expect_report(scenario, report)
}

test "late replies are kept, and the call that started last wins" with scenarios {
  scenario = """
    delay 10ms
    keep 20s
    fault hosts=1,airline from=2s until=2011ms lag=4s
    search ann server=1 at=0s route=LHR-JFK dates=2027-03-01
    search amy server=1 at=0s route=LHR-SFO dates=2027-03-01 leave=2050ms
    search bob server=2 at=7s route=LHR-JFK dates=2027-03-01 fresh=10s
    search cat server=3 at=7s route=LHR-SFO dates=2027-03-01 fresh=10s
    """
  report = """
    ann: complete at 4.099s, server 1, LHR-JFK 2027-03-01
      2027-03-01  1 flight  from $519  call 3, as of 2.089s
    amy: left at 2.050s, server 1, LHR-SFO 2027-03-01
    bob: complete at 7.000s, server 2, LHR-JFK 2027-03-01
      2027-03-01  1 flight  from $519  call 3, as of 2.089s, kept
    cat: complete at 7.000s, server 3, LHR-SFO 2027-03-01
      2027-03-01  4 flights from $399  call 2, as of 0.010s, kept

    call 1: server 1 at 0.000s, LHR-JFK 2027-03-01, answered at 6.020s
    call 2: server 1 at 0.000s, LHR-SFO 2027-03-01, answered at 6.020s
    call 3: server 1 at 2.079s, LHR-JFK 2027-03-01, replaces call 1, answered at 4.099s

    searches: 4, 3 complete, 1 left (3 complete without sharing)
    calls: 3 (6 without sharing), 3 avoided
    dates fetched: 3 (6 without sharing), 3 avoided
    dates from kept results: 2
    waits: median 0.000s, 95% 4.099s, longest 4.099s
    waits without sharing: median 2.020s, 95% 4.041s, longest 4.041s
    """
  expect_report(scenario, report)
}

test "a server that missed a copy, or has restarted, calls again" with scenarios {
  scenario = """
    delay 10ms
    keep 10s
    fault hosts=1,3 loss=100%
    crash server=1 at=2500ms back=2600ms
    search ann server=1 at=0s route=LHR-JFK dates=2027-03-01
    search bob server=2 at=3s route=LHR-JFK dates=2027-03-01
    search cat server=1 at=3s route=LHR-JFK dates=2027-03-01
    search dev server=3 at=3s route=LHR-JFK dates=2027-03-01
    """
  report = """
    ann: complete at 2.020s, server 1, LHR-JFK 2027-03-01
      2027-03-01  1 flight  from $545  call 1, as of 0.010s
    bob: complete at 3.000s, server 2, LHR-JFK 2027-03-01
      2027-03-01  1 flight  from $545  call 1, as of 0.010s, kept
    cat: complete at 5.023s, server 1, LHR-JFK 2027-03-01
      2027-03-01  1 flight  from $513  call 2, as of 3.013s
    dev: complete at 5.045s, server 3, LHR-JFK 2027-03-01
      2027-03-01  1 flight  from $513  call 3, as of 3.035s

    call 1: server 1 at 0.000s, LHR-JFK 2027-03-01, answered at 2.020s
    call 2: server 1 at 3.003s, LHR-JFK 2027-03-01, answered at 5.023s
    call 3: server 3 at 3.025s, LHR-JFK 2027-03-01, answered at 5.045s

    searches: 4, 4 complete (4 complete without sharing)
    calls: 3 (4 without sharing), 1 avoided
    dates fetched: 3 (4 without sharing), 1 avoided
    dates from kept results: 1
    waits: median 2.020s, 95% 2.045s, longest 2.045s
    waits without sharing: median 2.020s, 95% 2.020s, longest 2.020s
    """
  expect_report(scenario, report)
}

test "a search that times out shows its kept dates" with scenarios {
  scenario = """
    delay 10ms
    keep 0s
    search ann server=1 at=0s route=LHR-JFK dates=2027-03-01
    search bob server=2 at=3s route=LHR-JFK dates=2027-03-01..2027-03-02 wait=1s
    search cat server=3 at=2030ms route=LHR-JFK dates=2027-03-01
    """
  report = """
    ann: complete at 2.020s, server 1, LHR-JFK 2027-03-01
      2027-03-01  1 flight  from $545  call 1, as of 0.010s
    bob: timed out at 4.000s, server 2, LHR-JFK 2027-03-01..2027-03-02
      2027-03-01  1 flight  from $545  call 1, as of 0.010s, kept
      missing 2027-03-02
    cat: complete at 2.030s, server 3, LHR-JFK 2027-03-01
      2027-03-01  1 flight  from $545  call 1, as of 0.010s

    call 1: server 1 at 0.000s, LHR-JFK 2027-03-01, answered at 2.020s
    call 2: server 2 at 3.014s, LHR-JFK 2027-03-02, canceled at 4.000s

    searches: 3, 2 complete, 1 timed out (2 complete without sharing)
    calls: 2 (3 without sharing), 1 avoided
    dates fetched: 2 (4 without sharing), 2 avoided
    dates from kept results: 1
    waits: median 0.000s, 95% 2.020s, longest 2.020s
    waits without sharing: median 2.020s, 95% 2.020s, longest 2.020s
    """
  expect_report(scenario, report, options: "--keep 5s")
}

test "a change makes its route's kept results too old, once it's heard" with scenarios {
  scenario = """
    delay 10ms
    keep 10s
    change route=LHR-JFK at=3s
    search ann server=1 at=0s route=LHR-JFK dates=2027-03-01
    search amy server=1 at=0s route=LHR-SFO dates=2027-03-01
    search bob server=2 at=3010ms route=LHR-JFK dates=2027-03-01
    search cat server=2 at=3011ms route=LHR-JFK dates=2027-03-01
    search dev server=3 at=3100ms route=LHR-SFO dates=2027-03-01
    search eve server=3 at=6s route=LHR-JFK dates=2027-03-01
    """
  report = """
    ann: complete at 2.020s, server 1, LHR-JFK 2027-03-01
      2027-03-01  1 flight  from $545  call 1, as of 0.010s
    amy: complete at 2.020s, server 1, LHR-SFO 2027-03-01
      2027-03-01  4 flights from $399  call 2, as of 0.010s
    bob: complete at 3.010s, server 2, LHR-JFK 2027-03-01
      2027-03-01  1 flight  from $545  call 1, as of 0.010s, kept
    cat: complete at 5.034s, server 2, LHR-JFK 2027-03-01
      2027-03-01  1 flight  from $513  call 3, as of 3.024s
    dev: complete at 3.100s, server 3, LHR-SFO 2027-03-01
      2027-03-01  4 flights from $399  call 2, as of 0.010s, kept
    eve: complete at 6.000s, server 3, LHR-JFK 2027-03-01
      2027-03-01  1 flight  from $513  call 3, as of 3.024s, kept

    call 1: server 1 at 0.000s, LHR-JFK 2027-03-01, answered at 2.020s
    call 2: server 1 at 0.000s, LHR-SFO 2027-03-01, answered at 2.020s
    call 3: server 2 at 3.014s, LHR-JFK 2027-03-01, answered at 5.034s

    searches: 6, 6 complete (6 complete without sharing)
    calls: 3 (6 without sharing), 3 avoided
    dates fetched: 3 (6 without sharing), 3 avoided
    dates from kept results: 3
    waits: median 0.000s, 95% 2.023s, longest 2.023s
    waits without sharing: median 2.020s, 95% 2.020s, longest 2.020s
    """
  expect_report(scenario, report)
}

test "a change makes a call that's underway too old for later arrivals" with scenarios {
  scenario = """
    delay 10ms
    keep 10s
    change route=LHR-JFK at=1s
    search ann server=1 at=0s route=LHR-JFK dates=2027-03-01
    search bob server=2 at=500ms route=LHR-JFK dates=2027-03-01
    search cat server=3 at=1500ms route=LHR-JFK dates=2027-03-01
    search dev server=2 at=2500ms route=LHR-JFK dates=2027-03-01
    """
  report = """
    ann: complete at 2.020s, server 1, LHR-JFK 2027-03-01
      2027-03-01  1 flight  from $545  call 1, as of 0.010s
    bob: complete at 2.030s, server 2, LHR-JFK 2027-03-01
      2027-03-01  1 flight  from $545  call 1, as of 0.010s
    cat: complete at 3.527s, server 3, LHR-JFK 2027-03-01
      2027-03-01  1 flight  from $513  call 2, as of 1.517s
    dev: complete at 3.537s, server 2, LHR-JFK 2027-03-01
      2027-03-01  1 flight  from $513  call 2, as of 1.517s

    call 1: server 1 at 0.000s, LHR-JFK 2027-03-01, answered at 2.020s
    call 2: server 3 at 1.507s, LHR-JFK 2027-03-01, answered at 3.527s

    searches: 4, 4 complete (4 complete without sharing)
    calls: 2 (4 without sharing), 2 avoided
    dates fetched: 2 (4 without sharing), 2 avoided
    dates from kept results: 0
    waits: median 1.530s, 95% 2.027s, longest 2.027s
    waits without sharing: median 2.020s, 95% 2.020s, longest 2.020s
    """
  expect_report(scenario, report)
}

test "a visitor who arrives at a server that's down is moved to the next" with scenarios {
  scenario = """
    delay 10ms
    move 100ms
    crash server=1 at=0s
    search ann server=1 at=2s route=LHR-JFK dates=2027-03-01..2027-03-02
    """
  report = """
    ann: complete at 4.143s, server 2 (moved from 1), LHR-JFK 2027-03-01..2027-03-02
      2027-03-01  1 flight  from $519  call 1, as of 2.133s
      2027-03-02  1 flight  from $510  call 1, as of 2.133s

    call 1: server 2 at 2.123s, LHR-JFK 2027-03-01..2027-03-02, answered at 4.143s

    searches: 1, 1 complete (1 complete without sharing)
    calls: 1 (1 without sharing), 0 avoided
    dates fetched: 2 (2 without sharing), 0 avoided
    moves: 1
    waits: median 2.143s, 95% 2.143s, longest 2.143s
    waits without sharing: median 2.120s, 95% 2.120s, longest 2.120s
    """
  expect_report(scenario, report)
}

test "a quitting server cancels its own visitor's call, and the visitor moves from the last to 1"
    with scenarios {
  scenario = """
    delay 10ms
    move 100ms
    search ann server=3 at=0s route=LHR-JFK dates=2027-03-01..2027-03-02
    quit server=3 at=1s
    """
  report = """
    ann: complete at 3.142s, server 1 (moved from 3), LHR-JFK 2027-03-01..2027-03-02
      2027-03-01  1 flight  from $513  call 2, as of 1.132s
      2027-03-02  1 flight  from $488  call 2, as of 1.132s

    call 1: server 3 at 0.022s, LHR-JFK 2027-03-01..2027-03-02, canceled at 1.000s
    call 2: server 1 at 1.122s, LHR-JFK 2027-03-01..2027-03-02, answered at 3.142s

    searches: 1, 1 complete (1 complete without sharing)
    calls: 2 (2 without sharing), 0 avoided
    dates fetched: 4 (4 without sharing), 0 avoided
    moves: 1
    waits: median 3.142s, 95% 3.142s, longest 3.142s
    waits without sharing: median 3.120s, 95% 3.120s, longest 3.120s
    """
  expect_report(scenario, report)
}

test "a visitor moves twice, past a server that's down and back to their first" with scenarios {
  scenario = """
    delay 10ms
    move 100ms
    search ann server=1 at=1ms route=LHR-JFK dates=2027-03-01
    crash server=2 at=0s
    crash server=1 at=10ms back=1s
    quit server=3 at=1.5s
    """
  report = """
    ann: complete at 3.637s, server 1 (moved from 1, 3), LHR-JFK 2027-03-01
      2027-03-01  1 flight  from $513  call 2, as of 1.627s

    call 1: server 3 at 0.121s, LHR-JFK 2027-03-01, canceled at 1.500s
    call 2: server 1 at 1.617s, LHR-JFK 2027-03-01, answered at 3.637s

    searches: 1, 1 complete (1 complete without sharing)
    calls: 2 (3 without sharing), 1 avoided
    dates fetched: 2 (3 without sharing), 1 avoided
    moves: 2
    waits: median 3.636s, 95% 3.636s, longest 3.636s
    waits without sharing: median 3.619s, 95% 3.619s, longest 3.619s
    """
  expect_report(scenario, report)
}

test "visitors who leave or time out on the way haven't moved" with scenarios {
  scenario = """
    delay 10ms
    move 1s
    crash server=1 at=0s
    search ann server=1 at=1s route=LHR-JFK dates=2027-03-01 leave=1.5s
    search bob server=1 at=1s route=LHR-JFK dates=2027-03-01..2027-03-02 wait=600ms
    """
  report = """
    ann: left at 1.500s, server 1, LHR-JFK 2027-03-01
    bob: timed out at 1.600s, server 1, LHR-JFK 2027-03-01..2027-03-02
      missing 2027-03-01..2027-03-02

    searches: 2, 1 timed out, 1 left (0 complete without sharing)
    calls: 0 (0 without sharing), 0 avoided
    dates fetched: 0 (0 without sharing), 0 avoided
    moves: 0
    waits: none
    waits without sharing: none
    """
  expect_report(scenario, report)
}

test "the lost server comes last, and a search ends only if none is up" with scenarios {
  scenario = """
    servers 2
    delay 10ms
    move 100ms
    search ann server=1 at=0s route=LHR-JFK dates=2027-03-01
    search bob server=1 at=6s route=LHR-JFK dates=2027-03-02
    crash server=2 at=0s
    quit server=1 at=1.01s back=1.05s
    crash server=1 at=5s
    """
  report = """
    ann: complete at 3.142s, server 1 (moved from 1), LHR-JFK 2027-03-01
      2027-03-01  1 flight  from $513  call 2, as of 1.132s
    bob: server down at 6.100s, server 1, LHR-JFK 2027-03-02

    call 1: server 1 at 0.000s, LHR-JFK 2027-03-01, canceled at 1.010s
    call 2: server 1 at 1.122s, LHR-JFK 2027-03-01, answered at 3.142s

    searches: 2, 1 complete, 1 server down (1 complete without sharing)
    calls: 2 (2 without sharing), 0 avoided
    dates fetched: 2 (2 without sharing), 0 avoided
    moves: 1
    waits: median 3.142s, 95% 3.142s, longest 3.142s
    waits without sharing: median 3.130s, 95% 3.130s, longest 3.130s
    """
  expect_report(scenario, report)
}

test "a moved visitor takes kept dates, by the freshness of their first arrival" with scenarios {
  scenario = """
    delay 10ms
    move 100ms
    keep 5s
    crash server=1 at=0s
    search bob server=2 at=0s route=LHR-JFK dates=2027-03-01..2027-03-02
    search ann server=1 at=3s route=LHR-JFK dates=2027-03-02 fresh=3s
    """
  report = """
    bob: complete at 2.031s, server 2, LHR-JFK 2027-03-01..2027-03-02
      2027-03-01  1 flight  from $545  call 1, as of 0.021s
      2027-03-02  1 flight  from $486  call 1, as of 0.021s
    ann: complete at 3.100s, server 2 (moved from 1), LHR-JFK 2027-03-02
      2027-03-02  1 flight  from $486  call 1, as of 0.021s, kept

    call 1: server 2 at 0.011s, LHR-JFK 2027-03-01..2027-03-02, answered at 2.031s

    searches: 2, 2 complete (2 complete without sharing)
    calls: 1 (2 without sharing), 1 avoided
    dates fetched: 2 (3 without sharing), 1 avoided
    dates from kept results: 1
    moves: 1
    waits: median 0.100s, 95% 2.031s, longest 2.031s
    waits without sharing: median 2.020s, 95% 2.120s, longest 2.120s
    """
  expect_report(scenario, report)
}

test "a visitor who moves at once joins a call that's underway" with scenarios {
  scenario = """
    delay 10ms
    move 0s
    crash server=1 at=0s
    search bob server=3 at=0s route=LHR-JFK dates=2027-03-01..2027-03-02
    search ann server=1 at=1s route=LHR-JFK dates=2027-03-02
    """
  report = """
    bob: complete at 2.042s, server 3, LHR-JFK 2027-03-01..2027-03-02
      2027-03-01  1 flight  from $545  call 1, as of 0.032s
      2027-03-02  1 flight  from $486  call 1, as of 0.032s
    ann: complete at 2.052s, server 2 (moved from 1), LHR-JFK 2027-03-02
      2027-03-02  1 flight  from $486  call 1, as of 0.032s

    call 1: server 3 at 0.022s, LHR-JFK 2027-03-01..2027-03-02, answered at 2.042s

    searches: 2, 2 complete (2 complete without sharing)
    calls: 1 (2 without sharing), 1 avoided
    dates fetched: 2 (3 without sharing), 1 avoided
    moves: 1
    waits: median 1.052s, 95% 2.042s, longest 2.042s
    waits without sharing: median 2.020s, 95% 2.020s, longest 2.020s
    """
  expect_report(scenario, report)
}

test "a slow link to a busy server doesn't keep my server from calling" with scenarios {
  scenario = """
    servers 2
    delay 10ms
    fault hosts=1,2 lag=2s
    search ann server=2 at=3s route=LHR-JFK dates=2027-03-01
    search v1 server=1 at=0s route=LHR-JFK dates=2027-03-01
    search v2 server=1 at=2.5s route=LHR-JFK dates=2027-03-01
    search v3 server=1 at=5s route=LHR-JFK dates=2027-03-01
    search v4 server=1 at=7.5s route=LHR-JFK dates=2027-03-01
    search v5 server=1 at=10s route=LHR-JFK dates=2027-03-01
    """
  report = """
    ann: complete at 9.533s, server 2, LHR-JFK 2027-03-01
      2027-03-01  1 flight  from $513  call 5, as of 7.523s
    v1: complete at 2.020s, server 1, LHR-JFK 2027-03-01
      2027-03-01  1 flight  from $545  call 1, as of 0.010s
    v2: complete at 4.528s, server 1, LHR-JFK 2027-03-01
      2027-03-01  1 flight  from $519  call 2, as of 2.518s
    v3: complete at 7.036s, server 1, LHR-JFK 2027-03-01
      2027-03-01  1 flight  from $527  call 3, as of 5.026s
    v4: complete at 9.522s, server 1, LHR-JFK 2027-03-01
      2027-03-01  1 flight  from $513  call 4, as of 7.512s
    v5: complete at 14.538s, server 1, LHR-JFK 2027-03-01
      2027-03-01  1 flight  from $543  call 6, as of 12.528s

    call 1: server 1 at 0.000s, LHR-JFK 2027-03-01, answered at 2.020s
    call 2: server 1 at 2.508s, LHR-JFK 2027-03-01, answered at 4.528s
    call 3: server 1 at 5.016s, LHR-JFK 2027-03-01, answered at 7.036s
    call 4: server 1 at 7.502s, LHR-JFK 2027-03-01, answered at 9.522s
    call 5: server 2 at 7.513s, LHR-JFK 2027-03-01, answered at 9.533s
    call 6: server 1 at 12.518s, LHR-JFK 2027-03-01, answered at 14.538s

    searches: 6, 6 complete (6 complete without sharing)
    calls: 6 (6 without sharing), 0 avoided
    dates fetched: 6 (6 without sharing), 0 avoided
    waits: median 2.028s, 95% 6.533s, longest 6.533s
    waits without sharing: median 2.020s, 95% 2.020s, longest 2.020s
    """
  expect_report(scenario, report)
}

test "servers that keep restarting don't pass my piece back and forth" with scenarios {
  scenario = """
    servers 4
    delay 9ms
    search ann server=1 at=1s route=LHR-JFK dates=2027-03-01
    search v1 server=2 at=0s route=LHR-JFK dates=2027-03-01
    search v2 server=3 at=1.5s route=LHR-JFK dates=2027-03-01
    search v3 server=2 at=3.5s route=LHR-JFK dates=2027-03-01
    search v4 server=3 at=5.5s route=LHR-JFK dates=2027-03-01
    search v5 server=2 at=7.5s route=LHR-JFK dates=2027-03-01
    quit server=2 at=2s back=2.5s
    quit server=3 at=4s back=4.5s
    quit server=2 at=6s back=6.5s
    quit server=3 at=8s back=8.5s
    quit server=2 at=10s back=10.5s
    """
  report = """
    ann: complete at 6.058s, server 1, LHR-JFK 2027-03-01
      2027-03-01  1 flight  from $531  call 4, as of 4.049s
    v1: server quit at 2.000s, server 2, LHR-JFK 2027-03-01
    v2: server quit at 4.000s, server 3, LHR-JFK 2027-03-01
    v3: server quit at 6.000s, server 2, LHR-JFK 2027-03-01
    v4: complete at 6.067s, server 3, LHR-JFK 2027-03-01
      2027-03-01  1 flight  from $531  call 4, as of 4.049s
    v5: complete at 9.548s, server 2, LHR-JFK 2027-03-01
      2027-03-01  1 flight  from $513  call 5, as of 7.539s

    call 1: server 2 at 0.010s, LHR-JFK 2027-03-01, unanswered
    call 2: server 3 at 2.020s, LHR-JFK 2027-03-01, replaces call 1, unanswered
    call 3: server 2 at 4.010s, LHR-JFK 2027-03-01, replaces call 2, unanswered
    call 4: server 1 at 4.040s, LHR-JFK 2027-03-01, replaces call 2, answered at 6.058s
    call 5: server 2 at 7.530s, LHR-JFK 2027-03-01, answered at 9.548s

    searches: 6, 3 complete, 3 server quit (5 complete without sharing)
    calls: 5 (6 without sharing), 1 avoided
    dates fetched: 5 (6 without sharing), 1 avoided
    waits: median 2.048s, 95% 5.058s, longest 5.058s
    waits without sharing: median 2.018s, 95% 2.018s, longest 2.018s
    """
  expect_report(scenario, report)
}

test "four servers that can't reach the airline don't use up my wait" with scenarios {
  scenario = """
    servers 5
    delay 10ms
    search ann server=5 at=100ms route=LHR-JFK dates=2027-03-01
    search v1 server=1 at=0s wait=1m route=LHR-JFK dates=2027-03-01
    fault hosts=1,airline loss=100%
    search v2 server=2 at=0s wait=1m route=LHR-JFK dates=2027-03-01
    fault hosts=2,airline loss=100%
    search v3 server=3 at=0s wait=1m route=LHR-JFK dates=2027-03-01
    fault hosts=3,airline loss=100%
    search v4 server=4 at=0s wait=1m route=LHR-JFK dates=2027-03-01
    fault hosts=4,airline loss=100%
    """
  report = """
    ann: complete at 6.134s, server 5, LHR-JFK 2027-03-01
      2027-03-01  1 flight  from $531  call 5, as of 4.124s
    v1: complete at 6.144s, server 1, LHR-JFK 2027-03-01
      2027-03-01  1 flight  from $531  call 5, as of 4.124s
    v2: complete at 6.144s, server 2, LHR-JFK 2027-03-01
      2027-03-01  1 flight  from $531  call 5, as of 4.124s
    v3: complete at 6.144s, server 3, LHR-JFK 2027-03-01
      2027-03-01  1 flight  from $531  call 5, as of 4.124s
    v4: complete at 6.144s, server 4, LHR-JFK 2027-03-01
      2027-03-01  1 flight  from $531  call 5, as of 4.124s

    call 1: server 1 at 0.000s, LHR-JFK 2027-03-01, unanswered
    call 2: server 2 at 2.046s, LHR-JFK 2027-03-01, replaces call 1, unanswered
    call 3: server 3 at 4.092s, LHR-JFK 2027-03-01, replaces call 2, unanswered
    call 4: server 4 at 4.103s, LHR-JFK 2027-03-01, replaces call 2, unanswered
    call 5: server 5 at 4.114s, LHR-JFK 2027-03-01, replaces call 2, answered at 6.134s

    searches: 5, 5 complete (1 complete without sharing)
    calls: 5 (121 without sharing), 116 avoided
    dates fetched: 5 (121 without sharing), 116 avoided
    waits: median 6.144s, 95% 6.144s, longest 6.144s
    waits without sharing: median 2.020s, 95% 2.020s, longest 2.020s
    """
  expect_report(scenario, report)
}

test "a stream of quick leavers doesn't keep my server from calling" with scenarios {
  scenario = """
    servers 2
    delay 10ms
    search ann server=2 at=15ms route=LHR-JFK dates=2027-03-01 wait=2.2s
    search v1 server=1 at=0ms route=LHR-JFK dates=2027-03-01 leave=15ms
    search v2 server=1 at=22ms route=LHR-JFK dates=2027-03-01 leave=37ms
    search v3 server=1 at=44ms route=LHR-JFK dates=2027-03-01 leave=59ms
    search v4 server=1 at=66ms route=LHR-JFK dates=2027-03-01 leave=81ms
    search v5 server=1 at=88ms route=LHR-JFK dates=2027-03-01 leave=103ms
    search v6 server=1 at=110ms route=LHR-JFK dates=2027-03-01 leave=125ms
    search v7 server=1 at=132ms route=LHR-JFK dates=2027-03-01 leave=147ms
    search v8 server=1 at=154ms route=LHR-JFK dates=2027-03-01 leave=169ms
    search v9 server=1 at=176ms route=LHR-JFK dates=2027-03-01 leave=191ms
    search v10 server=1 at=198ms route=LHR-JFK dates=2027-03-01 leave=213ms
    search v11 server=1 at=220ms route=LHR-JFK dates=2027-03-01 leave=235ms
    search v12 server=1 at=242ms route=LHR-JFK dates=2027-03-01 leave=257ms
    """
  report = """
    ann: complete at 2.075s, server 2, LHR-JFK 2027-03-01
      2027-03-01  1 flight  from $545  call 4, as of 0.065s
    v1: left at 0.015s, server 1, LHR-JFK 2027-03-01
    v2: left at 0.037s, server 1, LHR-JFK 2027-03-01
    v3: left at 0.059s, server 1, LHR-JFK 2027-03-01
    v4: left at 0.081s, server 1, LHR-JFK 2027-03-01
    v5: left at 0.103s, server 1, LHR-JFK 2027-03-01
    v6: left at 0.125s, server 1, LHR-JFK 2027-03-01
    v7: left at 0.147s, server 1, LHR-JFK 2027-03-01
    v8: left at 0.169s, server 1, LHR-JFK 2027-03-01
    v9: left at 0.191s, server 1, LHR-JFK 2027-03-01
    v10: left at 0.213s, server 1, LHR-JFK 2027-03-01
    v11: left at 0.235s, server 1, LHR-JFK 2027-03-01
    v12: left at 0.257s, server 1, LHR-JFK 2027-03-01

    call 1: server 1 at 0.000s, LHR-JFK 2027-03-01, canceled at 0.015s
    call 2: server 1 at 0.022s, LHR-JFK 2027-03-01, canceled at 0.037s
    call 3: server 1 at 0.044s, LHR-JFK 2027-03-01, canceled at 0.059s
    call 4: server 2 at 0.055s, LHR-JFK 2027-03-01, answered at 2.075s

    searches: 13, 1 complete, 12 left (1 complete without sharing)
    calls: 4 (13 without sharing), 9 avoided
    dates fetched: 4 (13 without sharing), 9 avoided
    waits: median 2.060s, 95% 2.060s, longest 2.060s
    waits without sharing: median 2.020s, 95% 2.020s, longest 2.020s
    """
  expect_report(scenario, report)
}

test "a first loss on each of two dates is still taken over by one server" with scenarios {
  scenario = """
    delay 10ms
    search v1 server=1 at=0s route=LHR-JFK dates=2027-03-01
    search v2 server=1 at=0s route=LHR-JFK dates=2027-03-02
    search bob server=2 at=100ms route=LHR-JFK dates=2027-03-01..2027-03-02
    search ann server=3 at=100ms route=LHR-JFK dates=2027-03-01..2027-03-02
    quit server=1 at=990ms
    """
  report = """
    v1: server quit at 0.990s, server 1, LHR-JFK 2027-03-01
    v2: server quit at 0.990s, server 1, LHR-JFK 2027-03-02
    bob: complete at 3.021s, server 2, LHR-JFK 2027-03-01..2027-03-02
      2027-03-01  1 flight  from $513  call 3, as of 1.011s
      2027-03-02  1 flight  from $488  call 4, as of 1.011s
    ann: complete at 3.031s, server 3, LHR-JFK 2027-03-01..2027-03-02
      2027-03-01  1 flight  from $513  call 3, as of 1.011s
      2027-03-02  1 flight  from $488  call 4, as of 1.011s

    call 1: server 1 at 0.000s, LHR-JFK 2027-03-01, unanswered
    call 2: server 1 at 0.000s, LHR-JFK 2027-03-02, unanswered
    call 3: server 2 at 1.001s, LHR-JFK 2027-03-01, replaces call 1, answered at 3.021s
    call 4: server 2 at 1.001s, LHR-JFK 2027-03-02, replaces call 2, answered at 3.021s

    searches: 4, 2 complete, 2 server quit (2 complete without sharing)
    calls: 4 (4 without sharing), 0 avoided
    dates fetched: 4 (6 without sharing), 2 avoided
    waits: median 2.921s, 95% 2.931s, longest 2.931s
    waits without sharing: median 2.020s, 95% 2.020s, longest 2.020s
    """
  expect_report(scenario, report)
}

test "if my own server's piece is lost too, I can join another's again" with scenarios {
  scenario = """
    servers 4
    delay 10ms
    fault hosts=4,airline loss=100%
    search ann server=4 at=100ms route=LHR-JFK dates=2027-03-01
    search v1 server=1 at=0s route=LHR-JFK dates=2027-03-01
    search v2 server=2 at=100ms route=LHR-JFK dates=2027-03-01
    search cat server=3 at=2.5s route=LHR-JFK dates=2027-03-01 fresh=0s
    quit server=1 at=1s
    quit server=2 at=2s
    """
  report = """
    ann: complete at 4.560s, server 4, LHR-JFK 2027-03-01
      2027-03-01  1 flight  from $519  call 4, as of 2.540s
    v1: server quit at 1.000s, server 1, LHR-JFK 2027-03-01
    v2: server quit at 2.000s, server 2, LHR-JFK 2027-03-01
    cat: complete at 4.550s, server 3, LHR-JFK 2027-03-01
      2027-03-01  1 flight  from $519  call 4, as of 2.540s

    call 1: server 1 at 0.000s, LHR-JFK 2027-03-01, unanswered
    call 2: server 2 at 1.023s, LHR-JFK 2027-03-01, replaces call 1, unanswered
    call 3: server 4 at 2.013s, LHR-JFK 2027-03-01, replaces call 2, unanswered
    call 4: server 3 at 2.530s, LHR-JFK 2027-03-01, answered at 4.550s

    searches: 4, 2 complete, 2 server quit (1 complete without sharing)
    calls: 4 (8 without sharing), 4 avoided
    dates fetched: 4 (8 without sharing), 4 avoided
    waits: median 2.050s, 95% 4.460s, longest 4.460s
    waits without sharing: median 2.020s, 95% 2.020s, longest 2.020s
    """
  expect_report(scenario, report)
}

test "a server that restarts after a change doesn't give the old fare" with scenarios {
  scenario = """
    delay 10ms
    search v1 server=1 at=0s route=LHR-JFK dates=2027-03-01
    change route=LHR-JFK at=500ms
    crash server=2 at=600ms back=700ms
    search ann server=2 at=1s route=LHR-JFK dates=2027-03-01
    """
  report = """
    v1: complete at 2.020s, server 1, LHR-JFK 2027-03-01
      2027-03-01  1 flight  from $545  call 1, as of 0.010s
    ann: complete at 3.021s, server 2, LHR-JFK 2027-03-01
      2027-03-01  1 flight  from $513  call 2, as of 1.011s

    call 1: server 1 at 0.000s, LHR-JFK 2027-03-01, answered at 2.020s
    call 2: server 2 at 1.001s, LHR-JFK 2027-03-01, answered at 3.021s

    searches: 2, 2 complete (2 complete without sharing)
    calls: 2 (2 without sharing), 0 avoided
    dates fetched: 2 (2 without sharing), 0 avoided
    waits: median 2.020s, 95% 2.021s, longest 2.021s
    waits without sharing: median 2.020s, 95% 2.020s, longest 2.020s
    """
  expect_report(scenario, report)
}

test "a server that was down for a change hears of it one delay after it's back" with scenarios {
  scenario = """
    delay 10ms
    crash server=2 at=100ms back=750ms
    change route=LHR-JFK at=500ms
    search ann server=1 at=0s route=LHR-JFK dates=2027-03-01
    search amy server=1 at=0s route=LHR-SFO dates=2027-03-01
    search bob server=2 at=760ms route=LHR-JFK dates=2027-03-01
    search cat server=2 at=761ms route=LHR-JFK dates=2027-03-01
    search dev server=2 at=1s route=LHR-SFO dates=2027-03-01
    """
  report = """
    ann: complete at 2.020s, server 1, LHR-JFK 2027-03-01
      2027-03-01  1 flight  from $545  call 1, as of 0.010s
    amy: complete at 2.020s, server 1, LHR-SFO 2027-03-01
      2027-03-01  4 flights from $399  call 2, as of 0.010s
    bob: complete at 2.030s, server 2, LHR-JFK 2027-03-01
      2027-03-01  1 flight  from $545  call 1, as of 0.010s
    cat: complete at 2.790s, server 2, LHR-JFK 2027-03-01
      2027-03-01  1 flight  from $545  call 3, as of 0.780s
    dev: complete at 2.030s, server 2, LHR-SFO 2027-03-01
      2027-03-01  4 flights from $399  call 2, as of 0.010s

    call 1: server 1 at 0.000s, LHR-JFK 2027-03-01, answered at 2.020s
    call 2: server 1 at 0.000s, LHR-SFO 2027-03-01, answered at 2.020s
    call 3: server 2 at 0.770s, LHR-JFK 2027-03-01, answered at 2.790s

    searches: 5, 5 complete (5 complete without sharing)
    calls: 3 (5 without sharing), 2 avoided
    dates fetched: 3 (5 without sharing), 2 avoided
    waits: median 2.020s, 95% 2.029s, longest 2.029s
    waits without sharing: median 2.020s, 95% 2.020s, longest 2.020s
    """
  expect_report(scenario, report)
}

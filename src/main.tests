// These tests of the command line run the real main on a simulated machine. Those in reports/ use
// it to check whole reports, by subject.
import server/scenarios { CommandResult, run_command, start_command }

const takeover: [u8] = embed "../scenarios/takeover.txt"
const takeover_report: [u8] = embed "../scenarios/takeover.report"

pub fn with_tool(scene: fn()) {
  scenarios.run(main, autostart: false, files: [("takeover", takeover.utf8_lossy())], scene)
}

// Checks all that `run` prints for a scenario.
pub fn expect_report(scenario: Str, report: Str, options: Str = "") {
  with_tool(() => {
    expect run_command("run {options}", input: scenario) == CommandResult { stdout: "{report}\n" }
  })
}

test "the sample scenario, from a file or from standard input" with scenarios {
  expected = CommandResult { stdout: takeover_report.utf8_lossy() }
  with_tool(() => {
    expect run_command("run takeover") == expected
    expect run_command("run", input: takeover.utf8_lossy()) == expected
    expect run_command("run takeover --seed 1") == expected
    expect run_command("run takeover --seed 2").stdout != expected.stdout
  })
}

test "the summary is the end of the report" with scenarios {
  with_tool(() => {
    summary = run_command("run takeover --summary").stdout
    expect summary.starts_with("searches: 5,")
    expect takeover_report.ends_with(summary)
    expect run_command("run", input: "").stdout
      .starts_with("searches: 0 (0 complete without sharing)\n")
  })
}

test "only complete searches have waits" with scenarios {
  search = "search ann server=1 at=0s route=LHR-JFK dates=2027-03-01"
  with_tool(() => {
    expect run_command("run", input: each("", "{search} wait=1s", "{search} leave=1s")).stdout
      .ends_with("avoided\nwaits: none\nwaits without sharing: none\n")
  })
}

test "each exit code" with scenarios {
  with_tool(() => {
    expect run_command("run", input: "\nservers none") == CommandResult {
      exit_code: 1,
      stderr: "flightshare: line 2: expected a number from 1 to 65535, not none\n",
    }

    expect run_command("run", input: "keep 5s\nchange at=1s\n")
      == CommandResult { exit_code: 1, stderr: "flightshare: line 2: route= is missing\n" }
    expect run_command("run", input: "delay 10ms\nmove soon\n") == CommandResult {
      exit_code: 1,
      stderr: "flightshare: line 2: expected whole milliseconds, such as 250ms or 1.5s, not soon\n",
    }

    expect run_command("run missing.txt") == CommandResult {
      exit_code: 2,
      stderr: "flightshare: \"missing.txt\": no such file or folder\n",
    }

    expect run_command("walk").exit_code == 2
    expect run_command("--help").stdout.contains("usage")
  })
}

test "--keep overrides the setting, and the summary counts kept dates" with scenarios {
  scenario = """
    keep 5s
    search ann server=1 at=0s route=LHR-JFK dates=2027-03-01..2027-03-02
    search bob server=2 at=3s route=LHR-JFK dates=2027-03-01..2027-03-02
    search cat server=2 at=3s route=LHR-JFK dates=2027-03-02..2027-03-03 wait=1s
    search dev server=2 at=3s route=LHR-JFK dates=2027-03-02..2027-03-03 leave=4s
    """
  (option, line) = each(
    ("", "dates from kept results: 3\n"),
    ("--keep 1ms", "dates from kept results: 0\n"),
    ("--keep 0s", ""),
  )
  with_tool(() => {
    summary = run_command("run --summary {option}", input: scenario).stdout
    expect summary.contains("avoided\n{line}waits: ")
  })
}

test "the summary counts moves, if the setting is given" with scenarios {
  (scenario, line) = each(
    ("move 0s\ncrash server=1 at=0s", "moves: 1\n"),
    ("move 0s", "moves: 0\n"),
    ("crash server=1 at=0s", ""),
  )
  search = "search ann server=1 at=0s route=LHR-JFK dates=2027-03-01"
  with_tool(() => {
    summary = run_command("run --summary", input: "{scenario}\n{search}").stdout
    expect summary.contains("avoided\n{line}waits: ")
  })
}

test "a bad --keep is a wrong option" with scenarios {
  with_tool(() => {
    refused = run_command("run takeover --keep={each("", "5", "-1s", "1500us", "9999999999h")}")
    expect (refused.exit_code, refused.stdout) == (2, "")
    expect refused.stderr.contains("whole milliseconds")
  })
}

test "a reader that goes away ends the tool with 141" with scenarios {
  with_tool(() => {
    process = start_command("run takeover")
    process.close_output()
    expect process.wait_for_exit(1m) == 141
  })
}

test "a promotion is a scenario that can be run" with scenarios {
  with_tool(() => {
    crowd = run_command("promotion --visitors 40 --servers 2 --faults").stdout
    expect crowd.contains("crash server=1")
    expect run_command("run --summary", input: crowd).stdout.starts_with("searches: 40,")
    expect run_command("promotion --visitors=-1").exit_code == 2
  })
}

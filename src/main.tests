// These tests run the real main on a simulated machine.
import server/scenarios { CommandResult, run_command, start_command }

const takeover: [u8] = embed "../scenarios/takeover.txt"
const takeover_report: [u8] = embed "../scenarios/takeover.report"

fn with_tool(scene: fn()) {
  scenarios.run(main, autostart: false, files: [("takeover", takeover.utf8_lossy())], scene)
}

test "the sample scenario, from a file or from standard input" with scenarios {
  expected = CommandResult { stdout: takeover_report.utf8_lossy() }
  with_tool(() => {
    expect run_command("run takeover") == expected
    expect run_command("run", input: takeover.utf8_lossy()) == expected
    expect run_command("run takeover --seed 1") == expected
    expect run_command("run takeover --seed 2").stdout != expected.stdout
  })
}

test "the summary is the end of the report" with scenarios {
  with_tool(() => {
    summary = run_command("run takeover --summary").stdout
    expect summary.starts_with("searches: 5,")
    expect takeover_report.ends_with(summary)
    expect run_command("run", input: "").stdout
      .starts_with("searches: 0 (0 complete without sharing)\n")
  })
}

test "each exit code" with scenarios {
  with_tool(() => {
    expect run_command("run", input: "\nservers none") == CommandResult {
      exit_code: 1,
      stderr: "flightshare: line 2: expected a number from 1 to 65535, not none\n",
    }

    expect run_command("run x")
      == CommandResult { exit_code: 2, stderr: "flightshare: \"x\": no such file or folder\n" }
    expect run_command("walk").exit_code == 2
    expect run_command("--help").stdout.contains("usage")
  })
}

test "a reader that goes away ends the tool with 141" with scenarios {
  with_tool(() => {
    process = start_command("run takeover")
    process.close_output()
    expect process.wait_for_exit(1m) == 141
  })
}

test "a promotion is a scenario that can be run" with scenarios {
  with_tool(() => {
    crowd = run_command("promotion --visitors 40 --servers 2 --faults").stdout
    expect crowd.contains("crash server=1")
    expect run_command("run --summary", input: crowd).stdout.starts_with("searches: 40,")
    expect run_command("promotion --visitors=-1").exit_code == 2
  })
}

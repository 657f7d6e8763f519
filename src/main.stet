// flightshare: simulates web servers that share their calls to a slow airline.
import cli
import io
import system
import ./parser
import ./promotion { Promotion }
import ./report
import ./schedules { ServerId }
import ./simulation
import ./unshared

// Simulates web servers that share overlapping flight searches.
type Command =
  | run(RunOptions)              // play a scenario, from FILE or standard input
  | promotion(PromotionOptions)  // print the scenario of a large crowd

data RunOptions {
  file: cli.File?,
  summary: Bool,       // print only the totals
  seed: Int?,          // use this in place of the scenario's seed
  keep: parser.Time?,  // keep results this long, in place of the scenario's setting
}

data PromotionOptions {
  visitors: Size = 5000,  // how many search, over 20 seconds
  servers: ServerId = 5,  // how many they're spread over
  seed: Int = 1,          // choose another crowd
  faults: Bool,           // add a crash, a quit, a cut link and some loss
}

Command is cli.Cli
RunOptions is cli.Cli { file as "FILE", keep as "--keep TIME" }

// Each of these holds the message for the user.
type Failure = bad_scenario(Text) | read_failed(Text) | write_failed(Text)

fn run(options: RunOptions) {
  bytes = io.reader_or_stdin(options.file?.path()).read_all() catch e {
    fail Failure.read_failed("{e}")
  }

  text = bytes.utf8() else fail Failure.bad_scenario("the scenario isn't UTF-8")
  var scenario = parser.parse(text) catch mistake {
    fail Failure.bad_scenario("line {mistake.line}: {mistake.message}")
  }

  if options.seed is some(seed) { scenario.seed = seed }
  if options.keep is some(keep) { scenario.keep = keep.millis }
  played = simulation.run(scenario)
  io.with_stdout(add => {
    if not options.summary { report.write_details(scenario, played, lines => add(lines)) }
    add(report.summary(scenario, played, unshared.cost(scenario)))
  }) catch e {
    fail Failure.write_failed("{e}")
  }
}

fn print_promotion(options: PromotionOptions) {
  PromotionOptions { visitors, servers, seed, faults } = options
  crowd = Promotion { visitors, servers, seed, has_faults: faults }
  io.with_stdout(add => crowd.write(lines => add(lines))) catch e {
    fail Failure.write_failed("{e}")
  }
}

fn report_error(exit_code: u8, message: Str) -> u8 {
  io.report(exit_code, "flightshare: {system.unquoted_line(message)}")
}

fn main() -> u8 {
  command = cli.read<Command>("flightshare") catch e { return cli.report(e) }
  match command {
    :run(options) => run(options)
    :promotion(options) => print_promotion(options)
  } catch failure {
    return match failure {
      :bad_scenario(message) => report_error(1, message)
      :read_failed(message) => report_error(2, message)
      :write_failed(message) => report_error(3, "the output is incomplete: {message}")
    }
  }

  0
}

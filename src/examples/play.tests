// A short way to write the examples in this folder, and to read what happened in them.
import ../parser
import ../protocol { Answer, Outcome }
import ../simulation { Run, run }

// A search for some days of January 1970, whose day numbers are one less.
pub fn search(name: Str, server: Int, at: Str, first: Int, last: Int, more: Str = "") -> Text {
  dates = "1970-01-{first.zero_pad(2)}..1970-01-{last.zero_pad(2)}"
  "search {name} server={server} at={at} route=LHR-JFK dates={dates} {more}"
}

// Each message takes 10ms and each call 2s. The three servers' turns begin at 0, 11 and 22ms.
pub fn play(lines: [Text]) -> Run { run(parser.parse("delay 10ms\n{lines.join("\n")}")) }

pub fn outcomes(played: Run) -> List<Outcome> { played.answers.map(answer => answer.outcome) }

// Returns the server that made each call.
pub fn owners(played: Run) -> List<Int> { played.calls.map((id, _) => Int(id.owner)) }

// Returns how many dates each call was for.
pub fn day_counts(played: Run) -> List<Int> { played.calls.map((_, call) => call.piece.days.size) }

// Returns whether each of the answer's dates was taken from kept results.
pub fn kept_dates(answer: Answer) -> List<Bool> { answer.entries.map(entry => entry.was_kept) }

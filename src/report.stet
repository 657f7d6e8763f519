// Writes what happened in a run, for a person to read.
import time
import ./protocol { Answer, Outcome }
import ./scenario { Scenario, Visit }
import ./schedules { Day, Millis, PieceId, Query, ServerId }
import ./simulation { Call, Run }
import ./unshared { Cost }
import ./waits

fn seconds(at: Millis) -> Text { "{at / 1000}.{(at % 1000).zero_pad(3)}s" }

fn date(day: Day) -> time.Date { time.Date.from_day_number(day) }

fn date_range(first: Day, last: Day) -> Text {
  if first == last { "{date(first)}" } else { "{date(first)}..{date(last)}" }
}

// Joins consecutive days into ranges. The days are in order.
fn date_ranges(days: [Day]) -> Text {
  var ranges = List<Text>(), start = 0
  for at, day in days {
    if at + 1 < days.size and days[at + 1] == day + 1 { continue }
    ranges.push(date_range(days[start], day))
    start = at + 1
  }

  ranges.join(",")
}

fn describe(query: Query) -> Text {
  if query.filters.is_empty() { query.route } else { "{query.route} [{query.filters.join(",")}]" }
}

fn call_number(run: Run, id: PieceId) -> Int {
  1 + (run.calls.position(id) else panic("every piece has a call"))
}

fn describe_path(path: [ServerId]) -> Text {
  (earlier, last) = (path[..path.size - 1], path[path.size - 1])
  if earlier.is_empty() { return "server {last}" }
  "server {last} (moved from {earlier.map(server => "{server}").join(", ")})"
}

fn answer_lines(run: Run, visit: Visit, answer: Answer) -> Text {
  dates = visit.request.dates
  path = describe_path(run.paths[Int(answer.visitor)])
  var text = "{visit.name}: {answer.outcome.text} at {seconds(answer.at)}, {path}, "
  text += "{describe(visit.request.query)} {date_range(dates.first, dates.last)}\n"
  for entry in answer.entries {
    schedule = entry.schedule
    flights = schedule.flights.with_noun("flight", "flights").pad_end(9)
    text += "  {date(schedule.day)}  {flights} from ${schedule.lowest_fare}  "
    text += "call {call_number(run, entry.source)}, as of {seconds(schedule.read_at)}"
    text += if entry.was_kept { ", kept\n" } else { "\n" }
  }

  if answer.outcome is :timed_out {
    var missing = List<Day>()
    answered = Set.of(answer.entries.map(entry => entry.schedule.day))
    for day in dates.first..=dates.last {
      if not answered.has(day) { missing.push(day) }
    }

    text += "  missing {date_ranges(missing)}\n"
  }

  text
}

fn call_line(run: Run, call: Call) -> Text {
  piece = call.piece
  var text =
    "call {call_number(run, piece.id)}: server {piece.id.owner} at {seconds(piece.started)}, "
  text += "{describe(piece.query)} {date_ranges(piece.days.keys().sorted())}, "
  if piece.replaces is some(lost) { text += "replaces call {call_number(run, lost)}, " }
  text + match call.fate {
    :answered(at) => "answered at {seconds(at)}\n"
    :canceled(at) => "canceled at {seconds(at)}\n"
    :unanswered => "unanswered\n"
  }
}

// Passes on each answer and then each call, with a blank line after each of the two lists.
pub fn write_details<E>(scenario: Scenario, run: Run, write: fn(Str) fails E) {
  for at, answer in run.answers { write(answer_lines(run, scenario.visits[at], answer)) }
  if not run.answers.is_empty() { write("\n") }
  for _, call in run.calls { write(call_line(run, call)) }
  if not run.calls.is_empty() { write("\n") }
}

// Sharing can cost more, and then the number avoided is negative.
fn comparison(label: Str, with_sharing: Int, without_sharing: Int) -> Text {
  "{label}: {with_sharing} ({without_sharing} without sharing), {without_sharing - with_sharing} avoided\n"
}

fn waits_line(label: Str, times: [Millis]) -> Text {
  figures = waits.summarize(times) else return "{label}: none\n"
  "{label}: median {seconds(figures.median)}, 95% {seconds(figures.percentile_95)}, "
    + "longest {seconds(figures.longest)}\n"
}

fn complete_waits(scenario: Scenario, run: Run) -> List<Millis> {
  var times = List<Millis>()
  for at, answer in run.answers {
    if answer.outcome is :complete { times.push(answer.at - scenario.visits[at].arrives) }
  }

  times
}

pub fn summary(scenario: Scenario, run: Run, without_sharing: Cost) -> Text {
  var text = "searches: {run.answers.size}"
  for outcome in Outcome.all {
    count = run.answers.count(answer => answer.outcome == outcome)
    if count > 0 { text += ", {count} {outcome.text}" }
  }

  var dates = 0
  for _, call in run.calls { dates += call.piece.days.size }
  text += " ({without_sharing.waits.size} complete without sharing)\n"
  text += comparison("calls", run.calls.size, without_sharing.calls)
  text += comparison("dates fetched", dates, without_sharing.dates)
  if scenario.keep > 0 {
    kept = run.answers.sum(answer => answer.entries.count(entry => entry.was_kept))
    text += "dates from kept results: {kept}\n"
  }

  if scenario.move_time is not none { text += "moves: {run.paths.sum(path => path.size - 1)}\n" }
  text += waits_line("waits", complete_waits(scenario, run))
  text + waits_line("waits without sharing", without_sharing.waits)
}

expect date_ranges([0, 1, 2, 4, 6, 7]) == "1970-01-01..1970-01-03,1970-01-05,1970-01-07..1970-01-08"
expect seconds(61_005) == "61.005s"

// Reads a scenario from its text, which README.md describes.
import time
import ./scenario { Fault, Host, Outage, Percent, Scenario, Span, Visit }
import ./schedules { Change, Dates, Day, Millis, Query, Request, ServerId, VisitorId }

const default_freshness: Millis = 5000
const default_wait: Millis = 10_000

pub data Mistake { line: Int, message: Text }

type Invalid { message: Text }

// The NAME=VALUE words of a line.
type Fields { values: Map<Text, Text> }

fn Fields.new(words: [Str], allowed: [Str]) -> Fields {
  var values = Map<Text, Text>()
  for word in words {
    (name, some(value)) = word.cut('=')
      else fail Invalid { message: "expected NAME=VALUE, not {word}" }
    if not allowed.has(name) {
      fail Invalid { message: "{name} isn't one of: {allowed.join(", ")}" }
    }

    if values.put(name, value) is not none { fail Invalid { message: "{name} is given twice" } }
  }

  Fields { values }
}

fn Fields.required(self, name: Str) -> Str {
  @values.get(name) else fail Invalid { message: "{name}= is missing" }
}

fn Fields.route(self) -> Str {
  route = @required("route")
  if route.is_empty() { fail Invalid { message: "route= is empty" } }
  route
}

fn Fields.time(self, name: Str) -> Millis? { parse_time(try @values.get(name)) }

// Reads an optional time that has to come after another.
fn Fields.time_after(self, name: Str, start: Millis) -> Millis? {
  end = try @time(name)
  if end <= start {
    fail Invalid { message: "{name}= has to be later than {start}ms" }
  }

  end
}

fn Fields.percent(self, name: Str) -> Percent {
  text = @values.get(name) else return 0
  if text.strip_suffix("%")?.to_int() is some(number) and 0 <= number <= 100 { return number }
  fail Invalid { message: "expected 0% to 100%, not {text}" }
}

fn Fields.list(self, name: Str) -> List<Text> {
  text = @values.get(name) else return []
  items = text.split(',').map(item => "{item}")
  if items.any(item => item.is_empty()) { fail Invalid { message: "{name}= has an empty item" } }
  items
}

// A time as the user writes it, in a scenario or an option.
pub data Time { millis: Millis }

pub Time is Shown {
  fn text(self) -> Text { "{@millis}ms" }
}

pub Time is FromText {
  misfit = "has to be whole milliseconds, such as 250ms or 1.5s"

  fn read(text: Str) -> Time? {
    Time { millis: parse_time(text) catch _ { return none } }
  }
}

fn parse_time(text: Str) -> Millis {
  invalid = Invalid { message: "expected whole milliseconds, such as 250ms or 1.5s, not {text}" }
  nanoseconds = (time.NanoDuration.parse(text) catch _ { fail invalid }).ns
  if nanoseconds < 0 or nanoseconds % 1_000_000 != 0 { fail invalid }
  nanoseconds / 1_000_000
}

// Splits FIRST..LAST. A single value is both ends.
fn ends(text: Str) -> (Str, Str) {
  (first, last) = text.cut_text("..")
  (first, last else first)
}

fn parse_span(text: Str) -> Span {
  (first, last) = ends(text)
  (shortest, longest) = (parse_time(first), parse_time(last))
  if shortest > longest { fail Invalid { message: "{text} ends before it begins" } }
  Span { shortest, longest }
}

fn parse_day(text: Str) -> Day {
  date = time.Date.parse(text)
    else fail Invalid { message: "expected a date such as 2027-03-01, not {text}" }
  date.day_number()
}

fn parse_dates(text: Str) -> Dates {
  (first_text, last_text) = ends(text)
  (first, last) = (parse_day(first_text), parse_day(last_text))
  if first > last { fail Invalid { message: "{text} ends before it begins" } }
  Dates { first, last }
}

fn parse_server(text: Str, highest: ServerId) -> ServerId {
  if text.to_int() is some(number) and 1 <= number <= highest { return number }
  fail Invalid { message: "expected a number from 1 to {highest}, not {text}" }
}

fn parse_visit(name: Str, words: [Str], so_far: Scenario) -> Visit {
  if name.has('=') {
    fail Invalid { message: "a search begins with its visitor's name" }
  }

  fields = Fields(words, ["server", "at", "route", "dates", "filters", "fresh", "wait", "leave"])
  server = parse_server(fields.required("server"), so_far.servers)
  arrives = parse_time(fields.required("at"))
  route = fields.route()
  request = Request {
    visitor: VisitorId(so_far.visits.size),
    query: Query.new(route, fields.list("filters")),
    dates: parse_dates(fields.required("dates")),
    fresh_since: arrives - (fields.time("fresh") else default_freshness),
    deadline: arrives + (fields.time_after("wait", 0) else default_wait),
  }

  Visit { name, server, arrives, leaves: fields.time_after("leave", arrives), request }
}

fn parse_outage(words: [Str], is_crash: Bool, servers: ServerId) -> Outage {
  fields = Fields(words, ["server", "at", "back"])
  server = parse_server(fields.required("server"), servers)
  from = parse_time(fields.required("at"))
  Outage { server, is_crash, from, until: fields.time_after("back", from) }
}

fn parse_host(text: Str, servers: ServerId) -> Host {
  if text == "airline" { :airline } else { :server(parse_server(text, servers)) }
}

fn parse_fault(words: [Str], servers: ServerId) -> Fault {
  fields = Fields(words, ["hosts", "from", "until", "loss", "duplicate", "lag"])
  hosts = fields.list("hosts").map(host => parse_host(host, servers))
  if hosts.size > 2 or Set.of(hosts).size != hosts.size {
    fail Invalid { message: "hosts= takes one host, or the two ends of a link" }
  }

  from = fields.time("from") else 0
  Fault {
    hosts,
    from,
    until: fields.time_after("until", from),
    loss: fields.percent("loss"),
    duplication: fields.percent("duplicate"),
    lag: fields.time("lag") else 0,
  }
}

fn parse_change(words: [Str]) -> Change {
  fields = Fields(words, ["route", "at"])
  Change { route: fields.route(), at: parse_time(fields.required("at")) }
}

fn add_line(edit scenario: Scenario, edit seen: Set<Text>, words: [Str]) {
  match words {
    [] => {}
    ["search", name, ..] => {
      if not seen.add("search {name}") { fail Invalid { message: "{name} has already searched" } }
      scenario.visits.push(parse_visit(name, words[2..], scenario))
    }
    ["crash", ..] => scenario.outages.push(parse_outage(words[1..], true, scenario.servers))
    ["quit", ..] => scenario.outages.push(parse_outage(words[1..], false, scenario.servers))
    ["fault", ..] => scenario.faults.push(parse_fault(words[1..], scenario.servers))
    ["change", ..] => scenario.changes.push(parse_change(words[1..]))
    [name, value] => {
      set(edit scenario, name, value)
      if not seen.add(name) { fail Invalid { message: "{name} is given twice" } }
    }
    else => fail unknown_line()
  }
}

fn set(edit scenario: Scenario, name: Str, value: Str) {
  match name {
    "servers" => {
      if scenario.visits.size + scenario.outages.size + scenario.faults.size > 0 {
        fail Invalid { message: "servers has to come before searches and faults" }
      }

      scenario.servers = parse_server(value, 65_535)
    }
    "seed" => scenario.seed = value.to_int()
      else fail Invalid { message: "expected a whole number, not {value}" }
    "delay" => scenario.delay = parse_span(value)
    "call" => scenario.call_time = parse_span(value)
    "keep" => scenario.keep = parse_time(value)
    "move" => scenario.move_time = parse_time(value)
    else => fail unknown_line()
  }
}

fn unknown_line() -> Invalid {
  Invalid {
    message: "expected servers N, seed N, delay TIME, call TIME, keep TIME, move TIME, "
      + "search NAME, crash, quit, fault or change",
  }
}

pub fn parse(text: Str) -> Scenario {
  var scenario = Scenario {}, seen = Set<Text>()
  for index, line in text.lines() {
    (before_comment, _) = line.cut('#')
    add_line(edit scenario, edit seen, before_comment.words().list()) catch invalid {
      fail Mistake { line: index + 1, message: invalid.message }
    }
  }

  scenario
}

const search = "search ann server=1 at=1s route=LHR-JFK dates=1970-01-02"

test "every kind of line" {
  scenario = parse("""
    servers 4  # a comment
    seed -7
    delay 1ms..2ms
    call 1.5s
    keep 5s
    move 100ms

    search ann server=4 at=1s route=A-B dates=1970-01-02..1970-01-04 filters=y,x fresh=0s wait=1m leave=2s
    crash server=1 at=1s back=2s
    quit server=2 at=0s
    fault hosts=3,airline from=1s until=2s loss=10% duplicate=20% lag=30ms
    change route=A-B at=3s
    change at=0s route=A-B
    """)
  request = Request {
    visitor: VisitorId(0),
    query: Query.new("A-B", ["x", "y"]),
    dates: Dates { first: 1, last: 3 },
    fresh_since: 1000,
    deadline: 61_000,
  }

  expect scenario == Scenario {
    servers: 4,
    seed: -7,
    delay: Span { shortest: 1, longest: 2 },
    call_time: Span { shortest: 1500, longest: 1500 },
    keep: 5000,
    move_time: 100,
    visits: [Visit { name: "ann", server: 4, arrives: 1000, leaves: 2000, request }],
    outages: [
      Outage { server: 1, is_crash: true, from: 1000, until: 2000 },
      Outage { server: 2, is_crash: false, from: 0, until: none },
    ],
    faults: [
      Fault {
        hosts: [:server(3), :airline],
        from: 1000,
        until: 2000,
        loss: 10,
        duplication: 20,
        lag: 30,
      },
    ],
    changes: [Change { route: "A-B", at: 3000 }, Change { route: "A-B", at: 0 }],
  }
}

test "a search's defaults" {
  request = parse(search).visits[0].request
  expect (request.fresh_since, request.deadline) == (-4000, 11_000)
  expect request.dates == Dates { first: 1, last: 1 }
}

test "a mistake is refused, with its line" {
  (line, words) = each(
    ("serch ann", "expected servers N"),
    ("servers 0", "1 to 65535"),
    ("seed 2", "given twice"),
    ("delay 2s..1s", "ends before it begins"),
    ("delay -1s", "whole milliseconds"),
    ("call 1500us", "whole milliseconds"),
    ("call 9999999999h", "whole milliseconds"),
    ("keep", "keep TIME"),
    ("keep -1s", "whole milliseconds"),
    ("keep 1s..2s", "whole milliseconds"),
    ("move", "move TIME"),
    ("move soon", "whole milliseconds"),
    ("move -1ms", "whole milliseconds"),
    ("move 1s..2s", "whole milliseconds"),
    ("move 1s 2s", "move TIME"),
    ("search server=1", "visitor's name"),
    ("search ann server=4", "1 to 3"),
    ("search ann server=1", "at= is missing"),
    ("{search}..1970-01-01", "ends before it begins"),
    ("{search}..1970-02-30", "expected a date"),
    ("{search} at=2s", "given twice"),
    ("{search} wait=0s", "later than 0ms"),
    ("{search} leave=1s", "later than 1000ms"),
    ("{search} filters=a,", "empty item"),
    ("{search} nonstop", "NAME=VALUE"),
    ("crash server=1 at=1s until=2s", "isn't one of"),
    ("fault loss=101%", "0% to 100%"),
    ("fault hosts=1,1", "two ends"),
    ("fault hosts=1,2,3", "two ends"),
    ("change at=1s", "route= is missing"),
    ("change route=A-B", "at= is missing"),
    ("change route= at=1s", "route= is empty"),
    ("change route=A-B at=-1s", "whole milliseconds"),
    ("change route=A-B at=1s filters=x", "isn't one of"),
  )
  _ = parse("seed 1\n{line}") catch mistake {
    expect mistake.line == 2
    expect mistake.message.contains(words)
    return
  }

  panic("it was accepted")
}

expect parse("{search}\n{search}") fails Mistake { line: 2, message: "ann has already searched" }
expect parse("keep 1s\nkeep 2s") fails Mistake { line: 2, message: "keep is given twice" }
expect parse("move 0s\nmove 0s") fails Mistake { line: 2, message: "move is given twice" }
expect (parse("").move_time, parse("move 0s").move_time) == (none, some(0))
expect parse("{search}\nservers 2") fails Mistake { line: 2, .. }

test "damaged text is read or refused, without a panic" (position: u8, new_byte: u8) {
  var bytes = copy "delay 1ms..2s\n{search}..1970-01-03 wait=2h\nfault hosts=1,2 loss=5%".bytes
  bytes[Int(position) % bytes.size] = new_byte
  _ = parse(bytes.utf8_lossy()) catch _ { return }
}

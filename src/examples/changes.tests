// Examples of changes to fares.
import ./play { kept_dates, owners, play, search }

test "a change rules out just the calls that started before it, for every filter" {
  // The first call starts at 33ms, and is underway at 1s. At 3s it's over.
  (at, call_count) = each(("33ms", 1), ("34ms", 2))
  (keep, arrives) = each(("0s", "1s"), ("1m", "1s"), ("1m", "3s"))
  played = play([
    "keep {keep}",
    "change route=LHR-JFK at={at}",
    "change route=LHR-SFO at=500ms",
    search("a", 1, "1ms", 1, 1, "filters=nonstop"),
    search("b", 2, arrives, 1, 1, "filters=nonstop"),
  ])
  expect played.calls.size == call_count
  expect played.answers.map(answer => Int(answer.entries[0].source.owner)) == [1, call_count]
}

test "the latest change counts, even if an earlier one is heard after it" {
  played = play([
    "keep 1m",
    "change route=LHR-JFK at=0s",
    "change route=LHR-JFK at=1s",
    "fault hosts=2,airline until=1ms lag=2s",
    search("a", 1, "1ms", 1, 1),
    search("b", 2, "3s", 1, 1),
  ])
  expect owners(played) == [1, 2]
}

test "a server goes by freshness alone only if the network keeps a change from it" {
  (line, is_kept) = each(
    ("", false),
    ("fault hosts=2,airline until=1001ms loss=100%", true),
    ("fault hosts=2,airline until=1001ms lag=1990ms", true),
    ("fault hosts=2,airline until=1001ms lag=1989ms", false),
    ("crash server=2 at=1005ms back=1011ms", false),
    ("crash server=2 at=1011ms back=1100ms", false),
    ("crash server=2 at=900ms back=1010ms", false),
    ("quit server=2 at=900ms back=1s", false),
    ("quit server=2 at=1100ms back=1200ms\nfault from=1200ms until=1201ms loss=100%", true),
    ("quit server=2 at=1100ms back=1200ms\nfault from=1200ms until=1201ms lag=1790ms", true),
    ("quit server=2 at=1100ms back=1200ms\nfault from=1200ms until=1201ms lag=1789ms", false),
  )
  played = play([
    "keep 1m",
    "change route=LHR-JFK at=1s",
    line,
    search("a", 1, "0s", 1, 1),
    search("b", 2, "3s", 1, 1),
  ])
  expect kept_dates(played.answers[1]) == [is_kept]
}

test "a late reply from before a change goes only to those who had already arrived" {
  played = play([
    each("keep 0s", "keep 1m"),
    "change route=LHR-JFK at=1s",
    "fault hosts=1,airline from=2s lag=500ms",
    search("a", 2, "1005ms", 1, 1),
    search("b", 2, "1500ms", 1, 1),
    search("c", 1, "0s", 1, 1),
  ])
  expect played.answers.map(answer => answer.at) == [2530, 3549, 2520]
}

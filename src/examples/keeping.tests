// Examples of results that the servers keep.
import ./play { day_counts, kept_dates, owners, play, search }

test "a search is complete on arrival if its dates are kept, and are fresh enough" {
  (keep, more, is_kept) = each(
    ("3001ms", "", true),
    ("3s", "", false),
    ("1000000h", "fresh=3s", true),
    ("5s", "fresh=2999ms", false),
    ("5s", "filters=nonstop", false),
  )
  played = play(["keep {keep}", search("a", 1, "0s", 1, 3), search("b", 1, "3s", 2, 3, more)])
  expect kept_dates(played.answers[1]) == [is_kept, is_kept]
  expect (played.answers[1].at, played.calls.size) == if is_kept { (3000, 1) } else { (5023, 2) }
}

test "kept dates are taken although a newer call is underway, and they stay" {
  // The newer call brings days 1 to 3 after the kept day has expired.
  played = play([
    "keep 4s",
    search("a", 1, "0s", 2, 2),
    search("b", 1, "2500ms", 1, 3, "fresh=0s"),
    search("c", 1, "3s", 1, 4),
  ])
  expect day_counts(played) == [1, 3, 1]
  expect played.answers[2].entries.map(entry => entry.source.serial) == [2, 1, 2, 3]
  expect kept_dates(played.answers[2]) == [false, true, false, false]
}

test "a takeover calls for the whole piece, although some of it is kept" {
  played = play([
    "keep 1m",
    search("a", 2, "0s", 1, 1),
    search("b", 1, "3s", 1, 2, "fresh=0s"),
    search("c", 2, "3100ms", 1, 2),
    "quit server=1 at=4s",
  ])
  expect day_counts(played) == [1, 2, 2]
  expect kept_dates(played.answers[2]) == [true, false]
}

test "a reply is kept everywhere, although its call was canceled or given up" {
  played = play([
    "keep 1m",
    search("a", 1, "0s", 1, 1, each("leave=2015ms", "wait=2100ms\nfault hosts=airline lag=3s")),
    search("b", each(1, 2, 3), "9s", 1, 1, "fresh=9s"),
  ])
  expect kept_dates(played.answers[1]) == [true]
  expect played.answers[1].entries[0].source == played.calls.value_at(0).piece.id
}

test "a waiting search uses a copy like any other results, even one that's too old to keep" {
  // The second server never hears of the first call, and the copy reaches it at 2030ms.
  played = play([
    each("keep 2021ms", "keep 1m"),
    "fault hosts=1,2 until=2020ms loss=100%",
    search("a", 1, "0s", 1, 1),
    search("b", 2, "1s", 1, 1),
  ])
  expect played.answers[1].at == 2030
  expect kept_dates(played.answers[1]) == [false]
  expect played.calls.map((_, call) => call.fate) == [:answered(2020), :canceled(2030)]
}

test "a lost copy isn't made up for, and a restarted server starts with nothing" {
  played = play([
    "keep 1m",
    each(
      "fault hosts=1,2 from=2020ms until=2021ms loss=100%",
      "crash server=2 at=2500ms back=2600ms",
      "quit server=2 at=2500ms back=2600ms",
    ),
    search("a", 1, "0s", 1, 1),
    search("b", 2, "4s", 1, 1),
    search("c", 3, "4s", 1, 1),
  ])
  expect owners(played) == [1, 2]
  expect played.answers.map(answer => answer.entries[0].was_kept) == [false, false, true]
}

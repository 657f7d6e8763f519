// Examples of replies that come after their call was given up.
import ./play { outcomes, owners, play, search }

test "a reply that comes after its call was given up is still used" {
  played = play([search("a", 1, "0s", 1, 3), "fault lag=500ms"])
  expect played.answers[0].at == 3020
  expect played.calls.map((_, call) => call.fate) == [:answered(3020), :canceled(3020)]
}

test "a reply is passed on however often its piece has changed hands" {
  played = play([
    search("a", 1, "0s", 1, 3, "leave=1s"),
    search("b", 2, "100ms", 1, 3),
    search("c", 3, "100ms", 1, 3),
    "fault hosts=1,airline lag=3500ms",
    "fault hosts=2,airline loss=100%",
    "fault hosts=3,airline loss=100%",
  ])
  expect owners(played) == [1, 2, 3, 2, 3]
  expect played.answers.map(answer => answer.at) == [1000, 9030, 9030]
}

test "a subscription that crosses the giving up of its call still gets the late reply" {
  // The call is given up at 2046ms. By then its only other visitor may be about to time out.
  played = play([
    search("a", 1, "0s", 1, 3, each("", "wait=2047ms")),
    search("b", 2, "2040ms", 1, 3),
    "fault hosts=airline lag=100ms",
  ])
  expect played.answers[1].at == 2230
}

test "a subscription that comes long after its call was given up still gets the late reply" {
  // The call is given up at 2046ms, and has left the board when the subscription comes at 3525ms.
  played = play([
    search("a", 1, "0s", 1, 1),
    search("b", 2, "2015ms", 1, 1),
    "fault hosts=1,airline lag=2s",
    "fault hosts=2,airline loss=100%",
    "fault hosts=1,2 from=2015ms until=2040ms lag=1500ms",
  ])
  expect outcomes(played) == [:complete, :complete]
  expect played.answers.map(answer => answer.at) == [6020, 6030]
}

test "a visitor who can't be sent the late reply still has the replacement call" {
  played = play([
    search("a", 1, "0s", 1, 3),
    search("b", 2, "100ms", 1, 3),
    "fault hosts=airline lag=100ms",
    each(
      "fault hosts=1,2 from=2100ms loss=100%",
      "quit server=1 at=2100ms",
      "crash server=1 at=2100ms back=2150ms",
    ),
  ])
  expect played.answers[1].at == 4277
  expect played.answers[1].entries.all(entry => entry.source.owner == 2)
}

test "waiting for a reply that was lost doesn't keep a run going until a far deadline" {
  played = play([
    search("a", 1, "0s", 1, 3, "wait=1000000h"),
    search("b", 2, "100ms", 1, 3, "wait=1000000h"),
    "fault hosts=1,airline loss=100%",
  ])
  expect outcomes(played) == [:complete, :complete]
}

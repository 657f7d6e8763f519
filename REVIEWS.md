# Reviews

## 2027-01-09, at cd3a49a: one bug

### What I tried
- 500,000 random scenarios through the built program, with outages, moves, keeping, changes, leavers and faults that end. A separate checker read the reports for dates, freshness, paths, kept dates, needless calls, waits and counts. It found nothing, and there was no panic.
- 6,000 scenarios with a steady stream of visitors and a fault that lasts: a cut, lossy or slow link, or servers that keep restarting. Only slow links between servers starved a search, which is the bug below.
- Wrong and odd `move` lines, ties within a millisecond, times of 292 years, every date from year 0 to 9999, odd text, and a report piped back in. All were answered or refused properly.
- 100,000 visitors in one millisecond, 415,000 moves, 50,000 routes and 200 servers. The slowest took 11s.

### Bug: on a slow link to a busy server, a visitor is never answered, and their own server never calls
Input, for `tmp/main run`:

    servers 2
    delay 10ms
    fault hosts=1,2 lag=2s
    search ann server=2 at=3s route=LHR-JFK dates=2027-03-01
    search v1 server=1 at=0s route=LHR-JFK dates=2027-03-01
    search v2 server=1 at=2.5s route=LHR-JFK dates=2027-03-01
    search v3 server=1 at=5s route=LHR-JFK dates=2027-03-01
    search v4 server=1 at=7.5s route=LHR-JFK dates=2027-03-01
    search v5 server=1 at=10s route=LHR-JFK dates=2027-03-01

**The right answer:** ann is complete well before her deadline at 13s. Nobody leaves, no server stops, no message is lost, and her server can have the airline's answer in about 2s. NOTES.md says of a subscription that crosses the end of its piece that the visitor still gets the results, and "if they don't come, the visitor's server calls for just the dates that it lacks". She is answered at 7.047s without v2 to v5, and at 5.023s if the link is cut altogether (`loss=100%` for `lag=2s`).

**What it did:** `ann: timed out at 13.000s`, with `missing 2027-03-01`. Server 1 made five calls for her date, and all were answered. Server 2 made none, and the report counts that as `1 avoided`.

Waiting longer doesn't help. With ann at 5s and `wait=1h`, and a visitor on server 1 every 500ms, she timed out at 3605s, after 1,461 calls by server 1 and none by server 2. It shows in crowds too: `promotion --servers 2` with `fault hosts=1,2 lag=2s` has 100 searches time out, against none with that link cut. With the default five servers it's 11, against none.

### For the owner to decide
README.md or NOTES.md admits each of these, and I saw each happen. I don't count them as bugs.
1. **A missed change gives old fares with no warning.** With `keep 10s`, if a fault loses the one message about a change at 3s, a visitor who arrives at that server at 4s gets the fare from 0.021s. Should a change be repeated?
2. **Quick leavers can starve a visitor on a healthy network.** With `servers 2`, `delay 10ms` and a visitor on server 1 every 22ms who leaves after 15ms, a visitor on server 2 timed out after 501 calls.
3. **Waiting for a turn can use up a lone search's whole wait.** With `servers 1000`, a search on server 600 times out with no call, which counts as `1 avoided`. Tens of servers are enough on a slow network: with `servers 20` and `delay 500ms`, a search on server 19 isn't called for until 9.018s, and times out.
4. **A moved visitor waits on the server that they saw crash.** With `delay 10ms` and `move 100ms`, a lone visitor on server 1 at 0s, which crashes at 1s, reaches server 2 at 1.1s and isn't called for until 1.760s. With `wait=3.5s` they time out, although without sharing they're answered at 3.120s.
5. **A known change follows a visitor who moves,** which is the open question in NOTES.md. It cost a call where the new server kept results from before the change. I'd keep it, since the other choice gives an old fare.
6. **A fast airline that's cut off makes a slow run.** The default promotion with `call 10ms`, `delay 1ms` and `fault hosts=airline loss=100%` took 30s, where the promotion with `--faults` takes 0.1s.

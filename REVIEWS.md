# Reviews

## 2027-01-09, at cd3a49a: one bug

### What I tried
- 500,000 random scenarios through the built program, with outages, moves, keeping, changes, leavers and faults that end. A separate checker read the reports for dates, freshness, paths, kept dates, needless calls, waits and counts. It found nothing, and there was no panic.
- 6,000 scenarios with a steady stream of visitors and a fault that lasts: a cut, lossy or slow link, or servers that keep restarting. Only slow links between servers starved a search, which is the bug below.
- Wrong and odd `move` lines, ties within a millisecond, times of 292 years, every date from year 0 to 9999, odd text, and a report piped back in. All were answered or refused properly.
- 100,000 visitors in one millisecond, 415,000 moves, 50,000 routes and 200 servers. The slowest took 11s.

### Bug: on a slow link to a busy server, a visitor is never answered, and their own server never calls
Input, for `tmp/main run`:

    servers 2
    delay 10ms
    fault hosts=1,2 lag=2s
    search ann server=2 at=3s route=LHR-JFK dates=2027-03-01
    search v1 server=1 at=0s route=LHR-JFK dates=2027-03-01
    search v2 server=1 at=2.5s route=LHR-JFK dates=2027-03-01
    search v3 server=1 at=5s route=LHR-JFK dates=2027-03-01
    search v4 server=1 at=7.5s route=LHR-JFK dates=2027-03-01
    search v5 server=1 at=10s route=LHR-JFK dates=2027-03-01

**The right answer:** ann is complete well before her deadline at 13s. Nobody leaves, no server stops, no message is lost, and her server can have the airline's answer in about 2s. NOTES.md says of a subscription that crosses the end of its piece that the visitor still gets the results, and "if they don't come, the visitor's server calls for just the dates that it lacks". She is answered at 7.047s without v2 to v5, and at 5.023s if the link is cut altogether (`loss=100%` for `lag=2s`).

**What it did:** `ann: timed out at 13.000s`, with `missing 2027-03-01`. Server 1 made five calls for her date, and all were answered. Server 2 made none, and the report counts that as `1 avoided`.

Waiting longer doesn't help. With ann at 5s and `wait=1h`, and a visitor on server 1 every 500ms, she timed out at 3605s, after 1,461 calls by server 1 and none by server 2. It shows in crowds too: `promotion --servers 2` with `fault hosts=1,2 lag=2s` has 100 searches time out, against none with that link cut. With the default five servers it's 11, against none.

### For the owner to decide
README.md or NOTES.md admits each of these, and I saw each happen. I don't count them as bugs.
1. **A missed change gives old fares with no warning.** With `keep 10s`, if a fault loses the one message about a change at 3s, a visitor who arrives at that server at 4s gets the fare from 0.021s. Should a change be repeated?
2. **Quick leavers can starve a visitor on a healthy network.** With `servers 2`, `delay 10ms` and a visitor on server 1 every 22ms who leaves after 15ms, a visitor on server 2 timed out after 501 calls.
3. **Waiting for a turn can use up a lone search's whole wait.** With `servers 1000`, a search on server 600 times out with no call, which counts as `1 avoided`. Tens of servers are enough on a slow network: with `servers 20` and `delay 500ms`, a search on server 19 isn't called for until 9.018s, and times out.
4. **A moved visitor waits on the server that they saw crash.** With `delay 10ms` and `move 100ms`, a lone visitor on server 1 at 0s, which crashes at 1s, reaches server 2 at 1.1s and isn't called for until 1.760s. With `wait=3.5s` they time out, although without sharing they're answered at 3.120s.
5. **A known change follows a visitor who moves,** which is the open question in NOTES.md. It cost a call where the new server kept results from before the change. I'd keep it, since the other choice gives an old fare.
6. **A fast airline that's cut off makes a slow run.** The default promotion with `call 10ms`, `delay 1ms` and `fault hosts=airline loss=100%` took 30s, where the promotion with `--faults` takes 0.1s.

## 2027-01-09, at de41e79: one more bug

The code is as it was for the review above, so that bug and its six questions are still open. I looked where it didn't.

### What I tried
- 30,000 scenarios that mix lasting troubles, such as a cut airline link, a slightly slow or lossy link, restarts, leavers and changes. A visitor whose own server was healthy was always answered within 19s.
- 12,000 scenarios in which several servers restart at a steady pace. Such a visitor waited over 10s in 853, and was never answered in 11, which is the bug below.
- 50,000 scenarios with a fixed delay, each compared with altered copies of itself: every message duplicated, all times shifted, each route played alone, and `move` added where nothing stops. Those without `move` were also compared with the program from before that ticket (184e8b0). Nothing differed that shouldn't.
- The figures without sharing for those 50,000, against a separate model with cuts, lags and moves. They all agreed.
- 21 large crowds, including `fresh=0s`, a year of dates, a minute-long call, a whole day of visitors, and 2,000 faults, changes or outages. The slowest took 35s, for 50,000 visitors and 2,000 crashes with moves.
- A scenario cut short at every byte, given twice, with CRLF and a byte order mark, and through a link or a pipe. Also a full disk, closed input and output, and wrong options. All were answered or refused properly.

### Bug: two restarting servers pass a piece back and forth, and a visitor on a healthy server is never answered
Input, for `tmp/main run`:

    servers 4
    delay 9ms
    search ann server=1 at=1s route=LHR-JFK dates=2027-03-01
    search v1 server=2 at=0s route=LHR-JFK dates=2027-03-01
    search v2 server=3 at=1.5s route=LHR-JFK dates=2027-03-01
    search v3 server=2 at=3.5s route=LHR-JFK dates=2027-03-01
    search v4 server=3 at=5.5s route=LHR-JFK dates=2027-03-01
    search v5 server=2 at=7.5s route=LHR-JFK dates=2027-03-01
    quit server=2 at=2s back=2.5s
    quit server=3 at=4s back=4.5s
    quit server=2 at=6s back=6.5s
    quit server=3 at=8s back=8.5s
    quit server=2 at=10s back=10.5s

**The right answer:** ann is complete well before her deadline at 11s. Her server never stops, the network has no fault, and a call takes about 2s. Rule 4 in NOTES.md says that if the fetching server quits or crashes, "I still get my answer if there's time". She is answered at 6.058s if servers 2 and 3 never come back, and at 3.018s if her server's links to them are cut, as she is without sharing.

**What it did:** `ann: timed out at 11.000s`, with `missing 2027-03-01`. Servers 2 and 3 made five calls in turn, each lost to a quit. Her own server first called at 10.040s, once nobody was waiting on the other two. She times out with `move 100ms` too.

Waiting longer doesn't help. With `wait=1h`, and the same quits and visitors kept up for that hour, she timed out at 3601s, after 1,800 lost calls by servers 2 and 3. Crashes can do the same. README.md does let a search go back to a server that let it down if that server takes over its piece, but nothing says that this can go on without end.

**How likely it is:** going on for good took restarts that keep in step with the turns, here every 2s with a round of 40ms. Without that, she still loses several calls in a row. With every setting at its default, and the servers crashing at 1.5s, 3.5s and so on to 9.5s, each for 500ms and with v2 to v5 arriving 500ms earlier, she also timed out. In the promotion with two servers restarting like this, nobody on a healthy server with the default wait timed out.

### For the owner to decide
README.md or NOTES.md admits these two as well, and I saw both happen. I don't count them as bugs.

7. **A restart forgets a change, which gives an old fare with no warning, even with no `keep` and no network fault.** With `delay 10ms`, server 1 calls at 0s, the fares change at 500ms, and server 2 hears of that and is then down from 600ms to 700ms. A visitor who arrives there at 1s gets the fare from 0.010s. Without the outage they get a new one. Should a restarted server be told of changes?
8. **Servers that are cut off from the airline can use up the wait of a visitor whose server isn't.** Each one costs about 2s. With `servers 5`, servers 1 to 4 cut off and a visitor with `wait=1m` on each at 0s, a visitor on server 5 at 100ms times out. With three cut off, they're answered at 8.409s.

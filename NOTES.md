# Notes

## Open questions about the spec
- **Can a visitor register for a call that was just given up?** Here they can. If their subscription reaches the calling server after it gave the call up and before the reply, they get the reply too.
- **May other people's leaving keep me from ever registering?** Here it may. If a new visitor starts my piece in every round and leaves before my subscription arrives, I time out on a healthy network. Each has to leave within two network delays of their call. The alternative is for my server to call for itself after one such cancellation, which breaks rule 6, or for owners to wait before they cancel.
- **How many servers must it suit?** Here a search waits up to a round for its turn, and meanwhile joins no piece that's announced. With 1,000 servers and the default delay, a lone search can time out before its turn, and that counts as a call avoided. The alternative is to give each route a coordinator, or to call at once and accept some duplicates.
- **Is an answer worth more than a call when the airline is slow?** Here it is. A search avoids servers that have let it down, as it can't tell a cut link from a slow airline. With every reply 6s late, the default promotion makes about 70% more calls than it would if searches joined any piece. But then one server that's cut off from the airline could make the others' visitors time out.

## Rules that must always hold
1. A complete answer has every date that I asked for, exactly once, and no other.
2. I'm never given results that were fetched for another route or other filters, or that are older than I allowed.
3. Someone else leaving never cancels a piece that I'm registered for.
4. If the server that's fetching my dates quits or crashes, a waiting server takes over, and I still get my answer if there's time.
5. My search ends exactly once, and by my deadline.
6. While the network and the servers are healthy, nobody asks the airline for a date that a suitable piece is already fetching.
7. The same scenario always gives the same report, and its count of calls is the number that the servers really made.
8. If a call that I registered for is answered, its server stays up and our link is healthy, I get its dates one network delay later at most, unless my search has ended.
9. Late results never give me a date twice, or one that's older than I allowed.

## Other rules
- A call is one piece: a route, its filters and a set of dates, which may have gaps. The report also counts the dates that were fetched.
- Filters match only when they're the same set. A search for `nonstop` doesn't join an unfiltered piece and sift its results.
- The servers' clocks agree.
- A visitor is registered from when the piece's owner hears of them, until they leave, get their answer or pass their deadline. A subscription that's still on the network doesn't stop a cancellation, and that visitor's dates are fetched again.
- An owner whose own visitor leaves finishes the call for the others.
- A call that was given up is never canceled. Its server isn't told who leaves after that, so a late reply may go to a server whose registered visitors have gone.
- "Without sharing" replays the same searches and faults, with each search calling at once for all of its dates and again when the reply is overdue. Its random losses are drawn separately.
- Canceled and unanswered calls count as calls. The number avoided is the difference between the two runs, so faults or a subscription that crosses a cancellation can make it negative, and it includes a search that timed out before its server's turn. The summary gives both runs' complete answers for that reason.
- Nothing is cached. A search that arrives after its server has heard that a piece finished starts new work.
- A visitor whose subscription crosses the end of its piece still gets the results. They're kept, and waited for, as long as a silent owner is or for one round trip, whichever is longer. If they don't come, the visitor's server calls for just the dates that it lacks.
- Freshness is judged once, against the search's arrival, so an answer doesn't go stale while its visitor waits.
- A search takes a date from the first suitable results to reach its server, even from a piece that it didn't join.
- A search that times out shows the dates that it has, and lists the rest. An answer in the deadline's own millisecond is too late.
- Within one millisecond, outages come first, then arrivals, then visitors leaving, then deadlines, and then everything else.
- A visitor is lost with their server, and one who arrives while it's down is turned away. Nobody is moved to another server.
- A server can't tell a crashed peer from a cut link, so that peer's visitors keep a piece going until their deadlines.
- Servers that can't reach each other fetch separately. That costs calls, but no answer is wrong.
- Where faults overlap, each has its own chance to lose a message, the longest lag applies, and there are at most two copies. The airline answers a duplicated call once.
- The schedules are made up from the route, filters, date and time.
- Times are whole milliseconds, up to 292 years, and servers are numbered up to 65,535. A run's own time grows with the simulated time for which pieces are underway, and for which a search without sharing would go on calling.

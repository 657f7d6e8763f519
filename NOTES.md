# Notes

README.md explains the terms, and gives the scenario format, the servers' rules and the limits.

## Rules that must always hold
1. No answer gives me a date twice, or one that I didn't ask for, and a complete answer has them all. Nothing in it was fetched for another route or other filters, or is older than I allowed. That goes for late and kept results too.
2. If my server knew of a change when I arrived, I get nothing for that route from a call that started before the change, wherever I move afterwards. On a healthy network it does know, if I arrive over a network delay after both the change and its last restart.
3. My search ends exactly once, and by my deadline. With `move`, it never ends as `server quit` or `server crashed`, and it ends as `server down` only if no server is up.
4. I never wait for a date that my server was keeping, fresh enough for me, when I arrived.
5. Someone else leaving never cancels a piece that I'm registered for.
6. If a call that I registered for is answered, its server stays up and our link is healthy, I get its dates one network delay later at most, unless my search has ended.
7. If the server that's fetching my dates quits or crashes, a waiting server takes over, and I still get my answer if there's time.
8. If my server stays up and its link to the airline is healthy, I wait on two lost pieces at most for any date before it fetches that date itself, whatever happens elsewhere.
9. If my server is cut off from the airline, other servers' calls can still answer me.
10. While the network and the servers are healthy, no server asks the airline for a date that a suitable piece is already fetching, unless one of its searches has lost two pieces for that date (rule 8).
11. The same scenario always gives the same report, and its count of calls is the number that the servers really made.

A visitor brings no dates or subscriptions to a new server. So after a move, rules 4, 5, 6 and 8 are about the server that they're on, and what they registered for from there.

## Other rules
- A call is one piece: a route, its filters and a set of dates, which may have gaps. The report also counts the dates that were fetched.
- Filters match only when they're the same set. A search for `nonstop` doesn't join an unfiltered piece and sift its results.
- The servers' clocks agree.
- A visitor is registered from when the piece's owner hears of them, until they leave, get their answer, pass their deadline or are withdrawn by a server that they've lost. A subscription that's still on the network doesn't stop a cancellation, and that visitor's dates are fetched again.
- A visitor has one registration for a piece. A subscription from after a move replaces an earlier one, and no message from before that move undoes it.
- A visitor can register for a call that was just given up. If their subscription reaches the calling server before the reply, they get the reply too.
- A loss is counted on the turn that finds the piece lost, and just for the dates that were waiting on it. Losing a piece of my own server's before a second loss neither counts nor starts the count again.
- After a second loss, a piece that was given up or fell silent is taken over whole, with its visitors, even if another server has already taken it over. After a cancellation, or results that didn't come, the call is for just the missing dates.
- A search waits up to a round for its server's turn, and meanwhile joins no piece that's announced.
- A search avoids servers that have let it down, as it can't tell a cut link from a slow airline. That costs calls. It goes on avoiding them when its count of losses starts again.
- An owner whose own visitor leaves finishes the call for the others.
- A call that was given up is never canceled. Its server isn't told who leaves after that, so a late reply may go to a server whose registered visitors have gone.
- "Without sharing" replays the same searches and faults, with each search calling at once for all of its dates and again when the reply is overdue. Its visitors move in the same way, and call at once from the new server. It keeps nothing and ignores changes, and its random losses are drawn separately.
- Canceled and unanswered calls count as calls. The number avoided is the difference between the two runs, so faults or a subscription that crosses a cancellation can make it negative, and it includes a search that timed out before its server's turn. The summary gives both runs' complete answers for that reason.
- Results are kept for `keep` from their call's start, and are gone at exactly that age. The default keeps nothing.
- A reply that's young enough to keep is sent once to every other server, even if it's late, nobody is waiting, or its call was canceled while it was on the way. A lost copy isn't made up for, and a duplicated reply isn't sent on again.
- A server keeps any results that reach it young enough, including those that it's sent for a subscription. It never asks for kept results, and has none after a restart.
- Of the kept results for a date, the call that started last wins. On a tie, the first to come stays.
- An arriving search takes every kept date that's fresh enough, even if a newer call is underway, and a date once taken stays until the visitor loses that server. For its other dates it can't join a piece that its server knows has finished. A takeover still calls for the whole piece.
- A change is one message from the airline to each server. Once a server has heard, calls for that route that started before the change's `at` are too old for the searches that arrive there afterwards, whatever their filters and dates. The latest `at` counts.
- A restarted server takes visitors at once, without waiting to hear of earlier changes. They're sent in the order that their routes first changed, and only when the last of its overlapping outages ends.
- A search that arrives in the same millisecond as the news of a change came before it.
- Kept results and changes travel on the same network as everything else, so sending them shifts the random delays and losses of later messages.
- Only a date that was taken on arrival at the last server is reported as kept, and only if its line is shown: a visitor who leaves has no lines.
- A wait runs from the first arrival to the answer, and only complete searches count. Of N waits, shortest first, the median is number N/2 and 95% is number 0.95 × N, both rounded up.
- A visitor whose subscription crosses the end of its piece still gets the results. Whatever `keep` says, they're held for that, and waited for, as long as a silent owner is or for one round trip, whichever is longer. If they don't come, the visitor's server calls for just the dates that it lacks.
- Freshness is judged once, against the search's first arrival, so an answer doesn't go stale while its visitor waits.
- A search takes a date from the first suitable results to reach its server, even from a piece that it didn't join.
- A search that times out shows the dates that it has, and lists the rest. An answer in the deadline's own millisecond is too late.
- Within one millisecond, outages come first, then first arrivals, then arrivals by a move, then visitors leaving, then deadlines, and then everything else. Visitors who lose a server together move in the scenario's order.
- Without `move`, a visitor is lost with their server, and one who arrives while it's down is turned away.
- With `move`, either of them reaches another server that much later: the first that's up then, counting on from the lost one, which itself comes last. If none is up, the search ends then as `server down`.
- The new server treats a moved search as any arrival. It applies the changes that it has heard by then, and may join a piece of the lost server's, if it doesn't know yet that it's lost.
- A visitor who times out on the way has no dates. A move that ends in the deadline's own millisecond is shown and counted, but the search takes nothing there, even if it's kept.
- Only a move that reached a server is shown or counted, and `moves:` counts those of the run with sharing. The server that a search names is listed first, even if it was down.
- A server can't tell a crashed peer from a cut link, so that peer's visitors keep a piece going until their deadlines, unless they join it again after a move.
- Servers that can't reach each other fetch separately. That costs calls, but no answer is wrong.
- Where faults overlap, each has its own chance to lose a message, the longest lag applies, and there are at most two copies. The airline answers a duplicated call once.
- The schedules are made up from the route, filters, date and time.
- Times are whole milliseconds, up to 292 years, and servers are numbered up to 65,535. A run's own time grows with the simulated time for which pieces are underway, and for which a search without sharing would go on calling.

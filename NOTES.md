# Notes

README.md explains the terms, and gives the scenario format, the servers' rules and the limits.

## Rules that must always hold
1. No answer gives me a date twice, or one that I didn't ask for, and a complete answer has them all. Nothing in it was fetched for another route or other filters, or is older than I allowed. That goes for late and kept results too.
2. If my server knew of a change when I arrived, I get nothing for that route from a call that started before the change, wherever I move afterwards. On a healthy network it does know, if I arrive over a network delay after both the change and its last restart.
3. My search ends exactly once, and by my deadline. With `move`, it never ends as `server quit` or `server crashed`, and it ends as `server down` only if no server is up.
4. I never wait for a date that my server was keeping, fresh enough for me, when I arrived.
5. Someone else leaving never cancels a piece that I'm registered for.
6. If a call that I registered for is answered, its server stays up and our link is healthy, I get its dates one network delay later at most, unless my search has ended.
7. If the server that's fetching my dates quits or crashes, a waiting server takes over, and I still get my answer if there's time.
8. If my server stays up and its link to the airline is healthy, I wait on two lost pieces at most for any date before it fetches that date itself, whatever happens elsewhere.
9. If my server is cut off from the airline, other servers' calls can still answer me.
10. While the network and the servers are healthy, no server asks the airline for a date that a suitable piece is already fetching, unless one of its searches has lost two pieces for that date (rule 8).
11. The same scenario always gives the same report, and its count of calls is the number that the servers really made.

A visitor brings no dates or subscriptions to a new server. So after a move, rules 4, 5, 6 and 8 are about the server that they're on, and what they registered for from there.

## Other rules
### Registrations
- A visitor has one registration for a piece. It lasts until they leave, get their answer, pass their deadline or are withdrawn by a server that they've lost. No message from before a move undoes a subscription from after it.
- A subscription that's still on the network doesn't stop a cancellation, and that visitor's dates are fetched again.
- A visitor whose subscription crosses the end of its piece still gets the results. Whatever `keep` says, they're held for that, and waited for, as long as a silent owner is or for one round trip, whichever is longer.
- A visitor can register for a call that was just given up. If their subscription reaches the calling server before the reply, they get the reply too.
- A call that was given up is never canceled. Its server isn't told who leaves after that, so a late reply may go to a server whose registered visitors have gone.
- A server can't tell a crashed peer from a cut link, so that peer's visitors keep a piece going until their deadlines, unless they join it again after a move.

### Waiting and losses
- While a search waits for its server's turn, it joins no piece that's announced.
- A search takes a date from the first suitable results to reach its server, even from a piece that it didn't join.
- A loss is counted on the turn that finds the piece lost. Losing a piece of its own server's before a second loss neither counts nor starts the count again.
- A search goes on avoiding the servers that have let it down when its count of losses starts again.
- After a second loss, a piece that was given up or fell silent is taken over whole, with its visitors, even if another server has already taken it over.
- After a cancellation, or results that didn't come, the call is for just the missing dates.
- Servers that can't reach each other fetch separately.

### Kept results and changes
- Results are gone at exactly the age of `keep`.
- A young reply is copied to the other servers even if it's late, or its call was canceled while it was on the way. A duplicated reply isn't copied again.
- A server also keeps the young results that it's sent for a subscription. It never asks for kept results.
- If two calls for a date started together, the results that came first stay.
- A search takes a kept date even if a newer call is underway, and the date stays until the visitor loses that server. For its other dates it can't join a piece that its server knows has finished. A takeover doesn't leave out kept dates.
- A restarted server takes visitors at once, without waiting to hear of earlier changes. They're sent in the order that their routes first changed, and only when the last of its overlapping outages ends.

### Time and the network
- The servers' clocks agree.
- Within one millisecond, outages come first, then first arrivals, then arrivals by a move, then visitors leaving, then deadlines, and then everything else. So an answer in the deadline's own millisecond is too late, and a search that arrives with the news of a change came before it.
- Visitors who lose a server together move in the scenario's order.
- A move that ends in the deadline's own millisecond is shown and counted, but the search takes nothing there, even if it's kept.
- Where faults overlap, each has its own chance to lose a message, the longest lag applies, and there are at most two copies. The airline answers a duplicated call once.
- Kept results and changes travel on the same network as everything else, so sending them shifts the random delays and losses of later messages. The run without sharing draws its own separately.
- Times are whole milliseconds, up to 292 years, and servers are numbered up to 65,535. A run's own time grows with the simulated time for which pieces are underway, and for which a search without sharing would go on calling.

### The report
- Canceled and unanswered calls count as calls. The number avoided is the difference between the two runs, so faults or a subscription that crosses a cancellation can make it negative, and it includes a search that timed out before its server's turn. The summary gives both runs' complete answers for that reason.
- A date counts as kept only if it was taken at the visitor's last server, and its line is shown: a visitor who leaves has no lines.
- The server that a search names is listed first, even if it was down. `moves:` counts the moves of the run with sharing.
- Of N waits, shortest first, the median is number N/2 and 95% is number 0.95 × N, both rounded up.
- The schedules are made up from the route, filters, date and time.

# Notes

## Open questions about the spec
- **What is one call?** Here it's one piece: a route, its filters and a set of dates, which may have gaps. The report also counts the dates that were fetched, in case the airline's real cost is by the date.
- **When do filters match?** Here only when they're the same set. A search for `nonstop` doesn't join an unfiltered piece and sift its results, since the servers don't know what a filter means.
- **What is fresh enough?** Each search says how long before its arrival a call may have started. The servers' clocks are taken to agree.
- **When is a visitor registered?** From when the piece's owner hears of them, until they leave, get their answer or pass their deadline. A subscription that's still on the network doesn't stop a cancellation, and that visitor's dates are fetched again.
- **Does a server "quit" when its own visitor leaves?** Here it doesn't. It finishes the call for the others, since a new owner would have to start the call again.

## Rules that must always hold
1. A complete answer has every date that I asked for, exactly once, and no other.
2. I'm never given results that were fetched for another route or other filters, or that are older than I allowed.
3. Someone else leaving never cancels a piece that I'm registered for.
4. If the server that's fetching my dates quits or crashes, a waiting server takes over, and I still get my answer if there's time.
5. My search ends exactly once, and by my deadline.
6. While the network and the servers are healthy, nobody asks the airline for a date that a suitable piece is already fetching.
7. The same scenario always gives the same report, and its count of calls is the number that the servers really made.

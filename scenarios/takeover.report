ann: left at 0.600s, server 1, LHR-JFK 2027-03-01..2027-03-04
bob: complete at 3.822s, server 2, LHR-JFK 2027-03-03..2027-03-06
  2027-03-03  5 flights from $216  call 4, as of 1.805s
  2027-03-04  2 flights from $323  call 4, as of 1.805s
  2027-03-05  6 flights from $429  call 2, as of 0.217s
  2027-03-06  4 flights from $525  call 2, as of 0.217s
cat: complete at 3.838s, server 3, LHR-JFK 2027-03-01..2027-03-02
  2027-03-01  1 flight  from $513  call 4, as of 1.805s
  2027-03-02  1 flight  from $488  call 4, as of 1.805s
dev: timed out at 3.500s, server 3, LHR-JFK 2027-03-04..2027-03-05
  2027-03-05  6 flights from $429  call 2, as of 0.217s
  missing 2027-03-04
eve: complete at 2.552s, server 2, LHR-JFK [nonstop] 2027-03-02
  2027-03-02  2 flights from $554  call 3, as of 0.536s

call 1: server 1 at 0.000s, LHR-JFK 2027-03-01..2027-03-04, unanswered
call 2: server 2 at 0.210s, LHR-JFK 2027-03-05..2027-03-06, answered at 2.237s
call 3: server 2 at 0.525s, LHR-JFK [nonstop] 2027-03-02, answered at 2.552s
call 4: server 2 at 1.785s, LHR-JFK 2027-03-01..2027-03-04, replaces call 1, answered at 3.822s

searches: 5, 3 complete, 1 timed out, 1 left (4 complete without sharing)
calls: 4 (5 without sharing), 1 avoided
dates fetched: 11 (13 without sharing), 2 avoided
waits: median 3.438s, 95% 3.622s, longest 3.622s
waits without sharing: median 2.024s, 95% 2.033s, longest 2.033s

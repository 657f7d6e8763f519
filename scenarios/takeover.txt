# Ann's server starts a piece that Bob and Cat share. Ann leaves, and then her server crashes.
search ann server=1 at=0s    route=LHR-JFK dates=2027-03-01..2027-03-04 leave=600ms
search bob server=2 at=200ms route=LHR-JFK dates=2027-03-03..2027-03-06
search cat server=3 at=400ms route=LHR-JFK dates=2027-03-01..2027-03-02
search dev server=3 at=500ms route=LHR-JFK dates=2027-03-04..2027-03-05 wait=3s
search eve server=2 at=500ms route=LHR-JFK dates=2027-03-02 filters=nonstop
crash server=1 at=1s

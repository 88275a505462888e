date,heads
2027-03-01,84
2027-03-02,84
2027-03-05,96
2027-03-06,91
2027-03-08,91

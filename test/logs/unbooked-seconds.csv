bay,container,arrived,booked,left
1,A,2027-03-01 06:00,2027-03-09 06:00,2027-03-09 06:00
1,B,2027-03-01 06:01,2027-03-06 06:00,2027-03-06 06:01
1,C,2027-03-01 06:02,2027-03-02 06:00,2027-03-02 06:32:30
1,D,2027-03-01 06:03,2027-03-01 12:00,2027-03-01 12:03
1,E,2027-03-10 08:29:29,"",
1,F,2027-03-10 08:29:30,,
1,G,2027-03-10 07:00,2027-03-10 15:00,2027-03-10 15:00
1,H,2027-03-09 07:00,2027-03-12 09:00,2027-03-12 09:00

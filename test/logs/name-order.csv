bay,container,arrived,booked,left
a,T9,2027-01-04 23:59,2027-01-06 09:00,2027-03-04 00:00
a,T10,2027-01-04 23:59,2027-01-08 09:00,2027-03-04 00:00
B,s2,2027-01-05 08:00,2027-01-06 09:00,2027-01-07 09:00
B,U1,2027-01-05 08:00,2027-01-08 09:00,2027-01-07 09:00
9,Q3,2027-01-05 08:00,2027-01-07 09:00,2027-01-07 09:00
9,Q2,2027-01-05 08:00,2027-01-08 09:00,2027-01-08 09:00
9,Q1,2027-01-05 08:00,2027-01-06 09:00,2027-01-06 09:00
10,P2,2027-01-05 08:00,2027-01-07 09:00,2027-01-07 09:00
10,P1,2027-01-05 08:00,2027-01-06 09:00,2027-01-06 09:00

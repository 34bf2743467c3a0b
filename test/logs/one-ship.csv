bay,container,arrived,booked,left
1,D,2027-01-04 08:00,,2027-01-08 09:00
1,C,2027-01-04 08:00,,2027-01-07 09:00
1,B,2027-01-04 08:00,,2027-01-06 09:00
1,A,2027-01-04 08:00,,2027-01-05 09:00

bay,container,arrived,booked,left
1,A,2027-01-04 08:00,,
1,B,2027-01-04 08:02,none,

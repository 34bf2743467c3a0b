bay,container,arrived,booked,left
7,A,2027-01-04 08:00,,2027-01-05 09:00
8,B,2027-01-04 08:02,,2027-01-06 09:00
7 ,C,2027-01-03 08:04,,2027-01-07 09:00

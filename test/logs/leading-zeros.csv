bay,container,arrived,booked,left
 007a,A,2027-01-04 08:00,,2027-01-05 09:00
7A,B,2027-01-04 08:02,,2027-01-06 09:00
7A,C,2027-01-04 08:04,,soon

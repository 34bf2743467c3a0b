bay,container,arrived,booked,left
1,A,2027-01-04 08:00,2029-09-30 08:00,
1,B,2027-01-04 08:01,2029-09-29 08:00,2027-01-04 09:00
1,C,2027-01-04 08:02,2027-01-05 09:00,2027-01-05 09:10
1,D,2027-01-04 10:00,2027-01-06 09:00,2027-01-06 09:10

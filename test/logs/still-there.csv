bay,container,arrived,booked,left
1,A,2027-01-04 08:00,2027-01-05 09:00,
1,B,2027-01-04 08:02,2027-01-06 09:00,2027-01-06 09:00
2,A,2027-01-09 08:00,2027-01-12 09:00,2027-01-12 09:30

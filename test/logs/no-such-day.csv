bay,container,arrived,booked,left
1,A,2027-02-25 08:00,2027-02-28 09:00,2027-02-28 09:10

1,B,2027-02-25 08:02,2027-02-29 09:00,2027-03-01 09:00

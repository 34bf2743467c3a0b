left,carrier,container,bay,booked,arrived
2028-03-01 09:00,"Road, Rail & Co",D4,North 2,2028-03-02 10:00,2028-02-29 12:00:30
2028-03-01 07:00,,E5,1,2028-02-29 08:00,2028-02-28 06:00
2028-02-29 12:00:30,,"A1",North 2,2028-03-03 08:59:59,2028-02-28 06:00:10
2028-03-02 09:00,,C3,North 2,2028-03-01 08:00,2028-02-28 06:00:20

,,B2,North 2,2028-03-01 08:45,2028-02-28 06:00:20
2028-03-03 09:00,,A1,1,2028-03-03 09:00,2028-02-29 12:00:30

bay,container,arrived,booked,left,note
1,A,2027-01-04 08:00,,2027-01-05 09:00,reefer
1,B,2027-01-04 08:01,,2027-01-06 09:00,"
1,C,2027-01-04 08:02,,2027-01-07 09:00,"

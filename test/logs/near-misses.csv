bay,container,arrived,booked,left,note
B7,A,2027-01-04 00:00,2027-06-01 09:00,2027-03-03 23:59:59,"dry, sealed, weighed,
inspected, cleared"
B07,B,2027-01-05 08:00,2027-01-06 09:00,2027-01-06 09:00,"a,b,c,d,e,f,g"
B 7,C,2027-01-05 08:00,2027-01-06 09:00,2027-01-06 09:00,""""
70,D,2027-01-05 08:00,2027-01-06 09:00,2027-01-06 09:00,""""
07 ,F,2027-01-05 08:02,2027-01-06 09:00,2027-01-06 09:00,
07 ,E,2027-01-05 08:00,2027-01-06 09:00,2027-01-06 09:00,

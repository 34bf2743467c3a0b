bay,container,arrived,booked,left
quick,Q1,2027-01-04 08:00,2027-01-04 12:00,2027-01-04 12:00
quick,Q2,2027-01-05 08:00,2027-01-05 12:00,2027-01-05 12:00
quick,Q3,2027-01-06 08:00,2027-01-06 12:00,2027-01-06 12:00
quick,Q4,2027-01-07 08:00,,2027-01-07 12:00
quick,Q5,2027-01-08 08:00,2027-01-08 12:00,2027-01-08 12:00
quick,Q6,2027-01-09 08:00,,
slow,S1,2027-01-04 08:00,2027-05-04 08:00,2027-05-04 08:00
slow,S2,2027-01-04 08:05,2027-05-04 08:00,2027-05-04 08:05
slow,S3,2027-05-04 09:30,,

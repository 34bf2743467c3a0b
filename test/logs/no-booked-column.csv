bay,container,arrived,left
1,A,2027-01-04 08:00,

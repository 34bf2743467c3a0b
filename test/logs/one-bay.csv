bay,container,arrived,booked,left
07,MSKU1,2027-01-04 08:00,2027-01-05 09:00,2027-01-06 10:10
07,MSKU2,2027-01-04 08:02,2027-01-06 14:30,2027-01-06 07:45
07,MSKU3,2027-01-04 08:04,2027-01-05 15:00,2027-01-05 15:20
07,MSKU4,2027-01-04 08:06,2027-01-07 08:00,2027-01-07 08:05
07,MSKU5,2027-01-04 08:08,2027-01-06 11:00,2027-01-06 11:40
07,MSKU6,2027-01-04 08:10,2027-01-12 10:00,
07,TGHU7,2027-01-06 09:00,2027-01-08 09:00,2027-01-07 16:00
07,TGHU8,2027-01-06 09:02,2027-01-06 06:00,2027-01-07 06:30

bay,container,arrived,booked,left
07,MSKU1,2027-01-04 08:00,2027-01-10 08:00,2027-01-10 08:00
07,MSKU2,2027-01-04 08:02,2027-01-06 08:00,2027-01-06 08:02
07,MSKU3,2027-01-04 08:04,2027-01-05 08:00,2027-01-05 08:04
07,TGHU4,2027-01-11 09:10,,2027-01-12 07:30
07,TGHU5,2027-01-11 09:12,2027-01-12 14:00,2027-01-14 10:00
07,TGHU6,2027-01-11 09:14,2027-01-12 16:00,2027-01-12 16:20
07,TGHU7,2027-01-11 09:16,2027-01-15 08:00,2027-01-15 08:10
07,TGHU8,2027-01-11 09:18,2027-01-12 11:00,
07,TGHU9,2027-01-12 06:40,,

bay,container,arrived,booked,left
1,TRLU100,2027-01-04 08:00,2027-01-08 10:00,2027-01-08 02:02
1,TRLU101,2027-01-04 08:02,2027-01-09 03:00,2027-01-09 07:55
1,TRLU102,2027-01-04 08:04,2027-01-06 14:00,2027-01-06 08:04
1,TRLU103,2027-01-04 08:06,2027-01-06 09:00,2027-01-06 08:06
1,TRLU104,2027-01-04 08:08,2027-01-09 15:00,2027-01-09 11:42
1,TRLU105,2027-01-04 08:10,2027-01-06 15:00,2027-01-06 08:10
1,TRLU106,2027-01-11 08:00,2027-01-13 16:00,2027-01-13 08:00
1,TRLU107,2027-01-11 08:02,2027-01-13 13:00,2027-01-13 08:02
1,TRLU108,2027-01-11 08:04,2027-01-13 07:00,2027-01-13 08:04
1,TRLU109,2027-01-11 08:06,,2027-01-13 08:06
1,TRLU110,2027-01-11 08:08,2027-01-13 06:00,2027-01-13 08:08
1,TRLU111,2027-01-11 08:10,,2027-01-12 16:02
1,TRLU112,2027-01-18 08:00,,2027-01-20 08:00
1,TRLU113,2027-01-18 08:02,2027-01-21 19:00,2027-01-21 23:22
1,TRLU114,2027-01-18 08:04,2027-01-22 14:00,2027-01-22 13:41
1,TRLU115,2027-01-18 08:06,2027-01-20 11:00,2027-01-20 08:06
1,TRLU116,2027-01-18 08:08,2027-01-20 15:00,2027-01-20 08:08
1,TRLU117,2027-01-18 08:10,2027-01-18 16:00,2027-01-18 15:38
2,TRLU118,2027-01-04 08:00,2027-01-05 21:00,2027-01-05 14:00
2,TRLU119,2027-01-04 08:02,2027-01-05 11:00,2027-01-05 14:02
2,TRLU120,2027-01-04 08:04,2027-01-05 23:00,2027-01-05 22:39
2,TRLU121,2027-01-04 08:06,2027-01-09 14:00,2027-01-09 14:59
2,TRLU122,2027-01-04 08:08,2027-01-05 10:00,2027-01-05 03:53
2,TRLU123,2027-01-04 08:10,2027-01-08 19:00,2027-01-08 23:47
2,TRLU124,2027-01-11 08:00,,2027-01-12 14:00
2,TRLU125,2027-01-11 08:02,,2027-01-12 14:02
2,TRLU126,2027-01-11 08:04,,2027-01-15 12:59
2,TRLU127,2027-01-11 08:06,2027-01-12 21:00,2027-01-12 14:06
2,TRLU128,2027-01-11 08:08,2027-01-12 11:00,2027-01-12 14:08
2,TRLU129,2027-01-11 08:10,2027-01-12 13:00,2027-01-12 14:10
2,TRLU130,2027-01-18 08:00,2027-01-23 11:00,2027-01-23 05:49
2,TRLU131,2027-01-18 08:02,2027-01-19 22:00,2027-01-19 14:02
2,TRLU132,2027-01-18 08:04,2027-01-19 04:00,2027-01-19 06:53
2,TRLU133,2027-01-18 08:06,2027-01-19 16:00,2027-01-19 14:06
2,TRLU134,2027-01-18 08:08,2027-01-18 19:00,2027-01-18 21:09
2,TRLU135,2027-01-18 08:10,2027-01-19 15:00,2027-01-19 12:16

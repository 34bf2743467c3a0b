bay,container,arrived,booked,left
B01,TRLU1000000,2027-01-04 17:00,2027-01-07 17:00,2027-01-12 12:18
B01,TRLU1000001,2027-01-04 17:02,2027-01-13 08:00,2027-01-13 09:53
B01,TRLU1000002,2027-01-04 17:04,2027-01-07 12:00,2027-01-07 16:10
B01,TRLU1000003,2027-01-04 17:06,2027-01-07 15:00,2027-01-07 13:23
B01,TRLU1000004,2027-01-04 17:08,2027-01-07 11:00,2027-01-07 13:15
B01,TRLU1000005,2027-01-04 17:10,2027-01-07 16:00,2027-01-07 15:53
B01,TRLU1000006,2027-01-04 17:12,2027-01-07 13:00,2027-01-07 11:53
B02,TRLU1000007,2027-01-06 13:00,2027-01-08 07:00,2027-01-08 07:48
B02,TRLU1000008,2027-01-06 13:02,2027-01-07 17:00,2027-01-07 16:53
B02,TRLU1000009,2027-01-06 13:04,2027-01-15 07:00,2027-01-15 08:07
B02,TRLU1000010,2027-01-06 13:06,2027-01-08 06:00,2027-01-12 11:35
B02,TRLU1000011,2027-01-06 13:08,2027-01-07 14:00,2027-01-07 12:51
B02,TRLU1000012,2027-01-06 13:10,2027-01-07 13:00,2027-01-07 11:51
B02,TRLU1000013,2027-01-06 13:12,2027-01-08 09:00,2027-01-12 15:51
B03,TRLU1000014,2027-01-07 01:00,2027-01-15 11:00,2027-01-15 12:59
B03,TRLU1000015,2027-01-07 01:02,2027-01-13 07:00,2027-01-13 08:15
B03,TRLU1000016,2027-01-07 01:04,2027-01-08 17:00,2027-01-08 15:34
B03,TRLU1000017,2027-01-07 01:06,2027-01-08 11:00,2027-01-08 13:02
B03,TRLU1000018,2027-01-07 01:08,2027-01-14 13:00,2027-01-19 06:34
B03,TRLU1000019,2027-01-07 01:10,2027-01-08 14:00,2027-01-08 14:15
B03,TRLU1000020,2027-01-07 01:12,2027-01-15 14:00,2027-01-15 13:46
B01,TRLU1000021,2027-01-08 05:00,2027-01-12 08:00,2027-01-12 08:59
B01,TRLU1000022,2027-01-08 05:02,2027-01-11 06:00,2027-01-11 09:26
B01,TRLU1000023,2027-01-08 05:04,2027-01-15 14:00,2027-01-15 15:54
B01,TRLU1000024,2027-01-08 05:06,2027-01-14 17:00,2027-01-14 16:07
B01,TRLU1000025,2027-01-08 05:08,2027-01-15 10:00,2027-01-15 11:34
B02,TRLU1000026,2027-01-10 01:00,2027-01-15 16:00,2027-01-15 15:11
B02,TRLU1000027,2027-01-10 01:02,2027-01-11 17:00,2027-01-11 15:50
B02,TRLU1000028,2027-01-10 01:04,2027-01-12 14:00,2027-01-12 14:22
B02,TRLU1000029,2027-01-10 01:06,2027-01-11 12:00,2027-01-11 11:47
B03,TRLU1000030,2027-01-10 13:00,2027-01-12 08:00,2027-01-12 10:05
B03,TRLU1000031,2027-01-10 13:02,2027-01-13 12:00,2027-01-13 11:06
B03,TRLU1000032,2027-01-10 13:04,2027-01-12 16:00,2027-01-12 17:10
B01,TRLU1000033,2027-01-11 17:00,2027-01-13 12:00,2027-01-13 11:50
B02,TRLU1000034,2027-01-13 13:00,2027-01-19 11:00,2027-01-19 14:40
B02,TRLU1000035,2027-01-13 13:02,2027-01-21 11:00,2027-01-21 12:21
B02,TRLU1000036,2027-01-13 13:04,2027-01-15 16:00,2027-01-15 16:39
B02,TRLU1000037,2027-01-13 13:06,2027-01-22 08:00,
B02,TRLU1000038,2027-01-13 13:08,2027-01-20 14:00,2027-01-20 11:15
B03,TRLU1000039,2027-01-14 01:00,2027-01-15 17:00,2027-01-15 17:41
B03,TRLU1000040,2027-01-14 01:02,2027-01-19 14:00,2027-01-19 16:21
B03,TRLU1000041,2027-01-14 01:04,2027-01-15 15:00,2027-01-15 15:37
B03,TRLU1000042,2027-01-14 01:06,2027-01-18 07:00,2027-01-18 06:20
B01,TRLU1000043,2027-01-15 05:00,2027-01-22 15:00,
B01,TRLU1000044,2027-01-15 05:02,2027-01-18 14:00,2027-01-18 12:32
B01,TRLU1000045,2027-01-15 05:04,2027-01-22 11:00,
B01,TRLU1000046,2027-01-15 05:06,2027-01-22 06:00,
B01,TRLU1000047,2027-01-15 05:08,2027-01-21 15:00,
B02,TRLU1000048,2027-01-17 01:00,2027-01-18 09:00,2027-01-18 07:53
B02,TRLU1000049,2027-01-17 01:02,2027-01-25 16:00,
B02,TRLU1000050,2027-01-17 01:04,2027-01-18 17:00,2027-01-18 16:35
B03,TRLU1000051,2027-01-17 13:00,2027-01-19 17:00,2027-01-19 14:45
B03,TRLU1000052,2027-01-17 13:02,2027-01-18 13:00,2027-01-18 11:57
B03,TRLU1000053,2027-01-17 13:04,2027-01-20 13:00,2027-01-20 14:02
B03,TRLU1000054,2027-01-17 13:06,2027-01-26 07:00,
B01,TRLU1000055,2027-01-18 17:00,2027-01-21 11:00,
B01,TRLU1000056,2027-01-18 17:02,2027-01-20 08:00,2027-01-20 10:44
B01,TRLU1000057,2027-01-18 17:04,2027-01-27 11:00,
B02,TRLU1000058,2027-01-20 13:00,2027-01-29 15:00,
B02,TRLU1000059,2027-01-20 13:02,2027-01-22 07:00,
B02,TRLU1000060,2027-01-20 13:04,2027-01-22 11:00,
B02,TRLU1000061,2027-01-20 13:06,2027-01-27 06:00,
B03,TRLU1000062,2027-01-21 01:00,2027-01-25 07:00,
B03,TRLU1000063,2027-01-21 01:02,2027-01-26 15:00,
B03,TRLU1000064,2027-01-21 01:04,2027-01-22 06:00,
B03,TRLU1000065,2027-01-21 01:06,2027-01-22 17:00,
B03,TRLU1000066,2027-01-21 01:08,2027-01-27 06:00,
B03,TRLU1000067,2027-01-21 01:10,2027-01-22 09:00,

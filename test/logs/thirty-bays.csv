bay,container,arrived,booked,left
B19,TRLU1000000,2027-01-04 01:00,2027-01-06 17:00,2027-01-06 15:31
B19,TRLU1000001,2027-01-04 01:02,2027-01-05 09:00,2027-01-05 09:16
B19,TRLU1000002,2027-01-04 01:04,2027-01-13 11:00,
B19,TRLU1000003,2027-01-04 01:06,2027-01-06 08:00,2027-01-06 08:06
B17,TRLU1000004,2027-01-04 02:00,2027-01-13 12:00,
B17,TRLU1000005,2027-01-04 02:02,2027-01-05 06:00,2027-01-05 07:13
B17,TRLU1000006,2027-01-04 02:04,2027-01-06 11:00,2027-01-06 13:12
B17,TRLU1000007,2027-01-04 02:06,2027-01-05 16:00,2027-01-05 17:41
B02,TRLU1000008,2027-01-04 03:00,2027-01-13 14:00,
B02,TRLU1000009,2027-01-04 03:02,2027-01-05 10:00,2027-01-06 10:51
B02,TRLU1000010,2027-01-04 03:04,2027-01-05 10:00,2027-01-08 15:47
B02,TRLU1000011,2027-01-04 03:06,2027-01-05 11:00,2027-01-05 09:39
B14,TRLU1000012,2027-01-04 06:00,2027-01-05 12:00,2027-01-05 13:42
B14,TRLU1000013,2027-01-04 06:02,2027-01-05 09:00,2027-01-05 11:36
B14,TRLU1000014,2027-01-04 06:04,2027-01-12 17:00,
B14,TRLU1000015,2027-01-04 06:06,2027-01-05 13:00,2027-01-05 15:55
B05,TRLU1000016,2027-01-04 08:00,2027-01-05 08:00,2027-01-05 09:02
B05,TRLU1000017,2027-01-04 08:02,2027-01-05 09:00,2027-01-05 09:10
B05,TRLU1000018,2027-01-04 08:04,2027-01-05 11:00,2027-01-05 09:36
B05,TRLU1000019,2027-01-04 08:06,2027-01-08 16:00,2027-01-08 16:45
B06,TRLU1000020,2027-01-04 09:00,2027-01-05 10:00,2027-01-05 09:58
B06,TRLU1000021,2027-01-04 09:02,2027-01-08 16:00,2027-01-08 17:10
B06,TRLU1000022,2027-01-04 09:04,2027-01-08 12:00,2027-01-08 09:33
B06,TRLU1000023,2027-01-04 09:06,2027-01-05 09:00,2027-01-05 11:17
B27,TRLU1000024,2027-01-04 13:00,2027-01-07 10:00,2027-01-07 10:46
B27,TRLU1000025,2027-01-04 13:02,2027-01-07 07:00,2027-01-07 07:27
B27,TRLU1000026,2027-01-04 13:04,2027-01-06 16:00,2027-01-06 14:56
B27,TRLU1000027,2027-01-04 13:06,2027-01-05 15:00,2027-01-07 09:45
B24,TRLU1000028,2027-01-04 18:00,2027-01-12 12:00,
B24,TRLU1000029,2027-01-04 18:02,2027-01-14 09:00,
B24,TRLU1000030,2027-01-04 18:04,2027-01-14 16:00,
B24,TRLU1000031,2027-01-04 18:06,2027-01-11 11:00,
B20,TRLU1000032,2027-01-04 22:00,2027-01-13 12:00,
B20,TRLU1000033,2027-01-04 22:02,2027-01-07 12:00,2027-01-07 13:21
B20,TRLU1000034,2027-01-04 22:04,2027-01-07 12:00,2027-01-07 10:47
B20,TRLU1000035,2027-01-04 22:06,2027-01-11 13:00,
B12,TRLU1000036,2027-01-05 00:00,2027-01-07 16:00,
B12,TRLU1000037,2027-01-05 00:02,2027-01-07 11:00,2027-01-07 11:47
B12,TRLU1000038,2027-01-05 00:04,2027-01-06 10:00,2027-01-06 08:04
B12,TRLU1000039,2027-01-05 00:06,2027-01-07 06:00,2027-01-07 06:21
B29,TRLU1000040,2027-01-05 01:00,2027-01-14 10:00,
B29,TRLU1000041,2027-01-05 01:02,2027-01-12 07:00,
B29,TRLU1000042,2027-01-05 01:04,2027-01-06 13:00,2027-01-06 13:01
B29,TRLU1000043,2027-01-05 01:06,2027-01-07 09:00,2027-01-07 10:44
B08,TRLU1000044,2027-01-05 03:00,2027-01-07 15:00,2027-01-07 15:07
B15,TRLU1000045,2027-01-05 03:00,2027-01-06 06:00,2027-01-06 08:25
B23,TRLU1000046,2027-01-05 03:00,2027-01-06 09:00,2027-01-06 11:44
B08,TRLU1000047,2027-01-05 03:02,2027-01-07 17:00,2027-01-07 15:39
B15,TRLU1000048,2027-01-05 03:02,2027-01-06 15:00,2027-01-06 16:00
B23,TRLU1000049,2027-01-05 03:02,2027-01-06 16:00,2027-01-06 15:18
B08,TRLU1000050,2027-01-05 03:04,2027-01-12 09:00,
B15,TRLU1000051,2027-01-05 03:04,2027-01-08 11:00,2027-01-08 14:35
B23,TRLU1000052,2027-01-05 03:04,2027-01-08 17:00,2027-01-08 17:36
B08,TRLU1000053,2027-01-05 03:06,2027-01-06 15:00,2027-01-06 14:50
B15,TRLU1000054,2027-01-05 03:06,2027-01-06 12:00,2027-01-06 12:46
B23,TRLU1000055,2027-01-05 03:06,2027-01-07 15:00,2027-01-07 15:42
B11,TRLU1000056,2027-01-05 05:00,2027-01-07 14:00,2027-01-07 15:17
B11,TRLU1000057,2027-01-05 05:02,2027-01-07 13:00,2027-01-07 14:19
B11,TRLU1000058,2027-01-05 05:04,2027-01-06 10:00,2027-01-06 08:55
B11,TRLU1000059,2027-01-05 05:06,2027-01-06 09:00,2027-01-06 10:03
B01,TRLU1000060,2027-01-05 06:00,2027-01-06 14:00,2027-01-06 14:42
B01,TRLU1000061,2027-01-05 06:02,2027-01-06 06:00,2027-01-06 07:38
B01,TRLU1000062,2027-01-05 06:04,2027-01-07 17:00,2027-01-07 17:34
B01,TRLU1000063,2027-01-05 06:06,2027-01-06 06:00,2027-01-06 06:53
B09,TRLU1000064,2027-01-05 08:00,2027-01-07 07:00,2027-01-07 07:44
B09,TRLU1000065,2027-01-05 08:02,2027-01-07 06:00,
B09,TRLU1000066,2027-01-05 08:04,2027-01-15 06:00,
B09,TRLU1000067,2027-01-05 08:06,2027-01-07 09:00,2027-01-07 10:42
B18,TRLU1000068,2027-01-05 12:00,2027-01-07 14:00,2027-01-07 14:38
B18,TRLU1000069,2027-01-05 12:02,2027-01-08 13:00,2027-01-08 13:46
B18,TRLU1000070,2027-01-05 12:04,2027-01-13 10:00,
B18,TRLU1000071,2027-01-05 12:06,2027-01-08 09:00,2027-01-08 08:39
B25,TRLU1000072,2027-01-05 13:00,2027-01-14 13:00,
B25,TRLU1000073,2027-01-05 13:02,2027-01-08 11:00,2027-01-08 12:34
B25,TRLU1000074,2027-01-05 13:04,2027-01-14 10:00,
B25,TRLU1000075,2027-01-05 13:06,2027-01-08 07:00,2027-01-08 09:22
B30,TRLU1000076,2027-01-05 18:00,2027-01-07 13:00,2027-01-07 12:30
B30,TRLU1000077,2027-01-05 18:02,2027-01-11 07:00,
B30,TRLU1000078,2027-01-05 18:04,2027-01-07 10:00,2027-01-07 10:42
B30,TRLU1000079,2027-01-05 18:06,2027-01-15 10:00,
B13,TRLU1000080,2027-01-05 22:00,2027-01-13 14:00,
B13,TRLU1000081,2027-01-05 22:02,2027-01-14 07:00,
B13,TRLU1000082,2027-01-05 22:04,2027-01-07 08:00,2027-01-07 10:28
B13,TRLU1000083,2027-01-05 22:06,2027-01-08 12:00,2027-01-08 13:11
B21,TRLU1000084,2027-01-05 23:00,2027-01-14 15:00,
B21,TRLU1000085,2027-01-05 23:02,2027-01-08 07:00,2027-01-08 08:40
B21,TRLU1000086,2027-01-05 23:04,2027-01-07 06:00,2027-01-07 06:42
B21,TRLU1000087,2027-01-05 23:06,2027-01-07 10:00,2027-01-07 09:06
B26,TRLU1000088,2027-01-06 01:00,2027-01-14 12:00,
B26,TRLU1000089,2027-01-06 01:02,2027-01-11 11:00,
B26,TRLU1000090,2027-01-06 01:04,2027-01-07 10:00,2027-01-07 08:52
B26,TRLU1000091,2027-01-06 01:06,2027-01-11 16:00,
B10,TRLU1000092,2027-01-06 02:00,2027-01-07 11:00,2027-01-07 13:06
B10,TRLU1000093,2027-01-06 02:02,2027-01-07 14:00,2027-01-07 15:58
B10,TRLU1000094,2027-01-06 02:04,2027-01-08 15:00,2027-01-08 15:28
B10,TRLU1000095,2027-01-06 02:06,2027-01-08 16:00,2027-01-08 13:10
B16,TRLU1000096,2027-01-06 22:00,2027-01-08 09:00,2027-01-08 11:52
B16,TRLU1000097,2027-01-06 22:02,2027-01-08 14:00,2027-01-08 16:25
B16,TRLU1000098,2027-01-06 22:04,2027-01-11 16:00,
B16,TRLU1000099,2027-01-06 22:06,2027-01-14 07:00,
B04,TRLU1000100,2027-01-07 01:00,2027-01-08 09:00,2027-01-08 12:18
B04,TRLU1000101,2027-01-07 01:02,2027-01-11 16:00,
B04,TRLU1000102,2027-01-07 01:04,2027-01-14 16:00,
B04,TRLU1000103,2027-01-07 01:06,2027-01-15 13:00,
B07,TRLU1000104,2027-01-07 02:00,2027-01-15 14:00,
B07,TRLU1000105,2027-01-07 02:02,2027-01-08 13:00,2027-01-08 11:20
B07,TRLU1000106,2027-01-07 02:04,2027-01-08 16:00,2027-01-08 15:13
B07,TRLU1000107,2027-01-07 02:06,2027-01-14 11:00,
B03,TRLU1000108,2027-01-07 03:00,2027-01-11 12:00,
B03,TRLU1000109,2027-01-07 03:02,2027-01-08 14:00,2027-01-08 14:42
B03,TRLU1000110,2027-01-07 03:04,2027-01-13 16:00,
B03,TRLU1000111,2027-01-07 03:06,2027-01-08 17:00,2027-01-08 17:01
B28,TRLU1000112,2027-01-07 07:00,2027-01-13 14:00,
B28,TRLU1000113,2027-01-07 07:02,2027-01-08 12:00,2027-01-08 12:28
B28,TRLU1000114,2027-01-07 07:04,2027-01-13 12:00,
B28,TRLU1000115,2027-01-07 07:06,2027-01-08 13:00,2027-01-08 13:15
B22,TRLU1000116,2027-01-07 09:00,2027-01-13 13:00,
B22,TRLU1000117,2027-01-07 09:02,2027-01-08 09:00,2027-01-08 13:04
B22,TRLU1000118,2027-01-07 09:04,2027-01-12 07:00,
B22,TRLU1000119,2027-01-07 09:06,2027-01-08 12:00,2027-01-08 11:23
B19,TRLU1000120,2027-01-07 13:00,2027-01-12 16:00,
B19,TRLU1000121,2027-01-07 13:02,2027-01-13 17:00,
B19,TRLU1000122,2027-01-07 13:04,2027-01-08 16:00,2027-01-08 15:20
B17,TRLU1000123,2027-01-07 14:00,2027-01-13 10:00,
B17,TRLU1000124,2027-01-07 14:02,2027-01-12 12:00,
B17,TRLU1000125,2027-01-07 14:04,2027-01-08 16:00,2027-01-08 15:57
B02,TRLU1000126,2027-01-07 15:00,2027-01-15 06:00,
B02,TRLU1000127,2027-01-07 15:02,2027-01-14 09:00,
B14,TRLU1000128,2027-01-07 18:00,2027-01-14 10:00,
B14,TRLU1000129,2027-01-07 18:02,2027-01-11 13:00,
B14,TRLU1000130,2027-01-07 18:04,2027-01-14 15:00,
B05,TRLU1000131,2027-01-07 20:00,2027-01-11 08:00,
B05,TRLU1000132,2027-01-07 20:02,2027-01-11 16:00,
B05,TRLU1000133,2027-01-07 20:04,2027-01-15 10:00,
B06,TRLU1000134,2027-01-07 21:00,2027-01-13 10:00,
B06,TRLU1000135,2027-01-07 21:02,2027-01-15 06:00,
B27,TRLU1000136,2027-01-08 01:00,2027-01-12 15:00,
B27,TRLU1000137,2027-01-08 01:02,2027-01-12 06:00,
B27,TRLU1000138,2027-01-08 01:04,2027-01-12 14:00,
B27,TRLU1000139,2027-01-08 01:06,2027-01-12 08:00,
B20,TRLU1000140,2027-01-08 10:00,2027-01-15 13:00,
B20,TRLU1000141,2027-01-08 10:02,2027-01-12 12:00,
B12,TRLU1000142,2027-01-08 12:00,2027-01-12 10:00,
B12,TRLU1000143,2027-01-08 12:02,2027-01-11 07:00,
B12,TRLU1000144,2027-01-08 12:04,2027-01-15 14:00,
B29,TRLU1000145,2027-01-08 13:00,2027-01-14 16:00,
B29,TRLU1000146,2027-01-08 13:02,2027-01-14 06:00,
B08,TRLU1000147,2027-01-08 15:00,2027-01-14 08:00,
B15,TRLU1000148,2027-01-08 15:00,2027-01-11 14:00,
B23,TRLU1000149,2027-01-08 15:00,2027-01-15 12:00,
B08,TRLU1000150,2027-01-08 15:02,2027-01-14 17:00,
B15,TRLU1000151,2027-01-08 15:02,2027-01-14 16:00,
B23,TRLU1000152,2027-01-08 15:02,2027-01-15 07:00,
B08,TRLU1000153,2027-01-08 15:04,2027-01-12 10:00,
B15,TRLU1000154,2027-01-08 15:04,2027-01-11 11:00,
B23,TRLU1000155,2027-01-08 15:04,2027-01-11 13:00,
B15,TRLU1000156,2027-01-08 15:06,2027-01-11 15:00,
B11,TRLU1000157,2027-01-08 17:00,2027-01-11 07:00,
B11,TRLU1000158,2027-01-08 17:02,2027-01-11 13:00,
B11,TRLU1000159,2027-01-08 17:04,2027-01-15 14:00,
B11,TRLU1000160,2027-01-08 17:06,2027-01-14 11:00,
B01,TRLU1000161,2027-01-08 18:00,2027-01-14 14:00,
B01,TRLU1000162,2027-01-08 18:02,2027-01-11 06:00,
B01,TRLU1000163,2027-01-08 18:04,2027-01-11 13:00,
B01,TRLU1000164,2027-01-08 18:06,2027-01-11 07:00,
B09,TRLU1000165,2027-01-08 20:00,2027-01-12 06:00,
B09,TRLU1000166,2027-01-08 20:02,2027-01-11 09:00,

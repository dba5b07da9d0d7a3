Lunar days for May 2023 AD
DRAFT: check against the official calendar before printing.
Sunrise is at Kathmandu, and times are Nepal Time (UTC+5:45).
CHECK marks a date with a boundary within 15 minutes of its sunrise.

Date        Sunrise   Tithi at sunrise        Begins           Ends
Mon 01 May  05:24:45  Shukla 11 Ekadashi      30 Apr 20:44:28  01 May 22:25:36
Tue 02 May  05:23:56  Shukla 12 Dwadashi      01 May 22:25:36  02 May 23:33:48
Wed 03 May  05:23:08  Shukla 13 Trayodashi    02 May 23:33:48  04 May 00:05:21
Thu 04 May  05:22:21  Shukla 14 Chaturdashi   04 May 00:05:21  04 May 23:59:49
Fri 05 May  05:21:35  Shukla 15 Purnima       04 May 23:59:49  05 May 23:19:26
Sat 06 May  05:20:50  Krishna 1 Pratipada     05 May 23:19:26  06 May 22:08:15
Sun 07 May  05:20:06  Krishna 2 Dwitiya       06 May 22:08:15  07 May 20:31:27
Mon 08 May  05:19:23  Krishna 3 Tritiya       07 May 20:31:27  08 May 18:34:49
Tue 09 May  05:18:41  Krishna 4 Chaturthi     08 May 18:34:49  09 May 16:24:10
Wed 10 May  05:18:01  Krishna 5 Panchami      09 May 16:24:10  10 May 14:05:06
Thu 11 May  05:17:21  Krishna 6 Shashthi      10 May 14:05:06  11 May 11:42:44
Fri 12 May  05:16:43  Krishna 7 Saptami       11 May 11:42:44  12 May 09:21:33
Sat 13 May  05:16:06  Krishna 8 Ashtami       12 May 09:21:33  13 May 07:05:24
  Skipped: no sunrise falls in Krishna 9 Navami.
    sunrise 13 May 05:16:06, begins 13 May 07:05:24, ends 14 May 04:57:33, sunrise 14 May 05:15:30
Sun 14 May  05:15:30  Krishna 10 Dashami      14 May 04:57:33  15 May 03:00:53
Mon 15 May  05:14:55  Krishna 11 Ekadashi     15 May 03:00:53  16 May 01:18:01
Tue 16 May  05:14:21  Krishna 12 Dwadashi     16 May 01:18:01  16 May 23:51:33
Wed 17 May  05:13:49  Krishna 13 Trayodashi   16 May 23:51:33  17 May 22:44:12
Thu 18 May  05:13:18  Krishna 14 Chaturdashi  17 May 22:44:12  18 May 21:58:56
Fri 19 May  05:12:48  Krishna 15 Aunsi        18 May 21:58:56  19 May 21:38:45
Sat 20 May  05:12:19  Shukla 1 Pratipada      19 May 21:38:45  20 May 21:46:34
Sun 21 May  05:11:52  Shukla 2 Dwitiya        20 May 21:46:34  21 May 22:24:36
Mon 22 May  05:11:26  Shukla 3 Tritiya        21 May 22:24:36  22 May 23:33:39
Tue 23 May  05:11:01  Shukla 4 Chaturthi      22 May 23:33:39  24 May 01:12:08
Wed 24 May  05:10:38  Shukla 5 Panchami       24 May 01:12:08  25 May 03:15:08
Thu 25 May  05:10:15  Shukla 6 Shashthi       25 May 03:15:08  26 May 05:34:10
  Doubled: the first of two dates with Shukla 6 Shashthi.
    begins 25 May 03:15:08, sunrise 25 May 05:10:15, sunrise 26 May 05:09:55, ends 26 May 05:34:10
Fri 26 May  05:09:55  Shukla 6 Shashthi       25 May 03:15:08  26 May 05:34:10
  Doubled: the second of two dates with Shukla 6 Shashthi.
    begins 25 May 03:15:08, sunrise 25 May 05:10:15, sunrise 26 May 05:09:55, ends 26 May 05:34:10
Sat 27 May  05:09:35  Shukla 7 Saptami        26 May 05:34:10  27 May 07:57:32
Sun 28 May  05:09:17  Shukla 8 Ashtami        27 May 07:57:32  28 May 10:11:55
Mon 29 May  05:09:00  Shukla 9 Navami         28 May 10:11:55  29 May 12:04:08
Tue 30 May  05:08:44  Shukla 10 Dashami       29 May 12:04:08  30 May 13:23:06
Wed 31 May  05:08:30  Shukla 11 Ekadashi      30 May 13:23:06  31 May 14:01:06

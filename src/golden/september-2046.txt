Lunar days for September 2046 AD
DRAFT: check against the official calendar before printing.
Sunrise is at Kathmandu, and times are Nepal Time (UTC+5:45).
CHECK marks a date with a boundary within 15 minutes of its sunrise.

Date        Sunrise   Tithi at sunrise        Begins           Ends
Sat 01 Sep  05:42:28  Shukla 1 Pratipada      01 Sep 00:08:34  01 Sep 20:26:55
Sun 02 Sep  05:42:56  Shukla 2 Dwitiya        01 Sep 20:26:55  02 Sep 16:43:51
Mon 03 Sep  05:43:24  Shukla 3 Tritiya        02 Sep 16:43:51  03 Sep 13:09:36
Tue 04 Sep  05:43:51  Shukla 4 Chaturthi      03 Sep 13:09:36  04 Sep 09:53:55
Wed 05 Sep  05:44:19  Shukla 5 Panchami       04 Sep 09:53:55  05 Sep 07:05:43
  Skipped: no sunrise falls in Shukla 6 Shashthi.
    sunrise 05 Sep 05:44:19, begins 05 Sep 07:05:43, ends 06 Sep 04:52:33, sunrise 06 Sep 05:44:47
Thu 06 Sep  05:44:47  Shukla 7 Saptami        06 Sep 04:52:33  07 Sep 03:19:56
Fri 07 Sep  05:45:14  Shukla 8 Ashtami        07 Sep 03:19:56  08 Sep 02:30:46
Sat 08 Sep  05:45:42  Shukla 9 Navami         08 Sep 02:30:46  09 Sep 02:25:01
Sun 09 Sep  05:46:09  Shukla 10 Dashami       09 Sep 02:25:01  10 Sep 02:59:40
Mon 10 Sep  05:46:36  Shukla 11 Ekadashi      10 Sep 02:59:40  11 Sep 04:09:25
Tue 11 Sep  05:47:04  Shukla 12 Dwadashi      11 Sep 04:09:25  12 Sep 05:47:31
Wed 12 Sep  05:47:31  Shukla 13 Trayodashi    12 Sep 05:47:31  13 Sep 07:46:49  CHECK
  Close call: it begins exactly at sunrise, so the tithi may be Shukla 12 Dwadashi.
  Doubled: the first of two dates with Shukla 13 Trayodashi. In doubt: see 12 Sep.
    begins 12 Sep 05:47:31, sunrise 12 Sep 05:47:31, sunrise 13 Sep 05:47:58, ends 13 Sep 07:46:49
Thu 13 Sep  05:47:58  Shukla 13 Trayodashi    12 Sep 05:47:31  13 Sep 07:46:49
  Doubled: the second of two dates with Shukla 13 Trayodashi. In doubt: see 12 Sep.
    begins 12 Sep 05:47:31, sunrise 12 Sep 05:47:31, sunrise 13 Sep 05:47:58, ends 13 Sep 07:46:49
Fri 14 Sep  05:48:25  Shukla 14 Chaturdashi   13 Sep 07:46:49  14 Sep 10:00:44
Sat 15 Sep  05:48:53  Shukla 15 Purnima       14 Sep 10:00:44  15 Sep 12:23:39
Sun 16 Sep  05:49:20  Krishna 1 Pratipada     15 Sep 12:23:39  16 Sep 14:50:44
Mon 17 Sep  05:49:47  Krishna 2 Dwitiya       16 Sep 14:50:44  17 Sep 17:17:20
Tue 18 Sep  05:50:15  Krishna 3 Tritiya       17 Sep 17:17:20  18 Sep 19:38:14
Wed 19 Sep  05:50:42  Krishna 4 Chaturthi     18 Sep 19:38:14  19 Sep 21:47:15
Thu 20 Sep  05:51:10  Krishna 5 Panchami      19 Sep 21:47:15  20 Sep 23:37:14
Fri 21 Sep  05:51:37  Krishna 6 Shashthi      20 Sep 23:37:14  22 Sep 01:00:33
Sat 22 Sep  05:52:05  Krishna 7 Saptami       22 Sep 01:00:33  23 Sep 01:49:41
Sun 23 Sep  05:52:33  Krishna 8 Ashtami       23 Sep 01:49:41  24 Sep 01:58:11
Mon 24 Sep  05:53:01  Krishna 9 Navami        24 Sep 01:58:11  25 Sep 01:21:36
Tue 25 Sep  05:53:29  Krishna 10 Dashami      25 Sep 01:21:36  25 Sep 23:58:29
Wed 26 Sep  05:53:58  Krishna 11 Ekadashi     25 Sep 23:58:29  26 Sep 21:50:45
Thu 27 Sep  05:54:26  Krishna 12 Dwadashi     26 Sep 21:50:45  27 Sep 19:03:32
Fri 28 Sep  05:54:55  Krishna 13 Trayodashi   27 Sep 19:03:32  28 Sep 15:44:32
Sat 29 Sep  05:55:24  Krishna 14 Chaturdashi  28 Sep 15:44:32  29 Sep 12:03:09
Sun 30 Sep  05:55:53  Krishna 15 Aunsi        29 Sep 12:03:09  30 Sep 08:09:54
  Skipped: no sunrise falls in Shukla 1 Pratipada.
    sunrise 30 Sep 05:55:53, begins 30 Sep 08:09:54, ends 01 Oct 04:15:51, sunrise 01 Oct 05:56:22

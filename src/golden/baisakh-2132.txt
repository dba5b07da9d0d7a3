Lunar days for Baisakh 2132 BS (15 Apr 2075 to 15 May 2075 AD)
DRAFT: check against the official calendar before printing.
Sunrise is at Kathmandu, and times are Nepal Time (UTC+5:45).
CHECK marks a date with a boundary within 15 minutes of its sunrise.
Sankranti: 14 Apr 23:03:08

BS  Date        Sunrise   Lunar month    Tithi at sunrise        Begins           Ends
 1  Mon 15 Apr  05:39:18  Baisakh        Krishna 15 Aunsi        14 Apr 14:20:55  15 Apr 14:40:15
 2  Tue 16 Apr  05:38:17  Adhik Baisakh  Shukla 1 Pratipada      15 Apr 14:40:15  16 Apr 15:28:35
 3  Wed 17 Apr  05:37:17  Adhik Baisakh  Shukla 2 Dwitiya        16 Apr 15:28:35  17 Apr 16:47:46
 4  Thu 18 Apr  05:36:17  Adhik Baisakh  Shukla 3 Tritiya        17 Apr 16:47:46  18 Apr 18:37:09
 5  Fri 19 Apr  05:35:18  Adhik Baisakh  Shukla 4 Chaturthi      18 Apr 18:37:09  19 Apr 20:52:33
 6  Sat 20 Apr  05:34:19  Adhik Baisakh  Shukla 5 Panchami       19 Apr 20:52:33  20 Apr 23:25:32
 7  Sun 21 Apr  05:33:21  Adhik Baisakh  Shukla 6 Shashthi       20 Apr 23:25:32  22 Apr 02:03:38
 8  Mon 22 Apr  05:32:24  Adhik Baisakh  Shukla 7 Saptami        22 Apr 02:03:38  23 Apr 04:31:54
 9  Tue 23 Apr  05:31:28  Adhik Baisakh  Shukla 8 Ashtami        23 Apr 04:31:54  24 Apr 06:35:04
  Doubled: the first of two dates with Shukla 8 Ashtami.
    begins 23 Apr 04:31:54, sunrise 23 Apr 05:31:28, sunrise 24 Apr 05:30:33, ends 24 Apr 06:35:04
10  Wed 24 Apr  05:30:33  Adhik Baisakh  Shukla 8 Ashtami        23 Apr 04:31:54  24 Apr 06:35:04
  Doubled: the second of two dates with Shukla 8 Ashtami.
    begins 23 Apr 04:31:54, sunrise 23 Apr 05:31:28, sunrise 24 Apr 05:30:33, ends 24 Apr 06:35:04
11  Thu 25 Apr  05:29:38  Adhik Baisakh  Shukla 9 Navami         24 Apr 06:35:04  25 Apr 08:00:08
12  Fri 26 Apr  05:28:44  Adhik Baisakh  Shukla 10 Dashami       25 Apr 08:00:08  26 Apr 08:38:11
13  Sat 27 Apr  05:27:51  Adhik Baisakh  Shukla 11 Ekadashi      26 Apr 08:38:11  27 Apr 08:25:27
14  Sun 28 Apr  05:26:59  Adhik Baisakh  Shukla 12 Dwadashi      27 Apr 08:25:27  28 Apr 07:23:03
15  Mon 29 Apr  05:26:07  Adhik Baisakh  Shukla 13 Trayodashi    28 Apr 07:23:03  29 Apr 05:36:09  CHECK
  Close call: it ends 10m 02s after sunrise, so the tithi may be Shukla 14 Chaturdashi.
  Skipped: no sunrise falls in Shukla 14 Chaturdashi. In doubt: see 29 Apr.
    sunrise 29 Apr 05:26:07, begins 29 Apr 05:36:09, ends 30 Apr 03:12:36, sunrise 30 Apr 05:25:17
16  Tue 30 Apr  05:25:17  Adhik Baisakh  Shukla 15 Purnima       30 Apr 03:12:36  01 May 00:21:46
17  Wed 01 May  05:24:28  Adhik Baisakh  Krishna 1 Pratipada     01 May 00:21:46  01 May 21:13:35
18  Thu 02 May  05:23:39  Adhik Baisakh  Krishna 2 Dwitiya       01 May 21:13:35  02 May 17:57:57
19  Fri 03 May  05:22:52  Adhik Baisakh  Krishna 3 Tritiya       02 May 17:57:57  03 May 14:44:08
20  Sat 04 May  05:22:05  Adhik Baisakh  Krishna 4 Chaturthi     03 May 14:44:08  04 May 11:40:29
21  Sun 05 May  05:21:20  Adhik Baisakh  Krishna 5 Panchami      04 May 11:40:29  05 May 08:54:00
22  Mon 06 May  05:20:35  Adhik Baisakh  Krishna 6 Shashthi      05 May 08:54:00  06 May 06:30:02
  Skipped: no sunrise falls in Krishna 7 Saptami.
    sunrise 06 May 05:20:35, begins 06 May 06:30:02, ends 07 May 04:32:06, sunrise 07 May 05:19:52
23  Tue 07 May  05:19:52  Adhik Baisakh  Krishna 8 Ashtami       07 May 04:32:06  08 May 03:01:58
24  Wed 08 May  05:19:10  Adhik Baisakh  Krishna 9 Navami        08 May 03:01:58  09 May 01:59:57
25  Thu 09 May  05:18:28  Adhik Baisakh  Krishna 10 Dashami      09 May 01:59:57  10 May 01:25:35
26  Fri 10 May  05:17:48  Adhik Baisakh  Krishna 11 Ekadashi     10 May 01:25:35  11 May 01:18:06
27  Sat 11 May  05:17:10  Adhik Baisakh  Krishna 12 Dwadashi     11 May 01:18:06  12 May 01:36:52
28  Sun 12 May  05:16:32  Adhik Baisakh  Krishna 13 Trayodashi   12 May 01:36:52  13 May 02:21:26
29  Mon 13 May  05:15:55  Adhik Baisakh  Krishna 14 Chaturdashi  13 May 02:21:26  14 May 03:31:29
30  Tue 14 May  05:15:20  Adhik Baisakh  Krishna 15 Aunsi        14 May 03:31:29  15 May 05:06:20
31  Wed 15 May  05:14:46  Baisakh        Shukla 1 Pratipada      15 May 05:06:20  16 May 07:04:26  CHECK
  Close call: it begins 8m 26s before sunrise, so the tithi may be Krishna 15 Aunsi.
  The lunar month would then be Adhik Baisakh.
  Doubled: the first of two dates with Shukla 1 Pratipada. In doubt: see 15 May.
    begins 15 May 05:06:20, sunrise 15 May 05:14:46, sunrise 16 May 05:14:13, ends 16 May 07:04:26
Extra month: no sankranti falls in Adhik Baisakh.
    sankranti 14 Apr 23:03:08, new moon 15 Apr 14:40:15, new moon 15 May 05:06:20, sankranti 15 May 19:49:49
CHECK the lunar months: new moon 15 Apr 14:40:15, sankranti 14 Apr 23:03:08
CHECK the lunar months: new moon 15 May 05:06:20, sankranti 15 May 19:49:49

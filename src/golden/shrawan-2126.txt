Lunar days for Shrawan 2126 BS (17 Jul 2069 to 17 Aug 2069 AD)
DRAFT: check against the official calendar before printing.
Sunrise is at Kathmandu, and times are Nepal Time (UTC+5:45).
CHECK marks a date with a boundary within 15 minutes of its sunrise.
Sankranti: 17 Jul 00:15:36

BS  Date        Sunrise   Lunar month    Tithi at sunrise        Begins           Ends
 1  Wed 17 Jul  05:19:02  Shrawan        Krishna 14 Chaturdashi  16 Jul 20:27:20  17 Jul 18:31:51
 2  Thu 18 Jul  05:19:33  Shrawan        Krishna 15 Aunsi        17 Jul 18:31:51  18 Jul 16:56:32
 3  Fri 19 Jul  05:20:04  Adhik Shrawan  Shukla 1 Pratipada      18 Jul 16:56:32  19 Jul 15:48:34
 4  Sat 20 Jul  05:20:36  Adhik Shrawan  Shukla 2 Dwitiya        19 Jul 15:48:34  20 Jul 15:14:36
 5  Sun 21 Jul  05:21:07  Adhik Shrawan  Shukla 3 Tritiya        20 Jul 15:14:36  21 Jul 15:19:48
 6  Mon 22 Jul  05:21:39  Adhik Shrawan  Shukla 4 Chaturthi      21 Jul 15:19:48  22 Jul 16:06:39
 7  Tue 23 Jul  05:22:11  Adhik Shrawan  Shukla 5 Panchami       22 Jul 16:06:39  23 Jul 17:33:40
 8  Wed 24 Jul  05:22:43  Adhik Shrawan  Shukla 6 Shashthi       23 Jul 17:33:40  24 Jul 19:34:38
 9  Thu 25 Jul  05:23:15  Adhik Shrawan  Shukla 7 Saptami        24 Jul 19:34:38  25 Jul 21:58:28
10  Fri 26 Jul  05:23:47  Adhik Shrawan  Shukla 8 Ashtami        25 Jul 21:58:28  27 Jul 00:30:28
11  Sat 27 Jul  05:24:20  Adhik Shrawan  Shukla 9 Navami         27 Jul 00:30:28  28 Jul 02:54:30
12  Sun 28 Jul  05:24:52  Adhik Shrawan  Shukla 10 Dashami       28 Jul 02:54:30  29 Jul 04:55:43
13  Mon 29 Jul  05:25:25  Adhik Shrawan  Shukla 11 Ekadashi      29 Jul 04:55:43  30 Jul 06:22:50
  Doubled: the first of two dates with Shukla 11 Ekadashi.
    begins 29 Jul 04:55:43, sunrise 29 Jul 05:25:25, sunrise 30 Jul 05:25:57, ends 30 Jul 06:22:50
14  Tue 30 Jul  05:25:57  Adhik Shrawan  Shukla 11 Ekadashi      29 Jul 04:55:43  30 Jul 06:22:50
  Doubled: the second of two dates with Shukla 11 Ekadashi.
    begins 29 Jul 04:55:43, sunrise 29 Jul 05:25:25, sunrise 30 Jul 05:25:57, ends 30 Jul 06:22:50
15  Wed 31 Jul  05:26:29  Adhik Shrawan  Shukla 12 Dwadashi      30 Jul 06:22:50  31 Jul 07:09:19
16  Thu 01 Aug  05:27:02  Adhik Shrawan  Shukla 13 Trayodashi    31 Jul 07:09:19  01 Aug 07:13:30
17  Fri 02 Aug  05:27:34  Adhik Shrawan  Shukla 14 Chaturdashi   01 Aug 07:13:30  02 Aug 06:37:43
  Skipped: no sunrise falls in Shukla 15 Purnima. In doubt: see 03 Aug.
    sunrise 02 Aug 05:27:34, begins 02 Aug 06:37:43, ends 03 Aug 05:27:08, sunrise 03 Aug 05:28:06
18  Sat 03 Aug  05:28:06  Adhik Shrawan  Krishna 1 Pratipada     03 Aug 05:27:08  04 Aug 03:48:37  CHECK
  Close call: it begins 0m 58s before sunrise, so the tithi may be Shukla 15 Purnima.
19  Sun 04 Aug  05:28:39  Adhik Shrawan  Krishna 2 Dwitiya       04 Aug 03:48:37  05 Aug 01:49:34
20  Mon 05 Aug  05:29:11  Adhik Shrawan  Krishna 3 Tritiya       05 Aug 01:49:34  05 Aug 23:37:18
21  Tue 06 Aug  05:29:43  Adhik Shrawan  Krishna 4 Chaturthi     05 Aug 23:37:18  06 Aug 21:18:23
22  Wed 07 Aug  05:30:15  Adhik Shrawan  Krishna 5 Panchami      06 Aug 21:18:23  07 Aug 18:58:11
23  Thu 08 Aug  05:30:47  Adhik Shrawan  Krishna 6 Shashthi      07 Aug 18:58:11  08 Aug 16:40:47
24  Fri 09 Aug  05:31:18  Adhik Shrawan  Krishna 7 Saptami       08 Aug 16:40:47  09 Aug 14:28:55
25  Sat 10 Aug  05:31:50  Adhik Shrawan  Krishna 8 Ashtami       09 Aug 14:28:55  10 Aug 12:24:14
26  Sun 11 Aug  05:32:21  Adhik Shrawan  Krishna 9 Navami        10 Aug 12:24:14  11 Aug 10:27:54
27  Mon 12 Aug  05:32:52  Adhik Shrawan  Krishna 10 Dashami      11 Aug 10:27:54  12 Aug 08:41:06
28  Tue 13 Aug  05:33:24  Adhik Shrawan  Krishna 11 Ekadashi     12 Aug 08:41:06  13 Aug 07:05:38
29  Wed 14 Aug  05:33:54  Adhik Shrawan  Krishna 12 Dwadashi     13 Aug 07:05:38  14 Aug 05:44:17  CHECK
  Close call: it ends 10m 23s after sunrise, so the tithi may be Krishna 13 Trayodashi.
  Skipped: no sunrise falls in Krishna 13 Trayodashi. In doubt: see 14 Aug.
    sunrise 14 Aug 05:33:54, begins 14 Aug 05:44:17, ends 15 Aug 04:40:48, sunrise 15 Aug 05:34:25
30  Thu 15 Aug  05:34:25  Adhik Shrawan  Krishna 14 Chaturdashi  15 Aug 04:40:48  16 Aug 03:59:43
31  Fri 16 Aug  05:34:56  Adhik Shrawan  Krishna 15 Aunsi        16 Aug 03:59:43  17 Aug 03:45:46
32  Sat 17 Aug  05:35:26  Shrawan        Shukla 1 Pratipada      17 Aug 03:45:46  18 Aug 04:03:16
Extra month: no sankranti falls in Adhik Shrawan.
    sankranti 17 Jul 00:15:36, new moon 18 Jul 16:56:32, new moon 17 Aug 03:45:46, sankranti 17 Aug 08:39:36
CHECK the lunar months: new moon 17 Aug 03:45:46, sankranti 17 Aug 08:39:36

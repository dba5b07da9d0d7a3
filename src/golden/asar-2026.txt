Lunar days for Asar 2026 BS (15 Jun 1969 to 15 Jul 1969 AD)
DRAFT: check against the official calendar before printing.
Sunrise is at Kathmandu, and times are Nepal Time (UTC+5:45).
CHECK marks a date with a boundary within 15 minutes of its sunrise.
Sankranti: 14 Jun 22:25:14

BS  Date        Sunrise   Lunar month    Tithi at sunrise        Begins           Ends
 1  Sun 15 Jun  05:07:26  Adhik Asar     Shukla 1 Pratipada      15 Jun 04:53:57  16 Jun 07:13:02  CHECK
  Close call: it begins 13m 29s before sunrise, so the tithi may be Krishna 15 Aunsi.
  The lunar month would then be Asar.
  Doubled: the first of two dates with Shukla 1 Pratipada. In doubt: see 15 Jun.
    begins 15 Jun 04:53:57, sunrise 15 Jun 05:07:26, sunrise 16 Jun 05:07:32, ends 16 Jun 07:13:02
 2  Mon 16 Jun  05:07:32  Adhik Asar     Shukla 1 Pratipada      15 Jun 04:53:57  16 Jun 07:13:02
  Doubled: the second of two dates with Shukla 1 Pratipada. In doubt: see 15 Jun.
    begins 15 Jun 04:53:57, sunrise 15 Jun 05:07:26, sunrise 16 Jun 05:07:32, ends 16 Jun 07:13:02
 3  Tue 17 Jun  05:07:39  Adhik Asar     Shukla 2 Dwitiya        16 Jun 07:13:02  17 Jun 09:38:29
 4  Wed 18 Jun  05:07:48  Adhik Asar     Shukla 3 Tritiya        17 Jun 09:38:29  18 Jun 12:04:56
 5  Thu 19 Jun  05:07:57  Adhik Asar     Shukla 4 Chaturthi      18 Jun 12:04:56  19 Jun 14:25:07
 6  Fri 20 Jun  05:08:08  Adhik Asar     Shukla 5 Panchami       19 Jun 14:25:07  20 Jun 16:29:59
 7  Sat 21 Jun  05:08:20  Adhik Asar     Shukla 6 Shashthi       20 Jun 16:29:59  21 Jun 18:09:23
 8  Sun 22 Jun  05:08:33  Adhik Asar     Shukla 7 Saptami        21 Jun 18:09:23  22 Jun 19:13:22
 9  Mon 23 Jun  05:08:47  Adhik Asar     Shukla 8 Ashtami        22 Jun 19:13:22  23 Jun 19:33:36
10  Tue 24 Jun  05:09:02  Adhik Asar     Shukla 9 Navami         23 Jun 19:33:36  24 Jun 19:04:49
11  Wed 25 Jun  05:09:18  Adhik Asar     Shukla 10 Dashami       24 Jun 19:04:49  25 Jun 17:45:42
12  Thu 26 Jun  05:09:35  Adhik Asar     Shukla 11 Ekadashi      25 Jun 17:45:42  26 Jun 15:38:57
13  Fri 27 Jun  05:09:53  Adhik Asar     Shukla 12 Dwadashi      26 Jun 15:38:57  27 Jun 12:50:43
14  Sat 28 Jun  05:10:12  Adhik Asar     Shukla 13 Trayodashi    27 Jun 12:50:43  28 Jun 09:29:35
15  Sun 29 Jun  05:10:31  Adhik Asar     Shukla 14 Chaturdashi   28 Jun 09:29:35  29 Jun 05:45:37
  Skipped: no sunrise falls in Shukla 15 Purnima.
    sunrise 29 Jun 05:10:31, begins 29 Jun 05:45:37, ends 30 Jun 01:49:41, sunrise 30 Jun 05:10:52
16  Mon 30 Jun  05:10:52  Adhik Asar     Krishna 1 Pratipada     30 Jun 01:49:41  30 Jun 21:52:55
17  Tue 01 Jul  05:11:13  Adhik Asar     Krishna 2 Dwitiya       30 Jun 21:52:55  01 Jul 18:06:21
18  Wed 02 Jul  05:11:35  Adhik Asar     Krishna 3 Tritiya       01 Jul 18:06:21  02 Jul 14:40:34
19  Thu 03 Jul  05:11:58  Adhik Asar     Krishna 4 Chaturthi     02 Jul 14:40:34  03 Jul 11:45:13
20  Fri 04 Jul  05:12:22  Adhik Asar     Krishna 5 Panchami      03 Jul 11:45:13  04 Jul 09:28:18
21  Sat 05 Jul  05:12:46  Adhik Asar     Krishna 6 Shashthi      04 Jul 09:28:18  05 Jul 07:55:29
22  Sun 06 Jul  05:13:11  Adhik Asar     Krishna 7 Saptami       05 Jul 07:55:29  06 Jul 07:09:12
23  Mon 07 Jul  05:13:37  Adhik Asar     Krishna 8 Ashtami       06 Jul 07:09:12  07 Jul 07:08:30
24  Tue 08 Jul  05:14:03  Adhik Asar     Krishna 9 Navami        07 Jul 07:08:30  08 Jul 07:49:16
25  Wed 09 Jul  05:14:30  Adhik Asar     Krishna 10 Dashami      08 Jul 07:49:16  09 Jul 09:05:11
26  Thu 10 Jul  05:14:57  Adhik Asar     Krishna 11 Ekadashi     09 Jul 09:05:11  10 Jul 10:48:47
27  Fri 11 Jul  05:15:25  Adhik Asar     Krishna 12 Dwadashi     10 Jul 10:48:47  11 Jul 12:52:28
28  Sat 12 Jul  05:15:53  Adhik Asar     Krishna 13 Trayodashi   11 Jul 12:52:28  12 Jul 15:09:07
29  Sun 13 Jul  05:16:22  Adhik Asar     Krishna 14 Chaturdashi  12 Jul 15:09:07  13 Jul 17:32:32
30  Mon 14 Jul  05:16:51  Adhik Asar     Krishna 15 Aunsi        13 Jul 17:32:32  14 Jul 19:57:34
31  Tue 15 Jul  05:17:21  Asar           Shukla 1 Pratipada      14 Jul 19:57:34  15 Jul 22:19:39
Extra month: no sankranti falls in Adhik Asar.
    sankranti 14 Jun 22:25:14, new moon 15 Jun 04:53:57, new moon 14 Jul 19:57:34, sankranti 16 Jul 09:18:39
CHECK the lunar months: new moon 15 Jun 04:53:57, sankranti 14 Jun 22:25:14

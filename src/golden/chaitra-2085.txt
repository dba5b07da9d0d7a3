Lunar days for Chaitra 2085 BS (14 Mar 2029 to 13 Apr 2029 AD)
DRAFT: check against the official calendar before printing.
Sunrise is at Kathmandu, and times are Nepal Time (UTC+5:45).
CHECK marks a date with a boundary within 15 minutes of its sunrise.
Sankranti: 14 Mar 19:32:52

BS  Date        Sunrise   Lunar month    Tithi at sunrise        Begins           Ends
 1  Wed 14 Mar  06:14:25  Chaitra        Krishna 14 Chaturdashi  13 Mar 05:44:40  14 Mar 07:47:38
  Doubled: the second of two dates with Krishna 14 Chaturdashi.
    begins 13 Mar 05:44:40, sunrise 13 Mar 06:15:31, sunrise 14 Mar 06:14:25, ends 14 Mar 07:47:38
 2  Thu 15 Mar  06:13:18  Chaitra        Krishna 15 Aunsi        14 Mar 07:47:38  15 Mar 10:03:01
 3  Fri 16 Mar  06:12:12  Adhik Chaitra  Shukla 1 Pratipada      15 Mar 10:03:01  16 Mar 12:27:35
 4  Sat 17 Mar  06:11:05  Adhik Chaitra  Shukla 2 Dwitiya        16 Mar 12:27:35  17 Mar 14:57:41
 5  Sun 18 Mar  06:09:58  Adhik Chaitra  Shukla 3 Tritiya        17 Mar 14:57:41  18 Mar 17:28:22
 6  Mon 19 Mar  06:08:50  Adhik Chaitra  Shukla 4 Chaturthi      18 Mar 17:28:22  19 Mar 19:52:50
 7  Tue 20 Mar  06:07:43  Adhik Chaitra  Shukla 5 Panchami       19 Mar 19:52:50  20 Mar 22:02:33
 8  Wed 21 Mar  06:06:35  Adhik Chaitra  Shukla 6 Shashthi       20 Mar 22:02:33  21 Mar 23:47:47
 9  Thu 22 Mar  06:05:28  Adhik Chaitra  Shukla 7 Saptami        21 Mar 23:47:47  23 Mar 00:58:36
10  Fri 23 Mar  06:04:20  Adhik Chaitra  Shukla 8 Ashtami        23 Mar 00:58:36  24 Mar 01:26:16
11  Sat 24 Mar  06:03:12  Adhik Chaitra  Shukla 9 Navami         24 Mar 01:26:16  25 Mar 01:04:51
12  Sun 25 Mar  06:02:05  Adhik Chaitra  Shukla 10 Dashami       25 Mar 01:04:51  25 Mar 23:52:20
13  Mon 26 Mar  06:00:57  Adhik Chaitra  Shukla 11 Ekadashi      25 Mar 23:52:20  26 Mar 21:50:56
14  Tue 27 Mar  05:59:49  Adhik Chaitra  Shukla 12 Dwadashi      26 Mar 21:50:56  27 Mar 19:06:36
15  Wed 28 Mar  05:58:42  Adhik Chaitra  Shukla 13 Trayodashi    27 Mar 19:06:36  28 Mar 15:47:58
16  Thu 29 Mar  05:57:34  Adhik Chaitra  Shukla 14 Chaturdashi   28 Mar 15:47:58  29 Mar 12:05:19
17  Fri 30 Mar  05:56:27  Adhik Chaitra  Shukla 15 Purnima       29 Mar 12:05:19  30 Mar 08:09:48
  Skipped: no sunrise falls in Krishna 1 Pratipada.
    sunrise 30 Mar 05:56:27, begins 30 Mar 08:09:48, ends 31 Mar 04:12:52, sunrise 31 Mar 05:55:20
18  Sat 31 Mar  05:55:20  Adhik Chaitra  Krishna 2 Dwitiya       31 Mar 04:12:52  01 Apr 00:25:54
19  Sun 01 Apr  05:54:13  Adhik Chaitra  Krishna 3 Tritiya       01 Apr 00:25:54  01 Apr 20:59:54
20  Mon 02 Apr  05:53:06  Adhik Chaitra  Krishna 4 Chaturthi     01 Apr 20:59:54  02 Apr 18:04:58
21  Tue 03 Apr  05:51:59  Adhik Chaitra  Krishna 5 Panchami      02 Apr 18:04:58  03 Apr 15:49:41
22  Wed 04 Apr  05:50:53  Adhik Chaitra  Krishna 6 Shashthi      03 Apr 15:49:41  04 Apr 14:20:09
23  Thu 05 Apr  05:49:47  Adhik Chaitra  Krishna 7 Saptami       04 Apr 14:20:09  05 Apr 13:39:14
24  Fri 06 Apr  05:48:41  Adhik Chaitra  Krishna 8 Ashtami       05 Apr 13:39:14  06 Apr 13:45:56
25  Sat 07 Apr  05:47:36  Adhik Chaitra  Krishna 9 Navami        06 Apr 13:45:56  07 Apr 14:35:45
26  Sun 08 Apr  05:46:31  Adhik Chaitra  Krishna 10 Dashami      07 Apr 14:35:45  08 Apr 16:01:26
27  Mon 09 Apr  05:45:26  Adhik Chaitra  Krishna 11 Ekadashi     08 Apr 16:01:26  09 Apr 17:54:31
28  Tue 10 Apr  05:44:22  Adhik Chaitra  Krishna 12 Dwadashi     09 Apr 17:54:31  10 Apr 20:06:22
29  Wed 11 Apr  05:43:18  Adhik Chaitra  Krishna 13 Trayodashi   10 Apr 20:06:22  11 Apr 22:29:19
30  Thu 12 Apr  05:42:15  Adhik Chaitra  Krishna 14 Chaturdashi  11 Apr 22:29:19  13 Apr 00:57:02
31  Fri 13 Apr  05:41:12  Adhik Chaitra  Krishna 15 Aunsi        13 Apr 00:57:02  14 Apr 03:24:30
Extra month: no sankranti falls in Adhik Chaitra.
    sankranti 14 Mar 19:32:52, new moon 15 Mar 10:03:01, new moon 14 Apr 03:24:30, sankranti 14 Apr 04:01:02
CHECK the lunar months: new moon 13 Feb 16:15:30, sankranti 12 Feb 22:41:35
CHECK the lunar months: new moon 15 Mar 10:03:01, sankranti 14 Mar 19:32:52
CHECK the lunar months: new moon 14 Apr 03:24:30, sankranti 14 Apr 04:01:02

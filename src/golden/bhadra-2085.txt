Lunar days for Bhadra 2085 BS (17 Aug 2028 to 16 Sep 2028 AD)
DRAFT: check against the official calendar before printing.
Sunrise is at Kathmandu, and times are Nepal Time (UTC+5:45).
CHECK marks a date with a boundary within 15 minutes of its sunrise.
Sankranti: 16 Aug 20:31:59

BS  Date        Sunrise   Lunar month    Tithi at sunrise        Begins           Ends
 1  Thu 17 Aug  05:35:19  Bhadra         Krishna 12 Dwadashi     17 Aug 04:04:39  18 Aug 01:58:50
 2  Fri 18 Aug  05:35:49  Bhadra         Krishna 13 Trayodashi   18 Aug 01:58:50  18 Aug 23:15:15
 3  Sat 19 Aug  05:36:19  Bhadra         Krishna 14 Chaturdashi  18 Aug 23:15:15  19 Aug 20:01:51
 4  Sun 20 Aug  05:36:49  Bhadra         Krishna 15 Aunsi        19 Aug 20:01:51  20 Aug 16:27:56
 5  Mon 21 Aug  05:37:19  Bhadra         Shukla 1 Pratipada      20 Aug 16:27:56  21 Aug 12:43:34
 6  Tue 22 Aug  05:37:49  Bhadra         Shukla 2 Dwitiya        21 Aug 12:43:34  22 Aug 08:59:03
  Skipped: no sunrise falls in Shukla 3 Tritiya. In doubt: see 23 Aug.
    sunrise 22 Aug 05:37:49, begins 22 Aug 08:59:03, ends 23 Aug 05:24:37, sunrise 23 Aug 05:38:18
 7  Wed 23 Aug  05:38:18  Bhadra         Shukla 4 Chaturthi      23 Aug 05:24:37  24 Aug 02:10:04  CHECK
  Close call: it begins 13m 41s before sunrise, so the tithi may be Shukla 3 Tritiya.
 8  Thu 24 Aug  05:38:47  Bhadra         Shukla 5 Panchami       24 Aug 02:10:04  24 Aug 23:24:18
 9  Fri 25 Aug  05:39:17  Bhadra         Shukla 6 Shashthi       24 Aug 23:24:18  25 Aug 21:14:51
10  Sat 26 Aug  05:39:45  Bhadra         Shukla 7 Saptami        25 Aug 21:14:51  26 Aug 19:47:06
11  Sun 27 Aug  05:40:14  Bhadra         Shukla 8 Ashtami        26 Aug 19:47:06  27 Aug 19:03:47
12  Mon 28 Aug  05:40:43  Bhadra         Shukla 9 Navami         27 Aug 19:03:47  28 Aug 19:04:32
13  Tue 29 Aug  05:41:11  Bhadra         Shukla 10 Dashami       28 Aug 19:04:32  29 Aug 19:45:59
14  Wed 30 Aug  05:41:40  Bhadra         Shukla 11 Ekadashi      29 Aug 19:45:59  30 Aug 21:02:21
15  Thu 31 Aug  05:42:08  Bhadra         Shukla 12 Dwadashi      30 Aug 21:02:21  31 Aug 22:46:25
16  Fri 01 Sep  05:42:36  Bhadra         Shukla 13 Trayodashi    31 Aug 22:46:25  02 Sep 00:50:37
17  Sat 02 Sep  05:43:04  Bhadra         Shukla 14 Chaturdashi   02 Sep 00:50:37  03 Sep 03:08:00
18  Sun 03 Sep  05:43:32  Bhadra         Shukla 15 Purnima       03 Sep 03:08:00  04 Sep 05:32:42
19  Mon 04 Sep  05:44:00  Asoj           Krishna 1 Pratipada     04 Sep 05:32:42  05 Sep 07:59:41  CHECK
  Close call: it begins 11m 18s before sunrise, so the tithi may be Shukla 15 Purnima.
  The lunar month would then be Bhadra.
  Doubled: the first of two dates with Krishna 1 Pratipada. In doubt: see 04 Sep.
    begins 04 Sep 05:32:42, sunrise 04 Sep 05:44:00, sunrise 05 Sep 05:44:27, ends 05 Sep 07:59:41
20  Tue 05 Sep  05:44:27  Asoj           Krishna 1 Pratipada     04 Sep 05:32:42  05 Sep 07:59:41
  Doubled: the second of two dates with Krishna 1 Pratipada. In doubt: see 04 Sep.
    begins 04 Sep 05:32:42, sunrise 04 Sep 05:44:00, sunrise 05 Sep 05:44:27, ends 05 Sep 07:59:41
21  Wed 06 Sep  05:44:55  Asoj           Krishna 2 Dwitiya       05 Sep 07:59:41  06 Sep 10:24:17
22  Thu 07 Sep  05:45:22  Asoj           Krishna 3 Tritiya       06 Sep 10:24:17  07 Sep 12:41:20
23  Fri 08 Sep  05:45:50  Asoj           Krishna 4 Chaturthi     07 Sep 12:41:20  08 Sep 14:44:49
24  Sat 09 Sep  05:46:17  Asoj           Krishna 5 Panchami      08 Sep 14:44:49  09 Sep 16:27:58
25  Sun 10 Sep  05:46:45  Asoj           Krishna 6 Shashthi      09 Sep 16:27:58  10 Sep 17:43:33
26  Mon 11 Sep  05:47:12  Asoj           Krishna 7 Saptami       10 Sep 17:43:33  11 Sep 18:24:35
27  Tue 12 Sep  05:47:39  Asoj           Krishna 8 Ashtami       11 Sep 18:24:35  12 Sep 18:25:03
28  Wed 13 Sep  05:48:07  Asoj           Krishna 9 Navami        12 Sep 18:25:03  13 Sep 17:40:59
29  Thu 14 Sep  05:48:34  Asoj           Krishna 10 Dashami      13 Sep 17:40:59  14 Sep 16:11:16
30  Fri 15 Sep  05:49:01  Asoj           Krishna 11 Ekadashi     14 Sep 16:11:16  15 Sep 13:58:06
31  Sat 16 Sep  05:49:29  Asoj           Krishna 12 Dwadashi     15 Sep 13:58:06  16 Sep 11:06:45

Lunar days for Jestha 2075 BS (15 May 2018 to 14 Jun 2018 AD)
DRAFT: check against the official calendar before printing.
Sunrise is at Kathmandu, and times are Nepal Time (UTC+5:45).
CHECK marks a date with a boundary within 15 minutes of its sunrise.
Sankranti: 15 May 05:11:49

BS  Date        Sunrise   Lunar month    Tithi at sunrise        Begins           Ends
 1  Tue 15 May  05:14:47  Jestha         Krishna 15 Aunsi        14 May 20:03:02  15 May 17:33:41
 2  Wed 16 May  05:14:14  Adhik Jestha   Shukla 1 Pratipada      15 May 17:33:41  16 May 14:43:43
 3  Thu 17 May  05:13:42  Adhik Jestha   Shukla 2 Dwitiya        16 May 14:43:43  17 May 11:42:42
 4  Fri 18 May  05:13:11  Adhik Jestha   Shukla 3 Tritiya        17 May 11:42:42  18 May 08:39:37
 5  Sat 19 May  05:12:41  Adhik Jestha   Shukla 4 Chaturthi      18 May 08:39:37  19 May 05:42:35
  Skipped: no sunrise falls in Shukla 5 Panchami.
    sunrise 19 May 05:12:41, begins 19 May 05:42:35, ends 20 May 02:58:22, sunrise 20 May 05:12:13
 6  Sun 20 May  05:12:13  Adhik Jestha   Shukla 6 Shashthi       20 May 02:58:22  21 May 00:32:07
 7  Mon 21 May  05:11:46  Adhik Jestha   Shukla 7 Saptami        21 May 00:32:07  21 May 22:27:17
 8  Tue 22 May  05:11:20  Adhik Jestha   Shukla 8 Ashtami        21 May 22:27:17  22 May 20:45:40
 9  Wed 23 May  05:10:55  Adhik Jestha   Shukla 9 Navami         22 May 20:45:40  23 May 19:27:48
10  Thu 24 May  05:10:32  Adhik Jestha   Shukla 10 Dashami       23 May 19:27:48  24 May 18:33:38
11  Fri 25 May  05:10:10  Adhik Jestha   Shukla 11 Ekadashi      24 May 18:33:38  25 May 18:02:59
12  Sat 26 May  05:09:50  Adhik Jestha   Shukla 12 Dwadashi      25 May 18:02:59  26 May 17:56:05
13  Sun 27 May  05:09:31  Adhik Jestha   Shukla 13 Trayodashi    26 May 17:56:05  27 May 18:13:34
14  Mon 28 May  05:09:13  Adhik Jestha   Shukla 14 Chaturdashi   27 May 18:13:34  28 May 18:56:23
15  Tue 29 May  05:08:56  Adhik Jestha   Shukla 15 Purnima       28 May 18:56:23  29 May 20:05:19
16  Wed 30 May  05:08:41  Adhik Jestha   Krishna 1 Pratipada     29 May 20:05:19  30 May 21:40:23
17  Thu 31 May  05:08:27  Adhik Jestha   Krishna 2 Dwitiya       30 May 21:40:23  31 May 23:39:56
18  Fri 01 Jun  05:08:14  Adhik Jestha   Krishna 3 Tritiya       31 May 23:39:56  02 Jun 01:59:51
19  Sat 02 Jun  05:08:03  Adhik Jestha   Krishna 4 Chaturthi     02 Jun 01:59:51  03 Jun 04:32:41
20  Sun 03 Jun  05:07:53  Adhik Jestha   Krishna 5 Panchami      03 Jun 04:32:41  04 Jun 07:07:38
  Doubled: the first of two dates with Krishna 5 Panchami.
    begins 03 Jun 04:32:41, sunrise 03 Jun 05:07:53, sunrise 04 Jun 05:07:44, ends 04 Jun 07:07:38
21  Mon 04 Jun  05:07:44  Adhik Jestha   Krishna 5 Panchami      03 Jun 04:32:41  04 Jun 07:07:38
  Doubled: the second of two dates with Krishna 5 Panchami.
    begins 03 Jun 04:32:41, sunrise 03 Jun 05:07:53, sunrise 04 Jun 05:07:44, ends 04 Jun 07:07:38
22  Tue 05 Jun  05:07:37  Adhik Jestha   Krishna 6 Shashthi      04 Jun 07:07:38  05 Jun 09:31:32
23  Wed 06 Jun  05:07:31  Adhik Jestha   Krishna 7 Saptami       05 Jun 09:31:32  06 Jun 11:30:36
24  Thu 07 Jun  05:07:26  Adhik Jestha   Krishna 8 Ashtami       06 Jun 11:30:36  07 Jun 12:52:39
25  Fri 08 Jun  05:07:23  Adhik Jestha   Krishna 9 Navami        07 Jun 12:52:39  08 Jun 13:28:49
26  Sat 09 Jun  05:07:21  Adhik Jestha   Krishna 10 Dashami      08 Jun 13:28:49  09 Jun 13:14:40
27  Sun 10 Jun  05:07:20  Adhik Jestha   Krishna 11 Ekadashi     09 Jun 13:14:40  10 Jun 12:10:17
28  Mon 11 Jun  05:07:20  Adhik Jestha   Krishna 12 Dwadashi     10 Jun 12:10:17  11 Jun 10:19:42
29  Tue 12 Jun  05:07:22  Adhik Jestha   Krishna 13 Trayodashi   11 Jun 10:19:42  12 Jun 07:49:54
  Skipped: no sunrise falls in Krishna 14 Chaturdashi.
    sunrise 12 Jun 05:07:22, begins 12 Jun 07:49:54, ends 13 Jun 04:49:38, sunrise 13 Jun 05:07:24
30  Wed 13 Jun  05:07:24  Adhik Jestha   Krishna 15 Aunsi        13 Jun 04:49:38  14 Jun 01:28:40
31  Thu 14 Jun  05:07:29  Jestha         Shukla 1 Pratipada      14 Jun 01:28:40  14 Jun 21:57:02
Extra month: no sankranti falls in Adhik Jestha.
    sankranti 15 May 05:11:49, new moon 15 May 17:33:41, new moon 14 Jun 01:28:40, sankranti 15 Jun 11:47:11
CHECK the lunar months: new moon 15 May 17:33:41, sankranti 15 May 05:11:49

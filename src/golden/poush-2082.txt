Lunar days for Poush 2082 BS (16 Dec 2025 to 14 Jan 2026 AD)
DRAFT: check against the official calendar before printing.
Sunrise is at Kathmandu, and times are Nepal Time (UTC+5:45).
CHECK marks a date with a boundary within 15 minutes of its sunrise.
Sankranti: 16 Dec 04:29:11

BS  Date        Sunrise   Lunar month    Tithi at sunrise        Begins           Ends
 1  Tue 16 Dec  06:47:21  Poush          Krishna 12 Dwadashi     15 Dec 21:34:53  17 Dec 00:12:21
 2  Wed 17 Dec  06:47:56  Poush          Krishna 13 Trayodashi   17 Dec 00:12:21  18 Dec 02:47:53
 3  Thu 18 Dec  06:48:30  Poush          Krishna 14 Chaturdashi  18 Dec 02:47:53  19 Dec 05:14:41
 4  Fri 19 Dec  06:49:03  Poush          Krishna 15 Aunsi        19 Dec 05:14:41  20 Dec 07:28:22
  Doubled: the first of two dates with Krishna 15 Aunsi.
    begins 19 Dec 05:14:41, sunrise 19 Dec 06:49:03, sunrise 20 Dec 06:49:36, ends 20 Dec 07:28:22
 5  Sat 20 Dec  06:49:36  Poush          Krishna 15 Aunsi        19 Dec 05:14:41  20 Dec 07:28:22
  Doubled: the second of two dates with Krishna 15 Aunsi.
    begins 19 Dec 05:14:41, sunrise 19 Dec 06:49:03, sunrise 20 Dec 06:49:36, ends 20 Dec 07:28:22
 6  Sun 21 Dec  06:50:07  Poush          Shukla 1 Pratipada      20 Dec 07:28:22  21 Dec 09:26:22
 7  Mon 22 Dec  06:50:36  Poush          Shukla 2 Dwitiya        21 Dec 09:26:22  22 Dec 11:06:47
 8  Tue 23 Dec  06:51:05  Poush          Shukla 3 Tritiya        22 Dec 11:06:47  23 Dec 12:27:32
 9  Wed 24 Dec  06:51:33  Poush          Shukla 4 Chaturthi      23 Dec 12:27:32  24 Dec 13:25:41
10  Thu 25 Dec  06:51:59  Poush          Shukla 5 Panchami       24 Dec 13:25:41  25 Dec 13:57:23
11  Fri 26 Dec  06:52:24  Poush          Shukla 6 Shashthi       25 Dec 13:57:23  26 Dec 13:58:21
12  Sat 27 Dec  06:52:48  Poush          Shukla 7 Saptami        26 Dec 13:58:21  27 Dec 13:24:44
13  Sun 28 Dec  06:53:10  Poush          Shukla 8 Ashtami        27 Dec 13:24:44  28 Dec 12:14:11
14  Mon 29 Dec  06:53:31  Poush          Shukla 9 Navami         28 Dec 12:14:11  29 Dec 10:26:39
15  Tue 30 Dec  06:53:51  Poush          Shukla 10 Dashami       29 Dec 10:26:39  30 Dec 08:04:50
  Skipped: no sunrise falls in Shukla 11 Ekadashi.
    sunrise 30 Dec 06:53:51, begins 30 Dec 08:04:50, ends 31 Dec 05:13:58, sunrise 31 Dec 06:54:10
16  Wed 31 Dec  06:54:10  Poush          Shukla 12 Dwadashi      31 Dec 05:13:58  01 Jan 02:01:25
17  Thu 01 Jan  06:54:26  Poush          Shukla 13 Trayodashi    01 Jan 02:01:25  01 Jan 22:36:05
18  Fri 02 Jan  06:54:42  Poush          Shukla 14 Chaturdashi   01 Jan 22:36:05  02 Jan 19:07:54
19  Sat 03 Jan  06:54:56  Poush          Shukla 15 Purnima       02 Jan 19:07:54  03 Jan 15:47:24
20  Sun 04 Jan  06:55:08  Magh           Krishna 1 Pratipada     03 Jan 15:47:24  04 Jan 12:45:19
21  Mon 05 Jan  06:55:19  Magh           Krishna 2 Dwitiya       04 Jan 12:45:19  05 Jan 10:12:06
22  Tue 06 Jan  06:55:29  Magh           Krishna 3 Tritiya       05 Jan 10:12:06  06 Jan 08:17:11
23  Wed 07 Jan  06:55:37  Magh           Krishna 4 Chaturthi     06 Jan 08:17:11  07 Jan 07:08:07  CHECK
  Close call: it ends 12m 30s after sunrise, so the tithi may be Krishna 5 Panchami.
  Skipped: no sunrise falls in Krishna 5 Panchami. In doubt: see 07 Jan and 08 Jan.
    sunrise 07 Jan 06:55:37, begins 07 Jan 07:08:07, ends 08 Jan 06:49:20, sunrise 08 Jan 06:55:43
24  Thu 08 Jan  06:55:43  Magh           Krishna 6 Shashthi      08 Jan 06:49:20  09 Jan 07:21:12  CHECK
  Close call: it begins 6m 23s before sunrise, so the tithi may be Krishna 5 Panchami.
  Doubled: the first of two dates with Krishna 6 Shashthi. In doubt: see 08 Jan.
    begins 08 Jan 06:49:20, sunrise 08 Jan 06:55:43, sunrise 09 Jan 06:55:48, ends 09 Jan 07:21:12
25  Fri 09 Jan  06:55:48  Magh           Krishna 6 Shashthi      08 Jan 06:49:20  09 Jan 07:21:12
  Doubled: the second of two dates with Krishna 6 Shashthi. In doubt: see 08 Jan.
    begins 08 Jan 06:49:20, sunrise 08 Jan 06:55:43, sunrise 09 Jan 06:55:48, ends 09 Jan 07:21:12
26  Sat 10 Jan  06:55:51  Magh           Krishna 7 Saptami       09 Jan 07:21:12  10 Jan 08:39:25
27  Sun 11 Jan  06:55:53  Magh           Krishna 8 Ashtami       10 Jan 08:39:25  11 Jan 10:35:28
28  Mon 12 Jan  06:55:53  Magh           Krishna 9 Navami        11 Jan 10:35:28  12 Jan 12:57:38
29  Tue 13 Jan  06:55:52  Magh           Krishna 10 Dashami      12 Jan 12:57:38  13 Jan 15:32:42
30  Wed 14 Jan  06:55:49  Magh           Krishna 11 Ekadashi     13 Jan 15:32:42  14 Jan 18:07:44

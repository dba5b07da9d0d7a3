Lunar days for Jestha 2083 BS (15 May 2026 to 14 Jun 2026 AD)
DRAFT: check against the official calendar before printing.
Sunrise is at Kathmandu, and times are Nepal Time (UTC+5:45).
CHECK marks a date with a boundary within 15 minutes of its sunrise.
Sankranti: 15 May 06:25

BS  Date        Sunrise   Lunar month    Tithi at sunrise        Begins           Ends
 1  Fri 15 May  05:15     Jestha         Krishna 13 Trayodashi   14 May 11:37     15 May 08:47
 2  Sat 16 May  05:14     Jestha         Krishna 14 Chaturdashi  15 May 08:47     16 May 05:27  CHECK
  Close call: it ends 12m 29s after sunrise, so the tithi may be Krishna 15 Aunsi.
  Skipped: no sunrise falls in Krishna 15 Aunsi. In doubt: see 16 May.
    sunrise 16 May 05:14, begins 16 May 05:27, ends 17 May 01:46, sunrise 17 May 05:14
 3  Sun 17 May  05:14     Adhik Jestha   Shukla 1 Pratipada      17 May 01:46     17 May 21:57
 4  Mon 18 May  05:13     Adhik Jestha   Shukla 2 Dwitiya        17 May 21:57     18 May 18:09
 5  Tue 19 May  05:13     Adhik Jestha   Shukla 3 Tritiya        18 May 18:09     19 May 14:35
 6  Wed 20 May  05:12     Adhik Jestha   Shukla 4 Chaturthi      19 May 14:35     20 May 11:23
 7  Thu 21 May  05:12     Adhik Jestha   Shukla 5 Panchami       20 May 11:23     21 May 08:42
 8  Fri 22 May  05:11     Adhik Jestha   Shukla 6 Shashthi       21 May 08:42     22 May 06:40
 9  Sat 23 May  05:11     Adhik Jestha   Shukla 7 Saptami        22 May 06:40     23 May 05:20  CHECK
  Close call: it ends 8m 35s after sunrise, so the tithi may be Shukla 8 Ashtami.
  Skipped: no sunrise falls in Shukla 8 Ashtami. In doubt: see 23 May.
    sunrise 23 May 05:11, begins 23 May 05:20, ends 24 May 04:43, sunrise 24 May 05:11
10  Sun 24 May  05:11     Adhik Jestha   Shukla 9 Navami         24 May 04:43     25 May 04:47
11  Mon 25 May  05:10     Adhik Jestha   Shukla 10 Dashami       25 May 04:47     26 May 05:27
  Doubled: the first of two dates with Shukla 10 Dashami.
    begins 25 May 04:47, sunrise 25 May 05:10, sunrise 26 May 05:10, ends 26 May 05:27
12  Tue 26 May  05:10     Adhik Jestha   Shukla 10 Dashami       25 May 04:47     26 May 05:27
  Doubled: the second of two dates with Shukla 10 Dashami.
    begins 25 May 04:47, sunrise 25 May 05:10, sunrise 26 May 05:10, ends 26 May 05:27
13  Wed 27 May  05:10     Adhik Jestha   Shukla 11 Ekadashi      26 May 05:27     27 May 06:38
14  Thu 28 May  05:09     Adhik Jestha   Shukla 12 Dwadashi      27 May 06:38     28 May 08:13
15  Fri 29 May  05:09     Adhik Jestha   Shukla 13 Trayodashi    28 May 08:13     29 May 10:07
16  Sat 30 May  05:09     Adhik Jestha   Shukla 14 Chaturdashi   29 May 10:07     30 May 12:14
17  Sun 31 May  05:08     Adhik Jestha   Shukla 15 Purnima       30 May 12:14     31 May 14:30
18  Mon 01 Jun  05:08     Adhik Jestha   Krishna 1 Pratipada     31 May 14:30     01 Jun 16:52
19  Tue 02 Jun  05:08     Adhik Jestha   Krishna 2 Dwitiya       01 Jun 16:52     02 Jun 19:16
20  Wed 03 Jun  05:08     Adhik Jestha   Krishna 3 Tritiya       02 Jun 19:16     03 Jun 21:36
21  Thu 04 Jun  05:08     Adhik Jestha   Krishna 4 Chaturthi     03 Jun 21:36     04 Jun 23:45
22  Fri 05 Jun  05:08     Adhik Jestha   Krishna 5 Panchami      04 Jun 23:45     06 Jun 01:35
23  Sat 06 Jun  05:08     Adhik Jestha   Krishna 6 Shashthi      06 Jun 01:35     07 Jun 02:57
24  Sun 07 Jun  05:07     Adhik Jestha   Krishna 7 Saptami       07 Jun 02:57     08 Jun 03:40
25  Mon 08 Jun  05:07     Adhik Jestha   Krishna 8 Ashtami       08 Jun 03:40     09 Jun 03:40
26  Tue 09 Jun  05:07     Adhik Jestha   Krishna 9 Navami        09 Jun 03:40     10 Jun 02:51
27  Wed 10 Jun  05:07     Adhik Jestha   Krishna 10 Dashami      10 Jun 02:51     11 Jun 01:14
28  Thu 11 Jun  05:07     Adhik Jestha   Krishna 11 Ekadashi     11 Jun 01:14     11 Jun 22:52
29  Fri 12 Jun  05:07     Adhik Jestha   Krishna 12 Dwadashi     11 Jun 22:52     12 Jun 19:52
30  Sat 13 Jun  05:07     Adhik Jestha   Krishna 13 Trayodashi   12 Jun 19:52     13 Jun 16:23
31  Sun 14 Jun  05:08     Adhik Jestha   Krishna 14 Chaturdashi  13 Jun 16:23     14 Jun 12:35
Extra month: no sankranti falls in Adhik Jestha.
    sankranti 15 May 06:25, new moon 17 May 01:46, new moon 15 Jun 08:40, sankranti 15 Jun 12:59
CHECK the lunar months: new moon 15 Jun 08:40, sankranti 15 Jun 12:59

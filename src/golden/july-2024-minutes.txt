Lunar days for July 2024 AD
DRAFT: check against the official calendar before printing.
Sunrise is at Kathmandu, and times are Nepal Time (UTC+5:45).
CHECK marks a date with a boundary within 15 minutes of its sunrise.

Date        Sunrise   Tithi at sunrise        Begins           Ends
Mon 01 Jul  05:12     Krishna 10 Dashami      30 Jun 12:35     01 Jul 10:41
Tue 02 Jul  05:12     Krishna 11 Ekadashi     01 Jul 10:41     02 Jul 08:57
Wed 03 Jul  05:12     Krishna 12 Dwadashi     02 Jul 08:57     03 Jul 07:25
Thu 04 Jul  05:13     Krishna 13 Trayodashi   03 Jul 07:25     04 Jul 06:09
  Skipped: no sunrise falls in Krishna 14 Chaturdashi. In doubt: see 05 Jul.
    sunrise 04 Jul 05:13, begins 04 Jul 06:09, ends 05 Jul 05:13, sunrise 05 Jul 05:13
Fri 05 Jul  05:13     Krishna 15 Aunsi        05 Jul 05:13     06 Jul 04:42  CHECK
  Close call: it begins 0m 35s before sunrise, so the tithi may be Krishna 14 Chaturdashi.
Sat 06 Jul  05:14     Shukla 1 Pratipada      06 Jul 04:42     07 Jul 04:41
Sun 07 Jul  05:14     Shukla 2 Dwitiya        07 Jul 04:41     08 Jul 05:15
  Doubled: the first of two dates with Shukla 2 Dwitiya. In doubt: see 08 Jul.
    begins 07 Jul 04:41, sunrise 07 Jul 05:14, sunrise 08 Jul 05:14:30, ends 08 Jul 05:14:38
Mon 08 Jul  05:15     Shukla 2 Dwitiya        07 Jul 04:41     08 Jul 05:15  CHECK
  Close call: it ends 0m 08s after sunrise, so the tithi may be Shukla 3 Tritiya.
  Doubled: the second of two dates with Shukla 2 Dwitiya. In doubt: see 08 Jul.
    begins 07 Jul 04:41, sunrise 07 Jul 05:14, sunrise 08 Jul 05:14:30, ends 08 Jul 05:14:38
Tue 09 Jul  05:15     Shukla 3 Tritiya        08 Jul 05:15     09 Jul 06:24
Wed 10 Jul  05:15     Shukla 4 Chaturthi      09 Jul 06:24     10 Jul 08:07
Thu 11 Jul  05:16     Shukla 5 Panchami       10 Jul 08:07     11 Jul 10:19
Fri 12 Jul  05:16     Shukla 6 Shashthi       11 Jul 10:19     12 Jul 12:48
Sat 13 Jul  05:17     Shukla 7 Saptami        12 Jul 12:48     13 Jul 15:21
Sun 14 Jul  05:17     Shukla 8 Ashtami        13 Jul 15:21     14 Jul 17:41
Mon 15 Jul  05:18     Shukla 9 Navami         14 Jul 17:41     15 Jul 19:34
Tue 16 Jul  05:18     Shukla 10 Dashami       15 Jul 19:34     16 Jul 20:48
Wed 17 Jul  05:19     Shukla 11 Ekadashi      16 Jul 20:48     17 Jul 21:17
Thu 18 Jul  05:19     Shukla 12 Dwadashi      17 Jul 21:17     18 Jul 20:58
Fri 19 Jul  05:20     Shukla 13 Trayodashi    18 Jul 20:58     19 Jul 19:55
Sat 20 Jul  05:20     Shukla 14 Chaturdashi   19 Jul 19:55     20 Jul 18:14
Sun 21 Jul  05:21     Shukla 15 Purnima       20 Jul 18:14     21 Jul 16:01
Mon 22 Jul  05:21     Krishna 1 Pratipada     21 Jul 16:01     22 Jul 13:26
Tue 23 Jul  05:22     Krishna 2 Dwitiya       22 Jul 13:26     23 Jul 10:38
Wed 24 Jul  05:23     Krishna 3 Tritiya       23 Jul 10:38     24 Jul 07:45
  Skipped: no sunrise falls in Krishna 4 Chaturthi.
    sunrise 24 Jul 05:23, begins 24 Jul 07:45, ends 25 Jul 04:55, sunrise 25 Jul 05:23
Thu 25 Jul  05:23     Krishna 5 Panchami      25 Jul 04:55     26 Jul 02:14
Fri 26 Jul  05:24     Krishna 6 Shashthi      26 Jul 02:14     26 Jul 23:46
Sat 27 Jul  05:24     Krishna 7 Saptami       26 Jul 23:46     27 Jul 21:35
Sun 28 Jul  05:25     Krishna 8 Ashtami       27 Jul 21:35     28 Jul 19:43
Mon 29 Jul  05:25     Krishna 9 Navami        28 Jul 19:43     29 Jul 18:11
Tue 30 Jul  05:26     Krishna 10 Dashami      29 Jul 18:11     30 Jul 17:00
Wed 31 Jul  05:26     Krishna 11 Ekadashi     30 Jul 17:00     31 Jul 16:10

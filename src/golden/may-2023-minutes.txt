Lunar days for May 2023 AD
DRAFT: check against the official calendar before printing.
Sunrise is at Kathmandu, and times are Nepal Time (UTC+5:45).
CHECK marks a date with a boundary within 15 minutes of its sunrise.

Date        Sunrise   Tithi at sunrise        Begins           Ends
Mon 01 May  05:25     Shukla 11 Ekadashi      30 Apr 20:44     01 May 22:26
Tue 02 May  05:24     Shukla 12 Dwadashi      01 May 22:26     02 May 23:34
Wed 03 May  05:23     Shukla 13 Trayodashi    02 May 23:34     04 May 00:05
Thu 04 May  05:22     Shukla 14 Chaturdashi   04 May 00:05     05 May 00:00
Fri 05 May  05:22     Shukla 15 Purnima       05 May 00:00     05 May 23:19
Sat 06 May  05:21     Krishna 1 Pratipada     05 May 23:19     06 May 22:08
Sun 07 May  05:20     Krishna 2 Dwitiya       06 May 22:08     07 May 20:31
Mon 08 May  05:19     Krishna 3 Tritiya       07 May 20:31     08 May 18:35
Tue 09 May  05:19     Krishna 4 Chaturthi     08 May 18:35     09 May 16:24
Wed 10 May  05:18     Krishna 5 Panchami      09 May 16:24     10 May 14:05
Thu 11 May  05:17     Krishna 6 Shashthi      10 May 14:05     11 May 11:43
Fri 12 May  05:17     Krishna 7 Saptami       11 May 11:43     12 May 09:22
Sat 13 May  05:16     Krishna 8 Ashtami       12 May 09:22     13 May 07:05
  Skipped: no sunrise falls in Krishna 9 Navami.
    sunrise 13 May 05:16, begins 13 May 07:05, ends 14 May 04:58, sunrise 14 May 05:16
Sun 14 May  05:16     Krishna 10 Dashami      14 May 04:58     15 May 03:01
Mon 15 May  05:15     Krishna 11 Ekadashi     15 May 03:01     16 May 01:18
Tue 16 May  05:14     Krishna 12 Dwadashi     16 May 01:18     16 May 23:52
Wed 17 May  05:14     Krishna 13 Trayodashi   16 May 23:52     17 May 22:44
Thu 18 May  05:13     Krishna 14 Chaturdashi  17 May 22:44     18 May 21:59
Fri 19 May  05:13     Krishna 15 Aunsi        18 May 21:59     19 May 21:39
Sat 20 May  05:12     Shukla 1 Pratipada      19 May 21:39     20 May 21:47
Sun 21 May  05:12     Shukla 2 Dwitiya        20 May 21:47     21 May 22:25
Mon 22 May  05:11     Shukla 3 Tritiya        21 May 22:25     22 May 23:34
Tue 23 May  05:11     Shukla 4 Chaturthi      22 May 23:34     24 May 01:12
Wed 24 May  05:11     Shukla 5 Panchami       24 May 01:12     25 May 03:15
Thu 25 May  05:10     Shukla 6 Shashthi       25 May 03:15     26 May 05:34
  Doubled: the first of two dates with Shukla 6 Shashthi.
    begins 25 May 03:15, sunrise 25 May 05:10, sunrise 26 May 05:10, ends 26 May 05:34
Fri 26 May  05:10     Shukla 6 Shashthi       25 May 03:15     26 May 05:34
  Doubled: the second of two dates with Shukla 6 Shashthi.
    begins 25 May 03:15, sunrise 25 May 05:10, sunrise 26 May 05:10, ends 26 May 05:34
Sat 27 May  05:10     Shukla 7 Saptami        26 May 05:34     27 May 07:58
Sun 28 May  05:09     Shukla 8 Ashtami        27 May 07:58     28 May 10:12
Mon 29 May  05:09     Shukla 9 Navami         28 May 10:12     29 May 12:04
Tue 30 May  05:09     Shukla 10 Dashami       29 May 12:04     30 May 13:23
Wed 31 May  05:09     Shukla 11 Ekadashi      30 May 13:23     31 May 14:01

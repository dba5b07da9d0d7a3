Lunar days for February 2025 AD
DRAFT: check against the official calendar before printing.
Sunrise is at Kathmandu, and times are Nepal Time (UTC+5:45).
CHECK marks a date with a boundary within 15 minutes of its sunrise.

Date        Sunrise   Tithi at sunrise        Begins           Ends
Sat 01 Feb  06:50     Shukla 3 Tritiya        31 Jan 14:14     01 Feb 11:53
Sun 02 Feb  06:50     Shukla 4 Chaturthi      01 Feb 11:53     02 Feb 09:29
Mon 03 Feb  06:49     Shukla 5 Panchami       02 Feb 09:29     03 Feb 07:07
  Skipped: no sunrise falls in Shukla 6 Shashthi.
    sunrise 03 Feb 06:49, begins 03 Feb 07:07, ends 04 Feb 04:52, sunrise 04 Feb 06:49
Tue 04 Feb  06:49     Shukla 7 Saptami        04 Feb 04:52     05 Feb 02:46
Wed 05 Feb  06:48     Shukla 8 Ashtami        05 Feb 02:46     06 Feb 00:51
Thu 06 Feb  06:48     Shukla 9 Navami         06 Feb 00:51     06 Feb 23:09
Fri 07 Feb  06:47     Shukla 10 Dashami       06 Feb 23:09     07 Feb 21:42
Sat 08 Feb  06:46     Shukla 11 Ekadashi      07 Feb 21:42     08 Feb 20:32
Sun 09 Feb  06:46     Shukla 12 Dwadashi      08 Feb 20:32     09 Feb 19:41
Mon 10 Feb  06:45     Shukla 13 Trayodashi    09 Feb 19:41     10 Feb 19:13
Tue 11 Feb  06:44     Shukla 14 Chaturdashi   10 Feb 19:13     11 Feb 19:11
Wed 12 Feb  06:43     Shukla 15 Purnima       11 Feb 19:11     12 Feb 19:39
Thu 13 Feb  06:43     Krishna 1 Pratipada     12 Feb 19:39     13 Feb 20:38
Fri 14 Feb  06:42     Krishna 2 Dwitiya       13 Feb 20:38     14 Feb 22:08
Sat 15 Feb  06:41     Krishna 3 Tritiya       14 Feb 22:08     16 Feb 00:08
Sun 16 Feb  06:40     Krishna 4 Chaturthi     16 Feb 00:08     17 Feb 02:32
Mon 17 Feb  06:39     Krishna 5 Panchami      17 Feb 02:32     18 Feb 05:09
Tue 18 Feb  06:39     Krishna 6 Shashthi      18 Feb 05:09     19 Feb 07:48
  Doubled: the first of two dates with Krishna 6 Shashthi.
    begins 18 Feb 05:09, sunrise 18 Feb 06:39, sunrise 19 Feb 06:38, ends 19 Feb 07:48
Wed 19 Feb  06:38     Krishna 6 Shashthi      18 Feb 05:09     19 Feb 07:48
  Doubled: the second of two dates with Krishna 6 Shashthi.
    begins 18 Feb 05:09, sunrise 18 Feb 06:39, sunrise 19 Feb 06:38, ends 19 Feb 07:48
Thu 20 Feb  06:37     Krishna 7 Saptami       19 Feb 07:48     20 Feb 10:14
Fri 21 Feb  06:36     Krishna 8 Ashtami       20 Feb 10:14     21 Feb 12:14
Sat 22 Feb  06:35     Krishna 9 Navami        21 Feb 12:14     22 Feb 13:35
Sun 23 Feb  06:34     Krishna 10 Dashami      22 Feb 13:35     23 Feb 14:12
Mon 24 Feb  06:33     Krishna 11 Ekadashi     23 Feb 14:12     24 Feb 14:01
Tue 25 Feb  06:32     Krishna 12 Dwadashi     24 Feb 14:01     25 Feb 13:04
Wed 26 Feb  06:31     Krishna 13 Trayodashi   25 Feb 13:04     26 Feb 11:25
Thu 27 Feb  06:30     Krishna 14 Chaturdashi  26 Feb 11:25     27 Feb 09:10
Fri 28 Feb  06:29     Krishna 15 Aunsi        27 Feb 09:10     28 Feb 06:29  CHECK
  Close call: it ends 0m 13s after sunrise, so the tithi may be Shukla 1 Pratipada.
  Skipped: no sunrise falls in Shukla 1 Pratipada. In doubt: see 28 Feb.
    sunrise 28 Feb 06:29:14, begins 28 Feb 06:29:27, ends 01 Mar 03:31, sunrise 01 Mar 06:28

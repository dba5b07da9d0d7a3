Lunar days for February 2028 AD
DRAFT: check against the official calendar before printing.
Sunrise is at Kathmandu, and times are Nepal Time (UTC+5:45).
CHECK marks a date with a boundary within 15 minutes of its sunrise.

Date        Sunrise   Tithi at sunrise        Begins           Ends
Tue 01 Feb  06:51     Shukla 5 Panchami       31 Jan 07:30     01 Feb 09:43
Wed 02 Feb  06:50     Shukla 6 Shashthi       01 Feb 09:43     02 Feb 11:28
Thu 03 Feb  06:50     Shukla 7 Saptami        02 Feb 11:28     03 Feb 12:36
Fri 04 Feb  06:49     Shukla 8 Ashtami        03 Feb 12:36     04 Feb 13:02
Sat 05 Feb  06:49     Shukla 9 Navami         04 Feb 13:02     05 Feb 12:41
Sun 06 Feb  06:48     Shukla 10 Dashami       05 Feb 12:41     06 Feb 11:33
Mon 07 Feb  06:47     Shukla 11 Ekadashi      06 Feb 11:33     07 Feb 09:39
Tue 08 Feb  06:47     Shukla 12 Dwadashi      07 Feb 09:39     08 Feb 07:06
  Skipped: no sunrise falls in Shukla 13 Trayodashi.
    sunrise 08 Feb 06:47, begins 08 Feb 07:06, ends 09 Feb 04:00, sunrise 09 Feb 06:46
Wed 09 Feb  06:46     Shukla 14 Chaturdashi   09 Feb 04:00     10 Feb 00:30
Thu 10 Feb  06:45     Shukla 15 Purnima       10 Feb 00:30     10 Feb 20:47
Fri 11 Feb  06:45     Krishna 1 Pratipada     10 Feb 20:47     11 Feb 16:59
Sat 12 Feb  06:44     Krishna 2 Dwitiya       11 Feb 16:59     12 Feb 13:18
Sun 13 Feb  06:43     Krishna 3 Tritiya       12 Feb 13:18     13 Feb 09:54
Mon 14 Feb  06:42     Krishna 4 Chaturthi     13 Feb 09:54     14 Feb 06:57  CHECK
  Close call: it ends 14m 22s after sunrise, so the tithi may be Krishna 5 Panchami.
  Skipped: no sunrise falls in Krishna 5 Panchami. In doubt: see 14 Feb.
    sunrise 14 Feb 06:42, begins 14 Feb 06:57, ends 15 Feb 04:35, sunrise 15 Feb 06:42
Tue 15 Feb  06:42     Krishna 6 Shashthi      15 Feb 04:35     16 Feb 02:55
Wed 16 Feb  06:41     Krishna 7 Saptami       16 Feb 02:55     17 Feb 02:01
Thu 17 Feb  06:40     Krishna 8 Ashtami       17 Feb 02:01     18 Feb 01:57
Fri 18 Feb  06:39     Krishna 9 Navami        18 Feb 01:57     19 Feb 02:39
Sat 19 Feb  06:38     Krishna 10 Dashami      19 Feb 02:39     20 Feb 04:03
Sun 20 Feb  06:37     Krishna 11 Ekadashi     20 Feb 04:03     21 Feb 06:00
Mon 21 Feb  06:37     Krishna 12 Dwadashi     21 Feb 06:00     22 Feb 08:22
  Doubled: the first of two dates with Krishna 12 Dwadashi.
    begins 21 Feb 06:00, sunrise 21 Feb 06:37, sunrise 22 Feb 06:36, ends 22 Feb 08:22
Tue 22 Feb  06:36     Krishna 12 Dwadashi     21 Feb 06:00     22 Feb 08:22
  Doubled: the second of two dates with Krishna 12 Dwadashi.
    begins 21 Feb 06:00, sunrise 21 Feb 06:37, sunrise 22 Feb 06:36, ends 22 Feb 08:22
Wed 23 Feb  06:35     Krishna 13 Trayodashi   22 Feb 08:22     23 Feb 10:58
Thu 24 Feb  06:34     Krishna 14 Chaturdashi  23 Feb 10:58     24 Feb 13:41
Fri 25 Feb  06:33     Krishna 15 Aunsi        24 Feb 13:41     25 Feb 16:21
Sat 26 Feb  06:32     Shukla 1 Pratipada      25 Feb 16:21     26 Feb 18:54
Sun 27 Feb  06:31     Shukla 2 Dwitiya        26 Feb 18:54     27 Feb 21:15
Mon 28 Feb  06:30     Shukla 3 Tritiya        27 Feb 21:15     28 Feb 23:17
Tue 29 Feb  06:29     Shukla 4 Chaturthi      28 Feb 23:17     01 Mar 00:58

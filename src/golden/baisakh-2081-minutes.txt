Lunar days for Baisakh 2081 BS (13 Apr 2024 to 13 May 2024 AD)
DRAFT: check against the official calendar before printing.
Sunrise is at Kathmandu, and times are Nepal Time (UTC+5:45).
CHECK marks a date with a boundary within 15 minutes of its sunrise.
Sankranti: 13 Apr 21:15

BS  Date        Sunrise   Lunar month    Tithi at sunrise        Begins           Ends
 1  Sat 13 Apr  05:41     Chaitra        Shukla 5 Panchami       12 Apr 13:27     13 Apr 12:19
 2  Sun 14 Apr  05:40     Chaitra        Shukla 6 Shashthi       13 Apr 12:19     14 Apr 11:59
 3  Mon 15 Apr  05:39     Chaitra        Shukla 7 Saptami        14 Apr 11:59     15 Apr 12:27
 4  Tue 16 Apr  05:38     Chaitra        Shukla 8 Ashtami        15 Apr 12:27     16 Apr 13:39
 5  Wed 17 Apr  05:37     Chaitra        Shukla 9 Navami         16 Apr 13:39     17 Apr 15:29
 6  Thu 18 Apr  05:36     Chaitra        Shukla 10 Dashami       17 Apr 15:29     18 Apr 17:47
 7  Fri 19 Apr  05:35     Chaitra        Shukla 11 Ekadashi      18 Apr 17:47     19 Apr 20:20
 8  Sat 20 Apr  05:34     Chaitra        Shukla 12 Dwadashi      19 Apr 20:20     20 Apr 22:57
 9  Sun 21 Apr  05:33     Chaitra        Shukla 13 Trayodashi    20 Apr 22:57     22 Apr 01:27
10  Mon 22 Apr  05:32     Chaitra        Shukla 14 Chaturdashi   22 Apr 01:27     23 Apr 03:41
11  Tue 23 Apr  05:31     Chaitra        Shukla 15 Purnima       23 Apr 03:41     24 Apr 05:34
  Doubled: the first of two dates with Shukla 15 Purnima. In doubt: see 24 Apr.
    begins 23 Apr 03:41, sunrise 23 Apr 05:31, sunrise 24 Apr 05:30, ends 24 Apr 05:34
12  Wed 24 Apr  05:30     Chaitra        Shukla 15 Purnima       23 Apr 03:41     24 Apr 05:34  CHECK
  Close call: it ends 3m 28s after sunrise, so the tithi may be Krishna 1 Pratipada.
  The lunar month would then be Baisakh.
  Doubled: the second of two dates with Shukla 15 Purnima. In doubt: see 24 Apr.
    begins 23 Apr 03:41, sunrise 23 Apr 05:31, sunrise 24 Apr 05:30, ends 24 Apr 05:34
13  Thu 25 Apr  05:29     Baisakh        Krishna 1 Pratipada     24 Apr 05:34     25 Apr 07:02
14  Fri 26 Apr  05:28     Baisakh        Krishna 2 Dwitiya       25 Apr 07:02     26 Apr 08:02
15  Sat 27 Apr  05:28     Baisakh        Krishna 3 Tritiya       26 Apr 08:02     27 Apr 08:34
16  Sun 28 Apr  05:27     Baisakh        Krishna 4 Chaturthi     27 Apr 08:34     28 Apr 08:38
17  Mon 29 Apr  05:26     Baisakh        Krishna 5 Panchami      28 Apr 08:38     29 Apr 08:13
18  Tue 30 Apr  05:25     Baisakh        Krishna 6 Shashthi      29 Apr 08:13     30 Apr 07:20
19  Wed 01 May  05:24     Baisakh        Krishna 7 Saptami       30 Apr 07:20     01 May 06:01
  Skipped: no sunrise falls in Krishna 8 Ashtami.
    sunrise 01 May 05:24, begins 01 May 06:01, ends 02 May 04:17, sunrise 02 May 05:23
20  Thu 02 May  05:23     Baisakh        Krishna 9 Navami        02 May 04:17     03 May 02:09
21  Fri 03 May  05:23     Baisakh        Krishna 10 Dashami      03 May 02:09     03 May 23:41
22  Sat 04 May  05:22     Baisakh        Krishna 11 Ekadashi     03 May 23:41     04 May 20:56
23  Sun 05 May  05:21     Baisakh        Krishna 12 Dwadashi     04 May 20:56     05 May 17:59
24  Mon 06 May  05:20     Baisakh        Krishna 13 Trayodashi   05 May 17:59     06 May 14:57
25  Tue 07 May  05:20     Baisakh        Krishna 14 Chaturdashi  06 May 14:57     07 May 11:57
26  Wed 08 May  05:19     Baisakh        Krishna 15 Aunsi        07 May 11:57     08 May 09:08
27  Thu 09 May  05:18     Baisakh        Shukla 1 Pratipada      08 May 09:08     09 May 06:37
  Skipped: no sunrise falls in Shukla 2 Dwitiya.
    sunrise 09 May 05:18, begins 09 May 06:37, ends 10 May 04:34, sunrise 10 May 05:18
28  Fri 10 May  05:18     Baisakh        Shukla 3 Tritiya        10 May 04:34     11 May 03:06
29  Sat 11 May  05:17     Baisakh        Shukla 4 Chaturthi      11 May 03:06     12 May 02:20
30  Sun 12 May  05:16     Baisakh        Shukla 5 Panchami       12 May 02:20     13 May 02:20
31  Mon 13 May  05:16     Baisakh        Shukla 6 Shashthi       13 May 02:20     14 May 03:06

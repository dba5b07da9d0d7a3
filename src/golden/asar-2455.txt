Lunar days for Asar 2455 BS (22 Jun 2398 to 22 Jul 2398 AD)
DRAFT: check against the official calendar before printing.
Sunrise is at Kathmandu, and times are Nepal Time (UTC+5:45).
CHECK marks a date with a boundary within 15 minutes of its sunrise.
Sankranti: 20 Jun 20:39:06

BS  Date        Sunrise   Lunar month    Tithi at sunrise        Begins           Ends
 1  Mon 22 Jun  05:09:42  Jestha         Shukla 8 Ashtami        21 Jun 21:46:29  22 Jun 21:28:24
 2  Tue 23 Jun  05:09:57  Jestha         Shukla 9 Navami         22 Jun 21:28:24  23 Jun 21:50:33
 3  Wed 24 Jun  05:10:13  Jestha         Shukla 10 Dashami       23 Jun 21:50:33  24 Jun 22:47:47
 4  Thu 25 Jun  05:10:29  Jestha         Shukla 11 Ekadashi      24 Jun 22:47:47  26 Jun 00:13:58
 5  Fri 26 Jun  05:10:47  Jestha         Shukla 12 Dwadashi      26 Jun 00:13:58  27 Jun 02:02:46
 6  Sat 27 Jun  05:11:05  Jestha         Shukla 13 Trayodashi    27 Jun 02:02:46  28 Jun 04:08:09
 7  Sun 28 Jun  05:11:24  Jestha         Shukla 14 Chaturdashi   28 Jun 04:08:09  29 Jun 06:24:45
  Doubled: the first of two dates with Shukla 14 Chaturdashi.
    begins 28 Jun 04:08:09, sunrise 28 Jun 05:11:24, sunrise 29 Jun 05:11:44, ends 29 Jun 06:24:45
 8  Mon 29 Jun  05:11:44  Jestha         Shukla 14 Chaturdashi   28 Jun 04:08:09  29 Jun 06:24:45
  Doubled: the second of two dates with Shukla 14 Chaturdashi.
    begins 28 Jun 04:08:09, sunrise 28 Jun 05:11:24, sunrise 29 Jun 05:11:44, ends 29 Jun 06:24:45
 9  Tue 30 Jun  05:12:05  Jestha         Shukla 15 Purnima       29 Jun 06:24:45  30 Jun 08:47:47
10  Wed 01 Jul  05:12:27  Asar           Krishna 1 Pratipada     30 Jun 08:47:47  01 Jul 11:12:46
11  Thu 02 Jul  05:12:50  Asar           Krishna 2 Dwitiya       01 Jul 11:12:46  02 Jul 13:34:43
12  Fri 03 Jul  05:13:13  Asar           Krishna 3 Tritiya       02 Jul 13:34:43  03 Jul 15:47:35
13  Sat 04 Jul  05:13:37  Asar           Krishna 4 Chaturthi     03 Jul 15:47:35  04 Jul 17:43:53
14  Sun 05 Jul  05:14:01  Asar           Krishna 5 Panchami      04 Jul 17:43:53  05 Jul 19:15:15
15  Mon 06 Jul  05:14:27  Asar           Krishna 6 Shashthi      05 Jul 19:15:15  06 Jul 20:13:14
16  Tue 07 Jul  05:14:52  Asar           Krishna 7 Saptami       06 Jul 20:13:14  07 Jul 20:30:46
17  Wed 08 Jul  05:15:19  Asar           Krishna 8 Ashtami       07 Jul 20:30:46  08 Jul 20:03:12
18  Thu 09 Jul  05:15:46  Asar           Krishna 9 Navami        08 Jul 20:03:12  09 Jul 18:49:06
19  Fri 10 Jul  05:16:13  Asar           Krishna 10 Dashami      09 Jul 18:49:06  10 Jul 16:50:27
20  Sat 11 Jul  05:16:41  Asar           Krishna 11 Ekadashi     10 Jul 16:50:27  11 Jul 14:12:14
21  Sun 12 Jul  05:17:10  Asar           Krishna 12 Dwadashi     11 Jul 14:12:14  12 Jul 11:01:47
22  Mon 13 Jul  05:17:39  Asar           Krishna 13 Trayodashi   12 Jul 11:01:47  13 Jul 07:28:02
  Skipped: no sunrise falls in Krishna 14 Chaturdashi.
    sunrise 13 Jul 05:17:39, begins 13 Jul 07:28:02, ends 14 Jul 03:40:54, sunrise 14 Jul 05:18:08
23  Tue 14 Jul  05:18:08  Asar           Krishna 15 Aunsi        14 Jul 03:40:54  14 Jul 23:50:47
24  Wed 15 Jul  05:18:37  Asar           Shukla 1 Pratipada      14 Jul 23:50:47  15 Jul 20:08:12
25  Thu 16 Jul  05:19:07  Asar           Shukla 2 Dwitiya        15 Jul 20:08:12  16 Jul 16:43:28
26  Fri 17 Jul  05:19:38  Asar           Shukla 3 Tritiya        16 Jul 16:43:28  17 Jul 13:46:13
27  Sat 18 Jul  05:20:08  Asar           Shukla 4 Chaturthi      17 Jul 13:46:13  18 Jul 11:24:51
28  Sun 19 Jul  05:20:39  Asar           Shukla 5 Panchami       18 Jul 11:24:51  19 Jul 09:45:50
29  Mon 20 Jul  05:21:10  Asar           Shukla 6 Shashthi       19 Jul 09:45:50  20 Jul 08:52:49
30  Tue 21 Jul  05:21:41  Asar           Shukla 7 Saptami        20 Jul 08:52:49  21 Jul 08:46:18
31  Wed 22 Jul  05:22:13  Asar           Shukla 8 Ashtami        21 Jul 08:46:18  22 Jul 09:23:30

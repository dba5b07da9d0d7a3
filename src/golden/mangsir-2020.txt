Lunar days for Mangsir 2020 BS (17 Nov 1963 to 15 Dec 1963 AD)
DRAFT: check against the official calendar before printing.
Sunrise is at Kathmandu, and times are Nepal Time (UTC+5:45).
CHECK marks a date with a boundary within 15 minutes of its sunrise.
Sankranti: 16 Nov 16:19:13

BS  Date        Sunrise   Lunar month    Tithi at sunrise        Begins           Ends
 1  Sun 17 Nov  06:25:36  Kartik         Shukla 1 Pratipada      16 Nov 12:37:03  17 Nov 15:14:10
 2  Mon 18 Nov  06:26:22  Kartik         Shukla 2 Dwitiya        17 Nov 15:14:10  18 Nov 17:48:52
 3  Tue 19 Nov  06:27:08  Kartik         Shukla 3 Tritiya        18 Nov 17:48:52  19 Nov 20:14:48
 4  Wed 20 Nov  06:27:55  Kartik         Shukla 4 Chaturthi      19 Nov 20:14:48  20 Nov 22:24:04
 5  Thu 21 Nov  06:28:42  Kartik         Shukla 5 Panchami       20 Nov 22:24:04  22 Nov 00:07:48
 6  Fri 22 Nov  06:29:28  Kartik         Shukla 6 Shashthi       22 Nov 00:07:48  23 Nov 01:17:09
 7  Sat 23 Nov  06:30:15  Kartik         Shukla 7 Saptami        23 Nov 01:17:09  24 Nov 01:44:41
 8  Sun 24 Nov  06:31:02  Kartik         Shukla 8 Ashtami        24 Nov 01:44:41  25 Nov 01:25:38
 9  Mon 25 Nov  06:31:49  Kartik         Shukla 9 Navami         25 Nov 01:25:38  26 Nov 00:18:35
10  Tue 26 Nov  06:32:35  Kartik         Shukla 10 Dashami       26 Nov 00:18:35  26 Nov 22:25:40
11  Wed 27 Nov  06:33:22  Kartik         Shukla 11 Ekadashi      26 Nov 22:25:40  27 Nov 19:52:04
12  Thu 28 Nov  06:34:08  Kartik         Shukla 12 Dwadashi      27 Nov 19:52:04  28 Nov 16:45:18
13  Fri 29 Nov  06:34:54  Kartik         Shukla 13 Trayodashi    28 Nov 16:45:18  29 Nov 13:14:30
14  Sat 30 Nov  06:35:40  Kartik         Shukla 14 Chaturdashi   29 Nov 13:14:30  30 Nov 09:29:45
  Skipped: no sunrise falls in Shukla 15 Purnima.
    sunrise 30 Nov 06:35:40, begins 30 Nov 09:29:45, ends 01 Dec 05:41:38, sunrise 01 Dec 06:36:26
15  Sun 01 Dec  06:36:26  Poush          Krishna 1 Pratipada     01 Dec 05:41:38  02 Dec 02:00:50
16  Mon 02 Dec  06:37:12  Poush          Krishna 2 Dwitiya       02 Dec 02:00:50  02 Dec 22:37:55
17  Tue 03 Dec  06:37:57  Poush          Krishna 3 Tritiya       02 Dec 22:37:55  03 Dec 19:42:49
18  Wed 04 Dec  06:38:42  Poush          Krishna 4 Chaturthi     03 Dec 19:42:49  04 Dec 17:24:19
19  Thu 05 Dec  06:39:26  Poush          Krishna 5 Panchami      04 Dec 17:24:19  05 Dec 15:49:15
20  Fri 06 Dec  06:40:10  Poush          Krishna 6 Shashthi      05 Dec 15:49:15  06 Dec 15:01:44
21  Sat 07 Dec  06:40:53  Poush          Krishna 7 Saptami       06 Dec 15:01:44  07 Dec 15:02:35
22  Sun 08 Dec  06:41:36  Poush          Krishna 8 Ashtami       07 Dec 15:02:35  08 Dec 15:49:09
23  Mon 09 Dec  06:42:19  Poush          Krishna 9 Navami        08 Dec 15:49:09  09 Dec 17:15:49
24  Tue 10 Dec  06:43:00  Poush          Krishna 10 Dashami      09 Dec 17:15:49  10 Dec 19:14:41
25  Wed 11 Dec  06:43:41  Poush          Krishna 11 Ekadashi     10 Dec 19:14:41  11 Dec 21:36:31
26  Thu 12 Dec  06:44:22  Poush          Krishna 12 Dwadashi     11 Dec 21:36:31  13 Dec 00:11:38
27  Fri 13 Dec  06:45:01  Poush          Krishna 13 Trayodashi   13 Dec 00:11:38  14 Dec 02:50:54
28  Sat 14 Dec  06:45:40  Poush          Krishna 14 Chaturdashi  14 Dec 02:50:54  15 Dec 05:26:36
29  Sun 15 Dec  06:46:18  Poush          Krishna 15 Aunsi        15 Dec 05:26:36  16 Dec 07:52:38
  Doubled: the first of two dates with Krishna 15 Aunsi.
    begins 15 Dec 05:26:36, sunrise 15 Dec 06:46:18, sunrise 16 Dec 06:46:55, ends 16 Dec 07:52:38
Lost month: no new moon falls in the sun's Mangsir.
    new moon 16 Nov 12:37:03, sankranti 16 Nov 16:19:13, sankranti 16 Dec 06:54:24, new moon 16 Dec 07:52:38
CHECK the lunar months: new moon 16 Nov 12:37:03, sankranti 16 Nov 16:19:13
CHECK the lunar months: new moon 16 Dec 07:52:38, sankranti 16 Dec 06:54:24

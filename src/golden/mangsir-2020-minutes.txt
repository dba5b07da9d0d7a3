Lunar days for Mangsir 2020 BS (17 Nov 1963 to 15 Dec 1963 AD)
DRAFT: check against the official calendar before printing.
Sunrise is at Kathmandu, and times are Nepal Time (UTC+5:45).
CHECK marks a date with a boundary within 15 minutes of its sunrise.
Sankranti: 16 Nov 16:19

BS  Date        Sunrise   Lunar month    Tithi at sunrise        Begins           Ends
 1  Sun 17 Nov  06:26     Kartik         Shukla 1 Pratipada      16 Nov 12:37     17 Nov 15:14
 2  Mon 18 Nov  06:26     Kartik         Shukla 2 Dwitiya        17 Nov 15:14     18 Nov 17:49
 3  Tue 19 Nov  06:27     Kartik         Shukla 3 Tritiya        18 Nov 17:49     19 Nov 20:15
 4  Wed 20 Nov  06:28     Kartik         Shukla 4 Chaturthi      19 Nov 20:15     20 Nov 22:24
 5  Thu 21 Nov  06:29     Kartik         Shukla 5 Panchami       20 Nov 22:24     22 Nov 00:08
 6  Fri 22 Nov  06:29     Kartik         Shukla 6 Shashthi       22 Nov 00:08     23 Nov 01:17
 7  Sat 23 Nov  06:30     Kartik         Shukla 7 Saptami        23 Nov 01:17     24 Nov 01:45
 8  Sun 24 Nov  06:31     Kartik         Shukla 8 Ashtami        24 Nov 01:45     25 Nov 01:26
 9  Mon 25 Nov  06:32     Kartik         Shukla 9 Navami         25 Nov 01:26     26 Nov 00:19
10  Tue 26 Nov  06:33     Kartik         Shukla 10 Dashami       26 Nov 00:19     26 Nov 22:26
11  Wed 27 Nov  06:33     Kartik         Shukla 11 Ekadashi      26 Nov 22:26     27 Nov 19:52
12  Thu 28 Nov  06:34     Kartik         Shukla 12 Dwadashi      27 Nov 19:52     28 Nov 16:45
13  Fri 29 Nov  06:35     Kartik         Shukla 13 Trayodashi    28 Nov 16:45     29 Nov 13:15
14  Sat 30 Nov  06:36     Kartik         Shukla 14 Chaturdashi   29 Nov 13:15     30 Nov 09:30
  Skipped: no sunrise falls in Shukla 15 Purnima.
    sunrise 30 Nov 06:36, begins 30 Nov 09:30, ends 01 Dec 05:42, sunrise 01 Dec 06:36
15  Sun 01 Dec  06:36     Poush          Krishna 1 Pratipada     01 Dec 05:42     02 Dec 02:01
16  Mon 02 Dec  06:37     Poush          Krishna 2 Dwitiya       02 Dec 02:01     02 Dec 22:38
17  Tue 03 Dec  06:38     Poush          Krishna 3 Tritiya       02 Dec 22:38     03 Dec 19:43
18  Wed 04 Dec  06:39     Poush          Krishna 4 Chaturthi     03 Dec 19:43     04 Dec 17:24
19  Thu 05 Dec  06:39     Poush          Krishna 5 Panchami      04 Dec 17:24     05 Dec 15:49
20  Fri 06 Dec  06:40     Poush          Krishna 6 Shashthi      05 Dec 15:49     06 Dec 15:02
21  Sat 07 Dec  06:41     Poush          Krishna 7 Saptami       06 Dec 15:02     07 Dec 15:03
22  Sun 08 Dec  06:42     Poush          Krishna 8 Ashtami       07 Dec 15:03     08 Dec 15:49
23  Mon 09 Dec  06:42     Poush          Krishna 9 Navami        08 Dec 15:49     09 Dec 17:16
24  Tue 10 Dec  06:43     Poush          Krishna 10 Dashami      09 Dec 17:16     10 Dec 19:15
25  Wed 11 Dec  06:44     Poush          Krishna 11 Ekadashi     10 Dec 19:15     11 Dec 21:37
26  Thu 12 Dec  06:44     Poush          Krishna 12 Dwadashi     11 Dec 21:37     13 Dec 00:12
27  Fri 13 Dec  06:45     Poush          Krishna 13 Trayodashi   13 Dec 00:12     14 Dec 02:51
28  Sat 14 Dec  06:46     Poush          Krishna 14 Chaturdashi  14 Dec 02:51     15 Dec 05:27
29  Sun 15 Dec  06:46     Poush          Krishna 15 Aunsi        15 Dec 05:27     16 Dec 07:53
  Doubled: the first of two dates with Krishna 15 Aunsi.
    begins 15 Dec 05:27, sunrise 15 Dec 06:46, sunrise 16 Dec 06:47, ends 16 Dec 07:53
Lost month: no new moon falls in the sun's Mangsir.
    new moon 16 Nov 12:37, sankranti 16 Nov 16:19, sankranti 16 Dec 06:54, new moon 16 Dec 07:53
CHECK the lunar months: new moon 16 Nov 12:37, sankranti 16 Nov 16:19
CHECK the lunar months: new moon 16 Dec 07:53, sankranti 16 Dec 06:54

The old and new methods compared
DRAFT: check against the official calendar before printing.
Sunrise is at Kathmandu, and times are Nepal Time (UTC+5:45).
CHECK marks a date with a boundary within 15 minutes of its sunrise.

                  Close  Skipped  Skipped  Doubled  Doubled
Years AD   Dates  calls   by old   by new   by old   by new  Differences  Unexplained
1899-1899    365      8       16       16       10       10            5            0
1900-1900    365      6       17       17       11       11            0            0
Total        730     14       33       33       21       21            5            0

The two methods agree except at close calls.
A date is listed as a difference if the methods differ on its tithi, a skip or a doubling.
Each is followed by its entry in the new tables.

1899-03-22: close call, with a boundary 3m 04s before sunrise 23 Mar 06:04:58
  Old: Shukla 11 Ekadashi, doubled on the next date
  New: Shukla 11 Ekadashi
Wed 22 Mar  06:06:06  Shukla 11 Ekadashi      22 Mar 03:28:53  23 Mar 06:01:54

1899-03-23: close call, with a boundary 3m 04s before sunrise 23 Mar 06:04:58
  Old: Shukla 11 Ekadashi, doubled from the date before
  New: Shukla 12 Dwadashi, doubled on the next date
Thu 23 Mar  06:04:58  Shukla 12 Dwadashi      23 Mar 06:01:54  24 Mar 08:15:42  CHECK
  Close call: it begins 3m 04s before sunrise, so the tithi may be Shukla 11 Ekadashi.
  Doubled: the first of two dates with Shukla 12 Dwadashi. In doubt: see 23 Mar.
    begins 23 Mar 06:01:54, sunrise 23 Mar 06:04:58, sunrise 24 Mar 06:03:50, ends 24 Mar 08:15:42

1899-03-24: close call, with a boundary 3m 04s before sunrise 23 Mar 06:04:58
  Old: Shukla 12 Dwadashi
  New: Shukla 12 Dwadashi, doubled from the date before
Fri 24 Mar  06:03:50  Shukla 12 Dwadashi      23 Mar 06:01:54  24 Mar 08:15:42
  Doubled: the second of two dates with Shukla 12 Dwadashi. In doubt: see 23 Mar.
    begins 23 Mar 06:01:54, sunrise 23 Mar 06:04:58, sunrise 24 Mar 06:03:50, ends 24 Mar 08:15:42

1899-12-02: close call, with a boundary 5m 27s before sunrise 03 Dec 06:38:29
  Old: Krishna 14 Chaturdashi
  New: Krishna 14 Chaturdashi, and then skips Krishna 15 Aunsi
Sat 02 Dec  06:37:44  Krishna 14 Chaturdashi  01 Dec 08:08:21  02 Dec 07:37:15
  Skipped: no sunrise falls in Krishna 15 Aunsi. In doubt: see 03 Dec.
    sunrise 02 Dec 06:37:44, begins 02 Dec 07:37:15, ends 03 Dec 06:33:02, sunrise 03 Dec 06:38:29

1899-12-03: close call, with a boundary 5m 27s before sunrise 03 Dec 06:38:29
  Old: Krishna 15 Aunsi, and then skips Shukla 1 Pratipada
  New: Shukla 1 Pratipada
Sun 03 Dec  06:38:29  Shukla 1 Pratipada      03 Dec 06:33:02  04 Dec 05:01:19  CHECK
  Close call: it begins 5m 27s before sunrise, so the tithi may be Krishna 15 Aunsi.

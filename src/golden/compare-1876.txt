The old and new methods compared
DRAFT: check against the official calendar before printing.
Sunrise is at Kathmandu, and times are Nepal Time (UTC+5:45).
CHECK marks a date with a boundary within 15 minutes of its sunrise.

                  Close  Skipped  Skipped  Doubled  Doubled
Years AD   Dates  calls   by old   by new   by old   by new  Differences  Unexplained
1876-1876    366      7       18       18       11       11            3            0
Total        366      7       18       18       11       11            3            0

The two methods agree except at close calls.
A date is listed as a difference if the methods differ on its tithi, a skip or a doubling.
Each is followed by its entry in the new tables.

1876-01-01: close call, with a boundary 3m 55s before sunrise 31 Dec 06:54:22
  Old: Shukla 4 Chaturthi
  New: Shukla 4 Chaturthi, doubled from the date before
Sat 01 Jan  06:54:40  Shukla 4 Chaturthi      31 Dec 06:50:27  01 Jan 08:13:48
  Doubled: the second of two dates with Shukla 4 Chaturthi. In doubt: see 31 Dec.
    begins 31 Dec 06:50:27, sunrise 31 Dec 06:54:22, sunrise 01 Jan 06:54:40, ends 01 Jan 08:13:48

1876-09-16: close call, with a boundary 2m 43s before sunrise 17 Sep 05:49:42
  Old: Krishna 13 Trayodashi
  New: Krishna 13 Trayodashi, and then skips Krishna 14 Chaturdashi
Sat 16 Sep  05:49:14  Krishna 13 Trayodashi   15 Sep 10:49:51  16 Sep 08:12:51
  Skipped: no sunrise falls in Krishna 14 Chaturdashi. In doubt: see 17 Sep.
    sunrise 16 Sep 05:49:14, begins 16 Sep 08:12:51, ends 17 Sep 05:46:59, sunrise 17 Sep 05:49:42

1876-09-17: close call, with a boundary 2m 43s before sunrise 17 Sep 05:49:42
  Old: Krishna 14 Chaturdashi, and then skips Krishna 15 Aunsi
  New: Krishna 15 Aunsi
Sun 17 Sep  05:49:42  Krishna 15 Aunsi        17 Sep 05:46:59  18 Sep 03:39:27  CHECK
  Close call: it begins 2m 43s before sunrise, so the tithi may be Krishna 14 Chaturdashi.

# Notes

## Rules that must always hold
1. Every date gets the tithi that's in effect at its sunrise.
2. A tithi ends when the moon has gained another twelve degrees on the sun, and the next one begins
   at that same second.
3. Every skipped or doubled tithi is pointed out, and follows from the sunrise and boundary times
   that are printed beside it.
4. A date with a boundary too near its sunrise to trust is always marked for the editor.
5. The old and new methods agree except at those close calls, and no difference goes unreported.
6. Every table says that it's a draft, to be checked against the official calendar.
7. An impossible answer from the C module, or a crash, stops the program before it prints anything.
8. In `almanac`, every date of the year appears once, in order, with just the tithi, times, mark and
   notes that `table` gives it. The only note that's added is rule 14's.
9. Every extra or lost month is pointed out, and follows from the new moon and sankranti times that
   are printed beside it.
10. If a date's own lunar month rests on a sankranti within 18 hours of a new moon, that's always
    marked in its table.
11. With `--minutes`, every date has the same tithi, lunar month, mark and notes as without it.
12. No printed time is more than 30 seconds from the exact one.
13. No almanac is printed, in whole or in part, for a year that doesn't have 365 or 366 dates.
14. In an almanac, a close call that could change a date's lunar month always names the other month,
    and no other close call does.

## Other rules
- A tithi that begins in the very second of sunrise is the date's tithi. One that ends then is not.
- A boundary exactly 15 minutes from sunrise is a close call.
- A skipped tithi is noted under the date on which it begins, and a doubled one under both its dates.
- A skip or a doubling is "in doubt" if either of its two sunrises is a close call.
- "Next year" goes by the date in Nepal.
- If `compare` refuses backward years and one of them wasn't given, it names that year as the default.
- A close call only explains a difference if the old method chose the tithi just across that boundary.
- One missed boundary is listed under each date whose entry it changes: its own, the one before, and
  the one after if they share a tithi. Which years are compared has no effect on whether a date is listed.
- The totals count a skip or a doubling once, in the century of its first sunrise.
- An answer from the C module is impossible if it's an angle outside 0 to 360 degrees, a sunrise outside
  04:00:00 to 08:00:00, a tithi outside 1 to 30, or not a number. An angle of exactly 360 counts as 0.
- The ayanamsa is 23.857 degrees as 2000 AD begins in Nepal, and grows evenly by 0.01397 every 365.25
  days. It's taken, unrounded, off the C module's sun, which is read to a millionth of a degree.
- A sankranti is the first second at which the rest has reached a multiple of 30 degrees. Baisakh's is
  at 0, in AD year YEAR − 57.
- A new moon is the second at which Shukla 1 begins. A sankranti in that very second counts as before it.
- A date that's Shukla at sunrise takes the name of the sun's month at the new moon that begins its
  lunation, and a Krishna date at the one that ends it. The official lengths never affect these names.
- A lunation with no sankranti is an extra month, and both its halves are "Adhik". One with two loses
  the month that the first of them begins.
- The other month is the one that the date would have if its sunrise fell just across the close call's
  boundary. It's named straight after the "Close call" line, and "Adhik" counts as part of a name.
- An almanac table ends with the extra and lost months among the lunations that hold any of its sunrises.
  Then each new moon that begins or ends one of those lunations gets one CHECK line if a sankranti is
  within 18 hours of it, inclusive. Both lists are in order of time.
- `almanac` refuses a year in which any month's first date, or next year's 1 Baisakh, is more than two
  days from its sankranti's date, even with `--month`. It names the first such month, with both dates.
  Only if there's none does it refuse lengths that don't add up to 365 or 366, and it gives their total.
- `--lengths` is twelve numbers from 29 to 32, with commas and nothing else between them.
- `--minutes` rounds to the nearest minute, and 30 seconds up. A time that rounds up to midnight takes
  the next date. Refusals still go by, and name, a sankranti's exact date.
- With `--minutes`, each column begins where it does without, and CHECK is two spaces after the last time.
- Equal times in a note on a skipped or doubled tithi, or an extra or lost month, always mean that the
  boundary or sankranti came first. So if one comes after the sunrise or new moon beside it, but would
  round to the same minute, those two times keep their seconds in that note. All other times are rounded.

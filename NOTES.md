# Notes

## Rules that must always hold
1. Every date gets the tithi that's in effect at its sunrise.
2. A tithi ends when the moon has gained another twelve degrees on the sun, and the next one begins
   at that same second.
3. Every skipped or doubled tithi, and every extra or lost month, is pointed out, and follows from the
   times that are printed beside it.
4. A date with a boundary too near its sunrise to trust is always marked for the editor.
5. The old and new methods agree except at those close calls, and no difference goes unreported.
6. Every table says that it's a draft, to be checked against the official calendar.
7. An impossible answer from the C module, or a crash, stops the program before it prints anything.
   Impossible means an angle outside 0 to 360 degrees, a sunrise outside 04:00:00 to 08:00:00, a tithi
   outside 1 to 30, or not a number. An angle of exactly 360 counts as 0.
8. In `almanac`, every date of the year appears once, in order, with just the tithi, times, mark and
   notes that `table` gives it. The only note that's added is rule 9's.
9. In `almanac`, a close call names the other lunar month just if the date would have another one with
   its sunrise just across the boundary. That comes straight after the "Close call" line, and "Adhik"
   counts as part of a name.
10. If a date's own lunar month rests on a sankranti within 18 hours of a new moon, inclusive, that's
    always marked in its table.
11. With `--minutes`, every date has the same tithi, lunar month, mark and notes as without it, and no
    printed time is more than 30 seconds from the exact one.
12. No almanac is printed, in whole or in part, for a year that doesn't have 365 or 366 dates, or in which
    a month or the next year begins more than two days from its sankranti's date. The refusal names the
    first such month, with both exact dates. Only if there's none does it give the wrong total.

## Other rules
- A tithi that begins in the very second of sunrise is the date's tithi. One that ends then is not.
- A boundary exactly 15 minutes from sunrise is a close call.
- A skipped tithi is noted under the date on which it begins, and a doubled one under both its dates.
  Either is "in doubt" if one of its two sunrises is a close call.
- "Next year" goes by the date in Nepal.
- If `compare` refuses backward years and one of them wasn't given, it names that year as the default.
- A close call only explains a difference if the old method chose the tithi just across that boundary.
- One missed boundary is listed under each date whose entry it changes: its own, the one before, and
  the one after if they share a tithi. Which years are compared has no effect on whether a date is listed.
- The totals count a skip or a doubling once, in the century of its first sunrise.
- A sankranti is the first second at which the sun, less the ayanamsa, has reached a multiple of 30
  degrees. Baisakh's is at 0, in AD year YEAR − 57. The ayanamsa is 23.857 degrees as 2000 AD begins in
  Nepal, and grows evenly by 0.01397 every 365.25 days. It's taken, unrounded, off the C module's sun, which
  is read to a millionth of a degree.
- A new moon is the second at which Shukla 1 begins. A sankranti in that very second counts as before it.
- A date's lunar month goes by the lunation that holds its sunrise, and never by the official lengths.
- The notes at the end of an almanac's table are on the lunations that hold any of its sunrises. Their extra
  and lost months come first, and then one CHECK line for each doubtful new moon that begins or ends one of
  them. Both lists are in order of time.
- `--lengths` is twelve numbers from 29 to 32, with commas and nothing else between them.
- With `--minutes`, each column begins where it does without, and CHECK is two spaces after the last time.

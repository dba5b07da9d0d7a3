# Notes

## Open questions
- **Are the months Gregorian or Bikram Sambat?** The spec doesn't say. They're Gregorian, and every
  heading says AD, because the lengths of Bikram Sambat months are announced officially and the spec
  gives none. A Bikram Sambat year needs the tables of two AD years, from April to April. Someone who
  asks for `table 2084`, meaning Bikram Sambat, gets 2084 AD, and only the headings say so.
- **Which astronomy does the official calendar follow?** The drafts approximate the sun and moon as
  they're observed. A calendar that's reckoned by the Surya Siddhanta can put a boundary hours away
  from that, and the margin of doubt doesn't cover such a gap.
- **Should the program doubt the C module's possible answers?** It doesn't. If an edit to the module
  put its moon a degree out, the tables would be two hours out with no warning, and only the tests
  would notice. The alternative is a second astronomy in Stet, to check each run against.
- **Should a C module that hangs or crashes get a time limit and a plain message?** The spec doesn't
  say, and the shop's module does neither. Today a hang waits forever, and a crash prints a stack trace.

## Rules that must always hold
1. Every date gets the tithi that's in effect at its sunrise.
2. A tithi ends when the moon has gained another twelve degrees on the sun, and the next one begins
   at that same second.
3. Every skipped or doubled tithi is pointed out, and follows from the sunrise and boundary times
   that are printed beside it.
4. A date with a boundary too near its sunrise to trust is always marked for the editor.
5. The old and new methods agree except at those close calls, and no difference goes unreported.
6. Every table says that it's a draft, to be checked against the official calendar.
7. An impossible answer from the C module, or a crash, stops the program before it prints anything.

## Other rules
- A tithi that begins in the very second of sunrise is the date's tithi. One that ends then is not.
- A boundary exactly 15 minutes from sunrise is a close call.
- A skipped tithi is noted under the date on which it begins, and a doubled one under both its dates.
- A skip or a doubling is "in doubt" if either of its two sunrises is a close call.
- "Next year" goes by the date in Nepal.
- A close call only explains a difference if the old method chose the tithi just across that boundary.
- One missed boundary is listed under each date whose entry it changes: its own, the one before, and
  the one after if they share a tithi. Which years are compared has no effect on whether a date is listed.
- The totals count a skip or a doubling once, in the century of its first sunrise.
- An answer from the C module is impossible if it's an angle outside 0 to 360 degrees, a sunrise outside
  04:00:00 to 08:00:00, a tithi outside 1 to 30, or not a number. An angle of exactly 360 counts as 0.

# Lunar days

Drafts the tithi (lunar day) tables for a Nepali almanac, and compares them with the print shop's
older calculation. **The tables are drafts, to be checked against the official calendar.**

Build it with `stet build`, which needs a C compiler. Keep tmp/main.foreign beside tmp/main.

    tmp/main table                            # next year's twelve tables
    tmp/main table 2028 --month 2             # one month
    tmp/main compare                          # old against new, 1800 to 2199, in about 10 seconds
    tmp/main compare --from 2028 --to 2028

Years and months are Gregorian, from 1600 to 2399 AD. Sunrise is at Kathmandu, and times are
UTC+5:45 in every century. A date in a table looks like this:

    Date        Sunrise   Tithi at sunrise        Begins           Ends
    Mon 14 Feb  06:42:22  Krishna 4 Chaturthi     13 Feb 09:54:08  14 Feb 06:56:44  CHECK
      Close call: it ends 14m 22s after sunrise, so the tithi may be Krishna 5 Panchami.
      Skipped: no sunrise falls in Krishna 5 Panchami. In doubt: see 14 Feb.
        sunrise 14 Feb 06:42:22, begins 14 Feb 06:56:44, ends 15 Feb 04:34:31, sunrise 15 Feb 06:41:35

`compare` counts each method's skipped and doubled days by century, and then lists every difference.
It exits with 1 if there's one that no close call explains. Either command exits with 2 for a wrong
command line or a missing tmp/main.foreign, with 3 if output was lost or a boundary couldn't be found,
and with 101 and a stack trace if the C module crashes or gives an impossible answer.

## The two methods
- **The shop's C module,** legacy/panchanga.c, has short formulas for the sun, the moon and sunrise
  (the sun's upper edge, over a level horizon). Its reckoning advances ten minutes at a time, so it
  misses a boundary between its last step and sunrise. It runs in a sandbox, with no access to your
  files or the network.
- **The new reckoning** asks that module for the astronomy, and solves for each boundary to the
  second. The seconds are printed so that each decision can be followed, but they're only good to a
  few minutes.
- **The margin of doubt is 15 minutes,** which marks about eight dates a year. It allows about 3
  minutes for the sun and moon, 4 for other definitions of sunrise, and the rest for weather and for
  the earth's uncertain spin in distant years. It's also longer than the old method's step.

## What's proved
These hold whatever the C module answers, whenever the program gets a result. That it gets one is
only tested.

**The reckoning**
- Each date gets the tithi whose beginning and end enclose the C module's sunrise for it. So do the
  mornings just before and after a month, which decide what's skipped or doubled at its ends.
- Each of those boundaries, and a skipped tithi's too, is a second at which the C module's moon has
  completed the tithi's multiple of twelve degrees on the sun, and hadn't a second earlier. The proof
  says nothing of where that moon is in between.
- A tithi counts as skipped just when the next date would otherwise pass over it, and it then lies
  between the two sunrises. It counts as doubled just when it holds both sunrises.
- A date is a close call just when its tithi begins or ends within 15 minutes of sunrise.

**The comparison**
- The centuries hold each date of the years asked for just once, and no other date.
- Each date's new tithi is set beside the one that the C module's old reckoning gave that same date.
- The differences are just the dates on which the methods differ about the date's tithi, the next
  date's, or whether it repeats the one before. That takes in every skip or doubling that either
  method would note under a date and the other wouldn't, even on the first date.
- A difference is unexplained unless each old tithi that causes it is the one just across a close
  call's boundary. The report says that the methods agree, and `compare` returns 0, if none is
  unexplained. Otherwise it says that they disagree, and returns 1. So after a 0, both methods gave the
  same tithi to every date that isn't a close call.
- Each century's counts of dates, close calls, skips and doublings are right.

**The text**
- What `table` prints has the whole table of each month that was asked for.
- A month's table has the draft label, and an entry for each of its dates, once and in order.
- An entry begins with a row that has its sunrise, its tithi and both boundaries. It has CHECK if it's
  a close call, and a note for each skip or doubling that has the tithi and the four times that show it.
- What `compare` prints has the draft label, and a paragraph for each difference, once and in order.
  The paragraph begins with its date, is headed UNEXPLAINED just if it is so, and has the date's entry.
- No table or report is printed until the C module has given its last answer.

## What's only tested or checked
- **The rest of what a row, a note or a difference says is only tested.** That includes how names, dates
  and times are spelled, which label each has, and that there's no needless mark or note. So are the
  printed table of totals, reading the command line, the months' order and that no other is printed,
  the other exit codes, and that the comparison's 0 or 1 reaches the shell.
  test/audit.py reads all 800 years of tables, and works out every mark, note, difference and total
  again from the printed times and its own list of names. It has to estimate the two mornings just
  outside those years, which are hours from any boundary.
- **That the methods agree except at close calls** is checked on every comparison, and tested for all
  800 years. So is the solver's finding every boundary.
- **The astronomy is only tested,** along with src/shop.c's conversion of its units, against other
  formulas and a few known eclipses, festivals and sunrises. Those formulas and values were written
  from memory, and no official calendar was at hand. Every new and full moon in the 800 years is
  within five minutes of a separate series, and all thirty boundaries, in months drawn at random, are
  within three and a half of the series that the module shortens. Both share the module's estimate of
  the earth's spin, so nothing tests that.
- **The C module's answers are checked as they arrive.** An impossible angle, sunrise or tithi, or a
  crash, stops the program before it prints anything. test/faulty_module.py builds the program around
  a faulty module to try each of those. An answer that's wrong but possible isn't caught this way,
  and `compare` may miss it too, since both methods use the same astronomy. If the module never
  answers, the program waits for it.

# Lunar days

Drafts the tithi (lunar day) tables for a Nepali almanac, and compares them with the print shop's
older calculation. **The tables are drafts, to be checked against the official calendar.**

Build it with `stet build`, which needs a C compiler. Keep tmp/main.foreign beside tmp/main.

    tmp/main table                            # next year's twelve tables
    tmp/main table 2028 --month 2             # one month
    tmp/main table 2028 --minutes             # with times to the nearest minute
    tmp/main almanac 2082 --starts 2025-04-14 --lengths 31,31,32,31,31,31,30,29,30,29,30,30
    tmp/main compare                          # old against new, 1800 to 2199, in about 10 seconds
    tmp/main compare --from 2028 --to 2028

For `table` and `compare`, years and months are Gregorian, from 1600 to 2399 AD. For Bikram Sambat,
use `almanac`. Sunrise is at Kathmandu, and times are UTC+5:45 in every century. A date in a table
looks like this:

    Date        Sunrise   Tithi at sunrise        Begins           Ends
    Mon 14 Feb  06:42:22  Krishna 4 Chaturthi     13 Feb 09:54:08  14 Feb 06:56:44  CHECK
      Close call: it ends 14m 22s after sunrise, so the tithi may be Krishna 5 Panchami.
      Skipped: no sunrise falls in Krishna 5 Panchami. In doubt: see 14 Feb.
        sunrise 14 Feb 06:42:22, begins 14 Feb 06:56:44, ends 15 Feb 04:34:31, sunrise 15 Feb 06:41:35

`compare` counts each method's skipped and doubled days by century, and then lists every difference.
It exits with 1 if there's one that no close call explains. Every command exits with 2 for a wrong
command line or a missing tmp/main.foreign, with 3 if output was lost or a boundary or sankranti couldn't
be found, and with 101 and a stack trace if the C module crashes or gives an impossible answer.

## The Bikram Sambat year
`almanac` prints Baisakh to Chaitra of a year from 1657 to 2455, or one of them with `--month N`. Give
it the official AD date of 1 Baisakh and the twelve months' lengths. It refuses them, with exit code 2,
if a month or the next year would begin more than two days from its sankranti's date.

Each date has the entry that `table` gives it, with its day number and lunar month added:

    BS  Date        Sunrise   Lunar month    Tithi at sunrise        Begins           Ends
    30  Wed 13 Jun  05:07:24  Adhik Jestha   Krishna 15 Aunsi        13 Jun 04:49:38  14 Jun 01:28:40
    31  Thu 14 Jun  05:07:29  Jestha         Shukla 1 Pratipada      14 Jun 01:28:40  14 Jun 21:57:02
    Extra month: no sankranti falls in Adhik Jestha.
        sankranti 15 May 05:11:49, new moon 15 May 17:33:41, new moon 14 Jun 01:28:40, sankranti 15 Jun 11:47:11
    CHECK the lunar months: new moon 15 May 17:33:41, sankranti 15 May 05:11:49

A Shukla date is named after the sun's month at the new moon before it, and a Krishna date at the one
after. A table ends with notes on any extra or lost month, and a CHECK line for each of its lunations'
new moons that's within 18 hours of a sankranti. NOTES.md has the exact rules.

## Times to the minute
With `--minutes`, `table` and `almanac` print times of day as HH:MM, in headings, rows and notes.
`compare` doesn't take it. Times go to the nearest minute, and 30 seconds up, so 31 Dec 23:59:45 is
01 Jan 00:00. Tithis, lunar months, marks, notes and refusals are still decided by the exact seconds,
and a close call's gap keeps them.

**About one year in eight has a note in which two times keep their seconds,** because rounding would
make them contradict it. Here "begins 28 Feb 06:29" would put the sunrise in the skipped tithi:

    Fri 28 Feb  06:29     Krishna 15 Aunsi        27 Feb 09:10     28 Feb 06:29  CHECK
      Close call: it ends 0m 13s after sunrise, so the tithi may be Shukla 1 Pratipada.
      Skipped: no sunrise falls in Shukla 1 Pratipada. In doubt: see 28 Feb.
        sunrise 28 Feb 06:29:14, begins 28 Feb 06:29:27, ends 01 Mar 03:31, sunrise 01 Mar 06:28

So among such a note's four times, equal ones always mean that the boundary or sankranti came first.
In a row they may not, but the close call below it says which did.

## Limits
- **A length that's a day out can go unnoticed,** and so can `--starts`, since the check allows two
  days. Dates then get the wrong day number, or the wrong table. Their tithis and lunar months don't change.
- **The sun and moon are the observed ones.** A calendar that's reckoned by the Surya Siddhanta can put a
  tithi's boundary hours from ours, which the 15-minute margin doesn't cover, and a sankranti many hours.
- **There's no second astronomy.** An answer from the C module that's wrong but possible isn't caught,
  and `compare` may miss it too, since both methods use the same sun and moon.
- **A C module that hangs is waited for,** with no time limit. One that crashes gives only a stack trace.

## The two methods
- **The shop's C module,** legacy/panchanga.c, has short formulas for the sun, the moon and sunrise
  (the sun's upper edge, over a level horizon). Its reckoning advances ten minutes at a time, so it
  misses a boundary between its last step and sunrise. It runs in a sandbox, with no access to your
  files or the network.
- **The new reckoning** asks that module for the astronomy, and solves for each boundary to the
  second. Without `--minutes`, the seconds are printed so that each decision can be followed, but
  they're only good to a few minutes.
- **The margin of doubt is 15 minutes,** which marks about eight dates a year. It allows about 3
  minutes for the sun and moon, 4 for other definitions of sunrise, and the rest for weather and for
  the earth's uncertain spin in distant years. It's also longer than the old method's step.

## What's proved
These hold whatever the C module answers, whenever the program gets a result. That it gets one is
only tested.

**The reckoning**
- Each date gets the tithi whose beginning and end enclose the C module's sunrise for it. So do the
  mornings just before and after a month, which decide what's skipped or doubled at its ends.
- Each of those boundaries, and a skipped tithi's too, is a second at which the C module's moon has
  completed the tithi's multiple of twelve degrees on the sun, and hadn't a second earlier. The proof
  says nothing of where that moon is in between.
- A tithi counts as skipped just when the next date would otherwise pass over it, and it then lies
  between the two sunrises. It counts as doubled just when it holds both sunrises.
- A date is a close call just when its tithi begins or ends within 15 minutes of sunrise.

**The comparison**
- The centuries hold each date of the years asked for just once, and no other date.
- Each date's new tithi is set beside the one that the C module's old reckoning gave that same date.
- The differences are just the dates on which the methods differ about the date's tithi, the next
  date's, or whether it repeats the one before. That takes in every skip or doubling that either
  method would note under a date and the other wouldn't, even on the first date.
- A difference is unexplained unless each old tithi that causes it is the one just across a close
  call's boundary. The report says that the methods agree, and `compare` returns 0, if none is
  unexplained. Otherwise it says that they disagree, and returns 1. So after a 0, both methods gave the
  same tithi to every date that isn't a close call.
- Each century's counts of dates, close calls, skips and doublings are right.

**The Bikram Sambat year**
- Each sankranti is a second at which the C module's sun, less the exact ayanamsa, has reached its
  month's multiple of 30 degrees, and hadn't a second earlier. Each new moon is such a second for
  Shukla 1. The proof says nothing of where the sun and moon are in between.
- The twelve months run on from `--starts` with the given lengths, and no gap or overlap. Once its
  sankrantis are found, a year is refused just if one of the thirteen first dates is too far from its own.
- A date's lunar month comes from the lunation that holds its sunrise: the sun's month at the opening
  new moon for Shukla, and at the closing one for Krishna. It's Adhik just if no sankranti falls in it.
- A month counts as lost just when the names would otherwise pass over it, and both its sankrantis then
  lie in that lunation. A new moon is in doubt just when a sankranti is within 18 hours of it.

**The text**
- What `table` prints has the whole table of each month that was asked for.
- A month's table has the draft label, and an entry for each of its dates, once and in order.
- An entry begins with a row that has its sunrise, its tithi and both boundaries. It has CHECK if it's
  a close call, and a note for each skip or doubling that has the tithi and the four times that show it.
- `almanac` prints the tables of just the months that were asked for, once and in order. Each has the
  draft label, its sankranti, and an entry for each of its dates, once and in order. That's an entry as
  above, with only the day number and the lunar month added.
- An almanac's table ends with a note for each extra or lost month among its sunrises' lunations, which
  has the name and the four times that show it. Then each of their new moons that's in doubt has one
  CHECK line, with both times. Nothing else follows the entries.
- What `compare` prints has the draft label, and a paragraph for each difference, once and in order.
  The paragraph begins with its date, is headed UNEXPLAINED just if it is so, and has the date's entry.
- No table or report is printed until the C module has given its last answer.

**Times to the minute**
- All of the above holds with `--minutes` too, with each of those times rounded.
- A time is rounded to the nearest minute, and 30 seconds up, so it's within 30 seconds of the exact one.
  It's spelled as that minute's first second would be, date included, without the ":00".
- Rounding never reverses two times. In a note on a skip, a doubling, or an extra or lost month, the
  boundary or sankranti that has to come after a sunrise or new moon is printed as later than it. Those two
  keep their seconds only if they'd round to the same minute.

## What's only tested or checked
- **The rest of what a row, a note or a difference says is only tested.** That includes how names, dates
  and times are spelled, which label each has, and that there's no needless mark or note. So are the
  printed table of totals, reading the command line, the order of `table`'s months and that no other is
  printed, which month a refusal names, the other exit codes, and that the comparison's 0 or 1 reaches
  the shell.
  test/audit.py reads all 800 years of tables, and works out every mark, note, difference and total
  again from the printed times and its own list of names. It has to estimate the two mornings just
  outside those years, which are hours from any boundary.
- **That `almanac` and `table` find the same times for a date is only tested,** since the proofs don't
  assume that the C module answers the same way twice. So is that a heading and a note agree on a
  sankranti. test/audit.py reads all 799 almanacs, with made-up lengths, and works out every line again
  from `table`'s entries and the headings' sankrantis, estimating those just outside its years. Another
  test checks each of those sankrantis against the ayanamsa's definition.
- **That `--minutes` changes nothing but the times is only tested,** since that compares two runs. So are
  its columns, and that no other time keeps its seconds. test/minutes.py rounds all 800 years of tables and
  799 almanacs by itself, and expects just those lines from `--minutes`.
- **That the methods agree except at close calls** is checked on every comparison, and tested for all
  800 years. So is the solver's finding every boundary.
- **The astronomy is only tested,** along with src/shop.c's conversion of its units, against other
  formulas and a few known eclipses, festivals and sunrises. Those formulas and values were written
  from memory, and no official calendar was at hand. Every new and full moon in the 800 years is
  within five minutes of a separate series, and all thirty boundaries, in months drawn at random, are
  within three and a half of the series that the module shortens. Both share the module's estimate of
  the earth's spin, so nothing tests that.
- **The C module's answers are checked as they arrive.** An impossible angle, sunrise or tithi, or a
  crash, stops the program before it prints anything. test/faulty_module.py builds the program around
  a faulty module to try each of those.

# Lunar days

Drafts the tithi (lunar day) tables for a Nepali almanac, and compares them with the print shop's
older calculation. **The tables are drafts, to be checked against the official calendar.**

Build it with `stet build`, which needs a C compiler. Keep tmp/main.foreign beside tmp/main.

    tmp/main table                            # next year's twelve tables
    tmp/main table 2028 --month 2             # one month
    tmp/main table 2028 --minutes             # with times to the nearest minute
    tmp/main almanac 2082 --starts 2025-04-14 --lengths 31,31,32,31,31,31,30,29,30,29,30,30
    tmp/main compare                          # old against new, 1800 to 2199, in about 10 seconds
    tmp/main compare --from 2028 --to 2028

For `table` and `compare`, years and months are Gregorian, from 1600 to 2399 AD. For Bikram Sambat,
use `almanac`. Sunrise is at Kathmandu, and times are UTC+5:45 in every century. A date in a table
looks like this:

    Date        Sunrise   Tithi at sunrise        Begins           Ends
    Mon 14 Feb  06:42:22  Krishna 4 Chaturthi     13 Feb 09:54:08  14 Feb 06:56:44  CHECK
      Close call: it ends 14m 22s after sunrise, so the tithi may be Krishna 5 Panchami.
      Skipped: no sunrise falls in Krishna 5 Panchami. In doubt: see 14 Feb.
        sunrise 14 Feb 06:42:22, begins 14 Feb 06:56:44, ends 15 Feb 04:34:31, sunrise 15 Feb 06:41:35

`compare` counts each method's skipped and doubled days by century, and then lists every difference.
It exits with 1 if there's one that no close call explains. Every command exits with 2 for a wrong
command line or a missing tmp/main.foreign, with 3 if output was lost or a boundary or sankranti couldn't
be found, and with 101 and a stack trace if the C module crashes or gives an impossible answer.

## The Bikram Sambat year
`almanac` prints Baisakh to Chaitra of a year from 1657 to 2455, or one of them with `--month N`. Give
it the official AD date of 1 Baisakh and the twelve months' lengths. It refuses them, with exit code 2,
if a month or the next year would begin more than two days from its sankranti's date, or else if the
lengths don't add up to 365 or 366.

Each date has the entry that `table` gives it, with its day number and lunar month added:

    BS  Date        Sunrise   Lunar month    Tithi at sunrise        Begins           Ends
    30  Wed 13 Jun  05:07:24  Adhik Jestha   Krishna 15 Aunsi        13 Jun 04:49:38  14 Jun 01:28:40
    31  Thu 14 Jun  05:07:29  Jestha         Shukla 1 Pratipada      14 Jun 01:28:40  14 Jun 21:57:02
    Extra month: no sankranti falls in Adhik Jestha.
        sankranti 15 May 05:11:49, new moon 15 May 17:33:41, new moon 14 Jun 01:28:40, sankranti 15 Jun 11:47:11
    CHECK the lunar months: new moon 15 May 17:33:41, sankranti 15 May 05:11:49

A Shukla date is named after the sun's month at the new moon before it, and a Krishna date at the one
after. A table ends with notes on any extra or lost month, and a CHECK line for each of its lunations'
new moons that's within 18 hours of a sankranti. NOTES.md has the exact rules.

If a close call's other tithi would put the date in another lunar month, `almanac` adds a line to say so.
That's at a full moon, unless it's within an extra month, and at a new moon that begins or ends one:

    19  Mon 04 Sep  05:44:00  Asoj           Krishna 1 Pratipada     04 Sep 05:32:42  05 Sep 07:59:41  CHECK
      Close call: it begins 11m 18s before sunrise, so the tithi may be Shukla 15 Purnima.
      The lunar month would then be Bhadra.

## Times to the minute
With `--minutes`, `table` and `almanac` print times of day as HH:MM, in headings, rows and notes.
`compare` doesn't take it. Times go to the nearest minute, and 30 seconds up, so 31 Dec 23:59:45 is
01 Jan 00:00. Tithis, lunar months, marks, notes and refusals are still decided by the exact seconds,
and a close call's gap keeps them.

**About one year in eight has a note in which two times keep their seconds,** because rounding would
make them contradict it. Here "begins 28 Feb 06:29" would put the sunrise in the skipped tithi:

    Fri 28 Feb  06:29     Krishna 15 Aunsi        27 Feb 09:10     28 Feb 06:29  CHECK
      Close call: it ends 0m 13s after sunrise, so the tithi may be Shukla 1 Pratipada.
      Skipped: no sunrise falls in Shukla 1 Pratipada. In doubt: see 28 Feb.
        sunrise 28 Feb 06:29:14, begins 28 Feb 06:29:27, ends 01 Mar 03:31, sunrise 01 Mar 06:28

So among such a note's four times, equal ones always mean that the boundary or sankranti came first.
In a row they may not, but the close call below it says which did.

## Limits
- **A month can begin two days from its sankranti's date unnoticed,** through a wrong `--starts` or wrong
  lengths that still add up to 365 or 366. So **last year's lengths will nearly always be accepted.**
  Dates then get the wrong day number, or the wrong table. Their tithis and lunar months don't change.
- **"CHECK the lunar months" covers each date's own month, and not the one in "would then be".** On a
  table's first or last date, that other month can rest on a doubtful new moon whose CHECK line is only
  in the table before or after. The date itself has CHECK. At most seven dates in the 800 years can name
  such a month, and none from 1899 to 2074 AD.
- **The sun and moon are the observed ones.** A calendar that's reckoned by the Surya Siddhanta can put a
  tithi's boundary hours from ours, which the 15-minute margin doesn't cover, and a sankranti many hours.
- **There's no second astronomy.** An answer from the C module that's wrong but possible isn't caught,
  and `compare` may miss it too, since both methods use the same sun and moon.
- **A C module that hangs is waited for,** with no time limit. One that crashes gives only a stack trace.

## The two methods
- **The shop's C module,** legacy/panchanga.c, has short formulas for the sun, the moon and sunrise
  (the sun's upper edge, over a level horizon). Its reckoning advances ten minutes at a time, so it
  misses a boundary between its last step and sunrise. It runs in a sandbox, with no access to your
  files or the network.
- **The new reckoning** asks that module for the astronomy, and solves for each boundary to the
  second. Without `--minutes`, the seconds are printed so that each decision can be followed, but
  they're only good to a few minutes.
- **The margin of doubt is 15 minutes,** which marks about eight dates a year. It allows about 3
  minutes for the sun and moon, 4 for other definitions of sunrise, and the rest for weather and for
  the earth's uncertain spin in distant years. It's also longer than the old method's step.

## What's proved
The proofs take the C module's sun, moon and sunrise as given, so they don't show that the astronomy is
right. They hold whenever the program gets a result. That it gets one is only tested, and so is the
spelling of each name, date and time that's printed.

**The reckoning**
- Each date gets the tithi whose beginning and end enclose the C module's sunrise for it. So do the
  mornings just before and after a month, which decide what's skipped or doubled at its ends.
- A tithi, skipped or not, begins and ends in the very second at which the moon's lead on the sun reaches
  the right multiple of twelve degrees. Nothing is proved of where the sun and moon are between those
  seconds, or between the sankrantis and new moons below.
- A tithi counts as skipped just when the next date would otherwise pass over it, and it then lies
  between the two sunrises. It counts as doubled just when it holds both sunrises.
- A date is a close call just when its tithi begins or ends within 15 minutes of sunrise.

**The comparison**
- The centuries hold each date of the years asked for just once, and no other date.
- Each date's new tithi is set beside the one that the C module's old reckoning gave that same date.
- A date is a difference just when the methods differ on its tithi, on the next date's, or on whether it
  repeats the date before's. That takes in every skip or doubling that only one method has.
- A difference is explained just when each old tithi behind it is the one across a close call's boundary.
- If all are explained, the report says that the methods agree, and `compare` returns 0. Both methods then
  gave the same tithi to every date that isn't a close call. Otherwise it says that they disagree, and
  returns 1.
- Each century's dates, close calls, skips and doublings are counted correctly. Printing those counts,
  and adding up the Total row, is only tested.

**The Bikram Sambat year**
- Each sankranti is the very second at which the sun, less the ayanamsa, reaches its month's multiple of
  30 degrees. Each new moon is the very second at which the moon catches up with the sun.
- The twelve months run on from `--starts` with the given lengths, and no gap or overlap.
- Once its sankrantis are found, a year is refused just if one of its months, or the next year, would
  begin more than two days from its sankranti's date, or else if the lengths don't add up to 365 or 366.
- Nothing is printed of a year that hasn't 365 or 366 dates, even with `--month`.
- A date's lunar month comes from the lunation, new moon to new moon, that holds its sunrise. A Shukla date
  takes the sun's month at the first new moon, and a Krishna date at the second. It's Adhik just if no
  sankranti falls in that lunation.
- A month counts as lost just when the names would otherwise pass over it, and both its sankrantis then
  lie in that lunation. A new moon is in doubt just when a sankranti is within 18 hours of it.

**The text**
- What `table` prints has the whole table of each month that was asked for.
- A month's table has the draft label, and an entry for each of its dates, once and in order.
- An entry begins with a row that has its sunrise, its tithi and both boundaries. It has CHECK if it's
  a close call, and a note for each skip or doubling that has the tithi and the four times that show it.
- `almanac` prints the tables of just the months that were asked for, once and in order. Each has the
  draft label, its sankranti, and an entry for each of its dates, once and in order. That's an entry as
  above, with only the day number, the lunar month and any line on the other month added.
- That line follows a close call's note just when the tithi across the boundary, in the lunation that holds
  its nearest second, has another lunar month than the date's. It names that month.
- An almanac's table ends with a note for each extra or lost month among its sunrises' lunations, which
  has the name and the four times that show it. Then each of their new moons that's in doubt has one
  CHECK line, with both times. Nothing else follows the entries.
- What `compare` prints has the draft label, and a paragraph for each difference, once and in order.
  The paragraph begins with its date, is headed UNEXPLAINED just if it is so, and has the date's entry.
- No table or report is printed until the C module has given its last answer.

**Times to the minute**
- With `--minutes`, tables and almanacs have all the entries, marks and notes above. They still go by the
  exact seconds, so the rounded times may not show why. 24 Mar 2028 has no CHECK for a tithi that begins
  at 05:48 and a sunrise at 06:03, since they're really 15m 09s apart.
- A time is rounded to the nearest minute, and 30 seconds up, so it's within 30 seconds of the exact one.
  One that rounds up to midnight takes the next date.
- Rounding never reverses two times, though it can make them equal.
- A skip or a doubling needs a boundary to come after a sunrise, and an extra or lost month needs a
  sankranti to come after a new moon. In its note, that boundary or sankranti always has the later time.
  The two keep their seconds if they'd round to the same minute.

## What's only tested or checked
- **The rest of what a row, a note or a difference says is only tested.** That includes a row's date, which
  label or column each time has, a close call's note, a difference's Old and New lines, and that there's
  no needless mark or note. So are reading the command line, the order of `table`'s months and that no
  other is printed, which month a refusal names, the other exit codes, and that the comparison's 0 or 1
  reaches the shell.
  test/audit.py reads all 800 years of tables, and works out every mark, note, difference and total
  again from the printed times and its own list of names. It has to estimate the two mornings just
  outside those years, which are hours from any boundary.
- **That `almanac` and `table` find the same times for a date is only tested,** since the proofs don't
  assume that the C module answers the same way twice. So is that a heading and a note agree on a
  sankranti. test/audit.py reads all 799 almanacs, with made-up lengths, and works out every line again
  from `table`'s entries and the headings' sankrantis, estimating those just outside its years. Another
  test checks each of those sankrantis against the ayanamsa's definition.
- **That a lunation begins in the same second as its Shukla 1 is only tested,** for the same reason. A close
  call at a new moon relies on that to name the other month. The audit checks every close call, and another
  test moves a sunrise across each boundary, to see which month the date then gets.
- **That `--minutes` changes nothing but the times is only tested,** since that compares two runs. So are
  its columns, and that no other time keeps its seconds. test/minutes.py rounds all 800 years of tables and
  799 almanacs by itself, and expects just those lines from `--minutes`.
- **That the methods agree except at close calls** is checked on every comparison, and tested for all
  800 years. So is the solver's finding every boundary.
- **The astronomy is only tested,** along with src/shop.c's conversion of its units, against other
  formulas and a few known eclipses, festivals and sunrises. Those formulas and values were written
  from memory, and no official calendar was at hand. Every new and full moon in the 800 years is
  within five minutes of a separate series, and all thirty boundaries, in months drawn at random, are
  within three and a half of the series that the module shortens. Both share the module's estimate of
  the earth's spin, so nothing tests that.
- **The C module's answers are checked as they arrive.** An impossible angle, sunrise or tithi, or a
  crash, stops the program before it prints anything. test/faulty_module.py builds the program around
  a faulty module to try each of those.

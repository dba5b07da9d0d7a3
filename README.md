# Lunar days

This program drafts the tables of lunar days for a Nepali almanac. It can also compare them with the
print shop's older calculation. **The tables are drafts, to be checked against the official calendar.**

A lunar day, or *tithi*, lasts while the moon gains twelve degrees on the sun, and the moment between two
tithis is a *boundary*. There are thirty from one new moon to the next, which is a *lunation*. The first
fifteen are its Shukla half, and the rest are its Krishna half. Each date takes the tithi that's in effect at
its sunrise. So a tithi that begins and ends between two sunrises is *skipped*, and one that holds two
sunrises is *doubled*.

## Draft a Bikram Sambat year
Build the program, which needs a C compiler, and keep tmp/main.foreign beside tmp/main. Then give `almanac`
a year from 1657 to 2455 BS, the AD date of its 1 Baisakh, and the lengths of its twelve months. Take the
date and the lengths from the official calendar, since the program doesn't know them.

    stet build
    tmp/main almanac 2083 --starts 2026-04-14 --lengths 31,31,32,31,31,31,30,29,30,29,30,30

That prints twelve tables, from Baisakh to Chaitra. Add `--month 2` to print only the second, which is this
one. Each `...` stands for lines that are left out here.

    Lunar days for Jestha 2083 BS (15 May 2026 to 14 Jun 2026 AD)
    DRAFT: check against the official calendar before printing.
    Sunrise is at Kathmandu, and times are Nepal Time (UTC+5:45).
    CHECK marks a date with a boundary within 15 minutes of its sunrise.
    Sankranti: 15 May 06:24:33

    BS  Date        Sunrise   Lunar month    Tithi at sunrise        Begins           Ends
     1  Fri 15 May  05:14:46  Jestha         Krishna 13 Trayodashi   14 May 11:37:02  15 May 08:47:10
     2  Sat 16 May  05:14:12  Jestha         Krishna 14 Chaturdashi  15 May 08:47:10  16 May 05:26:41  CHECK
      Close call: it ends 12m 29s after sunrise, so the tithi may be Krishna 15 Aunsi.
      Skipped: no sunrise falls in Krishna 15 Aunsi. In doubt: see 16 May.
        sunrise 16 May 05:14:12, begins 16 May 05:26:41, ends 17 May 01:46:10, sunrise 17 May 05:13:40
     3  Sun 17 May  05:13:40  Adhik Jestha   Shukla 1 Pratipada      17 May 01:46:10  17 May 21:56:38
    ...
    11  Mon 25 May  05:10:10  Adhik Jestha   Shukla 10 Dashami       25 May 04:46:34  26 May 05:27:06
      Doubled: the first of two dates with Shukla 10 Dashami.
        begins 25 May 04:46:34, sunrise 25 May 05:10:10, sunrise 26 May 05:09:49, ends 26 May 05:27:06
    ...
    31  Sun 14 Jun  05:07:30  Adhik Jestha   Krishna 14 Chaturdashi  13 Jun 16:23:06  14 Jun 12:35:21
    Extra month: no sankranti falls in Adhik Jestha.
        sankranti 15 May 06:24:33, new moon 17 May 01:46:10, new moon 15 Jun 08:39:37, sankranti 15 Jun 12:59:17
    CHECK the lunar months: new moon 15 Jun 08:39:37, sankranti 15 Jun 12:59:17

A date's row and the notes below it are its *entry*. A note on a skipped or doubled tithi gives the four
times that show it. Times are UTC+5:45 in every century. Their seconds are printed so that each decision can
be followed, but they're only good to a few minutes.

A *sankranti* is the moment at which the sun enters one of its twelve months, and the lunar months are
named after those. A Shukla date takes the sun's month at the new moon before it, and a Krishna date at the
one after. A lunation with no sankranti is an *extra* month, and both its halves are "Adhik". One with two
sankrantis *loses* the month that the first of them begins. A table ends with a note on either.

`almanac` refuses a year if any month, or the next year, would begin more than two days from its
sankranti's date. It also refuses lengths that don't add up to 365 or 366.

## What the editor does about CHECK
**CHECK on a date marks a close call.** A boundary is within 15 minutes of that sunrise, which is too near
to trust, and it happens on about eight dates a year. Look the date up in the official calendar. If that has
the other tithi, which the note names, correct the date. Then look again at each skip or doubling whose note
says "In doubt" and names that date.

If the other tithi is in another lunar month, a further line names that month, and you must correct both.
That happens at a full moon that isn't in an extra month, and at a new moon that begins or ends one.

    tmp/main almanac 2085 --starts 2028-04-14 --lengths 30,32,32,31,31,30,30,30,29,30,29,31 --month 5
    ...
    19  Mon 04 Sep  05:44:00  Asoj           Krishna 1 Pratipada     04 Sep 05:32:42  05 Sep 07:59:41  CHECK
      Close call: it begins 11m 18s before sunrise, so the tithi may be Shukla 15 Purnima.
      The lunar month would then be Bhadra.
    ...

**"CHECK the lunar months" marks a new moon within 18 hours of a sankranti.** Another calendar may put the
two the other way round. Check the table's lunar months, and any extra or lost one, against the official
calendar.

## Other commands and options
    tmp/main table                            # next year's twelve tables, by AD month
    tmp/main table 2028 --month 2             # one month
    tmp/main compare                          # old against new, 1800 to 2199, in about 10 seconds
    tmp/main compare --from 2028 --to 2028

`table` and `compare` take Gregorian years from 1600 to 2399 AD. `table` prints the same entries as
`almanac`, without the day numbers and lunar months. `compare` counts each method's skipped and doubled days
by century, and then lists every difference.

With `--minutes`, `table` and `almanac` round times of day to the nearest minute, and 30 seconds up, so
31 Dec 23:59:45 is 01 Jan 00:00. Everything is still decided by the exact seconds, so rounded times may not
show why a date has CHECK or hasn't. A close call's gap keeps its seconds. About one year in eight also has a
note in which two times keep theirs, because rounding would make them contradict it:

    tmp/main table 2025 --month 2 --minutes
    ...
    Fri 28 Feb  06:29     Krishna 15 Aunsi        27 Feb 09:10     28 Feb 06:29  CHECK
      Close call: it ends 0m 13s after sunrise, so the tithi may be Shukla 1 Pratipada.
      Skipped: no sunrise falls in Shukla 1 Pratipada. In doubt: see 28 Feb.
        sunrise 28 Feb 06:29:14, begins 28 Feb 06:29:27, ends 01 Mar 03:31, sunrise 01 Mar 06:28

Among a note's four times, equal ones always mean that the boundary or sankranti came first. So the two keep
their seconds just if it came second, and would round to the same minute. In a row, equal times may mean
either order, but the close call below it says which.

`compare` exits with 1 if there's a difference that no close call explains. Every command exits with 2 for a
wrong command line, a refused year or a missing tmp/main.foreign. It exits with 3 if output was lost or a
boundary or sankranti couldn't be found, and with 101 and a stack trace if the shop's C module crashes or
gives an impossible answer. NOTES.md has the finer rules.

## The two methods
The shop's C module, legacy/panchanga.c, has short formulas for the sun, the moon and sunrise, which is when
the sun's upper edge clears a level horizon. Its own reckoning advances ten minutes at a time, so it misses
a boundary between its last step and sunrise. The new reckoning asks that module for the astronomy, and
solves for each boundary to the second. The module runs in a sandbox, with no access to your files or the
network.

The 15-minute margin allows about 3 minutes for the sun and moon, 4 for other definitions of sunrise, and
the rest for weather and for the earth's uncertain spin in distant years. It's also longer than the old
method's step.

## Limits
- **A month can begin two days from its sankranti's date unnoticed,** through a wrong `--starts` or wrong
  lengths that still add up to 365 or 366. So **last year's lengths will nearly always be accepted.**
  Dates then get the wrong day number, or the wrong table. Their tithis and lunar months don't change.
- **"CHECK the lunar months" covers each date's own month, and not the one in "would then be".** On a
  table's first or last date, that other month can rest on a doubtful new moon whose CHECK line is only
  in the table before or after. The date itself has CHECK. At most seven dates in the 800 years can name
  such a month, and none from 1899 to 2074 AD.
- **The sun and moon are the observed ones.** A calendar that's reckoned by the Surya Siddhanta can put a
  tithi's boundary hours from ours, which the 15-minute margin doesn't cover, and a sankranti many hours.
- **There's no second astronomy.** An answer from the C module that's wrong but possible isn't caught,
  and `compare` may miss it too, since both methods use the same sun and moon.
- **A C module that hangs is waited for,** with no time limit. One that crashes gives only a stack trace.

## What's proved, and what's only tested
`stet prove` checks the proofs, and `stet test --scripts` runs the tests. Those include scripts that read all
800 years of tables and 799 almanacs, with made-up lengths, and work out the notes, differences and rounded
times again. The proofs take the C module's answers as given, and hold whenever the program gets a result.
That it gets one is only tested. So are reading the command line, the exit code that reaches the shell, and
the spelling, labels and columns of what's printed.

- **Tithis.** It's proved that each date gets the tithi whose boundaries enclose its sunrise, and that the
  moon's lead reaches the right multiple of twelve degrees in the very second of each boundary. Nothing is
  proved of the sky between the seconds that are solved for.
- **Skips, doublings and close calls.** It's proved that each is found just when it happens, that a skip or a
  doubling has a note with its tithi and four times, and that a row ends in CHECK just if it's a close
  call. What a close call's note says, and that no other note is needless, are only tested.
- **Whole tables.** It's proved that each month that was asked for is printed, with the draft label and an
  entry for each date, once and in order. A row's date is only tested, as is that `table` prints no other
  month and keeps them in order. It's proved that an almanac's entries are laid out from the same parts as
  `table`'s, but only tested that the two commands find the same times.
- **The official year.** It's proved that the months run on from `--starts` with the given lengths, that a
  year is refused for its dates or its total just as described above, and that nothing is printed of one
  with a wrong total. Which month a refusal names is only tested.
- **Lunar months.** It's proved that sankrantis and new moons are found to the second, that the names follow
  the rule above, and that a table ends with just its extra or lost months and CHECK lines, each with its
  times. It's proved that a close call names the month across its boundary just if that's another one. It's
  only tested that a lunation begins in the same second as its Shukla 1, on which that relies, and that a
  heading and a note agree on a sankranti.
- **Times to the minute.** It's proved that a time is rounded as described, that rounding never reverses two
  times, and that a note gives a boundary or sankranti a later time than the sunrise or new moon beside it
  just if it's later. It's only tested that no other time keeps its seconds, and that nothing else changes.
- **The comparison.** It's proved that each date is compared once, that each century's counts are right, and
  that every date whose tithi, skip or doubling differs is listed. It's proved that the report says that the
  methods agree just if close calls explain every difference. That they do agree is checked on every run,
  and tested for all 800 years. The printed counts, their totals and the Old and New lines are only tested.
- **The C module.** It's proved that no table or report is printed before the module's last answer. Each
  answer is checked as it arrives, and it's tested that an impossible one or a crash stops the program.
- **The astronomy is only tested,** against other formulas and a few known eclipses, festivals and sunrises.
  Those were written from memory, and no official calendar was at hand. Every new and full moon is within
  five minutes of a separate series, and the boundaries of months drawn at random are within three and a
  half of a fuller one. Both share the module's estimate of the earth's spin, so nothing tests that.

# Reviews

## 2027-01-06, at 0cc7a5e: no bug found

**Tried**
- All 292,194 dates of 1600 to 2399, against the C module called directly: sunrise, tithi and mark, and
  the same tithi and mark with `--minutes`. One mark differed, on 4 Oct 1982, where reading angles to a
  millionth of a degree puts the boundary 15m 01s before sunrise and not 15m 00s.
- `compare` over all 800 years, against the old reckoning called directly, and against 800 one-year runs.
  All three have the same 2,588 differences.
- All 799 almanacs, with and without `--minutes`; five of them a month at a time; and the owner's 15 cases.
- About fifty odd command lines, with the edges of each range, of `--starts` and of `--lengths`.
- The program reached through a link; its C module missing, cut short, or moved during a run; output that's
  full, closed or slow; a signal during a run; and a C module that's wrong or hangs.

**For the owner to decide.** These are gaps that README.md or NOTES.md names, and that could hurt.
1. **A wrong length can be more than the "day out" that README.md warns of.**
   `almanac 2082 --starts 2025-04-14 --lengths 29,31,32,31,31,31,30,29,30,29,30,30` has 29 for Baisakh's 31.
   It exits with 0 and no warning, and every date from then on has the wrong day number.
   `almanac 2083 --starts 2026-04-12`, two days early, is accepted too.
2. **`--minutes` still prints some seconds,** though the ticket asks for HH:MM in every note.
   `table 2025 --month 2 --minutes` has "sunrise 28 Feb 06:29:14, begins 28 Feb 06:29:27". That's NOTES.md's
   open question. It's in 95 of the 800 years, and next in 2034 AD (2091 BS).
3. **CHECK doesn't find the dates on which a Surya Siddhanta calendar differs.** Against a rough model of
   one, written from memory, about 30 unmarked dates a year have another tithi (40 in 2084 BS). The 18-hour
   margin for lunar months held until 2179 BS. In 25 later years, a table with no "CHECK the lunar months"
   has other names than the model's. The first is Bhadra 2180, which the model makes an extra month.
4. **A slip in the C module's astronomy goes unnoticed by the program.** With 1.724027 typed for the moon's
   1.274027, `table 2028` changes the tithi of 12 dates, 9 of them unmarked, and `compare` for that year
   says that the methods agree. A module that hangs gave no message in the 20 seconds that it was left.

## 2027-01-06, at 73f2a24: a second review, and no bug found

**Tried,** where the first review didn't look
- Another astronomy: the unshortened moon, a finer sun, and a table of the earth's spin, all from memory.
  Of 1600 to 2399's boundaries within an hour of sunrise, none moved by more than 3m 33s. No unmarked date
  changed its tithi, even with sunrise 6 minutes earlier (for altitude) or 4m 30s later (no refraction).
- 2000 to 2084 BS with the official lengths, from memory. None is refused, and the extra and lost months
  look right, including the two extra and one lost of 2020 and of 2039.
- Ties: the four dates whose tithi begins in the very second of sunrise, such as 12 Sep 2046, and the one
  sankranti that `--minutes` moves to the next date, in 2345 BS. Each follows NOTES.md.
- Eighty almanacs, forty at a time; twelve comparisons at once; one core; a run that's paused and resumed;
  and killing the program or its sandbox part way. Each gave the same output, or none and an error code.
- No environment, another time zone or locale, closed input, a non-blocking pipe, a folder named in
  Devanagari, a renamed program, and tight limits on files. Also Devanagari digits, a BS date for
  `--starts`, and twenty other command lines.
- A copy with an edited C module. The edit is rebuilt, what it prints stays out of the tables, and it can't
  read or write a user's file or open a socket. A wrong old tithi on 1 Jan or 31 Dec is UNEXPLAINED, exit 1.

**For the owner to decide.** Neither breaks a rule.
1. **Leaving last year's `--lengths` in the command is almost never caught.** It's the likeliest way into
   the first review's gap 1, and was accepted in 82 of the 83 years above whose lengths changed.
   `almanac 2082 --starts 2025-04-14 --lengths 31,32,31,32,31,30,30,30,29,30,29,31` has 2081's. It exits
   with 0 and no warning, gives 154 dates the wrong day number, and adds 14 Apr 2026 to the year.
   The total isn't checked either: `almanac 2082 --starts 2025-04-15 --lengths
   30,31,32,31,31,31,30,29,30,29,29,29` prints a year of 362 dates.
2. **A close call at a full moon puts the lunar month in doubt too, but its note names only the tithi.** In
   `almanac 2085 --starts 2028-04-14 --lengths 30,32,32,31,31,30,30,30,29,30,29,31 --month 5`, 4 Sep is
   Asoj Krishna 1 and "may be Shukla 15 Purnima". That would be Bhadra's Purnima, so an editor who corrects
   just the tithi prints it as Asoj's. The date does have CHECK. It happens about one year in four.

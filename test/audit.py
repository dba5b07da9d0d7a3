#!/usr/bin/env python3
# Reads the built program's output as an editor would, for every year that it covers, and works out
# each tithi, note, difference and lunar month again from nothing but the times that are printed.
import os
import re
import subprocess
from bisect import bisect_right
from collections import Counter, defaultdict, namedtuple
from concurrent.futures import ThreadPoolExecutor
from datetime import date, datetime, timedelta
from itertools import pairwise, zip_longest

FIRST, LAST = 1600, 2399
MARGIN = timedelta(minutes=15)
DRIFT = timedelta(hours=1)  # The most that a tithi's length differs from the next one's.
MONTHS = "Jan Feb Mar Apr May Jun Jul Aug Sep Oct Nov Dec".split()
PREAMBLE = ["DRAFT: check against the official calendar before printing.",
            "Sunrise is at Kathmandu, and times are Nepal Time (UTC+5:45).",
            "CHECK marks a date with a boundary within 15 minutes of its sunrise."]
COLUMNS = "Date        Sunrise   Tithi at sunrise        Begins           Ends"
DAYS = """Pratipada Dwitiya Tritiya Chaturthi Panchami Shashthi Saptami Ashtami Navami Dashami
          Ekadashi Dwadashi Trayodashi Chaturdashi""".split()
NAMES = {before + number: f"{half} {number} {day}"
         for before, half, last in ((0, "Shukla", "Purnima"), (15, "Krishna", "Aunsi"))
         for number, day in enumerate([*DAYS, last], 1)}
TITHIS = {name: tithi for tithi, name in NAMES.items()}
NAME = r"(?:Shukla|Krishna) \d+ \w+"
STAMP = r"\d\d \w{3} \d\d:\d\d:\d\d"
ROW = re.compile(rf"(\w{{3}}) (\d\d \w{{3}})  (\S+)  ({NAME}) +({STAMP})  ({STAMP})(  CHECK)?")

BS_YEARS = range(1657, 2456)
BS_MONTHS = "Baisakh Jestha Asar Shrawan Bhadra Asoj Kartik Mangsir Poush Magh Falgun Chaitra".split()
BS_COLUMNS = "BS  Date        Sunrise   Lunar month    Tithi at sunrise        Begins           Ends"
BS_MARGIN = timedelta(hours=18)
SIDEREAL_YEAR = timedelta(days=365.25636)
# About when the sankrantis of 2082 BS fall, in days after 14 April 2025 began.
SANKRANTIS_2082 = [0.1, 31.0, 62.3, 93.7, 125.1, 156.1, 186.6, 216.6, 246.2, 275.6, 305.2, 335.1]

Row = namedtuple("Row", "sunrise tithi begins ends is_marked entry")


def start(*arguments):
    command = [os.environ["PROGRAM"], *map(str, arguments)]
    return subprocess.Popen(command, stdout=subprocess.PIPE, text=True)


def finish(process):
    output = process.communicate()[0]
    assert process.returncode == 0, process.args
    return output


def read_stamp(text, near):
    month = MONTHS.index(text[3:6]) + 1
    year = near.year + {11: -1, -11: 1}.get(month - near.month, 0)
    return datetime(year, month, int(text[:2]), *map(int, text[7:].split(":")))


def stamp(at):
    return f"{at.day:02} {MONTHS[at.month - 1]} {at.time()}"


def read_year(year):
    rows = []
    for month, table in enumerate(finish(start("table", year)).split("Lunar days for ")[1:], 1):
        lines = table.rstrip("\n").split("\n")
        assert lines[0].startswith(MONTHS[month - 1]) and lines[0].endswith(f" {year} AD")
        assert lines[1:6] == [*PREAMBLE, "", COLUMNS]
        near = date(year, month, 1)
        for line in lines[6:]:
            if line.startswith(" "):
                rows[-1].entry.append(line)
                continue
            weekday, day, time, name, begins, ends, mark = ROW.fullmatch(line).groups()
            sunrise, begins, ends = (read_stamp(s, near) for s in (f"{day} {time}", begins, ends))
            assert sunrise.month == month and sunrise.strftime("%a") == weekday, line
            rows.append(Row(sunrise, TITHIS[name], begins, ends, bool(mark), [line]))
    return rows


def shift(tithi, by):
    return (tithi + by - 1) % 30 + 1


def is_close(row):
    return row.sunrise - row.begins <= MARGIN or row.ends - row.sunrise <= MARGIN


def doubt(*rows):
    close = [stamp(row.sunrise)[:6] for row in rows if is_close(row)]
    return f" In doubt: see {' and '.join(close)}." if close else ""


def offset(boundary, sunrise):
    if boundary == sunrise:
        return "exactly at"
    minutes, seconds = divmod(abs(boundary - sunrise).seconds, 60)
    return f"{minutes}m {seconds:02}s {'before' if boundary < sunrise else 'after'}"


def expected_notes(before, row, after):
    for event, boundary, by in ("begins", row.begins, -1), ("ends", row.ends, 1):
        if abs(boundary - row.sunrise) <= MARGIN:
            yield (f"Close call: it {event} {offset(boundary, row.sunrise)} sunrise, "
                   f"so the tithi may be {NAMES[shift(row.tithi, by)]}.")
    for which, first, second in ("second", before, row), ("first", row, after):
        if first.tithi == second.tithi:
            assert row.begins <= first.sunrise < second.sunrise < row.ends
            yield f"Doubled: the {which} of two dates with {NAMES[row.tithi]}.{doubt(first, second)}"
            yield (f"begins {stamp(row.begins)}, sunrise {stamp(first.sunrise)}, "
                   f"sunrise {stamp(second.sunrise)}, ends {stamp(row.ends)}")
    if after.tithi == row.tithi:
        assert (after.begins, after.ends) == (row.begins, row.ends)
    elif after.tithi == shift(row.tithi, 1):
        assert after.begins == row.ends
    else:
        assert after.tithi == shift(row.tithi, 2)
        assert row.sunrise < row.ends < after.begins <= after.sunrise
        yield f"Skipped: no sunrise falls in {NAMES[shift(row.tithi, 1)]}.{doubt(row, after)}"
        yield (f"sunrise {stamp(row.sunrise)}, begins {stamp(row.ends)}, "
               f"ends {stamp(after.begins)}, sunrise {stamp(after.sunrise)}")


# No table has the mornings just outside the covered years, so they're estimated. That gives the exact
# notes and totals, provided that the next tithi along holds that sunrise with time to spare.
def morning_beyond(row, by):
    length = row.ends - row.begins
    sunrise = row.sunrise + timedelta(days=by)
    begins, ends = row.begins + by * length, row.ends + by * length
    assert begins + 2 * DRIFT < sunrise < ends - 2 * DRIFT, row
    return Row(sunrise, shift(row.tithi, by), begins, ends, False, [])


def with_neighbors(rows):
    return zip([morning_beyond(rows[0], -1), *rows], rows, [*rows[1:], morning_beyond(rows[-1], 1)])


def audit_tables(rows):
    assert (rows[0].sunrise.date(), rows[-1].sunrise.date()) == (date(FIRST, 1, 1), date(LAST, 12, 31))
    for before, row, after in with_neighbors(rows):
        assert row.begins <= row.sunrise < row.ends and row.is_marked == is_close(row), row
        assert (row.sunrise.date() - before.sunrise.date()).days == 1, row
        assert list(map(str.strip, row.entry[1:])) == list(expected_notes(before, row, after)), row
        if row.ends == after.begins:
            assert abs((after.ends - after.begins) - (row.ends - row.begins)) <= DRIFT, row


# The old method last looks at the moon on the ten-minute mark before sunrise.
def old_tithi(row):
    last_step = row.sunrise.replace(minute=row.sunrise.minute // 10 * 10, second=0)
    return shift(row.tithi, -1) if row.begins > last_step else row.tithi


def reading(yesterday, today, tomorrow):
    before = ", doubled from the date before" if yesterday == today else ""
    after = {today: ", doubled on the next date",
             shift(today, 1): "",
             shift(today, 2): f", and then skips {NAMES[shift(today, 1)]}"}[tomorrow]
    return NAMES[today] + before + after


def readings(*three_rows):
    return reading(*map(old_tithi, three_rows)), reading(*(row.tithi for row in three_rows))


def differs(before, row, after):
    old, new = readings(before, row, after)
    return old != new


def expected_difference(before, row, after):
    missed = next(each for each in (row, after, before) if old_tithi(each) != each.tithi)
    old, new = readings(before, row, after)
    assert missed.is_marked, missed
    return [f"{row.sunrise.date()}: close call, with a boundary "
            f"{offset(missed.begins, missed.sunrise)} sunrise {stamp(missed.sunrise)}",
            f"  Old: {old}",
            f"  New: {new}",
            *row.entry]


def expected_totals(rows):
    centuries = defaultdict(Counter)
    for before, row, after in with_neighbors(rows):
        old, old_after = old_tithi(row), old_tithi(after)
        centuries[row.sunrise.year // 100].update(
            dates=1, close=row.is_marked,
            old_skipped=old_after == shift(old, 2), new_skipped=after.tithi == shift(row.tithi, 2),
            old_doubled=old_after == old, new_doubled=after.tithi == row.tithi,
            differences=differs(before, row, after), unexplained=0)

    figures = {f"{century}00-{century}99": counts.values() for century, counts in centuries.items()}
    figures["Total"] = [sum(column) for column in zip(*figures.values())]
    return ["Close Skipped Skipped Doubled Doubled",
            "Years AD Dates calls by old by new by old by new Differences Unexplained",
            *(" ".join([label, *map(str, numbers)]) for label, numbers in figures.items())]


def audit_comparison(rows, report):
    title, totals, verdict, *listed = (block.splitlines() for block in report.split("\n\n"))
    assert title[1:] == PREAMBLE
    assert [" ".join(line.split()) for line in totals] == expected_totals(rows), totals
    assert verdict[0] == "The two methods agree except at close calls." and "UNEXPLAINED" not in report
    differences = [expected_difference(*three) for three in with_neighbors(rows) if differs(*three)]
    for printed, expected in zip_longest(listed, differences):
        assert printed == expected, (printed, expected)


# This is within a few hours. Months are counted from Baisakh of year 0.
def rough_sankranti(count):
    year, month = divmod(count, 12)
    return datetime(2025, 4, 14) + timedelta(SANKRANTIS_2082[month]) + (year - 2082) * SIDEREAL_YEAR


# Makes up an official year, by turns a day early, on time and a day late.
def first_dates(year):
    return [rough_sankranti(12 * year + month).date() + timedelta(year % 3 - 1) for month in range(13)]


def read_almanac(year, *options):
    firsts = first_dates(year)
    lengths = ",".join(str((after - first).days) for first, after in pairwise(firsts))
    return finish(start("almanac", year, "--starts", firsts[0], "--lengths", lengths, *options))


class Sky:
    """The sankrantis in the almanacs' headings, and the new moons in the AD tables."""

    def __init__(self, rows, almanacs):
        self.moons = sorted({row.begins for row in rows if row.tithi == 1}
                            | {row.ends for row in rows if row.tithi == 30})
        stamps = [found for text in almanacs for found in re.findall(rf"\nSankranti: ({STAMP})", text)]
        printed = [read_stamp(text, rough_sankranti(count))
                   for count, text in enumerate(stamps, 12 * BS_YEARS[0])]
        # No heading has the years just outside the covered ones, so theirs are estimated.
        self.sankrantis = [*(at - SIDEREAL_YEAR for at in printed[:12]), *printed,
                           *(at + SIDEREAL_YEAR for at in printed[-12:])]

    def sankranti(self, year, month):
        return self.sankrantis[12 * (year - BS_YEARS[0] + 1) + month]

    def lunation(self, row):
        at = bisect_right(self.moons, row.sunrise)
        return self.moons[at - 1], self.moons[at]

    def sun_month(self, moon):
        return bisect_right(self.sankrantis, moon) - 1

    def lunar_month(self, row):
        first, last = map(self.sun_month, self.lunation(row))
        return "Adhik " * (first == last) + BS_MONTHS[(first if row.tithi <= 15 else last) % 12]

    def other_month_note(self, row):
        for boundary, by in (row.begins, -1), (row.ends, 1):
            if abs(boundary - row.sunrise) <= MARGIN:
                crossed = row._replace(sunrise=boundary + by * MARGIN, tithi=shift(row.tithi, by))
                own, other = self.lunar_month(row), self.lunar_month(crossed)
                changes_between = {30, 1} if "Adhik" in own + other else {15, 16}
                assert (own != other) == ({row.tithi, crossed.tithi} == changes_between), row
                if own != other:
                    yield f"  The lunar month would then be {other}."

    def notes(self, rows):
        lunations = sorted(set(map(self.lunation, rows)))
        for lunation in lunations:
            first, last = map(self.sun_month, lunation)
            moons = [f"new moon {stamp(at)}" for at in lunation]
            suns = [f"sankranti {stamp(at)}" for at in self.sankrantis[first:first + 3]]
            assert last - first <= 2, lunation
            if last == first:
                yield f"Extra month: no sankranti falls in Adhik {BS_MONTHS[first % 12]}."
                yield f"    {suns[0]}, {moons[0]}, {moons[1]}, {suns[1]}"
            if last == first + 2:
                yield f"Lost month: no new moon falls in the sun's {BS_MONTHS[(first + 1) % 12]}."
                yield f"    {moons[0]}, {suns[1]}, {suns[2]}, {moons[1]}"
        for moon in sorted({moon for lunation in lunations for moon in lunation}):
            for at in self.sankrantis[self.sun_month(moon):][:2]:
                if abs(at - moon) <= BS_MARGIN:
                    yield f"CHECK the lunar months: new moon {stamp(moon)}, sankranti {stamp(at)}"


def expected_almanac(year, rows, sky):
    for month, (first, after) in enumerate(pairwise(first_dates(year))):
        held = rows[(first - date(FIRST, 1, 1)).days:(after - date(FIRST, 1, 1)).days]
        span = " to ".join(f"{stamp(row.sunrise)[:6]} {row.sunrise.year}" for row in (held[0], held[-1]))
        yield f"Lunar days for {BS_MONTHS[month]} {year} BS ({span} AD)"
        yield from [*PREAMBLE, f"Sankranti: {stamp(sky.sankranti(year, month))}", "", BS_COLUMNS]
        for number, row in enumerate(held, 1):
            weekday, day, time, rest = re.fullmatch(r"(\S+) (.{6})  (\S+)  (.*)", row.entry[0]).groups()
            yield f"{number:2}  {weekday} {day}  {time}  {sky.lunar_month(row):15}{rest}"
            yield from [*row.entry[1:2], *sky.other_month_note(row), *row.entry[2:]]
        yield from sky.notes(held)
        yield ""


def audit_almanacs(rows, almanacs):
    sky = Sky(rows, almanacs)
    for year, text in zip(BS_YEARS, almanacs, strict=True):
        for printed, expected in zip_longest(text.split("\n"), expected_almanac(year, rows, sky)):
            assert printed == expected, (year, printed, expected)


if __name__ == "__main__":
    with start("compare", "--from", FIRST, "--to", LAST) as comparing, ThreadPoolExecutor(1) as pool:
        all_almanacs = pool.map(read_almanac, BS_YEARS)
        all_rows = [row for year in range(FIRST, LAST + 1) for row in read_year(year)]
        audit_tables(all_rows)
        audit_comparison(all_rows, finish(comparing))
        audit_almanacs(all_rows, list(all_almanacs))

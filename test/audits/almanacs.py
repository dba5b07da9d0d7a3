# Works out each line of `almanac` again from `table`'s rows and the headings' sankrantis.
import re
from bisect import bisect_right
from datetime import date, timedelta
from itertools import pairwise, zip_longest

from audits.tables import MARGIN, PREAMBLE, shift
from printout import (BS_YEARS, FIRST, SIDEREAL_YEAR, STAMP, first_dates, read_stamp,
                      rough_sankranti, stamp)

BS_MONTHS = "Baisakh Jestha Asar Shrawan Bhadra Asoj Kartik Mangsir Poush Magh Falgun Chaitra".split()
BS_COLUMNS = "BS  Date        Sunrise   Lunar month    Tithi at sunrise        Begins           Ends"
BS_MARGIN = timedelta(hours=18)


class Sky:
    """The sankrantis in the almanacs' headings, and the new moons in the AD tables."""

    def __init__(self, rows, almanacs):
        self.moons = sorted({row.begins for row in rows if row.tithi == 1}
                            | {row.ends for row in rows if row.tithi == 30})
        stamps = [found for text in almanacs for found in re.findall(rf"\nSankranti: ({STAMP})", text)]
        printed = [read_stamp(text, rough_sankranti(count))
                   for count, text in enumerate(stamps, 12 * BS_YEARS[0])]
        # No heading has the years just outside the covered ones, so theirs are estimated.
        self.sankrantis = [*(at - SIDEREAL_YEAR for at in printed[:12]), *printed,
                           *(at + SIDEREAL_YEAR for at in printed[-12:])]

    def sankranti(self, year, month):
        return self.sankrantis[12 * (year - BS_YEARS[0] + 1) + month]

    def lunation(self, row):
        at = bisect_right(self.moons, row.sunrise)
        return self.moons[at - 1], self.moons[at]

    def sun_month(self, moon):
        return bisect_right(self.sankrantis, moon) - 1

    def lunar_month(self, row):
        first, last = map(self.sun_month, self.lunation(row))
        return "Adhik " * (first == last) + BS_MONTHS[(first if row.tithi <= 15 else last) % 12]

    def other_month_note(self, row):
        for boundary, by in (row.begins, -1), (row.ends, 1):
            if abs(boundary - row.sunrise) <= MARGIN:
                crossed = row._replace(sunrise=boundary + by * MARGIN, tithi=shift(row.tithi, by))
                own, other = self.lunar_month(row), self.lunar_month(crossed)
                changes_between = {30, 1} if "Adhik" in own + other else {15, 16}
                assert (own != other) == ({row.tithi, crossed.tithi} == changes_between), row
                if own != other:
                    yield f"  The lunar month would then be {other}."

    def notes(self, rows):
        lunations = sorted(set(map(self.lunation, rows)))
        for lunation in lunations:
            first, last = map(self.sun_month, lunation)
            moons = [f"new moon {stamp(at)}" for at in lunation]
            suns = [f"sankranti {stamp(at)}" for at in self.sankrantis[first:first + 3]]
            assert last - first <= 2, lunation
            if last == first:
                yield f"Extra month: no sankranti falls in Adhik {BS_MONTHS[first % 12]}."
                yield f"    {suns[0]}, {moons[0]}, {moons[1]}, {suns[1]}"
            if last == first + 2:
                yield f"Lost month: no new moon falls in the sun's {BS_MONTHS[(first + 1) % 12]}."
                yield f"    {moons[0]}, {suns[1]}, {suns[2]}, {moons[1]}"
        for moon in sorted({moon for lunation in lunations for moon in lunation}):
            for at in self.sankrantis[self.sun_month(moon):][:2]:
                if abs(at - moon) <= BS_MARGIN:
                    yield f"CHECK the lunar months: new moon {stamp(moon)}, sankranti {stamp(at)}"


def expected_almanac(year, rows, sky):
    for month, (first, after) in enumerate(pairwise(first_dates(year))):
        held = rows[(first - date(FIRST, 1, 1)).days:(after - date(FIRST, 1, 1)).days]
        span = " to ".join(f"{stamp(row.sunrise)[:6]} {row.sunrise.year}" for row in (held[0], held[-1]))
        yield f"Lunar days for {BS_MONTHS[month]} {year} BS ({span} AD)"
        yield from [*PREAMBLE, f"Sankranti: {stamp(sky.sankranti(year, month))}", "", BS_COLUMNS]
        for number, row in enumerate(held, 1):
            weekday, day, time, rest = re.fullmatch(r"(\S+) (.{6})  (\S+)  (.*)", row.entry[0]).groups()
            yield f"{number:2}  {weekday} {day}  {time}  {sky.lunar_month(row):15}{rest}"
            # "Would then be" carries on from the close call's note, so it comes straight after it.
            for note in row.entry[1:]:
                yield note
                if note.startswith("  Close call: "):
                    yield from sky.other_month_note(row)
        yield from sky.notes(held)
        yield ""


def audit_almanacs(rows, almanacs):
    sky = Sky(rows, almanacs)
    for year, text in zip(BS_YEARS, almanacs, strict=True):
        for printed, expected in zip_longest(text.split("\n"), expected_almanac(year, rows, sky)):
            assert printed == expected, (year, printed, expected)

#!/usr/bin/env python3
# Rounds every table and almanac as the shop did by hand, and expects just that from --minutes.
import re
import sys
from concurrent.futures import ThreadPoolExecutor
from datetime import date, timedelta
from functools import cache, partial
from itertools import zip_longest

sys.dont_write_bytecode = True
from printout import (BS_YEARS, FIRST, LAST, MONTHS, STAMP, read_almanac, read_stamp, read_tables,
                      stamp)

ROW = re.compile(rf"(.{{12}}|.{{16}})(\d\d:\d\d:\d\d)(  .+)({STAMP})  ({STAMP})((?:  CHECK)?)")


@cache
def nearest_minute(time):
    hour, minute, second = map(int, time.split(":"))
    return "{:02}:{:02}".format(*divmod(60 * hour + minute + (second >= 30), 60))


def round_stamp(text, near):
    time = nearest_minute(text[7:])
    if time == "24:00":
        return f"{stamp(read_stamp(text, near) + timedelta(days=1))[:6]} 00:00"
    return text[:7] + time


# A note's times, in which equal ones mean that the boundary or sankranti came first.
def round_evidence(line, near):
    events = re.findall(rf"(\w[a-z ]+) ({STAMP})", line)
    shown = []
    for (first, earlier), (second, later) in events[:2], events[2:]:
        times = round_stamp(earlier, near), round_stamp(later, near)
        if first in ("sunrise", "new moon") and times[0] == times[1]:
            times = earlier, later
        shown += f"{first} {times[0]}", f"{second} {times[1]}"
    return "    " + ", ".join(shown)


def round_lines(text):
    for line in text.split("\n"):
        if line.startswith("Lunar days for "):
            month, year = re.search(r"([A-Z][a-z]{2})\w* (\d{4}) AD", line).groups()
            near = date(int(year), MONTHS.index(month) + 1, 1)
        if row := ROW.fullmatch(line):
            day, sunrise, names, begins, ends, mark = row.groups()
            yield (f"{day}{nearest_minute(sunrise):8}{names}"
                   f"{round_stamp(begins, near):17}{round_stamp(ends, near)}{mark}")
        elif line.startswith("    "):
            yield round_evidence(line, near)
        else:
            yield re.sub(STAMP, lambda found: round_stamp(found[0], near), line)


def check_year(read, year):
    rounded = read(year, "--minutes").split("\n")
    for printed, expected in zip_longest(rounded, round_lines(read(year))):
        assert printed == expected, (year, printed, expected)


with ThreadPoolExecutor(3) as pool:
    for read, years in (read_tables, range(FIRST, LAST + 1)), (read_almanac, BS_YEARS):
        list(pool.map(partial(check_year, read), years))

# Runs the built program, and reads what it prints. audit.py and minutes.py share this.
import os
import subprocess
from datetime import datetime, timedelta
from itertools import pairwise

FIRST, LAST = 1600, 2399
BS_YEARS = range(1657, 2456)
MONTHS = "Jan Feb Mar Apr May Jun Jul Aug Sep Oct Nov Dec".split()
STAMP = r"\d\d \w{3} \d\d:\d\d:\d\d"
SIDEREAL_YEAR = timedelta(days=365.25636)
# About when the sankrantis of 2082 BS fall, in days after 14 April 2025 began.
SANKRANTIS_2082 = [0.1, 31.0, 62.3, 93.7, 125.1, 156.1, 186.6, 216.6, 246.2, 275.6, 305.2, 335.1]


def start(*arguments):
    command = [os.environ["PROGRAM"], *map(str, arguments)]
    return subprocess.Popen(command, stdout=subprocess.PIPE, text=True)


def finish(process):
    output = process.communicate()[0]
    assert process.returncode == 0, process.args
    return output


def read_stamp(text, near):
    month = MONTHS.index(text[3:6]) + 1
    year = near.year + {11: -1, -11: 1}.get(month - near.month, 0)
    return datetime(year, month, int(text[:2]), *map(int, text[7:].split(":")))


def stamp(at):
    return f"{at.day:02} {MONTHS[at.month - 1]} {at.time()}"


def read_tables(year, *options):
    return finish(start("table", year, *options))


# This is within a few hours. Months are counted from Baisakh of year 0.
def rough_sankranti(count):
    year, month = divmod(count, 12)
    return datetime(2025, 4, 14) + timedelta(SANKRANTIS_2082[month]) + (year - 2082) * SIDEREAL_YEAR


# Makes up an official year, by turns a day early, on time and a day late.
def first_dates(year):
    return [rough_sankranti(12 * year + month).date() + timedelta(year % 3 - 1) for month in range(13)]


def read_almanac(year, *options):
    firsts = first_dates(year)
    lengths = ",".join(str((after - first).days) for first, after in pairwise(firsts))
    return finish(start("almanac", year, "--starts", firsts[0], "--lengths", lengths, *options))

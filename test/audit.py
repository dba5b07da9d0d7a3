#!/usr/bin/env python3
# Reads the built program's output as an editor would, for every year that it covers, and works out
# each tithi, note and difference again from nothing but the times that are printed.
import os
import re
import subprocess
from collections import Counter, namedtuple
from datetime import date, datetime, timedelta

FIRST, LAST = 1600, 2399
MARGIN = timedelta(minutes=15)
MONTHS = "Jan Feb Mar Apr May Jun Jul Aug Sep Oct Nov Dec".split()
DRAFT = "DRAFT: check against the official calendar before printing."
DAYS = """Pratipada Dwitiya Tritiya Chaturthi Panchami Shashthi Saptami Ashtami Navami Dashami
          Ekadashi Dwadashi Trayodashi Chaturdashi""".split()
NAMES = {before + number: f"{half} {number} {day}"
         for before, half, last in ((0, "Shukla", "Purnima"), (15, "Krishna", "Aunsi"))
         for number, day in enumerate([*DAYS, last], 1)}
TITHIS = {name: tithi for tithi, name in NAMES.items()}
NAME = r"(?:Shukla|Krishna) \d+ \w+"
STAMP = r"\d\d \w{3} \d\d:\d\d:\d\d"
ROW = re.compile(rf"(\w{{3}}) (\d\d \w{{3}})  (\S+)  ({NAME}) +({STAMP})  ({STAMP})(  CHECK)?")

Row = namedtuple("Row", "sunrise tithi begins ends is_marked notes")


def start(*arguments):
    command = [os.environ["PROGRAM"], *map(str, arguments)]
    return subprocess.Popen(command, stdout=subprocess.PIPE, text=True)


def finish(process):
    output = process.communicate()[0]
    assert process.returncode == 0, process.args
    return output


def read_stamp(text, near):
    month = MONTHS.index(text[3:6]) + 1
    year = near.year + {11: -1, -11: 1}.get(month - near.month, 0)
    return datetime(year, month, int(text[:2]), *map(int, text[7:].split(":")))


def stamp(at):
    return f"{at.day:02} {MONTHS[at.month - 1]} {at.time()}"


def read_year(year):
    rows = []
    for month, table in enumerate(finish(start("table", year)).split("Lunar days for ")[1:], 1):
        lines = table.rstrip("\n").split("\n")
        assert lines[0].startswith(MONTHS[month - 1]) and lines[0].endswith(f" {year} AD")
        assert lines[1] == DRAFT
        near = date(year, month, 1)
        for line in lines[6:]:
            if line.startswith(" "):
                rows[-1].notes.append(line.strip())
                continue
            weekday, day, time, name, begins, ends, mark = ROW.fullmatch(line).groups()
            sunrise, begins, ends = (read_stamp(s, near) for s in (f"{day} {time}", begins, ends))
            assert sunrise.month == month and sunrise.strftime("%a") == weekday, line
            rows.append(Row(sunrise, TITHIS[name], begins, ends, bool(mark), []))
    return rows


def shift(tithi, by):
    return (tithi + by - 1) % 30 + 1


def is_close(row):
    return row.sunrise - row.begins <= MARGIN or row.ends - row.sunrise <= MARGIN


def doubt(*rows):
    close = [stamp(row.sunrise)[:6] for row in rows if is_close(row)]
    return f" In doubt: see {' and '.join(close)}." if close else ""


def expected_notes(before, row, after):
    for event, boundary, by in ("begins", row.begins, -1), ("ends", row.ends, 1):
        apart = abs(boundary - row.sunrise)
        if apart <= MARGIN:
            side = "before" if by < 0 else "after"
            offset = f"{apart.seconds // 60}m {apart.seconds % 60:02}s {side}" if apart else "exactly at"
            yield f"Close call: it {event} {offset} sunrise, so the tithi may be {NAMES[shift(row.tithi, by)]}."
    for which, first, second in ("second", before, row), ("first", row, after):
        if first.tithi == second.tithi:
            assert row.begins <= first.sunrise < second.sunrise < row.ends
            yield f"Doubled: the {which} of two dates with {NAMES[row.tithi]}.{doubt(first, second)}"
            yield (f"begins {stamp(row.begins)}, sunrise {stamp(first.sunrise)}, "
                   f"sunrise {stamp(second.sunrise)}, ends {stamp(row.ends)}")
    if after.tithi == row.tithi:
        assert (after.begins, after.ends) == (row.begins, row.ends)
    elif after.tithi == shift(row.tithi, 1):
        assert after.begins == row.ends
    else:
        assert after.tithi == shift(row.tithi, 2)
        assert row.sunrise < row.ends < after.begins <= after.sunrise
        yield f"Skipped: no sunrise falls in {NAMES[shift(row.tithi, 1)]}.{doubt(row, after)}"
        yield (f"sunrise {stamp(row.sunrise)}, begins {stamp(row.ends)}, "
               f"ends {stamp(after.begins)}, sunrise {stamp(after.sunrise)}")


def audit_tables(rows):
    assert (rows[0].sunrise.date(), rows[-1].sunrise.date()) == (date(FIRST, 1, 1), date(LAST, 12, 31))
    for row in rows:
        assert row.begins <= row.sunrise < row.ends and row.is_marked == is_close(row), row
    for before, row, after in zip(rows, rows[1:], rows[2:]):
        assert (row.sunrise.date() - before.sunrise.date()).days == 1, row
        assert row.notes == list(expected_notes(before, row, after)), row


# The old method last looks at the moon on the ten-minute mark before sunrise.
def old_tithi(row):
    last_step = row.sunrise.replace(minute=row.sunrise.minute // 10 * 10, second=0)
    return shift(row.tithi, -1) if row.begins > last_step else row.tithi


def audit_comparison(rows, report):
    differences, totals = [], {}
    # The tables end with the last date, so its step to the next is left out of the last century.
    for row, after in zip(rows, rows[1:]):
        old, old_after = old_tithi(row), old_tithi(after)
        differs = (old, old_after) != (row.tithi, after.tithi)
        if differs:
            differences.append((str(row.sunrise.date()), NAMES[old], NAMES[row.tithi]))
        totals.setdefault(row.sunrise.year // 100 * 100, Counter()).update(
            dates=1, close=row.is_marked,
            old_skipped=old_after == shift(old, 2), new_skipped=after.tithi == shift(row.tithi, 2),
            old_doubled=old_after == old, new_doubled=after.tithi == row.tithi, differences=differs)

    assert report.split("\n")[1] == DRAFT and "agree except at close calls" in report
    assert re.findall(rf"^(\S+): .*\n  Old: ({NAME}).*\n  New: ({NAME})", report, re.M) == differences
    assert "UNEXPLAINED" not in report
    printed = {int(first): list(map(int, figures.split()))
               for first, figures in re.findall(r"^(\d{4})-\d{4} (.*)", report, re.M)}
    assert list(printed) == list(totals)
    for century in list(totals)[:-1]:
        assert printed[century] == [*totals[century].values(), 0], century
    total = re.search(r"^Total (.*)", report, re.M)[1]
    assert list(map(int, total.split())) == list(map(sum, zip(*printed.values())))


with start("compare", "--from", FIRST, "--to", LAST) as comparing:
    all_rows = [row for year in range(FIRST, LAST + 1) for row in read_year(year)]
    audit_tables(all_rows)
    audit_comparison(all_rows, finish(comparing))

# Reads `table`'s rows, and works out each mark and note again from their times.
import re
from collections import namedtuple
from datetime import date, timedelta

from printout import FIRST, LAST, MONTHS, STAMP, read_stamp, read_tables, stamp

MARGIN = timedelta(minutes=15)
DRIFT = timedelta(hours=1)  # The most that a tithi's length differs from the next one's.
PREAMBLE = ["DRAFT: check against the official calendar before printing.",
            "Sunrise is at Kathmandu, and times are Nepal Time (UTC+5:45).",
            "CHECK marks a date with a boundary within 15 minutes of its sunrise."]
COLUMNS = "Date        Sunrise   Tithi at sunrise        Begins           Ends"
DAYS = """Pratipada Dwitiya Tritiya Chaturthi Panchami Shashthi Saptami Ashtami Navami Dashami
          Ekadashi Dwadashi Trayodashi Chaturdashi""".split()
NAMES = {before + number: f"{half} {number} {day}"
         for before, half, last in ((0, "Shukla", "Purnima"), (15, "Krishna", "Aunsi"))
         for number, day in enumerate([*DAYS, last], 1)}
TITHIS = {name: tithi for tithi, name in NAMES.items()}
NAME = r"(?:Shukla|Krishna) \d+ \w+"
ROW = re.compile(rf"(\w{{3}}) (\d\d \w{{3}})  (\S+)  ({NAME}) +({STAMP})  ({STAMP})(  CHECK)?")

# `entry` is the row's own line, and then the lines of its notes.
Row = namedtuple("Row", "sunrise tithi begins ends is_marked entry")


def read_year(year):
    rows = []
    for month, table in enumerate(read_tables(year).split("Lunar days for ")[1:], 1):
        lines = table.rstrip("\n").split("\n")
        assert lines[0].startswith(MONTHS[month - 1]) and lines[0].endswith(f" {year} AD")
        assert lines[1:6] == [*PREAMBLE, "", COLUMNS]
        near = date(year, month, 1)
        for line in lines[6:]:
            if line.startswith(" "):
                rows[-1].entry.append(line)
                continue
            weekday, day, time, name, begins, ends, mark = ROW.fullmatch(line).groups()
            sunrise, begins, ends = (read_stamp(s, near) for s in (f"{day} {time}", begins, ends))
            assert sunrise.month == month and sunrise.strftime("%a") == weekday, line
            rows.append(Row(sunrise, TITHIS[name], begins, ends, bool(mark), [line]))
    return rows


def shift(tithi, by):
    return (tithi + by - 1) % 30 + 1


def is_close(row):
    return row.sunrise - row.begins <= MARGIN or row.ends - row.sunrise <= MARGIN


def doubt(*rows):
    close = [stamp(row.sunrise)[:6] for row in rows if is_close(row)]
    return f" In doubt: see {' and '.join(close)}." if close else ""


def offset(boundary, sunrise):
    if boundary == sunrise:
        return "exactly at"
    minutes, seconds = divmod(abs(boundary - sunrise).seconds, 60)
    return f"{minutes}m {seconds:02}s {'before' if boundary < sunrise else 'after'}"


def expected_notes(before, row, after):
    for event, boundary, by in ("begins", row.begins, -1), ("ends", row.ends, 1):
        if abs(boundary - row.sunrise) <= MARGIN:
            yield (f"Close call: it {event} {offset(boundary, row.sunrise)} sunrise, "
                   f"so the tithi may be {NAMES[shift(row.tithi, by)]}.")
    for which, first, second in ("second", before, row), ("first", row, after):
        if first.tithi == second.tithi:
            assert row.begins <= first.sunrise < second.sunrise < row.ends
            yield f"Doubled: the {which} of two dates with {NAMES[row.tithi]}.{doubt(first, second)}"
            yield (f"begins {stamp(row.begins)}, sunrise {stamp(first.sunrise)}, "
                   f"sunrise {stamp(second.sunrise)}, ends {stamp(row.ends)}")
    if after.tithi == row.tithi:
        assert (after.begins, after.ends) == (row.begins, row.ends)
    elif after.tithi == shift(row.tithi, 1):
        assert after.begins == row.ends
    else:
        assert after.tithi == shift(row.tithi, 2)
        assert row.sunrise < row.ends < after.begins <= after.sunrise
        yield f"Skipped: no sunrise falls in {NAMES[shift(row.tithi, 1)]}.{doubt(row, after)}"
        yield (f"sunrise {stamp(row.sunrise)}, begins {stamp(row.ends)}, "
               f"ends {stamp(after.begins)}, sunrise {stamp(after.sunrise)}")


# No table has the mornings just outside the covered years, so they're estimated. That gives the exact
# notes and totals, provided that the next tithi along holds that sunrise with time to spare.
def morning_beyond(row, by):
    length = row.ends - row.begins
    sunrise = row.sunrise + timedelta(days=by)
    begins, ends = row.begins + by * length, row.ends + by * length
    assert begins + 2 * DRIFT < sunrise < ends - 2 * DRIFT, row
    return Row(sunrise, shift(row.tithi, by), begins, ends, False, [])


def with_neighbors(rows):
    return zip([morning_beyond(rows[0], -1), *rows], rows, [*rows[1:], morning_beyond(rows[-1], 1)])


def audit_tables(rows):
    assert (rows[0].sunrise.date(), rows[-1].sunrise.date()) == (date(FIRST, 1, 1), date(LAST, 12, 31))
    for before, row, after in with_neighbors(rows):
        assert row.begins <= row.sunrise < row.ends and row.is_marked == is_close(row), row
        assert (row.sunrise.date() - before.sunrise.date()).days == 1, row
        assert list(map(str.strip, row.entry[1:])) == list(expected_notes(before, row, after)), row
        if row.ends == after.begins:
            assert abs((after.ends - after.begins) - (row.ends - row.begins)) <= DRIFT, row

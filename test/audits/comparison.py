# Works out `compare`'s totals and differences again from `table`'s rows.
from collections import Counter, defaultdict
from itertools import zip_longest

from audits.tables import NAMES, PREAMBLE, offset, shift, with_neighbors
from printout import stamp


# The old method last looks at the moon on the ten-minute mark before sunrise.
def old_tithi(row):
    last_step = row.sunrise.replace(minute=row.sunrise.minute // 10 * 10, second=0)
    return shift(row.tithi, -1) if row.begins > last_step else row.tithi


def reading(yesterday, today, tomorrow):
    before = ", doubled from the date before" if yesterday == today else ""
    after = {today: ", doubled on the next date",
             shift(today, 1): "",
             shift(today, 2): f", and then skips {NAMES[shift(today, 1)]}"}[tomorrow]
    return NAMES[today] + before + after


def readings(*three_rows):
    return reading(*map(old_tithi, three_rows)), reading(*(row.tithi for row in three_rows))


def differs(before, row, after):
    old, new = readings(before, row, after)
    return old != new


def expected_difference(before, row, after):
    missed = next(each for each in (row, after, before) if old_tithi(each) != each.tithi)
    old, new = readings(before, row, after)
    assert missed.is_marked, missed
    return [f"{row.sunrise.date()}: close call, with a boundary "
            f"{offset(missed.begins, missed.sunrise)} sunrise {stamp(missed.sunrise)}",
            f"  Old: {old}",
            f"  New: {new}",
            *row.entry]


def expected_totals(rows):
    centuries = defaultdict(Counter)
    for before, row, after in with_neighbors(rows):
        old, old_after = old_tithi(row), old_tithi(after)
        centuries[row.sunrise.year // 100].update(
            dates=1, close=row.is_marked,
            old_skipped=old_after == shift(old, 2), new_skipped=after.tithi == shift(row.tithi, 2),
            old_doubled=old_after == old, new_doubled=after.tithi == row.tithi,
            differences=differs(before, row, after), unexplained=0)

    figures = {f"{century}00-{century}99": counts.values() for century, counts in centuries.items()}
    figures["Total"] = [sum(column) for column in zip(*figures.values())]
    return ["Close Skipped Skipped Doubled Doubled",
            "Years AD Dates calls by old by new by old by new Differences Unexplained",
            *(" ".join([label, *map(str, numbers)]) for label, numbers in figures.items())]


def audit_comparison(rows, report):
    title, totals, verdict, *listed = (block.splitlines() for block in report.split("\n\n"))
    assert title[1:] == PREAMBLE
    assert [" ".join(line.split()) for line in totals] == expected_totals(rows), totals
    assert verdict[0] == "The two methods agree except at close calls." and "UNEXPLAINED" not in report
    differences = [expected_difference(*three) for three in with_neighbors(rows) if differs(*three)]
    for printed, expected in zip_longest(listed, differences):
        assert printed == expected, (printed, expected)

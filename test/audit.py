#!/usr/bin/env python3
# Reads the built program's output as an editor would, for every year that it covers, and works out
# each tithi, note, difference and lunar month again from nothing but the times that are printed.
# The three audits in audits/ run from this one script, so that the tables are only read once.
import sys
from concurrent.futures import ThreadPoolExecutor

sys.dont_write_bytecode = True
from audits.almanacs import audit_almanacs
from audits.comparison import audit_comparison
from audits.tables import audit_tables, read_year
from printout import BS_YEARS, FIRST, LAST, finish, read_almanac, start

with start("compare", "--from", FIRST, "--to", LAST) as comparing, ThreadPoolExecutor(1) as pool:
    all_almanacs = pool.map(read_almanac, BS_YEARS)
    all_rows = [row for year in range(FIRST, LAST + 1) for row in read_year(year)]
    audit_tables(all_rows)
    audit_comparison(all_rows, finish(comparing))
    audit_almanacs(all_rows, list(all_almanacs))

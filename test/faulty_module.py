#!/usr/bin/env python3
# An impossible answer from the C module, or a crash, stops the program before it prints anything.
# A fake of the Shop port would leave out the glue and the sandbox, which are what's being tested,
# so this builds a copy of the program around faulty_module.c.
import os
import shutil
import subprocess
from datetime import date
from pathlib import Path

PROJECT = Path(__file__).resolve().parent.parent
MONTH = "table 2028 --month 2"
YEAR = "table 2028"
COMPARE = "compare --from 2028 --to 2028"
ALMANAC = "almanac 2085 --starts 2028-04-14 --lengths 30,32,32,31,31,30,30,30,29,30,29,31"
ALWAYS = date(1970, 1, 1)
LATE = date(2028, 12, 20)  # By then, most of the year could have been printed.

OUT_OF_RANGE = "out of range"
ENDED = "the library's process ended"
NOT_FINITE = ["=nan", "=inf", "=-inf"]
ANGLES = ["+400", "+360", "+-360", "=360.0000001", "=720", "=-0.0000001", "=-360", "=1e300"]
IMPOSSIBLE = {
    "sun": ANGLES + NOT_FINITE,
    "moon": ANGLES + NOT_FINITE,
    # As fractions of a day. The first two are 03:59:59 and 08:00:01.
    "sunrise": ["=0.16666", "=0.33335", "+1", "+-1", "=1e300"] + NOT_FINITE,
    "tithi": ["=0", "=31", "=-1", "+30", "+256"],
}


def build():
    for folder in "src", "legacy":
        shutil.copytree(PROJECT / folder, folder)
    os.rename("legacy/panchanga.c", "legacy/real_panchanga.c")
    shutil.copy(PROJECT / "test/faulty_module.c", "legacy/panchanga.c")
    line = "foreign src/shop sandboxed"
    package = (PROJECT / "package.stet").read_text()
    Path("package.stet").write_text(package.replace(line, f"{line} with FAULT, FAULT_IN, FAULT_FROM"))
    subprocess.run(["stet", "build"], check=True)


def run(command, answer, fault, since=ALWAYS, program="tmp/main"):
    settings = {"FAULT_IN": answer, "FAULT": fault, "FAULT_FROM": str((since - ALWAYS).days)}
    done = subprocess.run([program, *command.split()], env=os.environ | settings,
                          capture_output=True, text=True)
    return done.returncode, done.stdout, done.stderr


def expect_stop(reason, *case):
    code, output, errors = run(*case)
    assert (code, output) == (101, "") and reason in errors, (case, code, len(output), errors)


build()

for command in MONTH, YEAR, COMPARE, ALMANAC:
    _, real_output, _ = run(command, "nothing", "", program=os.environ["PROGRAM"])
    assert run(command, "nothing", "") == (0, real_output, ""), command

# The module's range includes 360 itself, and an angle that's just short of it rounds up to that.
_, at_zero, _ = run(MONTH, "fixed_sun", "=0")
for angle in "=0", "=359.9999999", "=360":
    assert run(MONTH, "fixed_sun", angle) == (0, at_zero, ""), angle

for answer, faults in IMPOSSIBLE.items():
    runs = [(COMPARE, ALWAYS), (COMPARE, LATE)]
    if answer != "tithi":  # The tables don't use the old reckoning.
        runs += [(MONTH, ALWAYS), (YEAR, LATE), (ALMANAC, ALWAYS), (ALMANAC, LATE)]
    for command, since in runs:
        for fault in faults:
            expect_stop(OUT_OF_RANGE, command, answer, fault, since)
        for fault in "crash", "exit":
            expect_stop(ENDED, command, answer, fault, since)

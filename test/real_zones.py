#!/usr/bin/env python3
"""Checks $PROGRAM on every installed zone, against the C library's reader and Python's."""
import calendar
import os
import struct
import sys
from datetime import timedelta, timezone
from pathlib import Path

from readers import ZONEINFO, libc_answers, run, utc_time
from zones import DAY, installed_zones, new_year, write_version_1

SPANS = [(1900, 1945), (1960, 1968), (1995, 2012), (2027, 2035), (2080, 2090)]
LAST_32_BIT_TIME = 2**31 - 1
ISO = "%Y-%m-%dT%H:%M:%S"


def expect_same(original, copy, instants):
    for answers in [libc_answers, ZONEINFO.types]:
        for instant, old, new in zip(instants, answers(original, instants), answers(copy, instants)):
            assert old == new, (original, copy, answers.__name__, instant, old, new)


def new_year_in_file(year, path):
    """Returns when the year starts in UTC, counting leap seconds if the file does."""
    instant = new_year(year)
    [(*local, offset, _)] = libc_answers(path, [instant])
    leap_seconds = instant + offset - calendar.timegm(local)
    return instant + leap_seconds


def check_copies(path, transitions):
    instants = [at + step for at in transitions for step in (-1, 0)]
    instants += range(new_year_in_file(1880, path), new_year_in_file(2100, path), 100 * DAY)

    run("build", "-", "-o", "rebuilt", stdin=run("inspect", path))
    expect_same(path, "rebuilt", instants)

    run("trim", path, "-o", "whole", "--fat")
    run("compare", path, "whole")
    run("compare", "--32-bit", path, "whole", "--from", 1902, "--to", 2037)
    expect_same(path, "whole", instants)

    write_version_1("whole", "narrow")
    expect_same(path, "narrow", [at for at in instants if abs(at) <= LAST_32_BIT_TIME])

    for first_year, last_year in SPANS:
        name = f"from_{first_year}"
        first, last = new_year_in_file(first_year, path), new_year_in_file(last_year + 1, path) - 1
        run("trim", path, "--from", first_year, "--to", last_year, "-o", name)
        expect_same(path, name, [first, last] + [at for at in instants if first <= at <= last])


def check_conversions(path, transition):
    (_, before, _), (by_clock, after, name) = ZONEINFO.types(path, [transition - 1, transition])
    local = utc_time(transition + by_clock).replace(tzinfo=timezone(timedelta(seconds=after)))
    assert run("to-local", path, f"@{transition}").split()[:2] == [local.isoformat(), name]

    # This is the first local time that the transition skips or repeats.
    clock = transition + min(before, after)
    guesses = sorted(*ZONEINFO.instants(path, [clock]))
    shown = zip(guesses, ZONEINFO.types(path, guesses))
    expected = [f"{utc_time(at):{ISO}}Z" for at, (offset, _, _) in shown if at + offset == clock]
    output = run("to-utc", path, f"{utc_time(clock):{ISO}}", exit_code=0 if expected else 1)
    assert [line.split()[0] for line in output.splitlines()] == expected, (path, clock, output)


zones = installed_zones()
if not zones:
    Path(os.environ["SKIP_FILE"]).write_text("no time zone files are installed")
    sys.exit()

for _, path in zones:
    contents = path.read_bytes()
    leap_count, transition_count = struct.unpack_from(">II", contents, 28)
    transitions = struct.unpack_from(f">{transition_count}i", contents, 44)
    check_copies(path, transitions)
    if leap_count == 0:  # Python ignores leap seconds.
        for transition in transitions[-2:]:
            check_conversions(path, transition)
print(f"checked {len(zones)} zones")

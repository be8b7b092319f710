#!/usr/bin/env python3
"""Gives other readers the kinds of file that they were once seen to misread.

A check is only left out if something that it needs itself isn't installed.
"""
import os
from pathlib import Path

from readers import ZONEINFO, installed_readers, run, seconds
from zones import HOUR, INSTALLED_TREES, write_version_1


def trimmed(path, *options):
    run("trim", path, "-o", "trimmed", *options)
    return "trimmed"


def expect_type(reader, path, utc, hours, name):
    found = reader.types(path, [seconds(utc)])
    assert found == [(hours * HOUR, hours * HOUR, name)], (path, utc, found)


def expect_instant(reader, path, local, utc):
    found = reader.instants(path, [seconds(local)])
    assert found == [{seconds(utc)}], (path, local, found)


def check_last_summer():
    for name, first, last, *expected in [
        ("Australia/Sydney", 1990, 2000, "2000-11-15", 11, "AEDT"),
        ("America/Santiago", 2027, 2040, "2037-09-15", -3, "-03"),
        ("America/Santiago", 2027, 2040, "2038-01-19T03:14:06", -3, "-03"),
        ("Africa/Casablanca", 2027, 2030, "2030-12-31", 0, "+00"),
    ]:
        years = ["--from", first, "--to", last]
        expect_type(DATEUTIL, trimmed(ZONES / name, *years, "--fat"), *expected)

    write_version_1(ZONES / "Australia/Sydney", "version-1")
    expect_type(DATEUTIL, trimmed("version-1", "--from", 2027, "--to", 2030), "2030-11-15", 11, "AEDT")

    run("build", "-", "-o", "built", "--fat", stdin=run("inspect", ZONES / "Australia/Sydney"))
    expect_type(DATEUTIL, "built", "2037-11-15", 11, "AEDT")


def check_first_autumn():
    path = trimmed(ZONES / "Australia/Sydney", "--from", 2027, "--to", 2040, "--fat")
    expect_type(DATEUTIL, path, "2027-04-03T16:30", 10, "AEST")
    expect_instant(DATEUTIL, path, "2027-04-04T03:30", "2027-04-03T17:30")


def check_join_in_mid_season():
    years = ["--from", 2027, "--to", 2040]
    run("trim-tree", ZONES, "--only", "Asia", "--merge", "-o", "merged", *years)
    for path in [trimmed(ZONES / "Asia/Gaza", *years), "merged/Asia/Gaza", "merged/Asia/Hebron"]:
        expect_instant(GO, path, "2040-10-20T01:00", "2040-10-19T23:00")
    expect_instant(GO, trimmed(ZONES / "Australia/Sydney"), "2007-10-27T16:00", "2007-10-27T06:00")


def check_join_as_clocks_go_back():
    for initial in ["+01:00 CET", "+02:00 CEST dst"]:
        listed = f"""
            initial {initial}
            2027-10-31T01:00Z +02:00 EET
            2028-03-26T01:00Z +03:00 EEST dst
            rule EET-2EEST,M3.5.0/3,M10.5.0/4
            """
        run("build", "-", "-o", "built", stdin=listed)
        path = trimmed("built", "--from", 2027)
        expect_instant(ZONEINFO, path, "2027-10-31T03:30", "2027-10-31T01:30")


def check_no_growth():
    for options, size in [([], 142), (["--fat"], 271)]:
        path = trimmed(ZONES / "Europe/Paris", "--from", 2027, "--to", 2040, *options)
        assert Path(path).stat().st_size == size, options


ZONES = INSTALLED_TREES[0] if INSTALLED_TREES else None
READERS = installed_readers()
DATEUTIL, GO = READERS.get("dateutil"), READERS.get("Go")

left_out = []
for check, needs in [
    (check_last_summer, [ZONES, DATEUTIL]),
    (check_first_autumn, [ZONES, DATEUTIL]),
    (check_join_in_mid_season, [ZONES, GO]),
    (check_join_as_clocks_go_back, []),
    (check_no_growth, [ZONES]),
]:
    if all(needs):
        check()
    else:
        left_out.append(check.__name__)

if left_out:
    reason = f"the zones, dateutil or Go is missing, so it left out {', '.join(left_out)}"
    Path(os.environ["SKIP_FILE"]).write_text(reason)

#!/usr/bin/env python3
"""Checks that a reader that's right about an original is right about its trimmed and merged copies.

It's asked in both directions, around each change in the kept years, of the installed zones and of
made-up ones. It's only excused where README.md gives a limit. To try other made-up zones, give a
first seed and a count.
"""
import functools
import random
import sys
from bisect import bisect_right
from collections import Counter
from datetime import datetime
from itertools import pairwise
from pathlib import Path

from readers import installed_readers, run, seconds
from zones import DAY, HOUR, Type, installed_zones, new_year, type_text

QUARTER = HOUR // 4


@functools.cache
class Truth:
    """What tztrim says of a zone from 1890 to 2060, which other scripts check."""

    def __init__(self, path):
        self.path, self.changes, self.types = path, [], []
        years = ["--from", 1890, "--to", 2060, "--limit", 10_000]
        for line in run("compare", path, "unlike", *years, exit_code=1).splitlines():
            start, _, _, offset, name, *flag = line.split(" |")[0].split()
            zone = datetime.fromisoformat(f"2000-01-01T00:00{offset}")
            self.changes.append(seconds(start))
            self.types.append(Type(int(zone.utcoffset().total_seconds()), name, bool(flag)))
        self.offsets = {type_.offset for type_ in self.types}

    def index(self, instant):
        return bisect_right(self.changes, instant) - 1

    def type_at(self, instant):
        return self.types[self.index(instant)]

    def clock(self, instant):
        return instant + self.type_at(instant).offset

    def instants(self, clock):
        return {clock - offset for offset in self.offsets if self.clock(clock - offset) == clock}

    def probes(self, years):
        """Returns the instants where a mistake would show, in these years in UTC or on the clocks."""
        start, end = years.start, years.stop
        found = {edge + step for edge in (start, end) for step in (-1, 0)}
        found |= {at - self.type_at(at).offset for at in found}
        for i in range(max(self.index(start - DAY), 1), self.index(end + DAY) + 1):
            before, after = self.types[i - 1].offset, self.types[i].offset
            steps = [-1, 0, QUARTER, HOUR + QUARTER, 20 * DAY, -before, after - before - 1]
            found.update(self.changes[i] + step for step in steps)
        return sorted(at for at in found if at in years or self.clock(at) in years)


def mistakes(reader, path, truth, instants, years):
    """Returns each instant that the reader gets wrong, with the direction."""
    clocks = [truth.clock(at) for at in instants]
    wrong = set()
    answers = zip(instants, clocks, reader.types(path, instants), reader.instants(path, clocks))
    for at, clock, shown, found in answers:
        offset, name, _ = truth.type_at(at)
        if shown != (offset, offset, name):
            wrong.add((at, "to local"))
        right = truth.instants(clock)
        if clock in years and not (found == right if reader.finds_both else found <= right):
            wrong.add((at, "to UTC"))
    return wrong


def is_guessed(truth, instant):
    """Whether it's near a spell of daylight-saving time that isn't one plain step from standard."""
    for i in range(max(truth.index(instant - DAY), 1), truth.index(instant + DAY) + 1):
        if truth.types[i].is_dst and truth.changes[i] < instant + DAY:
            before, after = truth.types[i - 1], truth.types[min(i + 1, len(truth.types) - 1)]
            is_plain = not before.is_dst and not after.is_dst and before.offset == after.offset
            is_near = any(abs(at - instant) < DAY for at in truth.changes[i : i + 2])
            if is_near and not is_plain:
                return True
    return False


def is_crowded(truth, instant):
    """Whether it's near two transitions that are out of order on the clocks."""
    lines = run("inspect", truth.path).splitlines()
    listed = [seconds(line.split()[0]) for line in lines if line[0].isdigit()]
    near = sorted(at for at in {*listed, *truth.changes} if abs(at - instant) < DAY)
    clocks = [(truth.clock(at - 1) + 1, truth.clock(at)) for at in near]
    return any(max(earlier) >= min(later) for earlier, later in pairwise(clocks))


def is_excused(name, truth, instant):
    if name == "dateutil":
        return not -(2**31) <= instant < 2**31 - 1 or is_guessed(truth, instant)
    return name == "zoneinfo" and is_crowded(truth, instant)


def check_copy(original, copy, first, last, readers):
    """A made-up zone's copy has to be read as well as its long form, even if the short one isn't."""
    original = str(original).replace("-short", "-long")
    truth = Truth(original)
    years = range(new_year(first or 1891), new_year((last or 2059) + 1))
    instants = truth.probes(years)
    for name in readers:
        tally[name] += len(instants)
        wrong = mistakes(READERS[name], copy, truth, instants, years)
        if wrong:
            wrong -= mistakes(READERS[name], original, truth, [at for at, _ in wrong], years)
        wrong = {(at, way) for at, way in wrong if not is_excused(name, truth, at)}
        if wrong:
            failures.append(f"{name} misreads {copy} at {min(wrong)}")


def check_tree(source, first, last, is_fat):
    options = ["--fat"] * is_fat + ["--from", first] * bool(first) + ["--to", last] * bool(last)
    readers = [name for name in READERS if is_fat or name != "dateutil"]
    seen = set()
    for merge in [[], ["--merge"]]:
        out = Path("".join(map(str, [source, "-copy", *options, *merge])))
        run("trim-tree", source, "-o", out, *options, *merge)
        for original in sorted(Path(source).iterdir()):
            copy = out / original.name
            if (original, copy.read_bytes()) not in seen:
                seen.add((original, copy.read_bytes()))
                check_copy(original, copy, first, last, readers)


def copy_installed(folder):
    """Takes each different zone, apart from those with leap seconds."""
    Path(folder).mkdir()
    for name, path in installed_zones(excepted=["right"]):
        Path(folder, "_".join(name.parts)).write_bytes(path.read_bytes())
    return any(Path(folder).iterdir())


RULES = [
    "EET-2EEST,M3.5.0/3,M10.5.0/4",
    "AEST-10AEDT,M10.1.0,M4.1.0/3",
    "IST-1GMT0,M10.5.0,M3.5.0/1",
    "GMT0BST,M3.5.0/1,M10.5.0",
    "EST5EDT,M3.2.0,M11.1.0",
    "<-04>4<-03>,M9.1.6/24,M4.1.6/24",
    "<+1030>-10:30<+11>-11,M10.1.0,M4.1.0",
    "<+00>0<+02>-2,M3.5.0/1,M10.5.0/3",
]


def draw_list(rng):
    """Returns the lines of a zone that joins its rule in about 2001, and those that it predicts."""
    number = rng.randrange(len(RULES))
    ruled = Truth(f"rule-{number}")
    change = ruled.changes[ruled.index(new_year(2001)) + rng.randint(1, 2)]
    join = rng.choice([change, change, change + 30 * DAY, new_year(2001), new_year(2002)])
    join += rng.choice([0, rng.randint(-6, 6), rng.randint(-50, 50)]) * QUARTER

    def other_type():
        offset = ruled.type_at(join).offset + rng.choice([-8, -4, -4, -2, 0, 2, 4, 4, 8]) * QUARTER
        return rng.choice([Type(offset, "XXX", rng.random() < 0.3), *ruled.types[:2]])

    earlier = rng.choice([[], [], [join - 200 * DAY], [join - rng.randint(12, 40) * QUARTER]])
    lines = [f"initial {type_text(other_type())}", f"rule {RULES[number]}"]
    lines += [f"@{at} {type_text(other_type())}" for at in earlier]
    later = [at for at in ruled.changes if join < at < new_year(2006)]
    ruled_lines = [f"@{at} {type_text(ruled.type_at(at))}" for at in [join, *later]]
    return lines + ruled_lines[:1], ruled_lines[1:]


def build(path, lines):
    """Returns the warning."""
    return run("build", "-", "-o", path, "--fat", stdin="\n".join(lines), stream="stderr")


def check_warning(name, join, warning):
    """build has to warn just if a reader gets the short form wrong where it gets the long one right."""
    truth = Truth(f"{name}-long")
    instants = [join + step * QUARTER + nudge for step in range(-56, 16) for nudge in (-1, 0, 1)]
    years = range(new_year(2000), new_year(2003))
    is_misread = any(
        mistakes(reader, f"{name}-short", truth, instants, years)
        - mistakes(reader, f"{name}-long", truth, instants, years)
        for reader in (READERS["Go"], READERS["zoneinfo"])
    )
    tally["warnings"] += bool(warning)
    if is_misread != bool(warning) and not is_crowded(truth, join):
        failures.append(f"{name}-short is {'misread' if is_misread else 'fine'}: {warning!r}")


def make_up(folder, seeds):
    for number, rule in enumerate(RULES):
        build(f"rule-{number}", ["initial +00:00 XXX", f"rule {rule}"])
    Path(folder).mkdir()
    for seed in seeds:
        needed, predicted = draw_list(random.Random(seed))
        warning = build(f"{folder}/{seed}-short", needed)
        assert not build(f"{folder}/{seed}-long", needed + predicted), seed
        if "Go" in READERS:
            check_warning(f"{folder}/{seed}", int(needed[-1].split()[0][1:]), warning)


READERS = installed_readers()
tally, failures = Counter(), []
build("unlike", ["initial +00:00 unlike"])

first_seed, count = map(int, sys.argv[1:] or [0, 200])
make_up("made-up", range(first_seed, first_seed + count))
for span in [(2001, 2001), (2002, 2003), (None, 2004)]:
    check_tree("made-up", *span, is_fat=False)
    check_tree("made-up", *span, is_fat=True)

if copy_installed("installed"):
    check_tree("installed", None, None, is_fat=False)
    for span in [(1940, 1950), (1990, 2000), (2027, 2030), (2027, 2040)]:
        check_tree("installed", *span, is_fat=False)
        check_tree("installed", *span, is_fat=True)

assert not failures, "\n".join([f"{len(failures)} failures:", *failures[:20]])
print(dict(tally))

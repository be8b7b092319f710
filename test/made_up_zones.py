#!/usr/bin/env python3
"""Builds and trims made-up lists, and checks that the C library and Python read what was listed.

The expected answers come from the lists, by the plain model below. A reader is only excused where
README.md says that it misreads a rule. To try other lists, give a first seed and a count.
"""
import calendar
import random
import sys
from collections import Counter, namedtuple
from datetime import datetime, timezone
from itertools import pairwise

from readers import FALLBACK, ZONEINFO, libc_answers, run
from zones import DAY, HOUR, Type, clock_text, new_year, type_text, write_version_1

NAMES = ["AHST", "HST", "HDT", "CEST", "EST", "+0545", "-03", "LongName"]

Change = namedtuple("Change", "day time")
Rule = namedtuple("Rule", "standard daylight start end", defaults=[None] * 3)
Zone = namedtuple("Zone", "initial transitions rule leaps")


def year_of(instant):
    return datetime.fromtimestamp(instant, timezone.utc).year


def midnight(day, year):
    if day.startswith("J"):
        date = datetime.strptime(f"2001 {day[1:]}", "%Y %j")
        return calendar.timegm((year, date.month, date.day, 0, 0, 0))
    if day.startswith("M"):
        month, week, weekday = map(int, day[1:].split("."))
        dates = [row[(weekday - 1) % 7] for row in calendar.monthcalendar(year, month)]
        return calendar.timegm((year, month, [date for date in dates if date][:week][-1], 0, 0, 0))
    return new_year(year) + int(day) * DAY


def changes_in(rule, year):
    return (
        midnight(rule.start.day, year) + rule.start.time - rule.standard.offset,
        midnight(rule.end.day, year) + rule.end.time - rule.daylight.offset,
    )


def rule_type_at(rule, instant):
    for year in range(year_of(instant) - 2, year_of(instant) + 2) if rule.daylight else []:
        start, end = changes_in(rule, year)
        if start <= instant < (end if start <= end else changes_in(rule, year + 1)[1]):
            return rule.daylight
    return rule.standard


def is_ruled(zone, instant):
    return zone.rule is not None and all(at <= instant for at, _ in zone.transitions)


def type_at(zone, instant):
    if is_ruled(zone, instant):
        return rule_type_at(zone.rule, instant)
    return ([zone.initial] + [to for at, to in zone.transitions if at <= instant])[-1]


def file_time(zone, instant):
    return instant + sum(1 for leap in zone.leaps if leap <= instant)


def excused_readers(zone):
    """Returns the readers that README.md says misread the zone's rule in any year."""
    rule = zone.rule
    if rule is None or rule.daylight is None:
        return set()
    years = {year: changes_in(rule, year) for year in range(2000, 2028)}
    orders = {(start > end) - (start < end) for start, end in years.values()}
    leaves_its_year = any(
        not new_year(year) <= change + offset <= new_year(year + 1)
        for year, changes in years.items()
        for change in changes
        for offset in (0, rule.standard.offset, rule.daylight.offset)
    )
    if zone.leaps or leaves_its_year or orders not in ({1}, {-1}):
        return {"libc", "python"}
    if any(change.day == "J59" or change.day.isdigit() for change in (rule.start, rule.end)):
        return {"python"}
    return set()


def list_text(zone):
    lines = [f"initial {type_text(zone.initial)}"]
    lines += [f"@{at} {type_text(to)}" for at, to in zone.transitions]
    lines += [f"leap {at + done} {done + 1}" for done, at in enumerate(zone.leaps)]
    if zone.rule:
        types = "".join(f"<{to.name}>{clock_text(-to.offset)}" for to in zone.rule[:2] if to)
        changes = "".join(f",{change.day}/{clock_text(change.time)}" for change in zone.rule[2:] if change)
        lines.append(f"rule {types}{changes}")
    return "\n".join(lines)


def draw_type(rng, is_dst):
    offset = rng.choice([rng.randint(-12, 14) * HOUR, rng.randint(-12 * HOUR, 14 * HOUR)])
    return Type(offset, rng.choice(NAMES), is_dst)


def draw_change(rng):
    month = f"M{rng.randint(1, 12)}.{rng.randint(1, 5)}.{rng.randint(0, 6)}"
    usual = [month, f"J{rng.randint(1, 365)}"]
    odd = ["J1", "J59", "J60", "J365", "0", "365", "M1.1.0", "M3.1.0", "M12.5.6", "100"]
    time = rng.choice([2 * HOUR, rng.randint(0, DAY), rng.randint(-167 * HOUR, 167 * HOUR)])
    return Change(rng.choice(usual if rng.random() < 0.8 else odd), time)


def draw_rule(rng):
    standard = draw_type(rng, False)
    daylight = Type(standard.offset + rng.choice([HOUR, -HOUR, 1234]), rng.choice(NAMES), True)
    seasonal = Rule(standard, daylight, draw_change(rng), draw_change(rng))
    return rng.choice([None, Rule(standard), seasonal, seasonal, seasonal])


def draw_zone(rng, year):
    """Returns a zone with some arbitrary transitions from `year` on, and then some predicted ones."""
    types = [draw_type(rng, rng.random() < 0.5) for _ in range(3)]
    rule = draw_rule(rng)

    # Each of these instants comes just after a leap second.
    leaps = [new_year(max(year, 1972) + n) for n in (1, 2)] if rng.random() < 0.25 else []

    days = rng.sample(range(360), rng.choice([0, 1, 2, 5]))
    instants = [new_year(year) + day * DAY + rng.randrange(HOUR) for day in sorted(days)]
    if rng.random() < 0.3:  # This is near where trim may add a transition of its own.
        instants = [new_year(year) + rng.randint(-14 * HOUR, 14 * HOUR)] + instants[2:]
    instants += [leap + rng.choice([-1, 0, 1]) for leap in leaps]
    transitions = [(at, rng.choice(types)) for at in instants]
    if rule and transitions:
        last = instants[-1]
        transitions[-1] = (last, rule_type_at(rule, last))
        for later in range(year, year + rng.choice([0, 6])) if rule.daylight else []:
            for at in sorted(changes_in(rule, later)):
                if at > transitions[-1][0]:
                    transitions.append((at, rule_type_at(rule, at)))
    return Zone(rng.choice(types), transitions, rule, leaps)


def changes_of(zone, years):
    """Returns the instants of the zone's transitions, and of its rule's changes in these years."""
    changes = {at for at, _ in zone.transitions}
    if zone.rule and zone.rule.daylight:
        changes.update(change for year in years for change in changes_in(zone.rule, year))
    return sorted(changes)


def crowded(changes):
    """Returns those that are so close together that they may be out of order on local clocks."""
    return [at for at, later in pairwise(sorted(changes)) if later - at < 2 * DAY]


def libc_types(path, times):
    return [Type(offset, name, is_dst == 1) for *_, is_dst, offset, name in libc_answers(path, times)]


def python_types(path, times, unnamed):
    """Python finds a name by local time, so near `unnamed` only its clock is returned."""
    FALLBACK.load(path)  # It raises where the C one overruns.
    for time, (offset, _, name) in zip(times, ZONEINFO.types(path, times)):
        yield (offset,) if any(abs(time - at) < 4 * DAY for at in unnamed) else (offset, name)


def check_readers(zone, path, instants, changes, has_rule=True):
    excused = excused_readers(zone)
    times = [file_time(zone, instant) for instant in instants]
    readers = {"libc": libc_types(path, times), "python": python_types(path, times, crowded(changes))}
    for name, answers in readers.items():
        for instant, answer in zip(instants, answers):
            if has_rule and is_ruled(zone, instant) and zone.rule.daylight:
                if name in excused or (name == "libc" and instant < 0):
                    tally["excused"] += 1
                    continue
                tally["by a rule"] += 1
            tally["checked"] += 1
            expected = type_at(zone, instant)
            assert answer == expected[: len(answer)], (path, name, instant, answer, expected)


def joins_at_a_change(zone):
    """Whether the last transition is one that the rule makes, with no other change near it."""
    last = zone.transitions[-1][0]
    changes = changes_of(zone, range(year_of(last) - 1, year_of(last) + 2))
    return (
        type_at(zone, last - 1) == rule_type_at(zone.rule, last - 1) != type_at(zone, last)
        and sum(abs(at - last) < 2 * DAY for at in changes) == 1
    )


def check_warning(zone, warning):
    """build has to warn just where check_readers could excuse a reader, and say why.

    It may also warn of an odd join. kept_answers.py checks just which of those it warns of.
    """
    reasons = {
        "1970": is_ruled(zone, -1),
        "leap": zone.leaps,
        "dates": excused_readers(zone._replace(leaps=[])),
        "join": "join" in warning and not joins_at_a_change(zone),
    }
    expected = [word for word in reasons if reasons[word] and zone.rule and zone.rule.daylight]
    assert [word for word in reasons if word in warning] == expected, warning
    assert warning.count("\n") == (1 if expected else 0), warning


def check(zone, year, rng):
    years = [*range(year - 1, year + 8), 1969, 1970, 2037, 2100]
    edges = changes_of(zone, years) + zone.leaps + [new_year(year) for year in years]
    instants = sorted({edge + step for edge in edges for step in (-1, 0, 1, 50 * DAY)})
    changes = changes_of(zone, {year_of(at) + step for at in instants for step in (-1, 0, 1)})

    warning = run("build", "-", "-o", "built", "--fat", stdin=list_text(zone), stream="stderr")
    check_warning(zone, warning)
    check_readers(zone, "built", instants, changes)
    for instant in rng.sample(instants, 4):
        shown = run("to-local", "built", f"@{instant}")
        assert shown.endswith(type_text(type_at(zone, instant)) + "\n"), (instant, shown)

    write_version_1("built", "narrow")
    reached = [at for at in instants if abs(at) < 2**31 - DAY]
    check_readers(zone, "narrow", reached, changes, has_rule=False)

    first = year + rng.randint(-1, 3)
    last = first + rng.choice([0, 1, 30])
    start, end = new_year(first), new_year(last + 1)
    run("trim", "built", "--from", first, "--to", last, "-o", "trimmed")
    check_readers(zone, "trimmed", [at for at in instants if start <= at < end], changes)


# glibc says EST for this zone in July 1969, which is its first limit in README.md.
EST, EDT = Type(-5 * HOUR, "EST", False), Type(-4 * HOUR, "EDT", True)
US_RULE = Rule(EST, EDT, Change("M3.2.0", 2 * HOUR), Change("M11.1.0", 2 * HOUR))

tally = Counter()

# These clocks go back half an hour before the end of the span.
EET, GMT = Type(2 * HOUR, "EET", False), Type(0, "GMT", False)
late = Zone(EET, [(new_year(2000) - 1800, GMT), (new_year(2005), EET)], None, [])
run("build", "-", "-o", "built", stdin=list_text(late))
run("trim", "built", "--to", 1999, "-o", "trimmed")
check_readers(late, "trimmed", range(new_year(2000) - 3 * HOUR, new_year(2000), 600), [])

check(Zone(EST, [], US_RULE, []), 1966, random.Random(0))
first_seed, count = map(int, sys.argv[1:] or [0, 300])
for seed in range(first_seed, first_seed + count):
    rng = random.Random(seed)
    year = rng.choice([1899, 1941, 1966, 1999, 2035])
    zone = draw_zone(rng, year)
    try:
        check(zone, year, rng)
    except Exception:
        print(f"seed {seed} failed, with this list:\n{list_text(zone)}", file=sys.stderr)
        raise
assert tally["by a rule"] > tally["excused"] / 2, tally
print(dict(tally))

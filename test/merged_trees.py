#!/usr/bin/env python3
"""Tries trim-tree --merge on a real disk, against a plain model and other readers."""
import os
import struct
import subprocess
from pathlib import Path

from readers import ZONEINFO, libc_answers, run
from zones import DAY, INSTALLED_TREES, new_year


def trimmed_tree(source, out, *options):
    """Returns each name's bytes, once the report and the hard links are checked."""
    summary = run("trim-tree", source, "-o", out, *options).splitlines()[-1]
    paths = [path for path in Path(out).rglob("*") if path.is_file()]
    zones = {str(path.relative_to(out)): path.read_bytes() for path in paths}
    sizes = {path.stat().st_ino: path.stat().st_size for path in paths}
    assert summary == f"zones {len(zones)}, files {len(sizes)}, bytes {sum(sizes.values())}", summary
    assert len(sizes) == len(set(zones.values()))
    return zones


def plain_and_merged(source, out, *options):
    plain = trimmed_tree(source, f"{out}-plain", *options)
    merged = trimmed_tree(source, out, *options, "--merge")
    assert merged.keys() == plain.keys() and set(merged.values()) <= set(plain.values())
    return plain, merged


def check_model(top):
    """In these years, no installed zone outside right/ has to be kept from one that's alike."""
    years = ["--from", "2027", "--to", "2040"]
    plain, merged = plain_and_merged(top, "model", *years, "--except", "right", "--except", "posix")
    lenders = {}  # To save time, they're listed under what they say of one instant.
    for name in sorted(plain, key=lambda name: (len(plain[name]), os.fsencode(name))):
        known = lenders.setdefault(*libc_answers(Path(top, name), [2_000_000_000]), [])
        for lender in known:
            command = [os.environ["PROGRAM"], "compare", Path(top, lender), Path(top, name), *years]
            if subprocess.run(command, stdout=subprocess.DEVNULL).returncode == 0:
                break
        else:
            lender = name
            known.append(name)
        assert merged[name] == plain[lender], (name, lender)


def answers(path, first_year, last_year):
    """Returns what other readers say of the years, in UTC and on the zone's clocks."""
    first, end = new_year(first_year), new_year(last_year + 1)
    edges = [edge + step for edge in (first, end) for step in range(-DAY + 900, DAY, 1800)]
    instants = edges + list(range(first + DAY, end, 10 * DAY))
    by_libc = [
        (instant, local) for instant, local in zip(instants, libc_answers(path, instants))
        if first <= instant < end or first_year <= local[0] <= last_year
    ]
    return by_libc, ZONEINFO.types_by_clock(path, [at for at in instants if first <= at < end])


def check_readers(top, first_year, last_year):
    out = f"from-{first_year}"
    plain, merged = plain_and_merged(top, out, "--from", first_year, "--to", last_year)
    changed = {plain[name]: name for name in plain if plain[name] != merged[name]}
    assert changed
    for name in changed.values():
        own, lent = (answers(Path(tree, name), first_year, last_year) for tree in (f"{out}-plain", out))
        assert own == lent, (name, first_year)


def write_zone(path, transition, rule):
    """Writes a zone that's in AAA, until it changes to BBB at that instant."""
    def section(times, types, names):
        counts = struct.pack(">6I", 0, 0, 0, len(times) // 9, len(types) // 6, len(names))
        return b"TZif2" + bytes(15) + counts + times + types + names

    wide = section(struct.pack(">qB", transition, 1), bytes(11) + b"\4", b"AAA\0BBB\0")
    path.parent.mkdir(parents=True, exist_ok=True)
    path.write_bytes(section(b"", bytes(6), b"\0") + wide + f"\n{rule}\n".encode())


def check_large_tree():
    """No two of these zones have the same bytes, and each is like just one other."""
    for number in range(5_000):
        transition = 1_900_000_000 + number * 7919 % 5_000
        write_zone(Path(f"large/a/{number}"), transition, "BBB+0")
        write_zone(Path(f"large/b/{number}"), transition, "BBB0")
    plain, merged = plain_and_merged("large", "paired")
    assert len(set(plain.values())) == 10_000
    assert all(contents == plain["b" + name[1:]] for name, contents in merged.items())


check_large_tree()
if INSTALLED_TREES:
    installed = INSTALLED_TREES[0]
    check_model(installed)
    for span in [(1911, 1911), (1965, 1969), (1994, 1994), (2027, 2030)]:
        check_readers(installed, *span)

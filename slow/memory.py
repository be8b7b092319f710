#!/usr/bin/env python3
"""Measures memory on a small file that stands for a lot of text.

The numbers depend on the machine, so run this by hand: slow/memory.py tmp/main
"""
import os
import struct
import subprocess
import sys
import tempfile

TRANSITIONS, NAME_BYTES, MAX_MEGABYTES = 5_000, 50_000, 50


def section(times, offsets, name):
    """Returns a section whose transitions go through these offsets in turn, all with one name."""
    counts = struct.pack(">6I", 0, 0, 0, len(times), len(offsets), len(name) + 1)
    stored = struct.pack(f">{len(times)}q", *times) + bytes(time % len(offsets) for time in times)
    types = b"".join(struct.pack(">iBB", offset, 0, 0) for offset in offsets)
    return b"TZif2" + bytes(15) + counts + stored + types + name + b"\0"


def check(*arguments):
    child = subprocess.Popen([program, *arguments], stdout=subprocess.DEVNULL)
    _, status, usage = os.wait4(child.pid, 0)
    megabytes = usage.ru_maxrss // 1024
    print(f"{megabytes:4} MB", *arguments)
    assert os.waitstatus_to_exitcode(status) in (0, 1) and megabytes <= MAX_MEGABYTES


program = os.path.abspath(sys.argv[1])
with tempfile.TemporaryDirectory() as folder:
    os.chdir(folder)
    for path, offsets in [("long", [0, 60]), ("other", [60, 0])]:
        wide = section(range(TRANSITIONS), offsets, b"A" * NAME_BYTES)
        with open(path, "wb") as file:
            file.write(section([], [0], b"") + wide + b"\n\n")

    check("trim", "long", "-o", "trimmed", "--fat")
    check("to-local", "long", "@9")
    check("to-utc", "long", "1970-01-01T00:30")
    check("compare", "long", "other", "--limit", str(TRANSITIONS))
    check("inspect", "long")

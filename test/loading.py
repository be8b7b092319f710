#!/usr/bin/env python3
"""Checks that build warns just of the files that a reader can't load, and that --merge lends none.

It spells each number of a rule in every way, and draws the bytes of abbreviations.
"""
import random
from pathlib import Path

from readers import FALLBACK, installed_readers, run

RULES = [
    ("<+005>{}", [5]),
    ("<+005>+{}:{}:{}", [5, 0, 0]),
    ("<+005>5EDT{}:{}:{},M3.2.0,M11.1.0", [4, 0, 0]),
    ("<+005>5EDT,M{}.{}.{}/{}:{}:{},M11.1.0", [3, 2, 0, 2, 0, 0]),
    ("<+005>5EDT,M3.2.0,M{}.{}.{}/-{}:{}:{}", [11, 1, 0, 2, 0, 0]),
    ("<+005>5EDT,J{},{}", [60, 300]),
    ("<+005>5EDT,{},J{}", [9, 300]),
]


def respelled_rules():
    for form, numbers in RULES:
        usual = form.replace(":{}", ":{:02}")
        for i, number in enumerate(numbers):
            for width in range(1, 6):
                parts = usual.split("{")
                parts[i + 1] = f":0{width}" + parts[i + 1][parts[i + 1].index("}") :]
                yield "{".join(parts).format(*numbers), usual.format(*numbers)


def drawn_names(count):
    rng = random.Random(0)
    pieces = ["A", "%C9", "%80", "%C3%A9", "%E2%82%AC", "%F0%9F%95%90", "%ED%A0%80", "%C0%AF", "%0A"]
    return ["".join(rng.choices(pieces, k=rng.randint(1, 3))) for _ in range(count)]


def lists():
    """Yields each list with a twin that all readers load, which is larger and alike in 2027."""
    def listed(name, rule):
        # trim keeps the first name, though it's gone before 2027 begins.
        return f"initial -05:00 {name}\n2026-12-31T23:00Z -05:00 +005\nrule {rule}"

    for rule, usual in respelled_rules():
        yield listed("EST", rule), listed("A" * 30, usual)
    for name in drawn_names(30):
        yield listed(name, "<+005>5"), listed("A" * 30, "<+005>5")


def failing_readers(path):
    failing = set()
    for name, reader in READERS.items():
        try:
            reader.types(path, [1_800_000_000])
        except ValueError:
            failing.add(name)
    return failing


READERS = {**installed_readers(), "fallback": FALLBACK}

for number, (text, twin) in enumerate(lists()):
    source, image = Path(f"source-{number}"), Path(f"image-{number}")
    source.mkdir()
    warning = run("build", "-", "-o", source / "odd", "--fat", stdin=text, stream="stderr")
    failing = failing_readers(source / "odd")
    assert ("fail to load" in warning) == bool(failing), (text, failing, warning)
    assert warning.count("\n") <= 1, warning

    run("build", "-", "-o", source / "twin", "--fat", stdin=twin)
    run("trim-tree", source, "-o", image, "--from", 2027, "--to", 2027, "--fat", "--merge")
    assert not failing_readers(image / "twin"), text
    assert failing or (image / "twin").samefile(image / "odd"), text

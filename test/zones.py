"""Finds and makes zones, for the scripts in this folder."""
import calendar
import struct
import zoneinfo
from collections import namedtuple
from pathlib import Path

HOUR, DAY = 3600, 86400

INSTALLED_TREES = [Path(top) for top in zoneinfo.TZPATH if Path(top, "UTC").exists()]

Type = namedtuple("Type", "offset name is_dst")


def installed_zones(excepted=()):
    """Returns a name and a path for each different TZif file, outside the excepted folders."""
    by_contents = {}
    for top in INSTALLED_TREES:
        for path in sorted(top.rglob("*")):
            name = path.relative_to(top)
            if path.is_file() and name.parts[0] not in excepted:
                by_contents.setdefault(path.read_bytes(), (name, path))
    return [zone for contents, zone in by_contents.items() if contents.startswith(b"TZif")]


def write_version_1(source, path):
    """Writes a file that has only the source's 32-bit section."""
    contents = Path(source).read_bytes()
    ut_flags, standard_flags, leaps, times, types, names = struct.unpack_from(">6I", contents, 20)
    end = 44 + 5 * times + 6 * types + names + 8 * leaps + standard_flags + ut_flags
    Path(path).write_bytes(b"TZif\0" + contents[5:end])


def new_year(year):
    """Returns when the year starts in UTC."""
    return calendar.timegm((year, 1, 1, 0, 0, 0))


def clock_text(seconds):
    size = abs(seconds)
    return f"{'-' if seconds < 0 else '+'}{size // HOUR:02}:{size // 60 % 60:02}:{size % 60:02}"


def type_text(type_):
    """Spells a type as a list does."""
    return f"{clock_text(type_.offset).removesuffix(':00')} {type_.name}{' dst' * type_.is_dst}"

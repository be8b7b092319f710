"""Runs $PROGRAM and other readers of TZif, for the scripts in this folder."""
import os
import subprocess
import time
import zoneinfo
from datetime import datetime, timedelta, timezone
from pathlib import Path

EPOCH = datetime.fromtimestamp(0, timezone.utc)


def run(*arguments, stdin=None, exit_code=0, stream="stdout"):
    command = [os.environ["PROGRAM"], *map(str, arguments)]
    done = subprocess.run(command, input=stdin, capture_output=True, text=True)
    assert done.returncode == exit_code, done
    return getattr(done, stream)


def set_libc_zone(setting):
    os.environ["TZ"] = setting
    time.tzset()


def libc_answers(path, instants):
    set_libc_zone(f":{Path(path).resolve()}")
    times = [time.localtime(instant) for instant in instants]
    set_libc_zone("UTC0")  # Otherwise the file's leap seconds would shift Python's answers too.
    return [(*local, local.tm_gmtoff, local.tm_zone) for local in times]


def python_zone(path, reader=zoneinfo.ZoneInfo):
    with open(path, "rb") as file:
        return reader.from_file(file)


class PythonReader:
    """Asks one of Python's readers. `load` takes a path, and returns a tzinfo."""

    def __init__(self, load):
        self.load = load

    def types(self, path, instants):
        """Returns each instant's offset by its clock, its offset by name, and its abbreviation."""
        zone = self.load(path)
        times = [(EPOCH + timedelta(seconds=at)).astimezone(zone) for at in instants]
        return [
            (clock_seconds(local) - at, int(local.utcoffset().total_seconds()), local.tzname())
            for at, local in zip(instants, times)
        ]

    def instants(self, path, clocks):
        """Returns the set of instants that it finds for each local time."""
        zone = self.load(path)
        times = [(EPOCH + timedelta(seconds=clock)).replace(tzinfo=zone) for clock in clocks]
        return [{int(local.replace(fold=fold).timestamp()) for fold in (0, 1)} for local in times]


def clock_seconds(local):
    return (local.replace(tzinfo=timezone.utc) - EPOCH) // timedelta(seconds=1)


def dateutil_reader():
    """It reads only the 32-bit section. Returns None if it isn't installed."""
    try:
        from dateutil import tz
    except ImportError:
        return None
    return PythonReader(lambda path: tz.tzfile(str(path)))

"""Runs $PROGRAM and other readers of TZif, for the scripts in this folder."""
import json
import os
import shutil
import subprocess
import time
import zoneinfo
from datetime import datetime, timedelta, timezone
from importlib.util import find_spec
from pathlib import Path
from zoneinfo._zoneinfo import ZoneInfo as PureZoneInfo

EPOCH = datetime.fromtimestamp(0, timezone.utc)


def run(*arguments, stdin=None, exit_code=0, stream="stdout"):
    command = [os.environ["PROGRAM"], *map(str, arguments)]
    done = subprocess.run(command, input=stdin, capture_output=True, text=True)
    assert done.returncode == exit_code, done
    return getattr(done, stream)


def set_libc_zone(setting):
    os.environ["TZ"] = setting
    time.tzset()


def libc_answers(path, instants):
    set_libc_zone(f":{Path(path).resolve()}")
    times = [time.localtime(instant) for instant in instants]
    set_libc_zone("UTC0")  # Otherwise the file's leap seconds would shift Python's answers too.
    return [(*local, local.tm_gmtoff, local.tm_zone) for local in times]


class PythonReader:
    """Asks one of Python's readers. `from_file` takes an open file, and returns a tzinfo."""

    finds_both = True

    def __init__(self, from_file):
        self.from_file = from_file

    def load(self, path):
        with open(path, "rb") as file:
            return self.from_file(file)

    def types(self, path, instants):
        """Returns each instant's offset by its clock, its offset by name, and its abbreviation."""
        zone = self.load(path)
        times = [utc_time(at).astimezone(zone) for at in instants]
        return [
            (clock_seconds(local) - at, int(local.utcoffset().total_seconds()), local.tzname())
            for at, local in zip(instants, times)
        ]

    def instants(self, path, clocks):
        """Returns the set of instants that it finds for each local time."""
        times = self.local_times(path, clocks)
        return [{int(local.replace(fold=fold).timestamp()) for fold in (0, 1)} for local in times]

    def types_by_clock(self, path, clocks):
        """Returns the first offset and abbreviation that it finds for each local time."""
        return [(local.utcoffset(), local.tzname()) for local in self.local_times(path, clocks)]

    def local_times(self, path, clocks):
        zone = self.load(path)
        return [utc_time(clock).replace(tzinfo=zone) for clock in clocks]


ZONEINFO = PythonReader(zoneinfo.ZoneInfo.from_file)
FALLBACK = PythonReader(PureZoneInfo.from_file)  # Python only uses this without its C module.


def utc_time(instant):
    return EPOCH + timedelta(seconds=instant)


def clock_seconds(local):
    return (local.replace(tzinfo=timezone.utc) - EPOCH) // timedelta(seconds=1)


def seconds(text):
    return clock_seconds(datetime.fromisoformat(text))


class GoReader:
    """Answers as a PythonReader does, but finds just one instant for a repeated time."""

    finds_both = False

    def __init__(self):
        source = Path(__file__).with_name("go_reader.go")
        settings = {**os.environ, "GOCACHE": str(Path("go-cache").resolve())}
        subprocess.run(["go", "build", "-o", "go-reader", source], env=settings, check=True)
        pipes = {"stdin": subprocess.PIPE, "stdout": subprocess.PIPE}
        self.process = subprocess.Popen(["./go-reader"], text=True, **pipes)

    def ask(self, *words):
        print(*words, sep="\t", file=self.process.stdin, flush=True)
        return json.loads(self.process.stdout.readline())

    def types(self, path, instants):
        return [(offset, offset, name) for offset, name in self.ask("types", path, *instants)]

    def instants(self, path, clocks):
        return [{instant} for instant in self.ask("instants", path, *clocks)]


def installed_readers():
    """Returns zoneinfo, and whichever of dateutil and Go are installed, by name."""
    readers = {"zoneinfo": ZONEINFO}
    if find_spec("dateutil"):
        from dateutil import tz

        readers["dateutil"] = PythonReader(tz.tzfile)  # It reads only the 32-bit section.
    if shutil.which("go"):
        readers["Go"] = GoReader()
    return readers

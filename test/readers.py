"""Runs $PROGRAM and other readers of TZif, for the scripts in this folder."""
import json
import os
import shutil
import subprocess
import time
import zoneinfo
from datetime import datetime, timedelta, timezone
from pathlib import Path

EPOCH = datetime.fromtimestamp(0, timezone.utc)


def run(*arguments, stdin=None, exit_code=0, stream="stdout"):
    command = [os.environ["PROGRAM"], *map(str, arguments)]
    done = subprocess.run(command, input=stdin, capture_output=True, text=True)
    assert done.returncode == exit_code, done
    return getattr(done, stream)


def set_libc_zone(setting):
    os.environ["TZ"] = setting
    time.tzset()


def libc_answers(path, instants):
    set_libc_zone(f":{Path(path).resolve()}")
    times = [time.localtime(instant) for instant in instants]
    set_libc_zone("UTC0")  # Otherwise the file's leap seconds would shift Python's answers too.
    return [(*local, local.tm_gmtoff, local.tm_zone) for local in times]


def python_zone(path, reader=zoneinfo.ZoneInfo):
    with open(path, "rb") as file:
        return reader.from_file(file)


class PythonReader:
    """Asks one of Python's readers. `load` takes a path, and returns a tzinfo."""

    finds_both = True

    def __init__(self, load):
        self.load = load

    def types(self, path, instants):
        """Returns each instant's offset by its clock, its offset by name, and its abbreviation."""
        zone = self.load(path)
        times = [(EPOCH + timedelta(seconds=at)).astimezone(zone) for at in instants]
        return [
            (clock_seconds(local) - at, int(local.utcoffset().total_seconds()), local.tzname())
            for at, local in zip(instants, times)
        ]

    def instants(self, path, clocks):
        """Returns the set of instants that it finds for each local time."""
        zone = self.load(path)
        times = [(EPOCH + timedelta(seconds=clock)).replace(tzinfo=zone) for clock in clocks]
        return [{int(local.replace(fold=fold).timestamp()) for fold in (0, 1)} for local in times]


def clock_seconds(local):
    return (local.replace(tzinfo=timezone.utc) - EPOCH) // timedelta(seconds=1)


def seconds(text):
    return clock_seconds(datetime.fromisoformat(text))


def dateutil_reader():
    """It reads only the 32-bit section. Returns None if it isn't installed."""
    try:
        from dateutil import tz
    except ImportError:
        return None
    return PythonReader(lambda path: tz.tzfile(str(path)))


class GoReader:
    """Answers as a PythonReader does, but finds just one instant for a repeated time."""

    finds_both = False

    def __init__(self):
        source = Path(__file__).with_name("go_reader.go")
        settings = {**os.environ, "GOCACHE": str(Path("go-cache").resolve())}
        subprocess.run(["go", "build", "-o", "go-reader", source], env=settings, check=True)
        pipes = {"stdin": subprocess.PIPE, "stdout": subprocess.PIPE}
        self.process = subprocess.Popen(["./go-reader"], text=True, **pipes)

    def ask(self, *words):
        print(*words, sep="\t", file=self.process.stdin, flush=True)
        return json.loads(self.process.stdout.readline())

    def types(self, path, instants):
        return [(offset, offset, name) for offset, name in self.ask("types", path, *instants)]

    def instants(self, path, clocks):
        return [{instant} for instant in self.ask("instants", path, *clocks)]


def go_reader():
    """Returns None if Go isn't installed."""
    return GoReader() if shutil.which("go") else None

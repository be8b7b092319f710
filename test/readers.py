"""Runs $PROGRAM and other readers of TZif, for the scripts in this folder."""
import os
import subprocess
import time
import zoneinfo
from pathlib import Path


def run(*arguments, stdin=None, exit_code=0, stream="stdout"):
    command = [os.environ["PROGRAM"], *map(str, arguments)]
    done = subprocess.run(command, input=stdin, capture_output=True, text=True)
    assert done.returncode == exit_code, done
    return getattr(done, stream)


def set_libc_zone(setting):
    os.environ["TZ"] = setting
    time.tzset()


def libc_answers(path, instants):
    set_libc_zone(f":{Path(path).resolve()}")
    times = [time.localtime(instant) for instant in instants]
    set_libc_zone("UTC0")  # Otherwise the file's leap seconds would shift Python's answers too.
    return [(*local, local.tm_gmtoff, local.tm_zone) for local in times]


def python_zone(path, reader=zoneinfo.ZoneInfo):
    with open(path, "rb") as file:
        return reader.from_file(file)

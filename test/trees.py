#!/usr/bin/env python3
"""Tries $PROGRAM on trees on a real disk, with links, pipes, odd names and lost output."""
import os
import select
import subprocess
from pathlib import Path

from readers import run
from zones import INSTALLED_TREES

PROGRAM = os.environ["PROGRAM"]
NEW_YORK = (Path(__file__).parent / "data/New_York").read_bytes()
YEARS = ["--from", "2027", "--to", "2040"]


def write(path, contents=NEW_YORK):
    Path(path).parent.mkdir(parents=True, exist_ok=True)
    Path(path).write_bytes(contents)


def names_below(top):
    paths = [Path(above, name) for above, folders, files in os.walk(top) for name in folders + files]
    return sorted((str(path.relative_to(top)) for path in paths), key=os.fsencode)


def check_trimmed(source, out, only=(), excepted=(), umask=0o022):
    """Trims a tree, and checks the report and the result against a plain model."""
    zones, skipped = {}, []
    for name in names_below(source):
        path, covering = Path(source, name), {name, *map(str, Path(name).parents)}
        if covering & set(excepted) or (only and not covering & set(only)):
            continue
        if path.is_file() and path.read_bytes().startswith(b"TZif"):
            zones[name] = subprocess.check_output([PROGRAM, "trim", path, *YEARS, "-o", "/dev/stdout"])
        elif path.is_symlink() or not path.is_dir():
            skipped.append(name)

    options = YEARS + [f"--only={name}" for name in only] + [f"--except={name}" for name in excepted]
    report = subprocess.check_output([PROGRAM, "trim-tree", source, "-o", out, *options], umask=umask)
    files = set(zones.values())
    summary = f"zones {len(zones)}, files {len(files)}, bytes {sum(map(len, files))}\n"
    assert os.fsdecode(report) == "".join(f"skipped {name}\n" for name in skipped) + summary, report

    folders = {str(folder) for name in zones for folder in Path(name).parents}
    assert {".", *names_below(out)} == folders | set(zones)
    assert all(Path(out, name).lstat().st_mode == 0o40777 & ~umask for name in folders)
    for name, contents in zones.items():
        path = Path(out, name)
        assert path.read_bytes() == contents and path.lstat().st_mode == 0o100666 & ~umask, path
        assert path.lstat().st_nlink == list(zones.values()).count(contents), path
    assert run("compare-tree", source, out, *options) == ""


def check_refused(reason, *arguments, stdout=subprocess.PIPE):
    before = names_below(".")
    done = subprocess.run([PROGRAM, "trim-tree", *arguments], stdout=stdout, stderr=subprocess.PIPE)
    assert done.returncode == 2 and not done.stdout and reason in done.stderr.decode(), done
    assert names_below(".") == before, done


def make_odd_tree():
    for name in ["A/B/C", "A-1", ".git/zone", "line\nfeed", "back\\slash", "\udcff/\udc80"]:
        write(f"in/{name}")
    for name in ["A/text", "A-text", "A0", "notes/é", "notes/\udc80"]:
        write(f"in/{name}", b"TZi")
    run("build", "-", "-o", "outside", stdin="initial +01:00 CET")
    os.mkdir("in/empty")
    os.mkfifo("in/pipe")
    os.link("in/A-1", "in/hard")
    links = {
        "in/near": "A/B/C", "in/chain": "near", "in/A/up": "../../outside",
        "in/absolute": os.path.abspath("outside"), "in/broken": "nowhere", "in/loop": "loop",
        "in/through": "A-1/x", "in/folder": "A", "in/piped": "pipe", "in/device": "/dev/zero",
        "linked": "in", "inner": "in/A/B", "dangling": "nowhere",
    }
    for name, target in links.items():
        os.symlink(target, name)


def check_refusals():
    for out in ["whole", "whole/", "outside", "outside/", "dangling", "dangling/", "in/empty"]:
        check_refused("exists", "in", "-o", out)
    for out in ["nowhere/out", "nowhere/../out", "dangling/out", "outside/out"]:
        check_refused(out, "in", "-o", out)
    for source in ["in", "linked", "inner/../..", "."]:
        for out in ["in/out", "linked/A/out/", "inner/../out", os.path.abspath("in/out")]:
            check_refused("inside the source", source, "-o", out)
    for source in ["outside", "in/pipe", "dangling", "in/empty"]:
        check_refused(source, source, "-o", "out")
    for name in ["folder/B", "../outside", "notes", "loop"]:
        check_refused(name, "in", "-o", "out", "--only", "A", "--only", name)


def check_lost_reports():
    if os.path.exists("/dev/full"):
        with open("/dev/full", "wb") as full:
            check_refused("disk is full", "in", "-o", "out", stdout=full)
    reader, writer = os.pipe()
    os.close(reader)
    check_refused("standard output", "in", "-o", "out", stdout=writer)


def check_large_tree():
    for number in range(10_000):
        write(f"large/{number % 100}/{number}")
        write(f"large/{number % 100}/{number:0200}.txt", b"")
    write("large/" + "deep/" * 200 + "zone")

    # Nobody reads the long report, which holds the run up until it's killed.
    with subprocess.Popen([PROGRAM, "trim-tree", "large", "-o", "out"], stdout=subprocess.PIPE) as child:
        select.select([child.stdout], [], [])
        child.kill()
    assert not os.path.lexists("out")

    report = run("trim-tree", "large", "-o", "out", *YEARS)
    assert report.splitlines()[10_000:] == ["zones 10001, files 1, bytes 138"]
    assert not list(Path().glob(".partial*"))
    assert len(run("compare-tree", "large", "out", exit_code=1).splitlines()) == 10_001


make_odd_tree()
check_trimmed("in", "whole")
check_trimmed("linked", "shared/", only=["A", "\udcff", "chain"], excepted=["A/B"], umask=0o002)
check_trimmed("linked/", "in/../in-private", excepted=["\udcff"], umask=0o077)
check_refusals()
check_lost_reports()
check_large_tree()
for number, top in enumerate(INSTALLED_TREES):
    check_trimmed(top, f"installed-{number}", excepted=["right", "posix", "localtime"])

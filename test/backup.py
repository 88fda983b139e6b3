#!/usr/bin/env python3
"""Makes a backup of the built server and restores it, by running the commands in README.md.

Usage: PROGRAM=path PORT=number backup.py, in an empty folder.
A script can't set the clock, so a time zone puts it a day ahead. src/clock.tests tries a year.
"""
import gzip
import itertools
import os
import re
import shutil
import subprocess
import tempfile
from datetime import datetime, timedelta, timezone
from pathlib import Path

from service import MANAGER, call, running

README = (Path(__file__).resolve().parent.parent / "README.md").read_text()
TOP = Path.cwd()
BACKUP = Path("backup.tar.gz")
RIGHT, AHEAD = "WEST12", "EAST-12"
NORTH = dict(name="North", area_ha=2, cover_kg_per_ha=3000, regrowth_kg_per_ha=50,
             min_rest_days=10, residual_kg_per_ha=1500)
COWS = dict(name="Cows", size=50, intake_kg_per_head=12)


def commands(step):
    """The block of commands that comes after the paragraph that begins with these words."""
    return re.search(rf"^\*\*{step},\*\* .*\n\n((?:    .*\n)+)", README, re.MULTILINE).group(1)


def attempt(step, **options):
    return subprocess.run(["sh", "-c", commands(step)], capture_output=True, text=True, **options)


def follow(step):
    ended = attempt(step)
    assert ended.returncode == 0, (step, ended.stderr)


def enter_empty_folder():
    os.chdir(tempfile.mkdtemp(dir=TOP))


def send(method, path, body=None):
    status, reply = call(method, path, body, MANAGER)
    assert status in (200, 201), (method, path, status, reply)
    return reply


def right_date():
    return datetime.now(timezone(timedelta(hours=-12))).date().isoformat()


def add_herd(name):
    return send("POST", "/herds", dict(COWS, name=name))["id"]


def herds():
    return sorted(herd["name"] for herd in send("GET", "/herds")["herds"])


def cure_a_clock_that_was_ahead():
    began = right_date()
    with running(RIGHT):
        north = "/paddocks/" + send("POST", "/paddocks", dict(NORTH, last_left=began))["id"]
        cows = "/herds/" + send("POST", "/herds", COWS)["id"]
    follow("To make a backup")

    with running(AHEAD):
        send("PATCH", cows, dict(size=40))
    with running(RIGHT):
        assert send("GET", north)["today"] > began, "the edit didn't lock the day"
    follow("To restore one")

    with running(RIGHT):
        restored = send("GET", north)
        assert began <= restored["today"] <= right_date(), restored  # Midnight may have passed.
        assert restored["last_left"] == began and send("GET", cows)["size"] == 50
        send("PATCH", cows, dict(size=45))
    with running(RIGHT):
        assert send("GET", cows)["size"] == 45


def restore_on_a_new_machine():
    def farm():
        paddocks = [(paddock["id"], paddock["name"]) for paddock in send("GET", "/paddocks")["paddocks"]]
        return paddocks, send("GET", "/herds"), send("GET", "/stays")

    with running(RIGHT):
        north = send("POST", "/paddocks", NORTH)["id"]
        send("POST", "/paddocks", dict(NORTH, name="South"))
        send("POST", "/stays", dict(herd=add_herd("Cows"), paddock=north, arrive="9000-03-03", leave="9000-03-05"))
        saved = farm()
    follow("To make a backup")
    backup = BACKUP.resolve()

    enter_empty_folder()
    shutil.copy(backup, BACKUP)
    follow("To restore one")
    with running(RIGHT):
        assert farm() == saved


def restore_after_a_failed_try():
    with running(RIGHT):
        add_herd("Cows")
    follow("To make a backup")
    with running(RIGHT):
        add_herd("Heifers")

    whole = BACKUP.read_bytes()
    BACKUP.write_bytes(whole[:len(whole) // 2])
    ended = attempt("To restore one")
    assert ended.returncode != 0 and "tar: " in ended.stderr, ended
    with running(RIGHT):
        assert herds() == ["Cows", "Heifers"]

    BACKUP.write_bytes(whole)
    follow("To restore one")
    with running(RIGHT):
        assert herds() == ["Cows"]


def restore_through_a_link():
    home = Path("disk/farm").resolve()
    home.mkdir(parents=True)
    Path("data").symlink_to(home)
    with running(RIGHT):
        add_herd("Cows")
    follow("To make a backup")
    with running(RIGHT):
        add_herd("Heifers")
    follow("To restore one")
    with running(RIGHT):
        add_herd("Ewes")

    assert Path("data").is_symlink() and Path("data").readlink() == home, "the link is gone"
    with running(RIGHT, data=home):
        assert herds() == ["Cows", "Ewes"]
    [replaced] = home.parent.glob("data.replaced.*/data")
    with running(RIGHT, data=replaced):
        assert herds() == ["Cows", "Heifers"]

    Path("disk").rename("unmounted")
    ended = attempt("To restore one")
    assert ended.returncode != 0 and "data is a link that leads to no folder" in ended.stderr, ended
    assert Path("data").readlink() == home and not Path("disk").exists()


def contents(folder):
    return {file.name: file.read_bytes() for file in folder.iterdir()} if folder.is_dir() else None


# Each of these lays out `data` from a farm's folder, and returns where the service would save.
def no_folder(_farm):
    return Path("data")


def plain_folder(farm):
    return shutil.copytree(farm, Path("data"))


def link(farm):
    home = shutil.copytree(farm, Path("other disk/the farm").resolve())
    Path("data").symlink_to(home)
    return home


def chain_of_relative_links(farm):
    home = shutil.copytree(farm, Path("disk/farms/2027"))
    Path("disk/current").symlink_to("farms/2027")
    Path("data").symlink_to("disk/current/")
    return home


def link_to_a_new_disk(_farm):
    home = Path("disk/data")
    home.mkdir(parents=True)
    Path("data").symlink_to(home)
    return home


LAYOUTS = (no_folder, plain_folder, link, chain_of_relative_links, link_to_a_new_disk)


def links():
    return {path: path.readlink() for path in Path().rglob("*") if path.is_symlink()}


def bad_backups(whole):
    yield None
    for size in (0, 10, len(whole) // 2, len(whole) - 1):
        yield whole[:size]
    yield whole[:-8] + bytes(8)  # Only its checksum and its length are wrong.
    yield gzip.compress(b"")  # This is what's left by a backup of a folder that isn't there.
    yield subprocess.check_output(["tar", "-czf", "-", "data"])  # The farm is a level too deep.


def make_breakable_programs(folder):
    """Wraps each program that a restore names, so that the call whose number is BREAK_AT fails."""
    folder.mkdir()
    for name in set(re.findall(r"[a-z]+", commands("To restore one"))):
        if program := shutil.which(name):
            (folder / name).write_text(f"""#!/bin/sh
                read calls < calls; echo $((calls + 1)) > calls
                if [ "$calls" = "$BREAK_AT" ]; then echo "{name} broke" >&2; exit 1; fi
                exec {program} "$@"
            """)
            (folder / name).chmod(0o700)


def restore_whatever_goes_wrong():
    """A restore puts the backup's farm where the service saves and keeps the one that it replaces,
    or else says why and leaves the farm as it was. Either way, the next try works."""
    with running(RIGHT):
        add_herd("Cows")
    follow("To make a backup")
    whole, backed_up = BACKUP.read_bytes(), contents(Path("data"))
    with running(RIGHT):
        add_herd("Heifers")
    farm, programs, bad = Path("data").resolve(), Path("programs").resolve(), list(bad_backups(whole))
    make_breakable_programs(programs)

    def restores(home, backup, break_at=-1):
        was, were_linked = contents(home), links()
        BACKUP.unlink(missing_ok=True)
        if backup is not None:
            BACKUP.write_bytes(backup)
        Path("calls").write_text("0\n")
        ended = attempt("To restore one",
                        env=dict(os.environ, PATH=f"{programs}:{os.environ['PATH']}", BREAK_AT=str(break_at)))
        assert links() == were_linked, ("a link has changed", ended)
        if ended.returncode == 0:
            assert contents(home) == backed_up, ("it isn't the backup's farm", ended)
            assert was is None or was in map(contents, home.parent.glob("data.replaced.*/data")), ended
        else:
            assert ended.stderr and contents(home) == was, ("the farm isn't as it was", ended)
        return ended.returncode == 0

    for lay_out in LAYOUTS:
        for backup in bad:
            enter_empty_folder()
            home = lay_out(farm)
            assert not restores(home, backup) and restores(home, whole), lay_out.__name__

        for break_at in itertools.count():
            enter_empty_folder()
            home = lay_out(farm)
            restores(home, whole, break_at)
            broke = int(Path("calls").read_text()) > break_at
            assert restores(home, whole), (lay_out.__name__, break_at)
            if not broke:
                break

    # `disk` is where a disk would be mounted.
    for nowhere in ("disk/farm", "disk/farms/2027", "data", BACKUP):
        enter_empty_folder()
        Path("disk").mkdir()
        Path("data").symlink_to(nowhere)
        assert not restores(Path("data"), whole) and contents(Path("disk")) == {}, nowhere


for test in (restore_whatever_goes_wrong, cure_a_clock_that_was_ahead, restore_on_a_new_machine,
             restore_after_a_failed_try, restore_through_a_link):
    enter_empty_folder()
    test()

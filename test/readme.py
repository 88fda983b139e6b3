#!/usr/bin/env python3
"""Runs README.md's examples in order on the built server, and compares the replies that it shows.

Usage: PROGRAM=path PORT=number readme.py, in an empty folder.
Only the port and the tokens are replaced. backup.py runs the commands for backups.
"""
import json
import os
import re
import subprocess
from pathlib import Path

from service import GRAZIER, MANAGER, call, running

README = (Path(__file__).resolve().parent.parent / "README.md").read_text()
BLOCKS = re.findall(r"(?:^    .*\n)+", README, re.MULTILINE)


def without_ids(reply):
    return re.sub(r'"(id|herd|paddock|stay)":"[^"]+"', r'"\1":"…"', reply)


def run_examples():
    """Returns what each block of commands printed, with the reply that's shown after it, if any."""
    examples = [(block, after if after.startswith("    {") else "")
                for block, after in zip(BLOCKS, BLOCKS[1:] + [""]) if "curl " in block]
    script = "".join(block + "echo\n" for block, _ in examples)
    for shown, real in (("8080", os.environ["PORT"]), ("change-this-manager-token", MANAGER),
                        ("change-this-grazier-token", GRAZIER)):
        script = script.replace(shown, real)
    printed = subprocess.check_output(["sh", "-ec", script], text=True).splitlines()
    assert len(printed) == len(examples) == 5, printed
    return [(line, shown) for line, (_, shown) in zip(printed, examples)]


with running("UTC0"):
    for printed, shown in run_examples():
        assert json.loads(without_ids(printed) or "null") == json.loads(shown or "null"), (printed, shown)

    # The last example removes the herd.
    assert call("GET", "/herds") == (200, dict(herds=[]))

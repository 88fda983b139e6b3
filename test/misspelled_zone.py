#!/usr/bin/env python3
"""Checks that a misspelled time zone stops the built server before it has touched any data.

Usage: PROGRAM=path PORT=number misspelled_zone.py, in an empty folder.
A scene's disk has no time zones, so every name would be unknown there.
"""
import os
import subprocess
from pathlib import Path

from service import settings

ended = subprocess.run([os.environ["PROGRAM"]], env=settings("Pacific/Aukland"), capture_output=True, text=True, timeout=60)
assert ended.returncode == 2 and "TZ" in ended.stderr, ended
assert not Path("data").exists()

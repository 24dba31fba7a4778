#!/usr/bin/env python3
"""Checks that the program refuses to start with less memory than SPEC.md asks for, and leaves DATA
alone."""
import itertools
import os
import subprocess
from pathlib import Path

from support.registry import (
    LARGE_SCHEDULE, LEAST_MEMORY, REGULATORS, Client, Server, bank, environment, fill_with,
)


def expect_refusals():
    for memory in ["16M", "32M", "64M", "127M"]:
        run = subprocess.run(
            [os.environ["PROGRAM"]], env=environment(memory), capture_output=True, timeout=60
        )
        assert run.returncode == 2, (memory, run)
        assert b"at least 128M" in run.stderr.splitlines()[0], (memory, run)


def saved():
    return {path: (path.stat().st_mtime_ns, path.read_bytes()) for path in Path("data").iterdir()}


expect_refusals()
assert not Path("data").exists()

# The refusal has to come before the data is opened, even if that wouldn't fit.
with Server(LEAST_MEMORY):
    registrars = itertools.cycle([Client(name) for name in REGULATORS])
    banks = (bank(f"b{n}", milestones=LARGE_SCHEDULE) for n in itertools.count())
    fill_with(next(registrars).post("/banks", fields) for fields in banks)

before = saved()
expect_refusals()
assert saved() == before

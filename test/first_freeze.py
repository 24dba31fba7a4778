#!/usr/bin/env python3
"""Fills the least memory that the program accepts with permits, and at once freezes a bank.
Then tries that data with less memory."""
import itertools
import os
from pathlib import Path

from support.registry import (
    LARGE_SCHEDULE, REGULATORS, Client, Server, bank, create_many, fill_with, first_pass, permit,
    use_least_memory,
)

limit = use_least_memory()
assert limit == 128, limit

with Server():
    regulator = Client("reg-0")
    for n in range(1, 101):
        regulator.create("/banks", bank(f"b{n}"))
        regulator.create(f"/banks/{n}/surveys", first_pass(f"v{n}"))

    # Permits alone would reach their limit first, so large banks take most of what's over 32M.
    names, large = REGULATORS[1:], dict(milestones=LARGE_SCHEDULE)
    for name in names:
        create_many(name, "/banks", (limit - 32) * 8, lambda n: bank(f"b{n}", **large))

    registrars = itertools.cycle([Client(name) for name in names])
    fill_with(next(registrars).post("/permits", permit(f"{n:064}")) for n in itertools.count())

    regulator.create("/banks/1/surveys", dict(ref="freeze", result="fail", note="n" * 2000))
    assert regulator.call("GET", "/banks/1")[1]["status"] == "frozen"


def saved():
    return {path: (path.stat().st_mtime_ns, path.read_bytes()) for path in Path("data").iterdir()}


before, log = saved(), Path("server.log")
for too_little in ["32M", "127M"]:
    os.environ["STET_MEMORY"] = too_little
    log.unlink()
    server = Server()
    try:
        with server:
            raise AssertionError(f"it started with {too_little}")
    except SystemExit:
        assert server.process.returncode == 2
    assert "at least 128M" in log.read_text().splitlines()[0]
    assert saved() == before

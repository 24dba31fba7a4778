#!/usr/bin/env python3
"""Fills the least memory that the program accepts with permits, and at once freezes a bank."""
import itertools

from support.registry import (
    LARGE_SCHEDULE, LEAST_MEMORY, REGULATORS, Client, Server, bank, create_many, fill_with,
    first_pass, permit,
)

# Permits alone would reach their limit before they filled the memory. So five regulators first
# register this many banks each, of 16 KB, which take about two thirds of what writes may use.
LARGE_BANKS_EACH = 768

with Server(LEAST_MEMORY):
    regulator = Client("reg-0")
    for n in range(1, 101):
        regulator.create("/banks", bank(f"b{n}"))
        regulator.create(f"/banks/{n}/surveys", first_pass(f"v{n}"))

    names, large = REGULATORS[1:], dict(milestones=LARGE_SCHEDULE)
    for name in names:
        create_many(name, "/banks", LARGE_BANKS_EACH, lambda n: bank(f"b{n}", **large))

    registrars = itertools.cycle([Client(name) for name in names])
    fill_with(next(registrars).post("/permits", permit(f"{n:064}")) for n in itertools.count())

    regulator.create("/banks/1/surveys", dict(ref="freeze", result="fail", note="n" * 2000))
    assert regulator.call("GET", "/banks/1")[1]["status"] == "frozen"

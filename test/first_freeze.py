#!/usr/bin/env python3
"""Fills the least memory that the program accepts with permits, and at once freezes a bank."""
import itertools

from support.registry import (
    LARGE_SCHEDULE, Client, Server, bank, first_pass, permit, use_least_memory,
)

limit = use_least_memory()

with Server():
    regulator = Client("reg-0")
    for n in range(1, 101):
        regulator.create("/banks", bank(f"b{n}"))
        regulator.create(f"/banks/{n}/surveys", first_pass(f"v{n}"))

    registrars = itertools.cycle([Client(f"reg-{n}") for n in range(1, 6)])

    # Permits alone would reach their limit first, so large banks take most of what's over 32M.
    for n in range((limit - 32) * 35):
        next(registrars).create("/banks", bank(f"large{n}", milestones=LARGE_SCHEDULE))

    replies = (next(registrars).post("/permits", permit(f"{n:064}")) for n in itertools.count())
    refusal = next(reply for reply in replies if reply[0] != 201)
    assert refusal == (507, {"error": "storage_full"}), refusal

    regulator.create("/banks/1/surveys", dict(ref="freeze", result="fail", note="n" * 2000))
    assert regulator.call("GET", "/banks/1")[1]["status"] == "frozen"

#!/usr/bin/env python3
"""Checks that a member's timelines and sheets share one limit, whichever runs they're for."""
import json

from lab import Member, Server

# This misses its deadline at every tick, so a long run's page and sheet don't fit in any buffer.
BEHIND = [(1, 2, 1)]

with Server():
    ann, bo = Member("ann"), Member("bo")
    task_set = ann.save_set("Behind", BEHIND)
    long_run, short_run = ann.add_run(task_set, 1, 20_000_000), ann.add_run(task_set, 1, 10)
    unread = [ann.get(f"{long_run}/{route}") for route in ["timeline", "misses.csv"] * 2]

    for route in ["timeline", "misses.csv"]:
        refusal = ann.expect(429, "GET", f"{short_run}/{route}")
        assert json.load(refusal)["code"] == "too_many_streams"

    ann.get(f"{short_run}/summary")
    bo.get(f"{bo.add_run(bo.save_set('Behind', BEHIND), 1, 10)}/timeline")

#!/usr/bin/env python3
"""Runs the built server on the largest study, and on one that has millions of hyperperiods."""
import json
import time

from lab import MAX_SIZE, Member, Server, largest_set, run_size

# On two processors, the third task's backlog grows for as long as the longest run lasts.
BACKLOG = [(2, 1, 1), (2, 1, 1), (2, 2, 10**9)]

# This is within the bound on 250 processors or more.
LARGEST = largest_set(percent=20)


def rows_of(member, study):
    return [tuple(row.values()) for row in json.load(member.wait_for(study, tries=3000))["rows"]]


def check_a_backlog_is_followed_for_the_longest_run(member):
    task_set = member.save_set("Backlog", BACKLOG)
    study = member.add_study(task_set, 2, 2)
    assert rows_of(member, study) == [(2, "undecided", 13_333_332, None, False)]
    member.expect_run_refused(task_set, 2, 13_333_333)


def check_a_summary_does_not_wait_for(member, study):
    run = member.add_run(member.save_set("Backlog", BACKLOG), 2, 100_000)
    member.wait_for(f"{run}/summary")
    member.expect(202, "GET", study)


def check_each_row_reaches_its_limit(member, study):
    """Returns the limit for each count."""
    rows = rows_of(member, study)
    assert [row[0] for row in rows] == list(range(249, 257))
    for count, verdict, ticks, repeats_from, within_bound in rows:
        assert (verdict, repeats_from, within_bound) == ("undecided", None, count >= 250)
        assert run_size(LARGEST, count, ticks) <= MAX_SIZE < run_size(LARGEST, count, ticks + 1)

    assert member.get(f"{study}/page").read().count(b"<td>undecided</td>") == 8
    return {count: ticks for count, _, ticks, _, _ in rows}


def check_the_bound_settles_a_row_with_no_cost(member, limits):
    study = member.add_study(member.save_set("Largest", LARGEST), 249, 250)
    assert rows_of(member, study) == [
        (249, "undecided", limits[249], None, False),
        (250, "schedulable", limits[250], None, True),
    ]
    assert json.load(member.get(study))["fewest_processors"] == 250
    assert member.get(f"{study}/page").read().count(b"the bound settled it") == 1


def check_settled_rows_come_at_once(member, limits):
    """Simulating these rows would take most of a minute."""
    began = time.monotonic()
    study = member.add_study(member.save_set("Light", largest_set(percent=10)), 249, 256)
    settled = [(count, "schedulable", ticks, None, True) for count, ticks in limits.items()]
    assert rows_of(member, study) == settled
    assert time.monotonic() - began < 5


with Server():
    ann = Member("ann")
    check_a_backlog_is_followed_for_the_longest_run(ann)

    largest = ann.add_study(ann.save_set("Largest", LARGEST), 249, 256, cost=1000)
    check_a_summary_does_not_wait_for(ann, largest)
    limits = check_each_row_reaches_its_limit(ann, largest)
    check_the_bound_settles_a_row_with_no_cost(ann, limits)
    check_settled_rows_come_at_once(ann, limits)

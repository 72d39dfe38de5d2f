#!/usr/bin/env python3
"""Runs the built server on the largest task set, and on the largest run of it."""
import http.client
import json

from lab import MAX_SIZE, Member, Server, largest_set, run_size

# This misses its deadline at every tick.
BEHIND = [(1, 2, 1)]


def add_largest_run(member):
    """Returns the run's path and its length. It's a little overloaded, so it has every event."""
    times = largest_set(percent=26)
    ticks, too_many = 1, 10**13
    while ticks + 1 < too_many:
        middle = (ticks + too_many) // 2
        fits = run_size(times, 256, middle) <= MAX_SIZE
        ticks, too_many = (middle, too_many) if fits else (ticks, middle)

    task_set = member.save_set("Largest", times)
    member.expect_run_refused(task_set, 256, too_many, cost=1000)
    return member.add_run(task_set, 256, ticks, cost=1000), ticks


def open_long_sheet(member):
    """Returns a download of millions of misses, which goes on for as long as it's left unread."""
    run = member.add_run(member.save_set("Swamped", [(4, 4, 4)] * 3), 1, 30_000_000)
    return member.get(f"{run}/misses.csv")


def open_all_timelines(member, run):
    """Returns as many of the run's timelines as a member may have open."""
    # The page is over a gigabyte, so these only return if it's sent as it's computed.
    pages = [member.get(f"{run}/timeline") for _ in range(4)]
    assert all(b"<tr><td>0</td>" in page.read(300_000) for page in pages)
    member.expect(429, "GET", f"{run}/timeline")
    return pages


def check_hanging_up_frees_a_place(member, run, pages):
    pages.pop().close()
    pages.append(member.wait_for(f"{run}/timeline", meanwhile=429, tries=100))


def is_cut_short(reply):
    try:
        while reply.read(1 << 20):
            pass
    except (http.client.IncompleteRead, ConnectionError):
        return True
    return False


def check_shutdown_leaves_nothing_looking_whole(server, streams):
    server.shut_down()
    assert all(is_cut_short(stream) for stream in streams)
    server.start()


def check_results_agree(member, run, ticks):
    # These two have to simulate the whole run, and the page sends nothing for most of it.
    last_rows = member.get(f"{run}/timeline?from={ticks - 1000}")
    misses = member.get(f"{run}/misses.csv").read().splitlines()[1:]
    assert f"End of the timeline at tick {ticks},".encode() in last_rows.read()

    summary = json.load(member.wait_for(f"{run}/summary"))
    assert len(misses) == len(set(misses)) == summary["misses"] > 0
    assert summary["migrations"] > 0
    assert summary["work_ticks"] + summary["migration_ticks"] + summary["idle_ticks"] == 256 * ticks


def check_parts_of_a_sheet_too_long_for_excel(member):
    run = member.add_run(member.save_set("Behind", BEHIND), 1, 2_000_000)
    for part in ["from=0&until=1000", "from=1999000"]:
        assert len(member.get(f"{run}/misses.csv?{part}").read().splitlines()) == 1001


with Server() as server:
    ann, bo = Member("ann"), Member("bo")
    sheet = open_long_sheet(bo)
    run, ticks = add_largest_run(ann)
    pages = open_all_timelines(ann, run)
    check_hanging_up_frees_a_place(ann, run, pages)

    # The run's summary is still being computed, and the shutdown mustn't lose it.
    check_shutdown_leaves_nothing_looking_whole(server, [*pages, sheet])
    check_results_agree(ann, run, ticks)
    check_parts_of_a_sheet_too_long_for_excel(ann)

#!/usr/bin/env python3
"""Runs the built server with little more memory than its mesh needs.

STET_MEMORY stands in for a mesh that nearly fills the machine.
"""
from concurrent.futures import ThreadPoolExecutor

from girder import count_elements, count_points, write_mesh
from server import MB, Connection, ask_once, server_with

LENGTH = 600
POINTS, ELEMENTS = count_points(LENGTH), count_elements(LENGTH)
PLAN_MB = 3  # About what a plan of this mesh keeps.


def find_least_memory():
    """Returns about the fewest megabytes with which the first caller gets a stream."""
    for megabytes in range(40, 400, PLAN_MB):
        with server_with("girder.msh", megabytes * MB) as has_started:
            if has_started and ask_once("start 100").startswith("stream "):
                return megabytes
    raise AssertionError("no amount of memory was enough")


def check_kept_plans_make_way(megabytes):
    """Callers that come one at a time are all served, whoever came before."""
    with server_with("girder.msh", megabytes * MB):
        headings = {limit: ask_once(f"start {limit}") for limit in range(100, 110)}
        for limit, heading in headings.items():
            assert heading.startswith("stream "), f"{megabytes} MB, limit {limit}: {heading}"

        reply = ask_once(f"resume 100 {headings[100].split()[1]} {ELEMENTS // 2}")
        assert reply == headings[100], f"{megabytes} MB, resume: {reply}"


def check_a_crowd_is_answered(megabytes):
    """Callers that come together each get a stream or `error busy`, and a later try works."""
    with server_with("girder.msh", megabytes * MB):
        requests = [f"start {limit}" for limit in range(100, 106)]
        with ThreadPoolExecutor(len(requests)) as pool:
            replies = list(pool.map(ask_once, requests))

        for request, reply in zip(requests, replies):
            if reply == "error busy\n":
                reply = ask_once(request)
            assert reply.startswith("stream "), f"{megabytes} MB, a crowd's {request}: {reply}"


def check_no_room_is_busy(megabytes):
    with server_with("girder.msh", megabytes * MB):
        reply = ask_once("start 100")
        assert reply == "error busy\n", f"{megabytes} MB, with no room for a plan: {reply}"
        assert ask_once("info") == f"mesh {POINTS} {ELEMENTS} 8\n"


def check_a_part_with_no_room_is_busy(megabytes):
    """A large part is planned on a copy. If that doesn't fit, another caller's stream goes on."""
    with server_with("girder.msh", megabytes * MB):
        other = Connection()
        assert other.ask("start 100").startswith("stream ")
        assert other.read_line().startswith("check ")

        reply = ask_once(f"part box 1 0 -99 {LENGTH} 99 99\nstart 100", skip=1)
        assert reply == "error busy\n", f"{megabytes} MB, a large part: {reply}"
        reply = ask_once("part box 1 0 -99 9 99 99\nstart 100", skip=1)
        assert reply.startswith("stream "), f"{megabytes} MB, a small part: {reply}"
        assert other.ask("next 0 1") == "batch 0 1\n"


write_mesh(LENGTH, is_shuffled=False)
least = find_least_memory()
print(f"one caller needs {least} MB")
check_no_room_is_busy(least - 2 * PLAN_MB)
check_a_part_with_no_room_is_busy(least + 3 * PLAN_MB)

# From little more than one caller needs, to room for a full shelf and several plans in the making.
for spare_plans in [2, 3, 5, 8, 12, 24]:
    check_kept_plans_make_way(least + spare_plans * PLAN_MB)
    check_a_crowd_is_answered(least + spare_plans * PLAN_MB)

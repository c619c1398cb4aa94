#!/usr/bin/env python3
"""Runs the built server with little more memory than its mesh needs.

STET_MEMORY stands in for a mesh that nearly fills the machine. The test runner sets PROGRAM and PORT.
"""
import contextlib
import os
import socket
import subprocess
from concurrent.futures import ThreadPoolExecutor

from girder import count_elements, count_points, write_mesh

PORT = int(os.environ["PORT"])
LENGTH = 600
POINTS, ELEMENTS = count_points(LENGTH), count_elements(LENGTH)
PLAN_MB = 3  # About what a plan of this mesh keeps.


@contextlib.contextmanager
def server_with(megabytes):
    """Gives whether the server had the memory to start."""
    server = subprocess.Popen(
        [os.environ["PROGRAM"], "--listen", f"127.0.0.1:{PORT}", "--mesh", "girder.msh"],
        stdout=subprocess.PIPE,
        stderr=subprocess.DEVNULL,
        env={**os.environ, "STET_MEMORY": f"{megabytes}M"},
    )
    try:
        yield server.stdout.readline().startswith(b"listening")
    finally:
        server.kill()
        server.wait()


def ask(request, skip=0):
    """Returns the first line of the reply after `skip` others, on a connection of its own."""
    with socket.create_connection(("127.0.0.1", PORT), timeout=120) as connection:
        connection.sendall(request.encode() + b"\n")
        try:
            lines = connection.makefile("rb")
            return [lines.readline() for _ in range(skip + 1)][-1].decode()
        except ConnectionResetError:
            return "the connection was reset"


def find_least_memory():
    """Returns about the fewest megabytes with which the first caller gets a stream."""
    for megabytes in range(40, 400, PLAN_MB):
        with server_with(megabytes) as has_started:
            if has_started and ask("start 100").startswith("stream "):
                return megabytes
    raise AssertionError("no amount of memory was enough")


def check_kept_plans_make_way(megabytes):
    """Callers that come one at a time are all served, whoever came before."""
    with server_with(megabytes):
        headings = {limit: ask(f"start {limit}") for limit in range(100, 110)}
        for limit, heading in headings.items():
            assert heading.startswith("stream "), f"{megabytes} MB, limit {limit}: {heading}"

        reply = ask(f"resume 100 {headings[100].split()[1]} {ELEMENTS // 2}")
        assert reply == headings[100], f"{megabytes} MB, resume: {reply}"


def check_a_crowd_is_answered(megabytes):
    """Callers that come together each get a stream or `error busy`, and a later try works."""
    with server_with(megabytes):
        requests = [f"start {limit}" for limit in range(100, 106)]
        with ThreadPoolExecutor(len(requests)) as pool:
            replies = list(pool.map(ask, requests))

        for request, reply in zip(requests, replies):
            if reply == "error busy\n":
                reply = ask(request)
            assert reply.startswith("stream "), f"{megabytes} MB, a crowd's {request}: {reply}"


def check_no_room_is_busy(megabytes):
    with server_with(megabytes):
        reply = ask("start 100")
        assert reply == "error busy\n", f"{megabytes} MB, with no room for a plan: {reply}"
        assert ask("info") == f"mesh {POINTS} {ELEMENTS} 8\n"


def check_a_part_with_no_room_is_busy(megabytes):
    """A large part is planned on a copy. If that doesn't fit, another caller's stream goes on."""
    with server_with(megabytes), socket.create_connection(("127.0.0.1", PORT), 120) as other:
        lines = other.makefile("rb")
        other.sendall(b"start 100\n")
        assert lines.readline().startswith(b"stream ") and lines.readline().startswith(b"check ")

        reply = ask(f"part box 1 0 -99 {LENGTH} 99 99\nstart 100", skip=1)
        assert reply == "error busy\n", f"{megabytes} MB, a large part: {reply}"
        reply = ask("part box 1 0 -99 9 99 99\nstart 100", skip=1)
        assert reply.startswith("stream "), f"{megabytes} MB, a small part: {reply}"
        other.sendall(b"next 0 1\n")
        assert lines.readline() == b"batch 0 1\n"


write_mesh(LENGTH, is_shuffled=False)
least = find_least_memory()
print(f"one caller needs {least} MB")
check_no_room_is_busy(least - 2 * PLAN_MB)
check_a_part_with_no_room_is_busy(least + 3 * PLAN_MB)

# From little more than one caller needs, to room for a full shelf and several plans in the making.
for spare_plans in [2, 3, 5, 8, 12, 24]:
    check_kept_plans_make_way(least + spare_plans * PLAN_MB)
    check_a_crowd_is_answered(least + spare_plans * PLAN_MB)

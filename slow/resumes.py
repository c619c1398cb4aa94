#!/usr/bin/env python3
"""Sends a server with one core more resumes than it can rebuild in 2 minutes.

Each caller has to get its stream or `error busy` in about that time. The gate doesn't run this. Run
it in an empty folder, with the built server's path in PROGRAM and a free port in PORT.
"""
import os
import sys
import time
from concurrent.futures import ThreadPoolExecutor

sys.path.append(os.path.join(os.path.dirname(__file__), "..", "test"))
from girder import count_elements, write_mesh
from server import Connection, serving

LENGTH = 4000


def connect():
    connection = Connection(timeout=400)
    assert connection.ask("info").startswith("mesh "), "the server has no room for the callers"
    return connection


def timed_ask(connection, request):
    """Returns the first line of the reply, and how many seconds it took."""
    began = time.time()
    return connection.ask(request), time.time() - began


def keep_to_one_core():
    os.sched_setaffinity(0, [min(os.sched_getaffinity(0))])


write_mesh(LENGTH)
with serving("girder.msh", preexec_fn=keep_to_one_core):
    heading = connect().ask("start 200")
    resume = f"resume 200 {heading.split()[1]} {count_elements(LENGTH)}"
    _, seconds_each = timed_ask(connect(), resume)

    newcomer, *crowd = [connect() for _ in range(int(200 / seconds_each))]
    with ThreadPoolExecutor(len(crowd)) as pool:
        replies = pool.map(lambda connection: timed_ask(connection, resume), crowd)
        time.sleep(2)
        start_reply, start_seconds = timed_ask(newcomer, "start 200")
        lines, waits = zip(*replies)

    print(f"{lines.count(heading)} of {len(crowd)} resumed, and the last reply took {max(waits):.0f} s")
    print(f"a start took {start_seconds:.1f} s")
    assert max(waits) < 130, "a caller waited for over 2 minutes"
    assert set(lines) == {heading, "error busy\n"}, set(lines)
    assert start_reply == heading and start_seconds < 5, "a start waited, with nothing to rebuild"

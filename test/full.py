#!/usr/bin/env python3
"""Fills the built server with callers, by giving it few file descriptors.

One more is told that the server is busy, those that are in keep their streams, and a place that's
given up can be used again.
"""
import resource
import time

from server import Connection, serving

MAX_FILES = 128
MESH = """$MeshFormat
2.2 0 8
$EndMeshFormat
$Nodes
1
1 0 0 0
$EndNodes
$Elements
1
7 15 0 1
$EndElements
"""


def connect():
    """Starts a stream, and returns the connection and the first line of the reply."""
    caller = Connection(timeout=60)
    return caller, caller.ask("start 1")


def limit_files():
    resource.setrlimit(resource.RLIMIT_NOFILE, (MAX_FILES, MAX_FILES))


with open("point.msh", "w") as file:
    file.write(MESH)

with serving("point.msh", preexec_fn=limit_files):
    callers = []
    for _ in range(MAX_FILES):
        caller, line = connect()
        if not line.startswith("stream "):
            break
        assert caller.read_line().startswith("check ")
        callers.append(caller)

    print(f"{len(callers)} callers were let in")
    assert callers and line == "error busy\n", line
    assert caller.lines.read() == b"", "the connection stayed open"
    caller.close()
    for caller in callers:
        assert caller.ask("next 0 1") == "batch 0 1\n"

    # The server may take a moment to see that this one has gone.
    callers.pop().close()
    deadline = time.time() + 30
    while (line := connect()[1]) == "error busy\n" and time.time() < deadline:
        time.sleep(0.1)
    assert line.startswith("stream "), line

#!/usr/bin/env python3
"""Fills the built server with callers, by giving it few file descriptors.

One more is told that the server is busy, those that are in keep their streams, and a place that's
given up can be used again. The test runner sets PROGRAM and PORT.
"""
import os
import resource
import socket
import subprocess
import time

PORT = int(os.environ["PORT"])
MAX_FILES = 128
MESH = """$MeshFormat
2.2 0 8
$EndMeshFormat
$Nodes
1
1 0 0 0
$EndNodes
$Elements
1
7 15 0 1
$EndElements
"""


def connect():
    """Starts a stream, and returns the connection and the first line of the reply."""
    with socket.create_connection(("127.0.0.1", PORT), timeout=60) as connection:
        caller = connection.makefile("rwb")
    return caller, ask(caller, b"start 1\n")


def ask(caller, request):
    caller.write(request)
    caller.flush()
    return caller.readline()


with open("point.msh", "w") as file:
    file.write(MESH)

server = subprocess.Popen(
    [os.environ["PROGRAM"], "--listen", f"127.0.0.1:{PORT}", "--mesh", "point.msh"],
    stdout=subprocess.PIPE,
    preexec_fn=lambda: resource.setrlimit(resource.RLIMIT_NOFILE, (MAX_FILES, MAX_FILES)),
)
try:
    assert server.stdout.readline().startswith(b"listening"), "the server didn't start"
    callers = []
    for _ in range(MAX_FILES):
        caller, line = connect()
        if not line.startswith(b"stream "):
            break
        assert caller.readline().startswith(b"check ")
        callers.append(caller)

    print(f"{len(callers)} callers were let in")
    assert callers and line == b"error busy\n", line
    assert caller.read() == b"", "the connection stayed open"
    caller.close()
    for caller in callers:
        assert ask(caller, b"next 0 1\n") == b"batch 0 1\n"

    # The server may take a moment to see that this one has gone.
    callers.pop().close()
    deadline = time.time() + 30
    while (line := connect()[1]) == b"error busy\n" and time.time() < deadline:
        time.sleep(0.1)
    assert line.startswith(b"stream "), line
finally:
    server.kill()

#!/usr/bin/env python3
"""Starts the built server with about as much memory as its mesh takes, or less.

It has to answer callers if it says that it's listening. The test runner sets PROGRAM and PORT.
"""
import contextlib
import os
import socket
import subprocess

from girder import count_elements, count_points, write_mesh

PORT = int(os.environ["PORT"])
MB = 1024  # Memory is in KB here.


@contextlib.contextmanager
def server_with(memory):
    """Gives whether the server is listening. If it isn't, it has to have said why."""
    with open("log", "wb") as log:
        server = subprocess.Popen(
            [os.environ["PROGRAM"], "--listen", f"127.0.0.1:{PORT}", "--mesh", "girder.msh"],
            stdout=subprocess.PIPE,
            stderr=log,
            env={**os.environ, "STET_MEMORY": f"{memory}K"},
        )
    try:
        line = server.stdout.readline()
        if not line.startswith(b"listening"):
            assert line == b"" and server.wait(60) == 1, f"{memory} KB: {line}, {server.poll()}"
            with open("log") as log:
                assert "too little memory" in log.read(), f"{memory} KB: no reason was given"
        yield line != b""
    finally:
        server.kill()
        server.wait()


def ask(request, timeout, skip=0):
    """Returns the first line of the reply after `skip` others, on a connection of its own."""
    try:
        with socket.create_connection(("127.0.0.1", PORT), timeout) as connection:
            connection.sendall(request.encode() + b"\n")
            lines = connection.makefile("rb")
            return [lines.readline() for _ in range(skip + 1)][-1].decode()
    except OSError as error:
        return repr(error)


def starts_with(memory, length):
    """Returns whether the server starts, and checks that it then answers one caller after another."""
    with server_with(memory) as is_listening:
        for _ in range(3 if is_listening else 0):
            reply = ask("info", 2)
            expected = f"mesh {count_points(length)} {count_elements(length)} 8\n"
            assert reply == expected, f"{memory} KB, length {length}: {reply}"
        return is_listening


def check_a_million_bricks():
    write_mesh(2500, is_shuffled=False)
    for megabytes in [110, 130, 140, 150, 160, 200]:
        starts_with(megabytes * MB, 2500)

    # A server with room for only a very small part is still of use.
    with server_with(155 * MB):
        reply = ask("part box 0 0 -2 1 1 0\nstart 8", 120, skip=1)
        assert reply.startswith("stream "), f"one brick: {reply}"

    with server_with(400 * MB):
        reply = ask("start 500", 120)
        assert reply.startswith("stream "), f"the whole mesh: {reply}"


def check_the_least_that_starts(length):
    """Closes in on the least memory that the server starts with, where it's likeliest to hang."""
    write_mesh(length, is_shuffled=False)
    too_little, enough = 16 * MB, 80 * MB
    while enough - too_little > 16:
        middle = (too_little + enough) // 2
        if starts_with(middle, length):
            enough = middle
        else:
            too_little = middle

    print(f"{count_elements(length)} bricks need {enough} KB")
    assert 16 * MB < too_little and enough < 80 * MB, "the least wasn't in that range"


for length in [300, 470, 700]:
    check_the_least_that_starts(length)
check_a_million_bricks()

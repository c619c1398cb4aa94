#!/usr/bin/env python3
"""Starts the built server with about as much memory as its mesh takes, or less.

It has to answer callers if it says that it's listening.
"""
from girder import count_elements, count_points, write_mesh
from server import MB, ask_once, server_with


def starts_with(memory, length):
    """Returns whether the server starts, and checks that it then answers one caller after another."""
    with server_with("girder.msh", memory) as is_listening:
        for _ in range(3 if is_listening else 0):
            reply = ask_once("info", timeout=2)
            expected = f"mesh {count_points(length)} {count_elements(length)} 8\n"
            assert reply == expected, f"{memory} KB, length {length}: {reply}"
        return is_listening


def check_a_million_bricks():
    write_mesh(2500, is_shuffled=False)
    for megabytes in [110, 130, 140, 150, 160, 200]:
        starts_with(megabytes * MB, 2500)

    # A server with room for only a very small part is still of use.
    with server_with("girder.msh", 155 * MB):
        reply = ask_once("part box 0 0 -2 1 1 0\nstart 8", skip=1)
        assert reply.startswith("stream "), f"one brick: {reply}"

    with server_with("girder.msh", 400 * MB):
        reply = ask_once("start 500")
        assert reply.startswith("stream "), f"the whole mesh: {reply}"


def check_the_least_that_starts(length):
    """Closes in on the least memory that the server starts with, where it's likeliest to hang."""
    write_mesh(length, is_shuffled=False)
    too_little, enough = 16 * MB, 80 * MB
    while enough - too_little > 16:
        middle = (too_little + enough) // 2
        if starts_with(middle, length):
            enough = middle
        else:
            too_little = middle

    print(f"{count_elements(length)} bricks need {enough} KB")
    assert 16 * MB < too_little and enough < 80 * MB, "the least wasn't in that range"


for length in [300, 470, 700]:
    check_the_least_that_starts(length)
check_a_million_bricks()

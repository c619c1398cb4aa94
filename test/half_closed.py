#!/usr/bin/env python3
"""A caller closes just its sending side, which a scene can't do. Only whole requests are answered."""
import os
import socket

from server import Connection, serving

DECK = os.path.join(os.path.dirname(__file__), "..", "examples", "deck.msh")

with serving(DECK):
    for sent, expected in [(b"info", b""), (b"info\ninfo", b"mesh 9 4 4\n")]:
        caller = Connection()
        caller.socket.sendall(sent)
        caller.socket.shutdown(socket.SHUT_WR)
        reply = caller.lines.read()
        assert reply == expected, f"{sent}: {reply}"

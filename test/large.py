#!/usr/bin/env python3
"""Streams a large mesh from the built server to a caller that checks every line.

The server is killed partway, and the caller resumes from a new one. The mesh is a girder of bricks,
and an argument sets its length: 10000 gives 4 million.
"""
import contextlib
import select
import sys
import time
import zlib
from concurrent.futures import ThreadPoolExecutor

from girder import LAYER, ROW, coordinates, corners, count_elements, count_points, write_mesh
from server import Connection, serving

LENGTH = int(sys.argv[1]) if len(sys.argv) > 1 else 2500
POINTS, ELEMENTS = count_points(LENGTH), count_elements(LENGTH)


@contextlib.contextmanager
def timed_server():
    began = time.time()
    with serving("girder.msh") as server:
        print(f"loaded {ELEMENTS} elements in {time.time() - began:.1f} s")
        yield server


class Caller:
    def __init__(self, limit):
        self.limit = limit
        self.stream_id = None
        self.confirmed = 0
        self.is_delivered = bytearray(ELEMENTS)

    def connect(self):
        """Starts or resumes, with nothing in memory. Returns how many repeats the stream has."""
        self.connection = Connection()
        self.held = set()
        if self.stream_id is None:
            self.connection.send(f"start {self.limit}")
        else:
            self.connection.send(f"resume {self.limit} {self.stream_id.decode()} {self.confirmed}")
        heading, *points = self.read_block()
        _, self.stream_id, total, repeats = heading.split()
        assert int(total) == ELEMENTS
        self.use(points)
        return int(repeats)

    def read_block(self):
        block = []
        for line in self.connection.lines:
            assert not line.startswith(b"error"), line
            if line.startswith(b"check "):
                data = b"".join(block)
                assert int(line[6:], 16) == zlib.crc32(data)
                assert len(self.held) + data.count(b"point ") <= self.limit
                return block
            block.append(line)
        raise AssertionError("the connection ended")

    def use(self, lines):
        for line in lines:
            word, number, *rest = line.split()
            number = int(number)
            if word == b"point":
                assert number not in self.held and b" ".join(rest) == coordinates(number)
                self.held.add(number)
            elif word == b"release":
                self.held.remove(number)
            else:
                assert word == b"element" and not self.is_delivered[number]
                points = list(map(int, rest[2:]))
                assert points == corners(number) and self.held.issuperset(points)
                self.is_delivered[number] = 1
                self.confirmed += 1

    def receive(self, count, stop_at):
        """Asks for `count` elements, and reads batches until it has confirmed `stop_at`."""
        self.connection.send(f"next {self.confirmed} {count}")
        while self.confirmed < stop_at:
            heading, *lines = self.read_block()
            first = self.confirmed
            self.use(lines)
            assert heading == b"batch %d %d\n" % (first, self.confirmed)


def sample(limit):
    caller = Caller(limit)
    began = time.time()
    repeats = caller.connect()
    print(f"limit {limit}: {repeats / POINTS:.0%} repeats, ready in {time.time() - began:.1f} s")
    caller.receive(1000, 1000)
    return repeats


def ask_from(address, limit):
    connection = Connection(from_address=address)
    connection.send(f"start {limit}")
    time.sleep(0.02)  # So that the requests arrive in order.
    return connection


def check_addresses_take_turns():
    """One address queues many plans. Another wants the last of them, and doesn't wait for them all."""
    queued = [ask_from("127.0.0.1", limit) for limit in range(300, 310)]
    assert ask_from("127.0.0.2", 309).read_line().startswith("stream ")
    answered, _, _ = select.select([connection.socket for connection in queued[:-1]], [], [], 0)
    assert len(answered) <= 6, f"it waited for {len(answered)} of the other address's plans"
    assert all(connection.read_line().startswith("stream ") for connection in queued)


write_mesh(LENGTH)
with timed_server():
    caller = Caller(200)
    caller.connect()
    caller.receive(ELEMENTS, ELEMENTS // 2)

# That server was killed halfway through its reply.
with timed_server() as server:
    held_before = caller.held
    caller.connect()
    assert caller.held == held_before
    caller.receive(ELEMENTS, ELEMENTS)
    assert all(caller.is_delivered) and not caller.held

    # Several callers at once. The last two have room for a cross-section and a little more.
    with ThreadPoolExecutor(6) as pool:
        repeats = list(pool.map(sample, [8, 64, 200, 200, LAYER + 2 * ROW + 1, 1 << 56]))
    assert repeats[0] > repeats[1] > repeats[2] == repeats[3] > repeats[4] == repeats[5] == 0

    check_addresses_take_turns()

    server.terminate()
    assert server.wait(10) == 0, "the server didn't stop cleanly"

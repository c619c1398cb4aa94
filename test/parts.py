#!/usr/bin/env python3
"""Streams parts of a large mesh from the built server, and watches its time and its memory.

The mesh is a girder of bricks, and an argument sets its length: 10000 gives 4 million.
"""
import sys
import time
from concurrent.futures import ThreadPoolExecutor

from girder import LAYER, SIDE, write_mesh
from server import Connection, serving

LENGTH = int(sys.argv[1]) if len(sys.argv) > 1 else 1000
SECTION = SIDE * SIDE  # The elements in a cross-section.
SPAN = LENGTH // 100


class Caller(Connection):
    def choose(self, first, end):
        """Chooses these cross-sections. The first one's anchors are just on the box's face."""
        reply = self.ask(f"part box {first}.5 0 -99 {end}.5 99 99")
        assert reply == f"part {LAYER * (end - first + 1)} {SECTION * (end - first)} 8\n", reply

    def start(self, limit):
        word, _, total, _ = self.ask(f"start {limit}").split()
        assert word == "stream" and self.read_line().startswith("check ")
        return int(total)

    def stream(self, limit):
        """Returns all of the batches, unparsed, so that the time is the server's."""
        total = self.start(limit)
        self.send(f"next 0 {total}\nnext {total} 1")
        received = bytearray()
        while not received.endswith(b"done %d\n" % total):
            piece = self.lines.read1(1 << 20)
            assert piece, "the connection ended"
            received += piece
        return received


def timed(work, *arguments):
    began = time.time()
    work(*arguments)
    return time.time() - began


def stream_span(span, limit=200):
    caller = Caller()
    caller.choose(span * SPAN, (span + 1) * SPAN)
    return caller.stream(limit)


def check_a_hundredth_is_quick():
    whole = timed(Caller().stream, 200)
    # Other scripts run beside this one, so it takes the middle time of five. None has a kept plan.
    part = sorted(timed(stream_span, span) for span in range(1, 6))[2]
    print(f"the whole took {whole:.2f} s, and a hundredth {part:.2f} s")
    assert part < whole / 5


def check_spans_divide_the_mesh():
    def ids_in(span):
        lines = stream_span(span).splitlines()
        return sorted(int(line.split()[1]) for line in lines if line.startswith(b"element "))

    size = SECTION * SPAN
    with ThreadPoolExecutor(4) as pool:
        for span, ids in enumerate(pool.map(ids_in, range(100))):
            assert ids == list(range(span * size, (span + 1) * size)), f"span {span}"


def check_the_extent_has_it_all():
    caller = Caller()
    box = f"0.5 0 -{SIDE}.25 {LENGTH}.5 {SIDE} -0.25"
    assert caller.ask("extent") == f"extent {box}\n"
    assert caller.ask(f"part box {box}") == f"part {LAYER * (LENGTH + 1)} {SECTION * LENGTH} 8\n"


def check_a_near_miss_is_refused():
    """Only the first box loses anchors, since no brick has one at the girder's far end."""
    reply = Caller().ask(f"part box 0.500000001 0 -99 {LENGTH}.5 99 99")
    assert reply == "error near-end\n", reply
    reply = Caller().ask(f"part box 0.5 0 -99 {LENGTH}.499999999 99 99")
    assert reply == f"part {LAYER * (LENGTH + 1)} {SECTION * LENGTH} 8\n", reply


def check_a_stream_goes_on():
    """One caller is answered many times for each part that another chooses."""
    reader, chooser = Caller(), Caller()
    total, confirmed = reader.start(200), 0
    with ThreadPoolExecutor(1) as pool:
        choosing = pool.submit(lambda: [chooser.choose(first, LENGTH) for first in range(20)])
        while not choosing.done() and confirmed < total:
            assert reader.ask(f"next {confirmed} 1").startswith("batch ")
            while not reader.read_line().startswith("check "):
                pass
            confirmed += 1
        choosing.result()
    print(f"{confirmed} batches came while 20 parts were chosen")
    assert confirmed >= 200


def resident_megabytes():
    with open(f"/proc/{server.pid}/status") as status:
        return next(int(line.split()[1]) for line in status if line.startswith("VmRSS")) / 1024


def check_memory_levels_off():
    """Callers that stay each hold far less than a copy of their part, which takes 100 bytes a brick."""
    before = resident_megabytes()
    callers = [Caller() for _ in range(24)]
    for i, caller in enumerate(callers):
        caller.choose(i, i + LENGTH // 2)
        caller.start(200)
    for i in range(100):
        callers[0].choose(i, i + SPAN)
        callers[0].start(100)

    growth = resident_megabytes() - before
    copies = len(callers) * SECTION * LENGTH // 2 * 100 / 2**20
    print(f"memory grew by {growth:.0f} MB, where copies would take {copies:.0f} MB")
    assert growth < copies / 2


write_mesh(LENGTH)
with serving("girder.msh") as server:
    check_memory_levels_off()
    check_a_hundredth_is_quick()
    check_spans_divide_the_mesh()
    check_the_extent_has_it_all()
    check_a_near_miss_is_refused()
    check_a_stream_goes_on()

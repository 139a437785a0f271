#!/usr/bin/env python3
"""Checks the analysts' share of the connections that a real memory budget allows."""
import io
import time

from support.harness import ANALYST_TOKEN, TOKEN, connect, refusal, running_server, sideways

RECORDING = sideways.run_header(0, 2, [1]) + b"abcd"


def last_analysts(count):
    """Signs in that many, and checks that there's no place for another."""
    analysts = [connect(ANALYST_TOKEN) for _ in range(count)]
    assert refusal(lambda: connect(ANALYST_TOKEN)) == "busy"
    return analysts


def analysts_leave_room_for_rigs(share, connections):
    analysts = last_analysts(share)
    analysts[0].call(f"AUTH {ANALYST_TOKEN}")
    rigs = [connect() for _ in range(connections - share)]
    assert refusal(connect) == "busy"
    for number, rig in enumerate(rigs):
        rig.upload(f"dish-{connections}-{number}", 2, io.BytesIO(RECORDING))
    for analyst in analysts:
        assert list(analyst.read(f"dish-{connections}-0", 1, 0, 2)) == [(0, 2, b"abcd")]


def rigs_may_have_every_connection():
    for rig in [connect() for _ in range(64)]:
        rig.call("LIST")


def places_that_are_given_up():
    length = 4 << 20  # This is more than the network can hold, so the read can't end by itself.
    connect().upload("long", 8, io.BytesIO(sideways.run_header(0, length, [0]) + bytes(8 * length)))
    reader, babbler, turned_rig, *others = last_analysts(48)

    next(reader.read("long", 0, 0, length))
    reader.replies.close()
    reader.socket.close()
    assert refusal(lambda: babbler.call("HELLO")) == "syntax"
    turned_rig.call(f"AUTH {TOKEN}")

    time.sleep(1)  # The server has to notice that the reader has gone.
    for analyst in last_analysts(3) + others:
        analyst.call("LIST")


with running_server():
    analysts_leave_room_for_rigs(48, 64)
with running_server("--memory", "300"):
    analysts_leave_room_for_rigs(56, 75)
with running_server():
    rigs_may_have_every_connection()
with running_server():
    places_that_are_given_up()

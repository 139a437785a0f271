#!/usr/bin/env python3
"""Checks client/sideways.py, which is how README.md has people use the server."""
import io

from support.harness import connect, running_server, sideways

RECORDING = (
    sideways.run_header(0, 2, [1, 2]) + b"aAbB"
    + sideways.run_header(2, 4, [2]) + b"CD"
    + sideways.run_header(4, 5, [1, 2]) + b"eE"
)
PARTS = {1: [(0, 2, b"ab"), (2, 4, None), (4, 5, b"e")], 2: [(0, 5, b"ABCDE")]}


def a_read_after_one_that_was_left_early():
    client = connect()
    assert next(client.read("dish", 1, 0, 5)) == PARTS[1][0]
    assert list(client.read("dish", 2, 0, 5)) == PARTS[2]


with running_server():
    connect().upload("dish", 1, io.BytesIO(RECORDING))
    a_read_after_one_that_was_left_early()

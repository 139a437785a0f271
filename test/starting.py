#!/usr/bin/env python3
"""Checks the exit codes of a server that can't start, and that it disturbs none that's running."""
import io
import os

from support.harness import SHORT, connect, running_server, start_server


def exit_code(*flags):
    with start_server(*flags, port=int(os.environ["PORT"]) + 1) as server:
        try:
            return server.wait(60)
        finally:
            server.kill()


with running_server():
    connect().upload("dish", 1, io.BytesIO(SHORT))
    assert exit_code("--data", "data") == 3
    assert exit_code("--data", "other", "--memory", "255") == 2
    assert list(connect().read("dish", 2, 0, 3)) == [(0, 3, b"xyz")]

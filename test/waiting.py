#!/usr/bin/env python3
"""Uploads and deletes from sources that keep the client waiting.

The server closes a connection that has been idle for ten minutes. The gate can't wait for that, so
it goes through a relay that does so after five seconds. slow/waiting.sh passes `real`, to go
straight to the server and wait in earnest."""
import contextlib
import io
import os
import random
import select
import socket
import socketserver
import sys
import threading
import time
from concurrent.futures import ThreadPoolExecutor

from support.harness import TOKEN, connect, refusal, running_server, sideways

IS_REAL = sys.argv[1:] == ["real"]
IDLE_LIMIT = 600 if IS_REAL else 5
PAUSE = 630 if IS_REAL else 7
MIB = 1 << 20


class Relay(socketserver.BaseRequestHandler):
    def handle(self):
        rig, server = self.request, socket.create_connection(("127.0.0.1", os.environ["PORT"]))
        is_idle = True  # The server spoke last.
        with server, contextlib.suppress(ConnectionError):
            while ready := select.select([rig, server], [], [], IDLE_LIMIT if is_idle else None)[0]:
                if not (data := ready[0].recv(MIB)):
                    return
                is_idle = ready[0] is server
                (rig if is_idle else server).sendall(data)


def connect_rig():
    return connect() if IS_REAL else sideways.Client(*relay.server_address, TOKEN)


def progress(name):
    _, received, _, instants, phase = connect().call(f"STATUS {name}")
    return int(received), int(instants), phase


def hundred_runs(first):
    """Returns their bytes, and channel 0's samples."""
    starts = range(first, first + 10_000, 100)
    frames = [random.Random(start).randbytes(100 * 512 * 2) for start in starts]
    headers = [sideways.run_header(start, start + 100, range(512)) for start in starts]
    column = memoryview(b"".join(frames)).cast("H")[::512].tobytes()
    return b"".join(header + run for header, run in zip(headers, frames)), column


def upload_from_pipe(name, write, buffering=-1):
    output, input = os.pipe()

    def rig():
        with open(input, "wb", buffering=0) as pipe:
            write(pipe)

    with ThreadPoolExecutor(1) as pool, open(output, "rb", buffering) as pipe:
        writing = pool.submit(rig)
        connect_rig().upload(name, 2, pipe)
    writing.result()


def upload_with_pause(name, pause, size):
    (before, first_samples), (after, last_samples) = hundred_runs(0), hundred_runs(73_000)

    def write(pipe):
        pipe.write(before)
        pause(pipe)
        pipe.write(after)

    upload_from_pipe(name, write)
    assert progress(name) == (size, 83_000, "finished")
    parts = list(connect().read(name, 0, 0, 83_000))
    assert [part for part in parts if part[2] is None] == [(10_000, 73_000, None)]
    assert b"".join(part[2] or b"" for part in parts) == first_samples + last_samples


def a_rig_that_goes_silent():
    def pause(pipe):
        time.sleep(5)
        expect_progress("silent", (10_344_200, 10_000, "open"))
        time.sleep(PAUSE - 5)
        pipe.write(sideways.run_header(10_000, 73_000, []))

    upload_with_pause("silent", pause, 20_688_418)


def expect_progress(name, expected):
    """In the gate, other scripts compete for the machine, so the server may not be keeping up."""
    deadline = time.monotonic() + (0 if IS_REAL else 30)
    while progress(name) != expected:
        assert time.monotonic() < deadline, (name, progress(name), expected)
        time.sleep(0.1)


def a_rig_that_writes_its_pause():
    def pause(pipe):
        for start in range(10_000, 73_000, 100):
            pipe.write(sideways.run_header(start, start + 100, []))
            time.sleep(PAUSE / 630)

    upload_with_pause("paused", pause, 20_699_740)


class SlowFile(io.BytesIO):
    def read(self, size):
        data = super().read(size)
        time.sleep(len(data) / MIB * (92 if IS_REAL else 1))
        return data


def a_slow_file_is_resumed_and_deleted():
    recording = sideways.run_header(0, 8192, range(512)) + random.Random(1).randbytes(8 * MIB)
    client = connect_rig()
    client.call("CREATE slow 2")
    for offset in range(0, 7 * MIB, MIB):
        client.send_piece("slow", offset, recording[offset:offset + MIB])

    client.upload("slow", 2, SlowFile(recording))
    assert progress("slow") == (8_389_650, 8192, "finished")
    client.delete("slow", SlowFile(recording))
    assert refusal(lambda: progress("slow")) == "missing"


CASES = [a_rig_that_goes_silent, a_rig_that_writes_its_pause, a_slow_file_is_resumed_and_deleted]

with running_server(), socketserver.ThreadingTCPServer(("127.0.0.1", 0), Relay) as relay:
    relay.daemon_threads = True
    threading.Thread(target=relay.serve_forever, daemon=True).start()
    with ThreadPoolExecutor(len(CASES)) as pool:
        failures = [future.exception() for future in [pool.submit(case) for case in CASES]]
    for case, failure in zip(CASES, failures):
        print(f"{case.__name__}: {failure or 'passed'!r}")
    assert not any(failures)

#!/usr/bin/env python3
"""Uploads and deletes from sources that keep the client waiting.

The server closes a connection that has been idle for ten minutes. The gate can't wait for that, so
it goes through a relay that does so after five seconds. At full size, in slow/waiting.sh, it goes
straight to the server and waits in earnest."""
import contextlib
import io
import itertools
import os
import random
import select
import signal
import socket
import socketserver
import subprocess
import sys
import threading
import time
from concurrent.futures import ThreadPoolExecutor

from support.harness import (
    IS_FULL_SIZE, MIB, TOKEN, column, connect, cut, read_samples, refusal, running_server, sideways,
    upload_open,
)

IDLE_LIMIT = 600 if IS_FULL_SIZE else 5
PAUSE = 630 if IS_FULL_SIZE else 7


class Relay(socketserver.ThreadingTCPServer):
    daemon_threads = True
    request_queue_size = 64


class Relayed(socketserver.BaseRequestHandler):
    def handle(self):
        rig, server = self.request, socket.create_connection(("127.0.0.1", os.environ["PORT"]))
        is_idle = True  # The server spoke last.
        with server, contextlib.suppress(ConnectionError):
            while ready := select.select([rig, server], [], [], IDLE_LIMIT if is_idle else None)[0]:
                if not (data := ready[0].recv(MIB)):
                    return
                is_idle = ready[0] is server
                (rig if is_idle else server).sendall(data)


def rig_address():
    return ("127.0.0.1", int(os.environ["PORT"])) if IS_FULL_SIZE else relay.server_address


def connect_rig():
    return sideways.Client(*rig_address(), TOKEN)


def progress(name):
    _, received, _, instants, phase = connect().call(f"STATUS {name}")
    return int(received), int(instants), phase


def hundred_runs(first):
    """Returns their bytes, and channel 0's samples."""
    starts = range(first, first + 10_000, 100)
    frames = [random.Random(start).randbytes(100 * 512 * 2) for start in starts]
    headers = [sideways.run_header(start, start + 100, range(512)) for start in starts]
    runs = b"".join(header + run for header, run in zip(headers, frames))
    return runs, column(b"".join(frames), 0, 512)


def upload_from_pipe(client, name, write, buffering=-1):
    output, input = os.pipe()

    def rig():
        with open(input, "wb", buffering=0) as pipe:
            write(pipe)

    with ThreadPoolExecutor(1) as pool, open(output, "rb", buffering) as pipe:
        writing = pool.submit(rig)
        client.upload(name, 2, pipe)
    writing.result()


def upload_with_pause(name, pause, size):
    (before, first_samples), (after, last_samples) = hundred_runs(0), hundred_runs(73_000)

    def write(pipe):
        pipe.write(before)
        pause(pipe)
        pipe.write(after)

    upload_from_pipe(connect_rig(), name, write)
    assert progress(name) == (size, 83_000, "finished")
    parts = list(connect().read(name, 0, 0, 83_000))
    assert [part for part in parts if part[2] is None] == [(10_000, 73_000, None)]
    assert b"".join(part[2] or b"" for part in parts) == first_samples + last_samples


def a_rig_that_goes_silent():
    def pause(pipe):
        time.sleep(5)
        expect_progress("silent", (10_344_200, 10_000, "open"))
        time.sleep(PAUSE - 5)
        pipe.write(sideways.run_header(10_000, 73_000, []))

    upload_with_pause("silent", pause, 20_688_418)


def expect_progress(name, expected):
    """In the gate, other scripts compete for the machine, so the server may not be keeping up."""
    deadline = time.monotonic() + (0 if IS_FULL_SIZE else 30)
    while refusal(lambda: progress(name)) or progress(name) != expected:
        assert time.monotonic() < deadline, (name, progress(name), expected)
        time.sleep(0.1)


def a_rig_that_writes_its_pause():
    def pause(pipe):
        for start in range(10_000, 73_000, 100):
            pipe.write(sideways.run_header(start, start + 100, []))
            time.sleep(PAUSE / 630)

    upload_with_pause("paused", pause, 20_699_740)


class SlowFile(io.BytesIO):
    def read(self, size):
        data = super().read(size)
        time.sleep(len(data) / MIB * (92 if IS_FULL_SIZE else 1))
        return data


def a_slow_file_is_resumed_and_deleted():
    recording = sideways.run_header(0, 8192, range(512)) + random.Random(1).randbytes(8 * MIB)
    client = connect_rig()
    upload_open(client, "slow", cut(recording[:7 * MIB]))
    client.upload("slow", 2, SlowFile(recording))
    assert progress("slow") == (8_389_650, 8192, "finished")
    client.delete("slow", SlowFile(recording))
    assert refusal(lambda: progress("slow")) == "missing"


class StallingFile(io.BytesIO):
    def __init__(self, data, stall_at):
        super().__init__(data)
        self.stall_at = stall_at

    def read(self, size):
        if self.stall_at in range(self.tell(), self.tell() + size):
            self.stall_at = None
            time.sleep(PAUSE)
        return super().read(size)


def a_source_that_stalls_anywhere(kind, place):
    """Whatever the source, however much the server has, and wherever the source stalls, one call
    does the job. While a pipe stalls, the server has all that was written to it."""
    name = f"{kind}-{place}"
    draw = random.Random(name)
    samples = draw.randbytes(2 * draw.choice([1, 5_000, MIB]))
    recording = sideways.run_header(0, len(samples) // 2, [3]) + samples
    sent = draw.choice([0, draw.randrange(len(recording)), len(recording)])
    stall_at = [0, sent // 2, sent, len(recording), draw.randrange(len(recording))][min(place, 4)]

    client = connect_rig()
    upload_open(client, name, cut(recording[:sent]))

    def write(pipe):
        pipe.write(recording[:stall_at])
        time.sleep(2)
        received = max(sent, stall_at)
        expect_progress(name, (received, max(received - 20, 0) // 2, "open"))
        time.sleep(PAUSE)
        pipe.write(recording[stall_at:])

    if kind == "file":
        client.upload(name, 2, StallingFile(recording, stall_at), draw.choice([4_097, MIB]))
    else:
        upload_from_pipe(client, name, write, buffering=0 if kind == "raw" else -1)
    assert progress(name) == (len(recording), len(samples) // 2, "finished")
    assert read_samples(connect(), name, 3) == samples

    client.delete(name, StallingFile(recording, stall_at))
    assert refusal(lambda: progress(name)) == "missing"


def a_pipeline_that_is_suspended():
    """Ctrl-Z pauses the client as well as the rig."""
    host, port = rig_address()
    script = f"""
import sys, sideways
sideways.Client("{host}", {port}, "{TOKEN}").upload("suspended", 2, sys.stdin.buffer)"""
    folder = os.path.dirname(sideways.__file__)
    with subprocess.Popen([sys.executable, "-c", script], cwd=folder, stdin=subprocess.PIPE) as job:
        job.stdin.write(sideways.run_header(0, 2, [0]) + b"ab")
        job.stdin.flush()
        time.sleep(3)
        expect_progress("suspended", (22, 1, "open"))
        job.send_signal(signal.SIGSTOP)
        time.sleep(PAUSE)
        job.stdin.write(b"cd")
        job.stdin.close()
        job.send_signal(signal.SIGCONT)
    assert progress("suspended") == (24, 2, "finished")


CASES = [
    (a_rig_that_goes_silent,),
    (a_rig_that_writes_its_pause,),
    (a_slow_file_is_resumed_and_deleted,),
    (a_pipeline_that_is_suspended,),
    *itertools.product([a_source_that_stalls_anywhere], ["file", "buffered", "raw"], range(6)),
]

with running_server(), Relay(("127.0.0.1", 0), Relayed) as relay:
    threading.Thread(target=relay.serve_forever, daemon=True).start()
    with ThreadPoolExecutor(len(CASES)) as pool:
        failures = [future.exception() for future in [pool.submit(*case) for case in CASES]]
    for (case, *arguments), failure in zip(CASES, failures):
        print(case.__name__, *arguments, repr(failure) if failure else "passed")
    assert not any(failures)

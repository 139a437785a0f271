#!/usr/bin/env python3
"""Deletes large recordings, and checks the time, the memory and the disk space.

The gate runs it at a sixteenth of the sizes below. slow/deleting.sh runs it at full size, and
passes the path of the last build that had no DELETE, to save the recording that's then deleted."""
import io
import os
import random
import shutil
import sys
import time
from concurrent.futures import ThreadPoolExecutor
from contextlib import suppress

from support.harness import connect, peak_mib, refusal, running_server, sideways, wait_until_cleared

EARLIER_PROGRAM = sys.argv[1] if len(sys.argv) > 1 else None
IS_FULL_SIZE = EARLIER_PROGRAM is not None
MIB = 1 << 20
FOREVER = (1 << 63) - 1
EXAMPLE = (
    sideways.run_header(0, 2, [1, 2]) + bytes([10, 0, 20, 0, 11, 0, 21, 0])
    + sideways.run_header(2, 4, [2]) + bytes([22, 0, 23, 0])
    + sideways.run_header(4, 5, [1, 2]) + bytes([14, 0, 24, 0])
)


def scaled(mib):
    return mib if IS_FULL_SIZE else mib // 16


def pieces(seed, mib):
    noise = random.Random(seed).randbytes(MIB)
    for turn in range(mib):
        yield noise[turn:] + noise[:turn]  # The store would compress pieces that repeat.


def upload(name, channels, frames):
    rig = connect()
    rig.call(f"CREATE {name} 2")
    offset = rig.send_piece(name, 0, sideways.run_header(0, FOREVER, range(channels)))
    for piece in frames:
        offset = rig.send_piece(name, offset, piece)


def delete(name):
    owner = connect()
    _, received, checksum, *_ = owner.call(f"STATUS {name}")
    began = time.monotonic()
    owner.call(f"DELETE {name} {received} {checksum}")
    if IS_FULL_SIZE:  # In the gate, other scripts compete for the machine.
        assert time.monotonic() - began < 1


def read_samples(client, name, channel):
    return b"".join(part[2] for part in client.read(name, channel, 0, FOREVER))


def expect_every_channel(name, frames):
    client, samples = connect(), memoryview(b"".join(frames)).cast("H")
    for channel in range(512):
        assert read_samples(client, name, channel) == samples[channel::512].tobytes(), channel


def disk_mib(without=None):
    size = 0
    for folder, _, files in os.walk("data"):
        for file in set(files) - {without}:
            with suppress(FileNotFoundError):  # The store has just merged it.
                size += os.stat(os.path.join(folder, file)).st_blocks * 512
    return size // MIB


def a_read_that_is_overtaken():
    with running_server():
        size, analyst = scaled(256), connect()
        upload("long", 1, pieces(1, size))
        connection, reader = analyst.socket, analyst.read("long", 0, 0, FOREVER)
        parts = [next(reader)]
        delete("long")
        upload("long", 1, pieces(2, size))

        ending = refusal(lambda: parts.extend(reader))
        found, old = b"".join(part[2] for part in parts), b"".join(pieces(1, size))
        assert old.startswith(found) and ending == (None if found == old else "missing")
        assert read_samples(analyst, "long", 0) == b"".join(pieces(2, size))
        assert analyst.socket is connection


def clearing_that_is_killed():
    with running_server(program=EARLIER_PROGRAM):
        upload("large", 512, pieces(1, scaled(2048)))
        connect().upload("example", 2, io.BytesIO(EXAMPLE))
    with running_server():
        delete("large")
        upload("large", 512, pieces(2, scaled(20)))
    for _ in range(4):
        with running_server():
            time.sleep(scaled(2048) / 2000)
            if IS_FULL_SIZE:
                assert connect().call("USAGE")[2] == "1"
    with running_server():
        wait_until_cleared()
        expect_every_channel("large", pieces(2, scaled(20)))
        assert [list(connect().read("example", channel, 0, 5)) for channel in [1, 2]] == [
            [(0, 2, bytes([10, 0, 11, 0])), (2, 4, None), (4, 5, bytes([14, 0]))],
            [(0, 5, bytes([20, 0, 21, 0, 22, 0, 23, 0, 24, 0]))],
        ]


def a_rig_that_carries_on():
    with running_server() as server, ThreadPoolExecutor(1) as waiter:
        upload("huge", 512, pieces(1, scaled(10240)))
        delete("huge")
        began, lags, clearing = time.monotonic(), [0], waiter.submit(wait_until_cleared, 1800)

        def at_20_mib_a_second():
            for turn, piece in enumerate(pieces(2, MIB)):
                if clearing.done():
                    return
                lags.append(time.monotonic() - began - turn / 20)
                time.sleep(max(0, -lags[-1]))
                yield piece

        upload("live", 512, at_20_mib_a_second())
        clearing.result()
        print(f"beside a rig: cleared in {time.monotonic() - began:.0f} s,", end=" ")
        print(f"the rig at most {max(lags):.1f} s behind, peak {peak_mib(server)} MiB")
        assert peak_mib(server) <= 256
        if IS_FULL_SIZE:
            assert max(lags) < 2


def space_that_is_used_again_and_again():
    with running_server():
        upload("kept", 512, pieces(1, scaled(100)))
        for turn in range(10):
            upload("passing", 512, pieces(2 + turn, scaled(1024)))
            delete("passing")

        began = time.monotonic()
        while disk_mib() >= scaled(1536):
            assert time.monotonic() - began < 300, "the space didn't come back by itself"
            time.sleep(0.1)
        wait_until_cleared()
        print(f"ten times over: {disk_mib()} MiB left after {time.monotonic() - began:.0f} s")
        expect_every_channel("kept", pieces(1, scaled(100)))


def a_tenth_and_then_the_rest():
    with running_server():
        for number in range(10):
            upload(f"dish-{number}", 512, pieces(number, scaled(1024)))
        for numbers in [[4], [0, 1, 2, 3, 5, 6, 7, 8, 9]]:
            before, began = disk_mib(), time.monotonic()
            for number in numbers:
                delete(f"dish-{number}")
            wait_until_cleared(1800)
            print(f"{len(numbers)} of 10 deleted: from {before} MiB to {disk_mib()}", end=" ")
            print(f"in {time.monotonic() - began:.0f} s")

            # The store's reserve of room varies by more than a tenth of the smaller run's data.
            kept_mib, log_mib = int(connect().call("USAGE")[1]) // MIB, 32
            assert disk_mib(without="room") <= 1.02 * kept_mib + log_mib


for case in [
    a_read_that_is_overtaken,
    clearing_that_is_killed,
    a_rig_that_carries_on,
    space_that_is_used_again_and_again,
    a_tenth_and_then_the_rest,
]:
    case()
    shutil.rmtree("data")

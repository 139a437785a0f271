#!/usr/bin/env python3
"""Deletes large recordings, and checks the time, the memory and the disk space.

The gate runs it at a sixteenth of the sizes below, and slow/deleting.sh at full size. Its earlier
program is the last one that had no DELETE, to save a recording that's then deleted."""
import io
import shutil
import time
from concurrent.futures import ThreadPoolExecutor

from support.harness import (
    EARLIER_PROGRAM, FOREVER, IS_FULL_SIZE, MIB, column, connect, delete_request, disk_mib,
    noisy_pieces, peak_mib, read_samples, refusal, running_server, sideways, upload_endless,
    wait_until_cleared,
)

EXAMPLE = (
    sideways.run_header(0, 2, [1, 2]) + bytes([10, 0, 20, 0, 11, 0, 21, 0])
    + sideways.run_header(2, 4, [2]) + bytes([22, 0, 23, 0])
    + sideways.run_header(4, 5, [1, 2]) + bytes([14, 0, 24, 0])
)


def scaled(mib):
    return mib if IS_FULL_SIZE else mib // 16


def delete(name):
    owner = connect()
    request = delete_request(owner, name)
    began = time.monotonic()
    owner.call(request)
    if IS_FULL_SIZE:  # In the gate, other scripts compete for the machine.
        assert time.monotonic() - began < 1


def expect_every_channel(name, pieces):
    client, frames = connect(), b"".join(pieces)
    for channel in range(512):
        assert read_samples(client, name, channel) == column(frames, channel, 512), channel


def a_read_that_is_overtaken():
    with running_server():
        size, analyst = scaled(256), connect()
        upload_endless(connect(), "long", 1, noisy_pieces(1, size))
        connection, reader = analyst.socket, analyst.read("long", 0, 0, FOREVER)
        parts = [next(reader)]
        delete("long")
        upload_endless(connect(), "long", 1, noisy_pieces(2, size))

        ending = refusal(lambda: parts.extend(reader))
        found, old = b"".join(part[2] for part in parts), b"".join(noisy_pieces(1, size))
        assert old.startswith(found) and ending == (None if found == old else "missing")
        assert read_samples(analyst, "long", 0) == b"".join(noisy_pieces(2, size))
        assert analyst.socket is connection


def clearing_that_is_killed():
    with running_server(program=EARLIER_PROGRAM):
        upload_endless(connect(), "large", 512, noisy_pieces(1, scaled(2048)))
        connect().upload("example", 2, io.BytesIO(EXAMPLE))
    with running_server():
        delete("large")
        upload_endless(connect(), "large", 512, noisy_pieces(2, scaled(20)))
    for _ in range(4):
        with running_server():
            time.sleep(scaled(2048) / 2000)
            if IS_FULL_SIZE:
                assert connect().call("USAGE")[2] == "1"
    with running_server():
        wait_until_cleared()
        expect_every_channel("large", noisy_pieces(2, scaled(20)))
        assert [list(connect().read("example", channel, 0, 5)) for channel in [1, 2]] == [
            [(0, 2, bytes([10, 0, 11, 0])), (2, 4, None), (4, 5, bytes([14, 0]))],
            [(0, 5, bytes([20, 0, 21, 0, 22, 0, 23, 0, 24, 0]))],
        ]


def a_rig_that_carries_on():
    with running_server() as server, ThreadPoolExecutor(1) as waiter:
        upload_endless(connect(), "huge", 512, noisy_pieces(1, scaled(10240)))
        delete("huge")
        began, lags, clearing = time.monotonic(), [0], waiter.submit(wait_until_cleared, 1800)

        def at_20_mib_a_second():
            for turn, piece in enumerate(noisy_pieces(2, MIB)):
                if clearing.done():
                    return
                lags.append(time.monotonic() - began - turn / 20)
                time.sleep(max(0, -lags[-1]))
                yield piece

        upload_endless(connect(), "live", 512, at_20_mib_a_second())
        clearing.result()
        print(f"beside a rig: cleared in {time.monotonic() - began:.0f} s,", end=" ")
        print(f"the rig at most {max(lags):.1f} s behind, peak {peak_mib(server)} MiB")
        assert peak_mib(server) <= 256
        if IS_FULL_SIZE:
            assert max(lags) < 2


def space_that_is_used_again_and_again():
    with running_server():
        upload_endless(connect(), "kept", 512, noisy_pieces(1, scaled(100)))
        for turn in range(10):
            upload_endless(connect(), "passing", 512, noisy_pieces(2 + turn, scaled(1024)))
            delete("passing")

        began = time.monotonic()
        while disk_mib() >= scaled(1536):
            assert time.monotonic() - began < 300, "the space didn't come back by itself"
            time.sleep(0.1)
        wait_until_cleared()
        print(f"ten times over: {disk_mib()} MiB left after {time.monotonic() - began:.0f} s")
        expect_every_channel("kept", noisy_pieces(1, scaled(100)))


def a_tenth_and_then_the_rest():
    with running_server():
        for number in range(10):
            upload_endless(connect(), f"dish-{number}", 512, noisy_pieces(number, scaled(1024)))
        for numbers in [[4], [0, 1, 2, 3, 5, 6, 7, 8, 9]]:
            before, began = disk_mib(), time.monotonic()
            for number in numbers:
                delete(f"dish-{number}")
            wait_until_cleared(1800)
            print(f"{len(numbers)} of 10 deleted: from {before} MiB to {disk_mib()}", end=" ")
            print(f"in {time.monotonic() - began:.0f} s")

            # The store's reserve of room varies by more than a tenth of the smaller run's data.
            kept_mib, log_mib = int(connect().call("USAGE")[1]) // MIB, 32
            assert disk_mib(lambda file: file != "room") <= 1.02 * kept_mib + log_mib


for case in [
    a_read_that_is_overtaken,
    clearing_that_is_killed,
    a_rig_that_carries_on,
    space_that_is_used_again_and_again,
    a_tenth_and_then_the_rest,
]:
    case()
    shutil.rmtree("data")

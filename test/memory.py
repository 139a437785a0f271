#!/usr/bin/env python3
"""Checks that the largest and most awkward loads keep within the smallest memory budget.

slow/memory.sh runs it at full size. Only then is everything deleted at the end, since that takes
over a minute."""
import io
import random
import time
from concurrent.futures import ThreadPoolExecutor

from support.harness import (
    FOREVER, IS_FULL_SIZE, MIB, column, connect, delete_request, noisy_pieces, peak_mib,
    read_samples, refusal, running_server, sideways, upload_endless, wait_until_cleared,
)

BUDGET_MIB = 256
CONNECTIONS = 64  # README.md says that this budget allows this many.
LONG_MIB = 10_240 if IS_FULL_SIZE else 2 * BUDGET_MIB
FLICKERING_RIGS = CONNECTIONS if IS_FULL_SIZE else 8  # Their channels change at every instant.
noise = random.Random(1).randbytes(MIB)


def together(count, work):
    with ThreadPoolExecutor(count) as pool:
        list(pool.map(work, range(count)))


def upload_and_read(client, name, width, stream, channel, expected, may_have_gaps=False):
    client.upload(name, width, io.BytesIO(stream))
    assert read_samples(client, name, channel, may_have_gaps=may_have_gaps) == expected, name


def wait_for_connections_to_close():
    time.sleep(1)  # The server has to notice that the last load's have.


def connect_all(count):
    wait_for_connections_to_close()
    return [connect() for _ in range(count)]


def upload_together(count, name, *upload, **options):
    rigs = connect_all(count)
    if count == CONNECTIONS:
        assert refusal(connect) == "busy", "one connection too many was let in"
    together(count, lambda rig: upload_and_read(rigs[rig], f"{name}-{rig}", *upload, **options))


def long_recording():
    rig = connect()
    upload_endless(rig, "long", 512, noisy_pieces(1, LONG_MIB))
    expected = b"".join(column(piece, 7, 512) for piece in noisy_pieces(1, LONG_MIB))
    assert read_samples(rig, "long", 7) == expected
    assert list(rig.read("long", 512, 0, FOREVER)) == [(0, LONG_MIB * 1024, None)]


def analysts_who_follow_an_upload():
    stream = sideways.run_header(0, 32 * 1024, range(512)) + noise * 32
    expected = column(noise, 7, 512) * 32
    connect().call("CREATE live 2")
    with ThreadPoolExecutor(1) as rig:
        upload = rig.submit(connect().upload, "live", 2, io.BytesIO(stream), 300_001)

        def follow(_):
            analyst, seen = connect(), b""
            while not upload.done():
                earlier, seen = seen, read_samples(analyst, "live", 7)
                assert expected.startswith(seen) and len(seen) >= len(earlier)
            assert read_samples(analyst, "live", 7) == expected

        together(3, follow)
        upload.result()


def many_rigs_with_the_widest_frames():
    stream = sideways.run_header(0, 32 * 5, range(4096)) + noise * 5
    expected = memoryview(noise).cast("Q")[4095::4096].tobytes() * 5
    upload_together(CONNECTIONS, "wide", 8, stream, 4095, expected)


def channels_that_change_at_every_instant():
    for count, length in [(2048, 600), (1, 100_000)]:
        stream = b"".join(
            sideways.run_header(at, at + 1, range(at % 2, 2 * count, 2)) + noise[at:at + count]
            for at in range(length)
        )
        expected = noise[:length:2]
        name = f"flicker-{count}"
        upload_together(FLICKERING_RIGS, name, 1, stream, 0, expected, may_have_gaps=True)


def rigs_that_scan_their_electrodes():
    """Four channels are on at a time, so each of the 4,096 gets many blocks from every piece."""
    length = 3 * MIB // 30
    stream = b"".join(
        sideways.run_header(at, at + 1, range(4 * at % 4096, 4 * at % 4096 + 4)) + noise[at:at + 4]
        for at in range(length)
    )
    longest_name, expected = "scan".ljust(197, "n"), noise[:length:1024]
    upload_together(FLICKERING_RIGS, longest_name, 1, stream, 0, expected, may_have_gaps=True)


def stalled_readers():
    stream = sideways.run_header(0, 4 * MIB, [0]) + noise * 32
    rig, *analysts = connect_all(CONNECTIONS)
    rig.upload("single", 8, io.BytesIO(stream))
    readers = [analyst.read("single", 0, 0, FOREVER) for analyst in analysts]
    beginnings = [next(reader)[2] for reader in readers]
    upload_and_read(rig, "meanwhile", 8, stream, 0, noise * 32)
    for beginning, reader in zip(beginnings[:2], readers):
        assert beginning + b"".join(part[2] for part in reader) == noise * 32


def deleting_it_all():
    """The two hungriest loads then run again, under the same names, while it's cleared away."""
    [owner] = connect_all(1)
    while names := owner.call("LIST"):
        for name in names:
            owner.call(delete_request(owner, name))
    del owner  # The next load needs every connection.
    many_rigs_with_the_widest_frames()
    rigs_that_scan_their_electrodes()
    wait_for_connections_to_close()
    wait_until_cleared(1800)

    # A connection that had been idle through that wait might have been closed.
    assert int(connect().call("USAGE")[0]) == CONNECTIONS + FLICKERING_RIGS


with running_server("--memory", str(BUDGET_MIB)) as server:
    for load in [
        long_recording,
        analysts_who_follow_an_upload,
        many_rigs_with_the_widest_frames,
        channels_that_change_at_every_instant,
        rigs_that_scan_their_electrodes,
        stalled_readers,
        *([deleting_it_all] if IS_FULL_SIZE else []),
    ]:
        began = time.monotonic()
        load()
        print(f"{load.__name__}: {time.monotonic() - began:.1f} s, peak {peak_mib(server)} MiB")
        assert peak_mib(server) <= BUDGET_MIB

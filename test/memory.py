#!/usr/bin/env python3
"""Checks that the largest and most awkward loads keep within the smallest memory budget.

The arguments are the size of the long recording in MiB, and the number of rigs whose channels
change at every instant. slow/memory.sh passes larger ones. Only then is everything deleted at the
end, since that takes over a minute."""
import io
import random
import sys
import time
from concurrent.futures import ThreadPoolExecutor

from support.harness import connect, peak_mib, running_server, sideways, wait_until_cleared

BUDGET_MIB = 256
CONNECTIONS = 64  # README.md says that this budget allows this many.
LONG_MIB = int(sys.argv[1]) if len(sys.argv) > 1 else 2 * BUDGET_MIB
FLICKERING_RIGS = int(sys.argv[2]) if len(sys.argv) > 2 else 8
MIB = 1 << 20
FOREVER = (1 << 63) - 1
noise = random.Random(1).randbytes(MIB)


def read_samples(client, name, channel):
    return b"".join(part[2] or b"" for part in client.read(name, channel, 0, FOREVER))


def together(count, work):
    with ThreadPoolExecutor(count) as pool:
        list(pool.map(work, range(count)))


def upload_and_read(client, name, width, stream, channel, expected):
    client.upload(name, width, io.BytesIO(stream))
    assert read_samples(client, name, channel) == expected, name


def connect_all(count):
    time.sleep(1)  # The server has to notice that the last load's connections have closed.
    return [connect() for _ in range(count)]


def expect_busy():
    try:
        connect()
    except sideways.Refused as refusal:
        assert refusal.args == ("busy",)
    else:
        raise AssertionError("one connection too many was let in")


def upload_together(count, name, *upload):
    rigs = connect_all(count)
    if count == CONNECTIONS:
        expect_busy()
    together(count, lambda rig: upload_and_read(rigs[rig], f"{name}-{rig}", *upload))


def long_recording():
    rig = connect()
    rig.call("CREATE long 2")
    offset = rig.send_piece("long", 0, sideways.run_header(0, FOREVER, range(512)))
    column = bytearray()
    for turn in range(LONG_MIB):
        piece = noise[turn:] + noise[:turn]  # The store would compress pieces that repeat.
        offset = rig.send_piece("long", offset, piece)
        column += memoryview(piece).cast("H")[7::512].tobytes()
    assert read_samples(rig, "long", 7) == column
    assert list(rig.read("long", 512, 0, FOREVER)) == [(0, LONG_MIB * 1024, None)]


def analysts_who_follow_an_upload():
    stream = sideways.run_header(0, 32 * 1024, range(512)) + noise * 32
    column = memoryview(noise).cast("H")[7::512].tobytes() * 32
    connect().call("CREATE live 2")
    with ThreadPoolExecutor(1) as rig:
        upload = rig.submit(connect().upload, "live", 2, io.BytesIO(stream), 300_001)

        def follow(_):
            analyst, seen = connect(), b""
            while not upload.done():
                earlier, seen = seen, read_samples(analyst, "live", 7)
                assert column.startswith(seen) and len(seen) >= len(earlier)
            assert read_samples(analyst, "live", 7) == column

        together(3, follow)
        upload.result()


def many_rigs_with_the_widest_frames():
    stream = sideways.run_header(0, 32 * 5, range(4096)) + noise * 5
    column = memoryview(noise).cast("Q")[4095::4096].tobytes() * 5
    upload_together(CONNECTIONS, "wide", 8, stream, 4095, column)


def channels_that_change_at_every_instant():
    for count, length in [(2048, 600), (1, 100_000)]:
        stream = b"".join(
            sideways.run_header(at, at + 1, range(at % 2, 2 * count, 2)) + noise[at:at + count]
            for at in range(length)
        )
        column = noise[:length:2]
        upload_together(FLICKERING_RIGS, f"flicker-{count}", 1, stream, 0, column)


def rigs_that_scan_their_electrodes():
    """Four channels are on at a time, so each of the 4,096 gets many blocks from every piece."""
    length = 3 * MIB // 30
    stream = b"".join(
        sideways.run_header(at, at + 1, range(4 * at % 4096, 4 * at % 4096 + 4)) + noise[at:at + 4]
        for at in range(length)
    )
    longest_name = "scan".ljust(197, "n")  # Every block's key holds it.
    upload_together(FLICKERING_RIGS, longest_name, 1, stream, 0, noise[:length:1024])


def stalled_readers():
    stream = sideways.run_header(0, 4 * MIB, [0]) + noise * 32
    rig, *analysts = connect_all(CONNECTIONS)
    rig.upload("single", 8, io.BytesIO(stream))
    readers = [analyst.read("single", 0, 0, FOREVER) for analyst in analysts]
    beginnings = [next(reader)[2] for reader in readers]
    upload_and_read(rig, "meanwhile", 8, stream, 0, noise * 32)
    for beginning, reader in zip(beginnings[:2], readers):
        assert beginning + b"".join(part[2] for part in reader) == noise * 32


def deleting_it_all():
    """The two hungriest loads then run again, under the same names, while it's cleared away."""
    [owner] = connect_all(1)
    while names := owner.call("LIST"):
        for name in names:
            _, received, checksum, *_ = owner.call(f"STATUS {name}")
            owner.call(f"DELETE {name} {received} {checksum}")
    del owner  # The next load needs every connection.
    many_rigs_with_the_widest_frames()
    rigs_that_scan_their_electrodes()
    [owner] = connect_all(1)
    wait_until_cleared(1800)
    assert int(owner.call("USAGE")[0]) == CONNECTIONS + FLICKERING_RIGS


with running_server("--memory", str(BUDGET_MIB)) as server:
    for load in [
        long_recording,
        analysts_who_follow_an_upload,
        many_rigs_with_the_widest_frames,
        channels_that_change_at_every_instant,
        rigs_that_scan_their_electrodes,
        stalled_readers,
        *([deleting_it_all] if len(sys.argv) > 1 else []),
    ]:
        began = time.monotonic()
        load()
        print(f"{load.__name__}: {time.monotonic() - began:.1f} s, peak {peak_mib(server)} MiB")
        assert peak_mib(server) <= BUDGET_MIB

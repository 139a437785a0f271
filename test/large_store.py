#!/usr/bin/env python3
"""Checks that every piece is taken at its first try, however much the store already holds.

The gate runs it on a small store. slow/large_store.sh passes the name and the size in MiB."""
import random
import sys
import time
from concurrent.futures import ThreadPoolExecutor

from support.harness import connect, peak_mib, running_server, sideways

NAME, SIZE_MIB = (sys.argv[1], int(sys.argv[2])) if len(sys.argv) > 1 else ("n" * 200, 100)
MIB = 1 << 20
FOREVER = (1 << 63) - 1


def piece(turn):
    return random.Random(turn).randbytes(MIB)


def upload(name, channels, mib):
    rig = connect()
    rig.call(f"CREATE {name} 2")
    offset = rig.send_piece(name, 0, sideways.run_header(0, FOREVER, range(channels)))
    for turn in range(mib):
        offset = rig.send_piece(name, offset, piece(turn))

    last = memoryview(piece(mib - 1)).cast("H")[7::channels]
    parts = rig.read(name, 7, (mib - 1) * len(last), FOREVER)
    assert b"".join(part[2] for part in parts) == last.tobytes()


def one_rig_with_every_channel():
    upload(NAME, 4096, SIZE_MIB)


def sixteen_rigs_at_once():
    with ThreadPoolExecutor(16) as pool:
        list(pool.map(lambda rig: upload(f"rig-{rig}", 512, min(50, SIZE_MIB // 10)), range(16)))


for load in [one_rig_with_every_channel, sixteen_rigs_at_once]:
    with running_server() as server:
        began = time.monotonic()
        load()
        print(f"{load.__name__}: {time.monotonic() - began:.0f} s, peak {peak_mib(server)} MiB")
        assert peak_mib(server) <= 256

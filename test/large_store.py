#!/usr/bin/env python3
"""Checks that every piece is taken at its first try, however much the store already holds.

The gate runs it on a small store. slow/large_store.sh passes the name and the size in MiB."""
import random
import sys
import time
from concurrent.futures import ThreadPoolExecutor

from support.harness import (
    MIB, column, connect, peak_mib, read_samples, running_server, upload_endless,
)

NAME, SIZE_MIB = (sys.argv[1], int(sys.argv[2])) if len(sys.argv) > 1 else ("n" * 200, 100)


def piece(turn):
    return random.Random(turn).randbytes(MIB)


def upload(name, channels, mib):
    rig = connect()
    upload_endless(rig, name, channels, map(piece, range(mib)))
    instants_per_piece = MIB // (2 * channels)
    last = read_samples(rig, name, 7, start=(mib - 1) * instants_per_piece)
    assert last == column(piece(mib - 1), 7, channels)


def one_rig_with_every_channel():
    upload(NAME, 4096, SIZE_MIB)


def sixteen_rigs_at_once():
    with ThreadPoolExecutor(16) as pool:
        list(pool.map(lambda rig: upload(f"rig-{rig}", 512, min(50, SIZE_MIB // 10)), range(16)))


for load in [one_rig_with_every_channel, sixteen_rigs_at_once]:
    with running_server() as server:
        began = time.monotonic()
        load()
        print(f"{load.__name__}: {time.monotonic() - began:.0f} s, peak {peak_mib(server)} MiB")
        assert peak_mib(server) <= 256

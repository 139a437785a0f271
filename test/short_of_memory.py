#!/usr/bin/env python3
"""Leaves the server as little spare memory as a huge store would, by giving it a lower limit than
any budget. Whatever the rigs send, a piece is then taken just once or gets ERR busy.

slow/memory.sh passes a limit so low that some pieces wait a minute, and are then refused."""
import random
import shutil
import sys
import zlib
from concurrent.futures import ThreadPoolExecutor

from support.harness import (
    FOREVER, MIB, connect, cut, refusal, running_server, send_pieces, sideways,
)


def upload(rig, name):
    """Returns whether all of it was taken."""
    draw = random.Random(name)
    channels, piece_size = draw.choice([1, 512, 4096, 4096]), draw.choice([60_000, MIB, MIB])
    recording = sideways.run_header(0, FOREVER, range(channels)) + draw.randbytes(9 * MIB)
    rig.call(f"CREATE {name} 2")
    if error := refusal(lambda: send_pieces(rig, name, cut(recording, piece_size))):
        assert error == "busy", error
        return False

    assert rig.call(f"STATUS {name}")[1:3] == [str(len(recording)), str(zlib.crc32(recording))]
    return True


for limit_mib in map(int, sys.argv[1:] or [96, 80, 64]):
    with running_server(STET_MEMORY=f"{limit_mib}M"), ThreadPoolExecutor(12) as pool:
        names = [f"{limit_mib}-{rig}".ljust(200, "n") for rig in range(12)]
        taken = list(pool.map(upload, [connect() for _ in names], names))
        print(f"with {limit_mib} MiB, {sum(taken)} of 12 uploads were never refused")
        assert all(taken) or limit_mib < 64
    shutil.rmtree("data")

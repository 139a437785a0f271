#!/usr/bin/env python3
"""Renames a large recording, and checks the time, the disk writes and every sample.

The gate runs it with 64 MiB, and slow/renaming.sh with 1 GiB. Its earlier program is the last one
that had no RENAME, to save the recording."""
import io
import random
import time

from support.harness import (
    EARLIER_PROGRAM, IS_FULL_SIZE, MIB, column, connect, peak_mib, read_samples, running_server,
    sideways,
)

NEW_NAME = "n" * 200


def bytes_written(server):
    with open(f"/proc/{server.pid}/io") as counts:
        return next(int(line.split()[1]) for line in counts if line.startswith("write_bytes"))


def wait_until_quiet(server):
    """The store may still be merging what was uploaded."""
    written, deadline = None, time.monotonic() + 120
    while written != (written := bytes_written(server)):
        assert time.monotonic() < deadline, "the server kept writing"
        time.sleep(2)


rng = random.Random(1)
frames = b"".join(rng.randbytes(MIB) for _ in range(1024 if IS_FULL_SIZE else 64))
length = len(frames) // (512 * 2)
with running_server(program=EARLIER_PROGRAM):
    connect().upload("large", 2, io.BytesIO(sideways.run_header(0, length, range(512)) + frames))

with running_server() as server:
    client = connect()
    status, usage = client.call("STATUS large"), client.call("USAGE")
    wait_until_quiet(server)
    written, began = bytes_written(server), time.monotonic()
    client.rename("large", NEW_NAME)
    seconds = time.monotonic() - began

    for channel in range(512):
        assert read_samples(client, NEW_NAME, channel) == column(frames, channel, 512), channel
    assert (client.call(f"STATUS {NEW_NAME}"), client.call("USAGE")) == (status, usage)
    assert client.call("LIST") == [NEW_NAME]
    assert peak_mib(server) <= 256

    written = bytes_written(server) - written
    print(f"renamed in {seconds * 1000:.1f} ms, with {written} bytes written")
    if IS_FULL_SIZE:  # In the gate, other scripts compete for the machine and can delay a merge.
        assert seconds < 1 and written < MIB

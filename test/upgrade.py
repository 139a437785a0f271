#!/usr/bin/env python3
"""Starts the server on data in which an earlier version left a recording stuck.

support/stuck.tar.gz is the data folder that commit 0db6f9b wrote, less its files of spare room.
Its recording has a run from 0 to 2 on channel 1, and 10 bytes of a header that starts at 3."""
import io
import pathlib
import subprocess
import zlib

from support.harness import connect, refusal, running_server, sideways, wait_until_cleared

GOOD_RUN = sideways.run_header(0, 2, [1]) + b"abcd"
CHECKSUM = zlib.crc32(GOOD_RUN + sideways.run_header(3, 4, [1])[:10])

subprocess.run(["tar", "xzf", pathlib.Path(__file__).parent / "support/stuck.tar.gz"], check=True)
with running_server():
    rig = connect()
    for piece in [b"\0", b"", sideways.run_header(2, 3, [1]) + b"ef"]:
        assert refusal(lambda: rig.send_piece("dish", 34, piece)) == "format", piece
    assert refusal(lambda: rig.send_piece("dish", 24, b"\2")) == "offset"
    assert refusal(lambda: rig.call("PIECE dish 34 1 0", b"\0")) == "checksum"
    assert refusal(lambda: rig.call(f"FINISH dish 34 {CHECKSUM}")) == "partial"
    assert rig.call("STATUS dish") == ["2", "34", str(CHECKSUM), "2", "open"]

    rig.upload("well", 2, io.BytesIO(GOOD_RUN))
    assert rig.call("STATUS well")[4] == "finished"
    for name in ["dish", "well"]:
        assert list(rig.read(name, 1, 0, 9)) == [(0, 2, b"abcd")]

    rig.call(f"DELETE dish 34 {CHECKSUM}")
    assert rig.call("LIST") == ["well"]
    rig.upload("dish", 1, io.BytesIO(sideways.run_header(0, 3, [2]) + b"xyz"))
    wait_until_cleared()
    assert list(rig.read("dish", 1, 0, 9)) == [(0, 3, None)]
    assert list(rig.read("dish", 2, 0, 9)) == [(0, 3, b"xyz")]

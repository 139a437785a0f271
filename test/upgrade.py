#!/usr/bin/env python3
"""Starts the server on data that earlier versions saved.

support/stuck.tar.gz is the data folder that commit 0db6f9b wrote, less its files of spare room.
Its recording has a run from 0 to 2 on channel 1, and 10 bytes of a header that starts at 3.

support/finished.tar.gz is commit 4b02ce4's. It has two finished recordings, each with such a run,
and `second` took its name from one that was deleted.

support/numbered.tar.gz is commit 0b727e3's. It was sent SHORT as `l`, `k` and so on down to `b`,
and the first 21 bytes as `a`. Then `k` was renamed to `Z`, `b` was deleted, and it was killed."""
import io
import pathlib
import shutil
import subprocess
import zlib

from support.harness import (
    SHORT, connect, read_samples, refusal, running_server, sideways, wait_until_cleared,
)

GOOD_RUN = sideways.run_header(0, 2, [1]) + b"abcd"
CHECKSUM = zlib.crc32(GOOD_RUN + sideways.run_header(3, 4, [1])[:10])


def unpack(archive):
    subprocess.run(["tar", "xzf", pathlib.Path(__file__).parent / "support" / archive], check=True)


unpack("stuck.tar.gz")
with running_server():
    rig = connect()
    for piece in [b"\0", b"", sideways.run_header(2, 3, [1]) + b"ef"]:
        assert refusal(lambda: rig.send_piece("dish", 34, piece)) == "format", piece
    assert refusal(lambda: rig.send_piece("dish", 24, b"\2")) == "offset"
    assert refusal(lambda: rig.call("PIECE dish 34 1 0", b"\0")) == "checksum"
    assert refusal(lambda: rig.call(f"FINISH dish 34 {CHECKSUM}")) == "partial"
    assert refusal(lambda: rig.rename("dish", "well")) == "open"
    assert rig.call("STATUS dish") == ["2", "34", str(CHECKSUM), "2", "open"]

    rig.upload("well", 2, io.BytesIO(GOOD_RUN))
    assert rig.call("STATUS well")[4] == "finished"
    for name in ["dish", "well"]:
        assert list(rig.read(name, 1, 0, 9)) == [(0, 2, b"abcd")]

    rig.call(f"DELETE dish 34 {CHECKSUM}")
    assert rig.call("LIST") == ["well"]
    rig.upload("dish", 1, io.BytesIO(SHORT))
    wait_until_cleared()
    assert list(rig.read("dish", 1, 0, 9)) == [(0, 3, None)]
    assert list(rig.read("dish", 2, 0, 9)) == [(0, 3, b"xyz")]

shutil.rmtree("data")
unpack("finished.tar.gz")
with running_server():
    for names in [("first", "third"), ("second", "first")]:
        connect().rename(*names)
with running_server():
    owner = connect()
    assert owner.call("LIST") == ["first", "third"]
    assert list(owner.read("third", 1, 0, 9)) == [(0, 2, b"abcd")]
    owner.delete("third", io.BytesIO(GOOD_RUN))
    wait_until_cleared()
    assert list(owner.read("first", 1, 0, 9)) == [(0, 2, b"efgh")]

shutil.rmtree("data")
unpack("numbered.tar.gz")
with running_server():
    owner, names = connect(), list("Zacdefghijl")
    assert (owner.call("LIST"), owner.call("LIST k")) == (names, ["l"])
    assert owner.send_piece("a", 21, b"yz") == 23
    owner.call("CREATE b 2")
    assert owner.call("STATUS b") == ["2", "0", "0", "0", "open"]
    for name in names:
        assert read_samples(owner, name, 2) == b"xyz", name
    wait_until_cleared()
    assert owner.call("USAGE") == ["12", "253", "0"]

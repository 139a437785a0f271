#!/usr/bin/env python3
"""Flips bits of the samples on disk, and checks what the server does with the rest.

slow/damage.sh adds the longest case, full waits and more draws. Its earlier program is the last one
that exited when it met damage, to make a folder that's already in that state."""
import io
import itertools
import pathlib
import random
import shutil
import time

from support.harness import (
    EARLIER_PROGRAM, FOREVER, IS_FULL_SIZE, MIB, SHORT, column, connect, cut, disk_mib, refusal,
    running_server, sideways, upload_open, wait_until_cleared,
)


class Recording:
    """One run of random samples, with width 2."""

    def __init__(self, name, channels, size):
        self.name, self.channels = name, channels
        draw = random.Random(name)
        self.frames = b"".join(draw.randbytes(min(MIB, size - at)) for at in range(0, size, MIB))
        self.header = sideways.run_header(0, size // 2 // channels, range(channels))

    def file(self):
        return io.BytesIO(self.header + self.frames)

    def upload_and_leave_open(self):
        upload_open(connect(), self.name, cut(self.header + self.frames))

    def samples(self, channel):
        return column(self.frames, channel, self.channels)

    def read(self, channel):
        """Returns the error that ended the read, if any. What came before it has to be exact."""
        parts = []
        ending = refusal(lambda: parts.extend(connect().read(self.name, channel, 0, FOREVER)))
        assert all(samples is not None for _, _, samples in parts), "it gave a gap"
        found, expected = b"".join(part[2] for part in parts), self.samples(channel)
        assert expected.startswith(found) if ending else found == expected
        return ending


def flip_a_bit(samples):
    """Returns the files that had those bytes."""
    damaged = []
    for path in pathlib.Path("data/store").glob("*.table"):
        contents = path.read_bytes()
        if samples in contents:
            path.write_bytes(contents.replace(samples, bytes([samples[0] ^ 1]) + samples[1:]))
            damaged.append(path)
    return damaged


def expect_to_stay_up(server, seconds):
    time.sleep(seconds if IS_FULL_SIZE else 1)
    assert server.poll() is None, f"the server exited with {server.returncode}"


def delete_a_damaged_recording(program=None):
    bad = Recording("bad", 1, 64 * MIB)
    with running_server(program=program) as server:
        connect().upload("bad", 2, bad.file())
        connect().upload("good", 1, io.BytesIO(SHORT))
        server.terminate()
        server.wait()
    assert flip_a_bit(bad.frames[10 * MIB:][:32])

    with running_server(program=program) as server:
        assert bad.read(0) == "down"
        connect().delete("bad", bad.file())
        if program:
            assert server.wait(10) == 101
        else:
            expect_only_good(server)
    for _ in range(3):
        with running_server() as server:
            expect_only_good(server)

    with running_server():
        connect().upload("bad", 2, bad.file())
        assert bad.read(0) is None


def expect_only_good(server):
    expect_to_stay_up(server, 10)
    owner = connect()
    assert refusal(lambda: owner.call("STATUS bad")) == "missing"
    assert owner.call("LIST") == ["good"]
    assert list(owner.read("good", 2, 0, 3)) == [(0, 3, b"xyz")]
    assert owner.call("USAGE") == ["1", "23", "1"]


def a_folder_that_stopped_the_earlier_version():
    delete_a_damaged_recording(EARLIER_PROGRAM)


def usage_once_settled():
    """Only `a` has to stay, since its end shares a file with the damage."""
    deadline = time.monotonic() + 240
    while (usage := connect().call("USAGE"))[2] != "1" and time.monotonic() < deadline:
        time.sleep(0.2)
    return [int(word) for word in usage]


def is_table(file):
    return file.endswith(".table")


def delete_others_beside_a_damaged_recording():
    a, b, c = (Recording(name, 512, 200 * MIB) for name in "abc")
    with running_server():
        for recording in [a, b, c]:
            recording.upload_and_leave_open()
    shutil.copytree("data", "copy")
    [damaged] = flip_a_bit(b.samples(300)[6 * 2048 + 64:][:32])

    with running_server() as server:
        connect().delete("a", a.file())
        d = Recording("d", 512, 500 * MIB)
        d.upload_and_leave_open()
        for recording in [c, d]:
            connect().delete(recording.name, recording.file())

        recordings, size, clearing = usage_once_settled()
        assert (recordings, size) == (1, 209_716_242)
        assert (b.read(7), b.read(300)) == (None, "down")
        connect().delete("b", b.file())
        expect_to_stay_up(server, 60)
        assert connect().call("USAGE")[:2] == ["0", "0"]

    # With other sizes, the store's own merges may reach the damage, as README.md says.
    print(f"beside damage: {clearing} of 3 still clearing, and {disk_mib(is_table)} MiB on disk")
    assert clearing == 1 and disk_mib(is_table) <= 480

    # These are README.md's two ways to restore.
    shutil.copy(pathlib.Path("copy/store", damaged.name), damaged)
    with running_server():
        wait_until_cleared()
    assert disk_mib(is_table) < 10

    shutil.rmtree("data")
    shutil.move("copy", "data")
    with running_server():
        assert not any(b.read(channel) for channel in range(512))


def damage_anywhere():
    """Whichever samples are damaged, and whatever is asked in whatever order, a request gets its
    right answer or ERR down, and the server stays up."""
    finished, waiting = Recording("finished", 4, MIB), Recording("waiting", 512, 3 * MIB)
    last = Recording("last", 512, 9 * MIB)  # This pushes the others out of the store's log.
    with running_server():
        connect().upload(finished.name, 2, finished.file())
        for recording in [waiting, last]:
            recording.upload_and_leave_open()
    shutil.move("data", "healthy")

    def read(recording):
        return {recording.read(channel) for channel in [0, 3]} - {None}

    def finish(recording):
        return {refusal(lambda: connect().upload(recording.name, 2, recording.file()))} - {None}

    def delete(recording):
        return {refusal(lambda: connect().delete(recording.name, recording.file()))} - {None}

    for seed in range(30 if IS_FULL_SIZE else 6):
        draw = random.Random(seed)
        shutil.copytree("healthy", "data")
        # Those of `waiting` haven't been rearranged yet.
        samples = [finished.samples(3), waiting.frames, last.samples(3)[:8_000]][seed % 3]
        assert any(flip_a_bit(samples[draw.randrange(len(samples) - 32):][:32]) for _ in range(9))

        requests = list(itertools.product([read, finish, delete], [finished, waiting, last]))
        draw.shuffle(requests)
        deleted = []
        for some in [requests[:5], requests[5:]]:
            with running_server() as server:
                for request, recording in some:
                    if recording not in deleted:
                        errors = request(recording)
                        assert errors <= {"down"}, (seed, errors)
                        if request is delete and not errors:
                            deleted.append(recording)
                expect_to_stay_up(server, 1)
        shutil.rmtree("data")


for case in [
    damage_anywhere,
    delete_a_damaged_recording,
    *([a_folder_that_stopped_the_earlier_version] if EARLIER_PROGRAM else []),
    *([delete_others_beside_a_damaged_recording] if IS_FULL_SIZE else []),
]:
    case()
    shutil.rmtree("data", ignore_errors=True)

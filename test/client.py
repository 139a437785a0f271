#!/usr/bin/env python3
"""Checks client/sideways.py, which is how README.md has people use the server."""
import io
import itertools
import socket
import zlib

from support.harness import SHORT, connect, refusal, running_server, sideways

RECORDING = (
    sideways.run_header(0, 2, [1, 2]) + b"aAbB"
    + sideways.run_header(2, 4, [2]) + b"CD"
    + sideways.run_header(4, 5, [1, 2]) + b"eE"
)
PARTS = {1: [(0, 2, b"ab"), (2, 4, None), (4, 5, b"e")], 2: [(0, 5, b"ABCDE")]}


def a_read_after_one_that_was_left_early():
    client = connect()
    assert next(client.read("dish", 1, 0, 5)) == PARTS[1][0]
    assert list(client.read("dish", 2, 0, 5)) == PARTS[2]


def every_answer_is_to_its_own_request():
    """Tries every order of five steps. Only a read that another request cut into may fail."""
    for steps in itertools.product([1, 2, "list", "refused"], repeat=5):
        client, reads, last_step = connect(), {}, None
        for step in steps:
            if step == "list":
                assert client.call("LIST") == ["dish"], steps
            elif step == "refused":
                assert refusal(lambda: list(client.read("well", 1, 0, 5))) == "missing", steps
            elif step not in reads:
                reads[step] = client.read("dish", step, 0, 5), iter(PARTS[step])
                assert next(reads[step][0]) == next(reads[step][1]), steps
            else:
                parts, expected = reads.pop(step)
                try:
                    part = next(parts, None)
                except RuntimeError:
                    assert last_step != step, steps
                else:
                    assert part == next(expected, None), steps
                    if part:
                        reads[step] = parts, expected
            last_step = step


def an_upload_whose_only_piece_was_lost():
    file = io.BytesIO(RECORDING)
    assert not try_upload(losing_request(3), "retried", file)
    connect().upload("retried", 1, file)
    assert list(connect().read("retried", 2, 0, 5)) == PARTS[2]


class Pipe(io.BytesIO):
    def seekable(self):
        return False


def an_upload_succeeds_only_if_the_server_has_it_all():
    """Breaks each request in turn, and tries again with the same client and the same file."""
    cases = itertools.product([io.BytesIO, Pipe], [0, 7, 26, len(RECORDING)], range(1, 16))
    for number, (kind, piece_size, lost) in enumerate(cases):
        name, file, client = f"upload-{number}", kind(RECORDING), losing_request(lost)
        has_succeeded = any(try_upload(client, name, file, piece_size) for _ in range(2))
        if kind is not Pipe and piece_size > 0:
            assert has_succeeded, (piece_size, lost)

        client = connect()
        refusal(lambda: client.call(f"CREATE {name} 1"))
        _, received, checksum, _, phase = client.call(f"STATUS {name}")
        assert (phase == "finished") == has_succeeded, (kind, piece_size, lost)
        if has_succeeded:
            whole = len(RECORDING), zlib.crc32(RECORDING)
            assert (int(received), int(checksum)) == whole, (kind, piece_size, lost)


def only_the_same_recording_is_resumed():
    client = connect()
    client.call("CREATE begun 1")
    client.send_piece("begun", 0, SHORT[:21])
    for width, other in [(2, SHORT), (1, SHORT[:20] + b"Xyz"), (1, SHORT[:20])]:
        try:
            client.upload("begun", width, io.BytesIO(other))
        except ValueError:
            assert client.call("STATUS begun") == ["1", "21", "2633280917", "1", "open"]
        else:
            raise AssertionError(f"it took {other} with width {width}")
    client.upload("begun", 1, io.BytesIO(SHORT))
    assert list(client.read("begun", 2, 0, 3)) == [(0, 3, b"xyz")]


def only_an_exact_copy_deletes_a_recording():
    client, archived = connect(), io.BytesIO(RECORDING)
    client.upload("archived", 1, archived)
    for wrong, reason in [
        (b"", "offset"),
        (RECORDING[:-1], "offset"),
        (RECORDING + b"!", "offset"),
        (RECORDING[:-1] + b"!", "checksum"),
    ]:
        assert refusal(lambda: client.delete("archived", Pipe(wrong))) == reason
    client.delete("archived", archived)
    assert refusal(lambda: client.delete("archived", archived)) == "missing"


def a_read_that_a_deletion_cuts_short():
    length = 4 << 20  # This is more than the network can hold, so the read can't end by itself.
    archived = io.BytesIO(sideways.run_header(0, length, [0]) + bytes(8 * length))
    owner, analyst = connect(), connect()
    owner.upload("long", 8, archived)
    parts = analyst.read("long", 0, 0, length)
    next(parts)
    owner.delete("long", archived)
    assert refusal(lambda: list(parts)) == "missing"
    assert list(analyst.read("dish", 2, 0, 5)) == PARTS[2]


def two_recordings_change_places():
    client = connect()
    client.upload("dish-1", 1, io.BytesIO(RECORDING))
    client.upload("dish-2", 1, io.BytesIO(SHORT))
    assert refusal(lambda: client.rename("dish-1", "dish-2")) == "exists"
    for names in [("dish-1", "spare"), ("dish-2", "dish-1"), ("spare", "dish-2")]:
        client.rename(*names)
    assert refusal(lambda: client.rename("spare", "dish-3")) == "missing"
    assert list(client.read("dish-1", 2, 0, 5)) == [(0, 3, b"xyz")]
    assert list(client.read("dish-2", 2, 0, 5)) == PARTS[2]


def losing_request(number):
    """A client whose connection breaks just as it sends that request, counting from 1."""
    client, count = connect(), itertools.count(1)
    send = client.send

    def send_or_break(*request):
        if next(count) == number:
            client.socket.shutdown(socket.SHUT_RDWR)
        send(*request)

    client.send = send_or_break
    return client


def try_upload(client, name, file, *piece_size):
    try:
        client.upload(name, 1, file, *piece_size)
    except (ConnectionError, ValueError, sideways.Refused):
        return False
    return True


with running_server():
    connect().upload("dish", 1, io.BytesIO(RECORDING))
    a_read_after_one_that_was_left_early()
    every_answer_is_to_its_own_request()
    an_upload_whose_only_piece_was_lost()
    an_upload_succeeds_only_if_the_server_has_it_all()
    only_the_same_recording_is_resumed()
    only_an_exact_copy_deletes_a_recording()
    a_read_that_a_deletion_cuts_short()
    two_recordings_change_places()

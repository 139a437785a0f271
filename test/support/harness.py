"""What the scripts share. It runs the built server, whose path is in PROGRAM, on the port in PORT.

The scripts in slow/ also set FULL_SIZE, and some put an old build's path in EARLIER_PROGRAM."""
import contextlib
import itertools
import os
import pathlib
import random
import subprocess
import sys
import time

sys.path.insert(0, str(pathlib.Path(__file__).resolve().parents[2] / "client"))
import sideways

IS_FULL_SIZE = "FULL_SIZE" in os.environ
EARLIER_PROGRAM = os.environ.get("EARLIER_PROGRAM")

MIB = 1 << 20
FOREVER = (1 << 63) - 1  # The last instant that a run can end at.
TOKEN = "0123456789abcdef0123"
ANALYST_TOKEN = "fedcba9876543210fedc"
SHORT = sideways.run_header(0, 3, [2]) + b"xyz"  # A whole recording, with width 1.


def start_server(*flags, program=None, port=None, **more_settings):
    program = program or os.environ["PROGRAM"]
    command = [program, "--listen", f"127.0.0.1:{port or os.environ['PORT']}", *flags]
    tokens = {"UPLOADERS": f"rig:{TOKEN}", "ANALYSTS": f"ann:{ANALYST_TOKEN}"}
    settings = {**os.environ, **tokens, "BACKUP_SENT": "none", **more_settings}
    return subprocess.Popen(command, env=settings, stdout=subprocess.PIPE)


@contextlib.contextmanager
def running_server(*flags, **settings):
    with start_server(*flags, **settings) as server:
        try:
            assert server.stdout.readline().startswith(b"listening"), "the server didn't start"
            yield server
        finally:
            server.kill()


def connect(token=TOKEN):
    return sideways.Client("127.0.0.1", int(os.environ["PORT"]), token)


def refusal(request):
    try:
        request()
    except sideways.Refused as refused:
        return refused.args[0]


def noisy_pieces(seed, mib):
    noise = random.Random(seed).randbytes(MIB)
    for turn in range(mib):
        yield noise[turn:] + noise[:turn]  # The store would compress pieces that repeat.


def send_pieces(rig, name, pieces):
    offset = 0
    for piece in pieces:
        offset = rig.send_piece(name, offset, piece)


def upload_open(rig, name, pieces):
    """Creates a recording of width 2, sends it the pieces, and doesn't finish it."""
    rig.call(f"CREATE {name} 2")
    send_pieces(rig, name, pieces)


def upload_endless(rig, name, channels, frames):
    """Uploads one run that never ends, on that many channels."""
    header = sideways.run_header(0, FOREVER, range(channels))
    upload_open(rig, name, itertools.chain([header], frames))


def cut(data, piece_size=MIB):
    return (data[at:at + piece_size] for at in range(0, len(data), piece_size))


def column(frames, channel, channels):
    """One channel's samples, of width 2, from frames that have that many channels."""
    return memoryview(frames).cast("H")[channel::channels].tobytes()


def read_samples(client, name, channel, start=0, end=FOREVER, may_have_gaps=False):
    parts = [samples for _, _, samples in client.read(name, channel, start, end)]
    assert may_have_gaps or None not in parts, f"channel {channel} of {name} has a gap"
    return b"".join(samples or b"" for samples in parts)


def delete_request(client, name):
    """The line that deletes the recording as it now is."""
    _, received, checksum, *_ = client.call(f"STATUS {name}")
    return f"DELETE {name} {received} {checksum}"


def wait_until_cleared(seconds=300):
    client, deadline = connect(), time.monotonic() + seconds
    while client.call("USAGE")[2] != "0":
        assert time.monotonic() < deadline, "clearing didn't end"
        time.sleep(0.1)


def peak_mib(server):
    with open(f"/proc/{server.pid}/status") as status:
        return next(int(line.split()[1]) for line in status if line.startswith("VmHWM")) // 1024


def disk_mib(is_counted=lambda file: True):
    """The space that the files in the data folder take, or just those with some names."""
    size = 0
    for folder, _, files in os.walk("data"):
        for file in filter(is_counted, files):
            with contextlib.suppress(FileNotFoundError):  # The store has just merged it.
                size += os.stat(os.path.join(folder, file)).st_blocks * 512
    return size // MIB

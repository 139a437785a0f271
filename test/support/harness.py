"""Runs the built server, whose path is in PROGRAM, on the port in PORT."""
import contextlib
import os
import pathlib
import subprocess
import sys
import time

sys.path.insert(0, str(pathlib.Path(__file__).resolve().parents[2] / "client"))
import sideways

TOKEN = "0123456789abcdef0123"
ANALYST_TOKEN = "fedcba9876543210fedc"
SHORT = sideways.run_header(0, 3, [2]) + b"xyz"  # A whole recording, with width 1.


def start_server(*flags, program=None, port=None, **more_settings):
    program = program or os.environ["PROGRAM"]
    command = [program, "--listen", f"127.0.0.1:{port or os.environ['PORT']}", *flags]
    tokens = {"UPLOADERS": f"rig:{TOKEN}", "ANALYSTS": f"ann:{ANALYST_TOKEN}"}
    settings = {**os.environ, **tokens, "BACKUP_SENT": "none", **more_settings}
    return subprocess.Popen(command, env=settings, stdout=subprocess.PIPE)


@contextlib.contextmanager
def running_server(*flags, **settings):
    with start_server(*flags, **settings) as server:
        try:
            assert server.stdout.readline().startswith(b"listening"), "the server didn't start"
            yield server
        finally:
            server.kill()


def connect(token=TOKEN):
    return sideways.Client("127.0.0.1", int(os.environ["PORT"]), token)


def refusal(request):
    try:
        request()
    except sideways.Refused as refused:
        return refused.args[0]


def peak_mib(server):
    with open(f"/proc/{server.pid}/status") as status:
        return next(int(line.split()[1]) for line in status if line.startswith("VmHWM")) // 1024


def wait_until_cleared(seconds=300):
    client, deadline = connect(), time.monotonic() + seconds
    while client.call("USAGE")[2] != "0":
        assert time.monotonic() < deadline, "clearing didn't end"
        time.sleep(0.1)

#!/usr/bin/env python3
"""Kills the server during an upload, resumes it, and compares every sample that comes back."""
import io
import itertools
import random
import threading

from support.harness import column, connect, running_server, sideways

CHANNELS = 384
rng = random.Random(1)

# Each channel's samples, and the periods in which it was on.
stream, end = bytearray(), 0
samples = [bytearray() for _ in range(CHANNELS)]
periods = [[] for _ in range(CHANNELS)]
for _ in range(20):
    start, end = end, end + rng.randrange(1, 10_000)
    channels = rng.sample(range(CHANNELS), rng.choice([0, 1, 300, 300, CHANNELS]))
    frames = rng.randbytes((end - start) * len(channels) * 2)
    stream += sideways.run_header(start, end, channels) + frames
    for position, channel in enumerate(channels):
        samples[channel] += column(frames, position, len(channels))
        periods[channel].append((start, end))


def edges(spans):
    """The instants at which a channel goes on or off."""
    return [at for at, same in itertools.groupby(itertools.chain(*spans)) if len(list(same)) == 1]


acknowledged = 0
for crash in range(1, 4):
    with running_server() as server:
        client = connect()
        if crash == 1:
            client.call("CREATE dish 2")
        received = int(client.call("STATUS dish")[1])
        assert received >= acknowledged, "acknowledged bytes were lost"

        acknowledged, killer = received, None
        try:
            while True:
                if killer is None and acknowledged >= len(stream) * crash // 5:
                    killer = threading.Timer(0.005, server.kill)
                    killer.start()
                piece = stream[acknowledged:acknowledged + rng.randrange(1, 1 << 20)]
                acknowledged = client.send_piece("dish", acknowledged, piece)
        except ConnectionError:
            assert killer is not None, "the connection ended before the server was killed"

with running_server() as server:
    client = connect()
    assert int(client.call("STATUS dish")[1]) >= acknowledged, "acknowledged bytes were lost"
    client.upload("dish", 2, io.BytesIO(stream))
    for channel in range(CHANNELS):
        parts = list(client.read("dish", channel, 0, end + 100))
        found = [part for part in parts if part[2] is not None]
        assert edges(part[:2] for part in parts) == [0, end]
        assert edges(part[:2] for part in found) == edges(periods[channel])
        assert b"".join(part[2] for part in found) == samples[channel]

    server.terminate()
    assert server.wait(30) == 0, "the server didn't stop cleanly"

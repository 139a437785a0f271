# Electrode recordings turned sideways

A TCP server that takes recordings ordered by time and serves them ordered by channel. A rig uploads checksummed pieces, cut anywhere. The server saves each before it replies, and turns every 4 MiB or so into a block for each channel. Analysts can read an instant as soon as all of its samples have arrived.

## Running it

    stet build
    export TOKEN=$(python3 -c 'import secrets; print(secrets.token_hex(16))')
    UPLOADERS=rig:$TOKEN tmp/main --listen 127.0.0.1:7400 --data data --memory 256 &

`UPLOADERS` and the optional `ANALYSTS` are comma-separated `name:token` pairs. Analysts can only read. Nothing is encrypted, so use a trusted network or a tunnel. `--memory` is the budget in MiB. The default and least is 256, which allows 64 connections.

Once it's listening, run this with `PYTHONPATH=client python3`:

```python
import io, os, struct
from sideways import Client, run_header

recording = (
    run_header(0, 2, [1, 2]) + struct.pack("<4h", 10, 20, 11, 21)
    + run_header(2, 4, [2]) + struct.pack("<2h", 22, 23)  # Channel 1 is off.
    + run_header(4, 5, [1, 2]) + struct.pack("<2h", 14, 24)
)
client = Client("127.0.0.1", 7400, os.environ["TOKEN"])
client.upload("dish-1", 2, io.BytesIO(recording), piece_size=3)
for start, end, samples in client.read("dish-1", 1, 0, 5):
    print(start, end, "gap" if samples is None else struct.unpack(f"<{end - start}h", samples))
```
It prints:

    0 2 (10, 11)
    2 4 gap
    4 5 (14,)

## A recording's bytes

A recording is a series of *runs*. Each is a little-endian header and then its samples:

| Field | Meaning |
|-|-|
| u64 `start`, u64 `end` | The run's instants, not including `end`, which is under 2^63. The first run starts at 0, and each other where the last one ended. |
| u16 `count`, then `count` u16s | The channels that are on, from 0 to 4,095, in any order and with no repeats. A pause is a run with none. |
| `end - start` frames | A frame is one sample from each listed channel, in that order. A sample is `width` bytes, from 1 to 8, which are served back untouched. |

A live rig can write a run for each buffer that it fills, whether or not the channels have changed.

## The protocol

A request is one line of words. Numbers are decimal, and `crc` is zlib's CRC-32. A name is 1 to 200 letters, digits, `-`, `_` or `.`.

| Request | Reply |
|-|-|
| `AUTH token` | `OK`. This comes first. |
| `CREATE name width` | `OK` |
| `PIECE name offset size crc`, then `size` bytes (up to 1 MiB) | `OK received`, once it's on disk. `offset` has to be the number of bytes received so far. |
| `FINISH name size crc`, of the whole recording | `OK`. It then takes no more pieces. |
| `STATUS name` | `OK width received crc instants open`, or `finished` in place of `open`. The `crc` is of all the bytes received, and `instants` counts the complete ones. |
| `LIST [after]` | `OK`, and the next 100 names |
| `CHANNELS name` | `OK`, and the channels that have any samples |
| `READ name channel from to` | Any number of parts, and then `OK until` |

A part is the line `GAP start end`, or the line `DATA start end size crc` and then `size` bytes. The parts cover each instant from `from` up to `until`, in order. If `until` is less than `to`, the rest hasn't been uploaded.

To resume after a lost connection or a restart, ask for `STATUS`, compare its `crc` with your own, and send from byte `received`.

A request that gets `ERR missing`, `exists`, `offset`, `checksum`, `format`, `partial` or `finished` has changed nothing (src/rejection.stet explains each). The server closes the connection after `ERR syntax`, `denied`, `busy` or `down`. `ERR down` means that the disk is full or failing, and can also end a `READ` early. After that, or no reply, a write may or may not have been saved.

## What's proved

- For every piece that the decoder accepts, it finds exactly the samples that the format gives, with their channels and instants, wherever the cuts fall. It holds back no whole frame.
- Rearranging frames into blocks, and cutting a period out of a block, adds, loses and moves no sample.
- Putting gaps between stretches adds and drops no samples. If the stretches are in order, the parts follow one another with no hole or overlap.
- A piece with the wrong offset or checksum, or for a finished recording, is refused, and a refused piece leaves the recording's progress as it was.
- A recording's progress is marked finished exactly when the size and checksum agree and it's between runs.

**Checked on every write,** which is refused otherwise: progress is never taken back, a block never changes, and as many bytes of samples are stored as were decoded.

**Only tested:** that good pieces are accepted; that the proved steps are joined up rightly, which includes storing and finding blocks, and where a read and its last gap end; the protocol and tokens; that acknowledged pieces survive crashes, power failures and a bad disk; and the memory budget.

In one trial with the default budget, a 40 GiB recording of 512 channels went in at about 33 MiB a second, and memory peaked at 158 MiB. All uploads share that rate, and pieces under 64 KiB are slower.

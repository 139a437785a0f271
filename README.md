# Electrode recordings turned sideways

A rig records one sample from every electrode at each instant, but an analyst wants long stretches of one electrode's channel. This TCP server takes recordings ordered by time and serves them ordered by channel, within a fixed memory budget.

The rig uploads checksummed pieces, which may be cut anywhere, and the server saves each before it replies. Analysts can read an instant as soon as all of its samples have arrived. A period when a channel was off is reported as a gap.

## Running it

Build the server and start it, from this folder:

```sh
stet build
export TOKEN=$(python3 -c 'import secrets; print(secrets.token_hex(16))')
UPLOADERS=rig:$TOKEN tmp/main --listen 127.0.0.1:7400 --data data &
```

Once it says that it's listening, upload a small recording with the Python client, and read channel 1 back:

```sh
PYTHONPATH=client python3 <<'END'
import io, os, struct
from sideways import Client, run_header

recording = (
    run_header(0, 2, [1, 2]) + struct.pack("<4h", 10, 20, 11, 21)
    + run_header(2, 4, [2]) + struct.pack("<2h", 22, 23)  # Channel 1 is off.
    + run_header(4, 5, [1, 2]) + struct.pack("<2h", 14, 24)
)
client = Client("127.0.0.1", 7400, os.environ["TOKEN"])
client.upload("dish-1", 2, io.BytesIO(recording))  # Each sample is 2 bytes wide.
for start, end, samples in client.read("dish-1", 1, 0, 5):
    print(start, end, "gap" if samples is None else struct.unpack(f"<{end - start}h", samples))
END
```

It prints:

    0 2 (10, 11)
    2 4 gap
    4 5 (14,)

`UPLOADERS` and the optional `ANALYSTS` are comma-separated `name:token` pairs, and analysts can only read. `--memory` sets the budget in MiB, and its default of 256 is also the least.

`upload` takes a file or a pipe from a live rig, however slow. What the rig has written is sent within two seconds if the server is keeping up. After an interruption, call `upload` again to resume. `client.rename(old, new)` renames a recording, and `client.delete(name, file)` deletes one, given an archived copy. An `ERR` reply raises `Refused`. A `Client` makes one request at a time, so use one for each channel that you read side by side.

### Take care

- **Nothing is encrypted,** so use a trusted network or a tunnel.
- **The end of a pipe finishes the recording for good,** even if the rig died, so long as that was between runs.
- **A wrong width gives mixed channels.** The server can't tell until the run ends, and serves them meanwhile.
- **A piece names its recording only by name and offset.** If a name is deleted and taken again, the first rig's next piece goes into the new recording if it fits there.
- **The client doesn't check names.** One with a space or a newline in it makes a different request.
- **An analyst who stops reading for a minute is cut off,** so take in a long read before you compute.
- **A log that's cut short can take back acknowledged writes,** as when a copy of `data/state.0` or `state.1` was interrupted. The server starts, and only logs that it removed some bytes.
- **Don't go back to an earlier version,** which may fail to open or list this one's recordings. Data that any earlier version saved opens here as it is.

## What's proved, and what's only tested

The proofs compare the server with the format below, which src/meaning.stet restates without using the server's code. Here "accepted" means that no rule refuses a request. It can still get `ERR denied`, `busy` or `down`, or lose its connection.

- **A good piece is accepted wherever it's cut, and no other is.** A good one has the right offset and checksum, is for an open recording, and leaves a way to end that recording well. If only the last is wrong, it gets `ERR format`.
- **The store has just the samples in the whole frames so far,** each once and with its value, channel and instant. The size and the checksum that an upload resumes from are those of all the bytes accepted.
- **A read gives just the samples and gaps that were recorded,** with no hole or overlap, up to its end or the first incomplete instant. If its recording is deleted first, it fails and gives no more.
- **No write alters a complete instant, unless it deletes the whole recording.** None brings a deleted recording back, leaves one with no name or two, or renames one that's open. A command that's added later has to prove this too.
- **`FINISH`, `DELETE` and `RENAME` are accepted exactly when the protocol says.** A refusal of one of these, or of a piece, changes nothing. Nothing but `DELETE` and `RENAME` calls the functions that delete and rename.
- **Renaming changes only a name, and deleting and clearing change no other recording.** When clearing reports that it's done, none of the recording's samples are left in the tables.
- **The analysts' places never exceed their share,** and one is refused only when they're all taken.

The proofs are about the functions that a request calls, and about what the server received, whoever sent it. They trust the store's tables and start from an empty store. They say nothing of a call that panics or runs out of memory.

**Some rules are checked on every write,** which is refused if it breaks one. Only a deletion with the right size and checksum takes progress back. Every byte received is decoded or saved, and as many are stored as were decoded. Stored samples are never edited, a deletion is remembered until it's cleared, and a write saves at most 8,192 blocks.

**The rest is only tested:**

- Acknowledged writes survive crashes, power failures and failed writes, and none is left half done.
- Requests are parsed, tied to their recordings and answered rightly, including `LIST`, `CHANNELS` and `USAGE`. That a request passes on its name and numbers is proved only for `DELETE` and `RENAME`.
- `State.batch_end_after` finds the next batch of blocks, which the proofs about reading suppose.
- A good piece passes the checks above without a panic, and rearranging keeps up.
- Clearing ends and gives the space back, even on a full disk.
- The server keeps to its tokens, its memory budget, its time limits and its number of connections. Each analyst's connection holds just one place, and gives it back.
- Damaged files, earlier versions' data and the Python client behave as described here.

`stet prove --thorough` checks the proofs, and `stet test --thorough --scripts` runs the tests. The scripts in slow/ repeat some at full size.

## A recording's bytes

A recording is a series of *runs*, so an uploader has to convert what its rig writes into these. Each run is a little-endian header and then its samples:

| Field | Meaning |
|-|-|
| u64 `start`, u64 `end` | The run's instants, not including `end`, which is under 2^63. The first run starts at 0, and each other where the last one ended. |
| u16 `count`, then `count` u16s | The channels that are on, from 0 to 4,095, in any order and with no repeats. A pause is a run with none. |
| `end - start` frames | A frame is one sample from each listed channel, in that order. A sample is `width` bytes, from 1 to 8, which are served back untouched. |

A live rig can write a run for each buffer that it fills, whether or not the channels have changed.

## The protocol

A request is one line of words. Numbers are decimal, and `crc` is zlib's CRC-32. A name is 1 to 200 letters, digits, `-`, `_` or `.`. A write gets its `OK` once it's on disk.

| Request | Reply |
|-|-|
| `AUTH token` | `OK`. This comes first. |
| `CREATE name width` | `OK` |
| `PIECE name offset size crc`, then `size` bytes (up to 1 MiB) | `OK received`. `offset` has to be the number of bytes received so far. |
| `FINISH name size crc`, of the whole recording | `OK`, if it ends between runs. It then takes no more pieces. |
| `DELETE name size crc`, of any recording, as `STATUS` gives them | `OK`, or the first of `ERR missing`, `offset` and `checksum`. The name is then free. |
| `RENAME old new`, of a finished recording | `OK`, or the first of `ERR missing`, `open` and `exists`. `new` has to be free, and `old` then is. |
| `STATUS name` | `OK width received crc instants open`, or `finished` in place of `open`. The `crc` is of all the bytes received, and `instants` counts the complete ones. |
| `LIST [after]` | `OK`, and the next 100 names |
| `USAGE` | `OK recordings bytes clearing`: the number of recordings, the sum of their received bytes, and the number of deleted ones whose space hasn't come back yet |
| `CHANNELS name` | `OK`, and the channels that have any samples |
| `READ name channel from to` | Any number of parts, and then `OK until` |

A part is the line `GAP start end`, or the line `DATA start end size crc` and then `size` bytes. The parts cover each instant from `from` up to `until`, in order. If `until` is less than `to`, the rest hasn't been uploaded.

A `READ` carries on if its recording is renamed. If it's deleted, the read either completes, or sends some whole parts and ends with `ERR missing`. A piece that's still arriving gets `ERR missing` too. Both hold even if the name has been taken again.

A piece gets `ERR format` exactly when the recording's bytes, with that piece added, aren't the beginning of any good recording, even if it ends inside a number.

A request that gets `ERR missing`, `exists`, `offset`, `checksum`, `format`, `partial`, `finished` or `open` has changed nothing, and its connection stays open (src/rejection.stet explains each). The server closes the connection after `ERR syntax`, `denied`, `busy` or `down`. `ERR busy` means that it had no room for the request in time, and NOTES.md gives the waits. `ERR down` means that the disk is full, failing or damaged, or that the server is stopping, and can also end a `READ` early.

After either of those, or no reply, a write may or may not have been saved, and `STATUS` tells you which. To resume an upload, compare its `crc` with your own, and send from byte `received`.

## Limits

**Connections.** The default budget allows 64, and each further 4 MiB adds one. Uploaders may use them all. Analysts together may hold three quarters, rounded down, and their next `AUTH` gets `ERR busy`. Once three quarters are taken, an Internet address that holds half of all connections gets no more, whatever its token. So 48 analysts behind one public address would shut out a rig behind the same one. Private and local addresses have no such limit.

**Large pieces.** The server receives 16 pieces of over 64 KiB at a time, first come, first served, or 4 when memory is short. Slow senders can hold up the rest, so a rig on a slow link should use pieces of 64 KiB or less.

**The size of the store.** Its index takes about 0.4 MB of memory for each GiB. By that estimate, the default budget serves about 150 GiB, and each further 100 MiB adds about 100 GiB. The largest trial of this version was 39 GiB. A recording that an earlier version created under a long name counts for more, even once it's renamed: with 200 letters and 4,096 channels, the limit was 12 GiB. At the limit, pieces get `ERR busy`, so raise `--memory` or delete some recordings.

**The number of recordings.** With tens of thousands, `USAGE` can get `ERR down` on a healthy disk.

**Disk space.** The data folder includes a reserve of up to 350 MB, so that deleting works when the disk is full. Uploads get `ERR down` until there's room for them as well as the reserve, so deleting only a few MiB may not be enough. A deleted recording is cleared away in the background, even across restarts, and its space comes back about 1 GiB at a time.

**Speed.** `RENAME` and `DELETE` take milliseconds at any size. On a machine with four cores, 512 channels went in at about 33 MiB a second, which all uploads share, and clearing 1 GiB took 26 to 40 seconds. Pieces under 64 KiB are slower. Rigs that scan 4,096 channels a few at a time went in at only about 1.5 MiB a second. Their recordings took half as much space again on disk, and four times as long to clear as to upload.

**Clearing is much slower during an upload,** so delete large recordings while the rigs are quiet. Beside a rig that sent 20 MiB a second, 3 GiB took three and a half minutes. With 10 GiB, no space had come back after ten minutes, and on a busy machine the rig fell behind.

## Damage, and how to restore

The store checks all that it reads, so damaged samples are never served. Nothing looks for damage unasked, so to check a recording, read all of its channels. These are the signs:

- The same `READ` ends with `ERR down` at the same place each time, while others work. So may a piece or a `FINISH` for that recording.
- The server logs that a file such as `8692556851.table is damaged`. It stays up, and serves the rest.
- `USAGE` goes on counting some recordings as `clearing`.
- The server says that `the journal is damaged`, and exits with 4 as it starts. That's the log of the last few MiB that were written.

**The store can't rewrite or drop a damaged file,** even if you delete the damaged recording. A deleted recording that's stored within about 128 MiB of damage keeps all of its space, and recordings are mostly stored in the order that they were created. If the store's own merging reaches the file, it logs `a flush or a merge failed`. Later deletions may then give no space back, and every write may get `ERR down`, while reads carry on.

So keep a copy, and restore it as soon as you see damage. **To make one,** stop the server, since a copy of a folder that's in use may be broken, and copy the whole folder:

    cp -a data /backups/data-2027-01-08

**To restore it,** stop the server, do one of these, and start it again:

- If the copy has the `.table` file that the server named, put that one file back. Those files never change, so nothing is lost, and clearing carries on.

      cp /backups/data-2027-01-08/store/8692556851.table data/store/

- Otherwise put the whole copy back. That undoes every upload, deletion and renaming since it was made, so upload the newer recordings again from your archive.

      mv data data.damaged && cp -a /backups/data-2027-01-08 data

With no copy, start on an empty folder and upload from your archive.

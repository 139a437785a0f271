# Electrode recordings turned sideways

A TCP server that takes recordings ordered by time and serves them ordered by channel. A rig uploads checksummed pieces, cut anywhere. The server saves each before it replies, and turns every 4 MiB or so into a block for each channel. Analysts can read an instant as soon as all of its samples have arrived.

## Running it

    stet build
    export TOKEN=$(python3 -c 'import secrets; print(secrets.token_hex(16))')
    UPLOADERS=rig:$TOKEN tmp/main --listen 127.0.0.1:7400 --data data --memory 256 &

`UPLOADERS` and the optional `ANALYSTS` are comma-separated `name:token` pairs. Analysts can only read. Nothing is encrypted, so use a trusted network or a tunnel. `--memory` is the budget in MiB. The default and least is 256, which allows 64 connections.

Uploaders may use all of the connections. Analysts together may hold three quarters of them, rounded down: 48 of 64, or 56 of the 75 that 300 MiB allows. An analyst's `AUTH` beyond that gets `ERR busy`.

Once three quarters of the connections are taken, an Internet address that holds half of them gets no more, whatever its token. So 48 analysts behind one public address would shut out a rig behind the same one. Addresses on this machine or a private network have no such limit.

Once it's listening, run this with `PYTHONPATH=client python3`:

```python
import io, os, struct
from sideways import Client, run_header

recording = (
    run_header(0, 2, [1, 2]) + struct.pack("<4h", 10, 20, 11, 21)
    + run_header(2, 4, [2]) + struct.pack("<2h", 22, 23)  # Channel 1 is off.
    + run_header(4, 5, [1, 2]) + struct.pack("<2h", 14, 24)
)
client = Client("127.0.0.1", 7400, os.environ["TOKEN"])
client.upload("dish-1", 2, io.BytesIO(recording), piece_size=3)
for start, end, samples in client.read("dish-1", 1, 0, 5):
    print(start, end, "gap" if samples is None else struct.unpack(f"<{end - start}h", samples))
```
It prints:

    0 2 (10, 11)
    2 4 gap
    4 5 (14,)

`upload` also takes a pipe from a live rig. What the rig has written is sent within two seconds, if the server is keeping up, and it may pause for any length of time. Nor does it matter how slow a file is, here or in `delete`. After an interruption, call `upload` again to resume. A `Client` makes one request at a time, so use one for each channel that you read side by side.

`client.rename("dish-1", "dish-2")` renames the recording.

`client.delete("dish-2", io.BytesIO(recording))` deletes it, given an archived copy that has just the bytes that the server received. A read that a deletion cuts short raises `Refused("missing")`.

### Take care

- **The end of a pipe finishes the recording for good,** even if the rig died, so long as that was between runs.
- **A wrong width gives mixed channels.** The server can't tell until the run ends, and serves them meanwhile.
- **A piece names its recording only by name and offset.** If a name is deleted and taken again, the first rig's next piece goes into the new recording if it fits there.
- **The client doesn't check names.** One with a space or a newline in it makes a different request.
- **An analyst who stops reading for a minute is cut off,** so take in a long read before you compute.
- **`USAGE` can get `ERR down` with tens of thousands of recordings,** on a healthy disk.
- **A log that's cut short can take back acknowledged writes,** as when a copy of `data/state.0` or `state.1` was interrupted. The server starts, and only logs that it removed some bytes.

## A recording's bytes

A recording is a series of *runs*. Each is a little-endian header and then its samples:

| Field | Meaning |
|-|-|
| u64 `start`, u64 `end` | The run's instants, not including `end`, which is under 2^63. The first run starts at 0, and each other where the last one ended. |
| u16 `count`, then `count` u16s | The channels that are on, from 0 to 4,095, in any order and with no repeats. A pause is a run with none. |
| `end - start` frames | A frame is one sample from each listed channel, in that order. A sample is `width` bytes, from 1 to 8, which are served back untouched. |

A live rig can write a run for each buffer that it fills, whether or not the channels have changed.

## The protocol

A request is one line of words. Numbers are decimal, and `crc` is zlib's CRC-32. A name is 1 to 200 letters, digits, `-`, `_` or `.`.

| Request | Reply |
|-|-|
| `AUTH token` | `OK`. This comes first. |
| `CREATE name width` | `OK` |
| `PIECE name offset size crc`, then `size` bytes (up to 1 MiB) | `OK received`, once it's on disk. `offset` has to be the number of bytes received so far. |
| `FINISH name size crc`, of the whole recording | `OK`. It then takes no more pieces. |
| `DELETE name size crc`, as `STATUS` would give them | `OK`, once that's on disk. The name is then free. |
| `RENAME old new`, of a finished recording | `OK`, once that's on disk. The old name is then free. |
| `STATUS name` | `OK width received crc instants open`, or `finished` in place of `open`. The `crc` is of all the bytes received, and `instants` counts the complete ones. |
| `LIST [after]` | `OK`, and the next 100 names |
| `USAGE` | `OK recordings bytes clearing`: the number of recordings, the sum of their received bytes, and the number of deleted ones that aren't yet cleared away |
| `CHANNELS name` | `OK`, and the channels that have any samples |
| `READ name channel from to` | Any number of parts, and then `OK until` |

A part is the line `GAP start end`, or the line `DATA start end size crc` and then `size` bytes. The parts cover each instant from `from` up to `until`, in order. If `until` is less than `to`, the rest hasn't been uploaded.

If a recording is deleted during a `READ`, the read either completes, or sends some whole parts and ends with `ERR missing` in place of `OK`. A piece that's still arriving gets `ERR missing` too. Both hold even if the name has been taken again, and the connection stays open.

A piece gets `ERR format` exactly when the recording's bytes, with that piece added, aren't the beginning of any good recording, even if it ends inside a number.

To resume after a lost connection or a restart, ask for `STATUS`, compare its `crc` with your own, and send from byte `received`.

The server receives 16 pieces of over 64 KiB at a time, first come, first served, so 16 slow senders can hold up the others' large pieces. When memory is short, that's 4. A rig on a slow link should use pieces of 64 KiB or less.

A request that gets `ERR missing`, `exists`, `offset`, `checksum`, `format`, `partial`, `finished` or `open` has changed nothing (src/rejection.stet explains each). The server closes the connection after `ERR syntax`, `denied`, `busy` or `down`. `ERR busy` means that it had no room for the request in time. `ERR down` means that the disk is full, failing or damaged, or that the server is stopping, and can also end a `READ` early. After either, or no reply, a write may or may not have been saved.

## Renaming

An uploader can rename a finished recording any number of times, even one that an earlier version saved. A refusal is the first of `ERR missing` (no recording is named `old`), `open` (it isn't finished) and `exists` (a recording is named `new`, even if it's the same one). To swap two names, go by way of a third.

No samples move, so the size makes no difference: slow/renaming.sh renamed 1 GiB in 2 ms, and 4 KiB was written. A `READ` that's under way carries on with the recording that it began on. After a crash with no reply, the recording has either its old name or its new one, and `STATUS` tells you which.

`LIST` has to pass over the first names of renamed recordings that an earlier version created. Its slowest page took 0.1 s with 50,000 empty ones, and 0.3 s with 1,000 that each had 4,096 channels.

## Deleting, and disk space

An uploader can delete any recording, whether it's open, finished or stuck. A refusal is the first of `ERR missing`, `offset` (the wrong size) and `checksum`. `DELETE` takes a few milliseconds at any size, and after a crash with no reply the recording is either whole or gone.

The server then clears the samples away in the background, and carries on after a restart. It first reads the whole recording, to look for damage. Unless the store has some (see below), all of the space then comes back, about 1 GiB at a time. It has all come back when `USAGE` says that none are `clearing`. slow/deleting.sh measured these with 512 channels and the default budget, on a machine that takes uploads at about 90 MiB a second:

| Deleted | Disk before | Disk after | Time |
|-|-|-|-|
| A tenth: one of ten recordings of 1 GiB | 10,545 MiB | 9,460 MiB | 12 s |
| The other nine | 9,460 MiB | 15 MiB | 88 s |
| 1 GiB, uploaded and deleted ten times, beside 100 MiB | | 242 MiB | 69 s after the last |
| 10 GiB, while a rig sends 20 MiB a second | | | 164 s, with the rig at most 0.1 s behind |

Those were measured before clearing looked for damage, and it now takes about half as long again. It rests for two thirds of the time, to leave room for other work. The recording of a rig that scans its channels is the slowest to clear, at about a quarter of the rate that it went in.

The data folder includes a reserve of up to 350 MB, so that deleting and clearing work when the disk is full. Uploads get `ERR down` until there's room for them as well as the reserve, so deleting only a few MiB may not be enough. On a simulated disk of 3,000 MiB that was full, uploads worked again 5 s after a tenth of it was deleted.

Data that an earlier version saved opens as it is. Don't go back to an earlier version once this one has created a recording, since it would fail to open the data or to list it.

## Damage, and copies

The store checks all that it reads, so damaged samples are never served, as samples or as a gap. These are the signs of damage:

- The same `READ` ends with `ERR down` at the same place each time, while others work. So may a piece or a `FINISH` for that recording. Nothing looks for damage unasked, so to check a recording, read all of its channels.
- The log says that a file such as `8692556851.table is damaged`.
- `USAGE` goes on counting some recordings as `clearing`, and the disk doesn't empty.
- The server says that `the journal is damaged`, and exits with 4 as it starts. That's the log of the last few MiB that were written, and it won't start without them.

With a damaged `.table` file, the server stays up and serves the rest. You can delete the damaged recording and upload it again, but that doesn't remove the file. **The store can't rewrite a damaged file, which has these limits until you restore it:**

- A deleted recording that's damaged, or is stored within about 128 MiB of damage, keeps all of its space and counts as `clearing`. Recordings are mostly stored in the order that they were created. Others are cleared as usual.
- The store also merges its files of its own accord. If that reaches the damaged one, the log says `a flush or a merge failed`. Later deletions then go on counting as `clearing` too, and their space may not come back. With damage in the last GiB or so that was uploaded, that happened in about half of the trials.
- Every write may then get `ERR down`, while reads carry on. In the worst trial that began after 175 MiB more, and in another it hadn't after 6 GiB.

So keep a copy, and restore it as soon as you see damage. **To make one,** stop the server, since a copy of a folder that's in use may be broken, and copy the whole folder:

    cp -a data /backups/data-2027-01-08

**To restore it,** stop the server, do one of these, and start it again:

- If the copy has a `.table` file of the name that's in the log, put that one file back. Those files never change, so nothing is lost, and clearing carries on.

      cp /backups/data-2027-01-08/store/8692556851.table data/store/

- Otherwise put the whole copy back. That undoes every upload, deletion and renaming since it was made, so upload the newer recordings again from your archive.

      mv data data.damaged && cp -a /backups/data-2027-01-08 data

With no copy, start on an empty folder and upload from your archive.

## Memory, and the size of the store

The store keeps an index of its files in memory, which grows by about 0.4 MB for each GiB. As it takes up the budget, pieces wait longer. One that finds no memory for a minute gets `ERR busy`, and you can then resume. So each budget has a largest store:

- **The default serves about 150 GiB,** and each further 100 MiB adds about 100 GiB. Those are estimates from that growth. The largest trial was 52 GiB with 4,096 channels, and then 16 rigs at once. Every piece got `OK` at its first try, and memory peaked at 179 MiB.
- **A recording that an earlier version created counts for more if its name was long,** even after it's renamed. One with 200 letters and 4,096 channels got `ERR busy` from 12 GiB.

At the limit, raise `--memory` or delete some recordings.

## What's proved

The claims compare the server with the format above, which src/meaning.stet restates without using the server's code. Here "accepted" means that no rule refuses the request. It can still get `ERR denied`, `busy` or `down`, or lose its connection.

- **A good piece is accepted, and no other is,** wherever it's cut. A good one has the right offset and checksum, is for an open recording, and leaves a way to end that recording well. If only the last of those is wrong, it gets `ERR format`. A refused piece changes nothing.
- **After each piece, the store has just the samples in the whole frames so far,** each once and with its value, channel and instant. Rearranging, finishing and changes to other recordings keep that true.
- **The size and the checksum that an upload resumes from** are those of all the bytes accepted.
- **A read gives just what was recorded.** Its samples are exact, and a gap has no instant at which the channel was on, whatever is uploaded later. Its parts run from `from` to `until`, with no hole or overlap.
- **A read stops at `to`, or at the first instant whose frame hasn't all arrived,** and no sooner. If its recording is deleted first, it fails and gives no more samples or gaps, even if the name has been taken again.
- **No write alters the samples or gaps that are stored for a complete instant, unless it deletes the whole recording. None brings a deleted recording back.** A command that's added later has to prove all that too.
- **After every write, each recording has exactly one name.** Its name only changes if it's finished, and then nothing else about it does. A command that's added later has to prove that too.
- **`RENAME` is accepted exactly when `old` is finished and `new` is free,** and otherwise gives the first reason and changes nothing. The new name then leads to the same recording, the old one is free, and no other name changes. Nothing but that request calls the function that renames.
- **`DELETE` is accepted exactly when the size and checksum agree,** and a refusal changes nothing. Nothing but that request calls the function that deletes.
- **Deleting a recording and clearing it away change no other,** including a later one of the same name, which starts empty. When clearing reports that it's done, none of the recording's samples are left in the tables.
- **`FINISH` is accepted exactly when the size and checksum agree, and the bytes are the whole of a good recording.** So after any acknowledged piece, there's still a way to continue and finish. That way may be longer than any disk, if a header promises that many frames.
- **The analysts' places never come to more than three quarters of the connections,** and one is refused only when they're all taken. That the number of connections is the server's real limit, and that each analyst's connection holds just one place and gives it back, is only tested.

**Where the proofs stop:**
- They're about the functions that a request calls, and not the bytes on the connection. That a request passes on the name and the numbers that you gave is proved for `DELETE` and `RENAME`, and only tested for the rest.
- They're about what the server received, and not who sent it.
- Those on a read's parts suppose that one lookup, `State.batch_end_after`, finds the next batch of blocks. That's only tested.
- They trust the store's tables, and start from an empty store. They don't cover damaged files, or data that an earlier version saved.
- They say nothing of a call that panics or runs out of memory. That a good piece does neither, and passes the checks below, is only tested.

**Checked on every write,** which is refused otherwise: progress is never taken back, except by a deletion that has the recording's size and checksum; each byte received is either decoded or saved with its cut frame or header; frames that wait to be rearranged are saved only for new instants, and never edited; a block never changes, and stays until its recording is deleted; a deletion is remembered until its samples are cleared away; one write saves at most 8,192 blocks; and as many bytes of samples are stored as were decoded, leaving out deleted recordings.

**Only tested:** parsing requests and writing replies, including the loop that sends a read's steps; the Python client; `LIST`, `CHANNELS` and `USAGE`; that a piece is tied to its recording before its bytes arrive; tokens; a recording that an earlier version left stuck; that acknowledged pieces, deletions and renamings survive crashes, power failures and failed writes, and that none is left half done; the time and disk that renaming takes; that clearing ends and gives the space back, even on a full disk; what happens with damaged files, and when memory is short; the sizes of batches, and that rearranging keeps up; and the memory budget, the time limits and the limit on connections.

In one trial with the default budget, a 40 GiB recording of 512 channels went in at about 33 MiB a second, and memory peaked at 158 MiB. All uploads share that rate, and pieces under 64 KiB are slower. A rig that scans 4,096 channels a few at a time goes in at about 1.5 MiB a second, and can take three times its size on disk. slow/memory.sh fills the store with 10 GiB and then runs the most awkward uploads on all 64 connections, and again while it's all cleared away, which peaked at 194 MiB. On a machine about half as fast, a piece from one of the 64 scanning rigs got `ERR busy`, which ends the script. On one that was busy with other uploads too, slow/deleting.sh's rig fell up to a minute behind.

# Reviews

The five bugs below have since been dealt with, and README.md gives the limits that are left. The owner chose to leave the other points as they are, but for `delete` with a slow copy, which now works.

## 2027-01-08, at f0d4c75

Two bugs, both seen in the built server with the default budget. No read gave a wrong sample or gap.

### Bugs

**1. Deleting a recording that has a damaged block stops the server, and it then can't be started again.**

- Input: upload `bad` (width 2, one run on channel 0, 64 MiB of random samples) and `good` (width 1, one run from 0 to 3 on channel 2, `xyz`). Stop the server. Look in `data/store/*.table` for 32 bytes from 10 MiB into `bad`'s samples, and flip one bit wherever they are. Start it again. So far all is well: reading `bad` gets `ERR down`, `good` reads as `xyz`, and a new upload works. Now do what an owner would, and call `client.delete("bad", archived_copy)` so as to upload it again.
- Right: the server stays up, and goes on serving `good`. README.md says that an uploader can delete any recording and that a failing disk gives `ERR down`. NOTES.md's rule 10 says that deleting one never changes another, and SPEC.md that acknowledged samples survive a restart.
- Seen: `DELETE` got `OK`, and 0.2 s later the server exited with code 101 and `Panic … "the task gave up"`. Each of five restarts printed `listening` and panicked within 0.1 s, before it answered a request. So no recording in that folder can be read any more, and no request can undo the deletion. A single flipped bit in one of three 200 MiB recordings of 32 channels did the same.

**2. Once the store is large, good pieces get their connection reset for lack of memory.**

- Input A: one rig creates a recording with a name of 200 letters and width 2. It sends one run with all 4,096 channels on, as random pieces of 1 MiB. Nobody else is connected.
- Input B: fill the store in the same way to 39 GiB, with the 40-letter name `2027-01-08_plate-12_well-B4_compound-X17` (which goes in without a failure), and restart. Then 4 or 16 ordinary rigs upload 800 MiB between them, each with a short name, 512 channels, width 2 and pieces of 1 MiB.
- Right: each piece gets `OK`. NOTES.md's rules 6 and 8 say that the budget holds "however long and however many the recordings are", and that a good recording is accepted. README.md says that this budget allows 64 connections, and gives no limit on the store. TICKET.md puts one hour's recording at 69 GiB.
- Seen: the client raises `ConnectionResetError`, with no `ERR`, and the log says `task stopped: Memory`.
  - A: the first reset came at 7.9 GiB, after 10 minutes. After a restart, resuming each time, there were 162 more by 12.7 GiB, ever closer together.
  - B: 4 rigs had 6 failures in one run, and 1 in another. 16 rigs had 595 while about 700 pieces went in, and 1,586 in 200 s while the large recording was being cleared away.
  - The same 4 and 16 rigs had none on an empty store, nor had the 16 on the large one with `--memory 1024`. Memory never passed 210 MiB, and each upload could be resumed.

### For the owner to decide

- **Two rigs' samples can end up in one recording.** Rig A is between pieces of `p`. Someone deletes `p`, and rig B creates `p` and sends as many bytes as A had. A's next piece is then accepted into B's recording: channel 0 read `BBBBAAAA`. Both uploads fail later, but analysts are served the mixture meanwhile. NOTES.md allows it, since any uploader can add to any open recording. Should a piece say which recording it continues?
- **A log that's cut short takes back acknowledged writes.** With `data/state.0` cut to half, as by an interrupted copy, the server started and a renaming was undone. It only logged that it had removed some bytes, as it would after a power failure. Is that warning enough?
- **An analyst who pauses in a long read is cut off.** A pause of 45 s was fine, and one of 75 s got `ConnectionResetError`. Is a minute enough for a script that computes between parts?
- **`USAGE` can get `ERR down` on a healthy disk.** With 30,000 open recordings of 4,096 channels it takes 1.4 s. When 8 analysts asked at once, beside small uploads and deletions, 2 got `ERR down`, and so did 41 of 48. Will there be that many?
- **The client doesn't check names.** `rename("a", "c\n")` renames to `c`, and the next call raises `Refused("syntax")`. `rename("c x", "")` renames `c` to `x`. An empty file's upload is refused but leaves its name taken. Should it check first?

### Tried, with no bug found

- About 80,000 random requests of every kind against a separate model: widths 1 to 8, up to 4,096 channels, pauses up to the last instant, any cuts, and names that are prefixes of each other, renamed, deleted and taken again. That included 1,064 kills or SIGTERMs just after a write was sent.
- Odd lines and numbers, a `RENAME` cut off before its newline, samples that look like HTTP, TLS or replies, strangers' and analysts' writes, and a rig among 64 stalled strangers.
- Each kind of data file cut, emptied, removed or with a byte flipped. Apart from the above, the server refused to start, said `ERR down`, or read back exactly.
- The data folder moved, removed or replaced while in use, reached through a link, and opened by a second server. Writes that fail for a while. Deleting a tiny recording from a store of 14 GiB (cleared in 2 s).

Not tried: a real power failure, a really full disk, callers from Internet addresses, and a store of over 45 GiB.

## 2027-01-08, again, at 345701a

Three more bugs, seen with the built server, the default budget and the supplied client. The code hasn't changed, so the two above are still open. No acknowledged sample was lost or changed.

### Bugs

**3. `upload` can never resume if it takes over ten minutes to reread the part that was already sent.**

- Input: a recording of 11 GiB and 64 MiB (width 2, one run of 512 channels) is kept as `rec.bz2`. The server has its first 11 GiB, and is restarted. With a new `Client`, call `upload("dish", 2, bz2.open("rec.bz2"))`. A smaller case is 8 MiB, of which 7 were sent, in a file whose `read` takes 80 s for each MiB.
- Right: it sends the rest and finishes. README.md says "After an interruption, call `upload` again to resume", and NOTES.md's rule 3 promises resuming. TICKET.md's hour of 69 GiB takes 11 minutes to read at a gigabit link's 110 MiB a second.
- Seen: `BrokenPipeError` after 25 minutes, with not one byte added. The small case failed in the same way three times running, after 640 s each time. At 70 s for each MiB it finished, and so did the large one from a fast pipe.

**4. A pause of ten minutes ends a live upload from a pipe, and samples from before the pause are lost.**

- Input: a rig's output is piped into `upload("live", 2, rig.stdout)`, with a run for each buffer, as README.md suggests. It writes 100 runs of 100 instants on 512 channels. Then it writes one run with no channels every second for 630 s, and then samples again.
- Right: the whole recording is saved, with the pause as a gap. It's a good recording (NOTES.md's rule 8), `upload` says that it takes a pipe, and the rig was never silent for much more than a second.
- Seen: `BrokenPipeError` once the samples began again. The server had 9,122 of the 10,000 instants from before the pause. The other 878 had been taken from the pipe over ten minutes earlier, and were never saved. Calling `upload` again on that pipe raised `ValueError`, and a live rig can't start from the beginning.

**5. One damaged block stops healthy recordings from being cleared away.** Unlike in bug 1, the damaged recording isn't deleted, and the server stays up.

- Input: upload `a`, `b` and `c` in turn, each with width 2, 512 channels and 200 MiB of random samples, and leave them open. Kill the server. Look in `data/store/*.table` for 32 bytes of channel 300 from 6 MiB into `b`, and flip one bit. Start it again, delete `a`, upload 500 MiB as `d`, and delete `c` and `d`.
- Right: about 200 MiB is left, and `clearing` goes back to 0. README.md says "All of their space comes back". At the least, `d`'s should, since it was uploaded after the damage.
- Seen: each `DELETE` got `OK`, but four minutes later `USAGE` gave `1 209716242 3`, and the folder held 927 MiB besides the reserve. Damage at 2 and at 10 MiB did the same. In a like trial, 1,749 MiB stayed for 200 MiB of recordings, and a restart didn't help. With damage at 100 or 180 MiB, each deletion was cleared within 11 s. The log does name the damaged file, and says to copy it from a backup, but README.md gives no way to make one.

### For the owner to decide

- **A rig that dies between runs has its recording finished for good.** A program that was piped into `upload` was killed after 4 of its 10 runs. `upload` returned normally, `STATUS` said `finished`, and uploading all 10 then got `ERR finished`. Should the end of a pipe be enough to finish a recording?
- **With the wrong width, analysts are served mixed channels.** One run of two channels with width 2 was uploaded with width 4. The rig got `ERR partial` at the end, but channel 0 still reads as both channels' samples in turn, with `OK`. The server can't tell until the run ends. Should README.md warn of that?
- **`delete` fails once if the archived copy takes over ten minutes to read.** It raised `ConnectionError`. A second call on the same `Client` read it all again, and worked. Is that acceptable?

### Tried, with no bug found

- A full disk, simulated by failing the built server's writes beyond a quota. It was filled by six rigs at once, or shrunk in the middle of an upload, with kills while it was full and a rig that kept retrying. Deleting and clearing always worked, uploads then had room, and the channels that were checked read exactly.
- 48 analysts reading at once beside a rig: 2 GiB of 512 channels, one long channel, channels that were never on, flickering and scanning rigs, and a million pauses. Memory peaked at 134 MiB. One channel of 11 GiB took 1 to 4 s to read.
- Deleting some of ten recordings that were uploaded side by side, deleting under a stalled reader, and eight SIGTERMs while clearing. 8,000 tiny recordings deleted together took 92 s to clear.
- 40,000 pieces of about 1 KiB, read as they arrived, with no slowing. 301,000 runs of no instants. Pieces of one byte sent without waiting, with CRLF and a half-closed connection.
- Every connection in use with `--memory` 256, 1024 and 8192, and only 256 or 1,024 file descriptors. Analysts got just three quarters each time.

Still not tried: a real power failure, a really full disk, callers from Internet addresses, and a store of over 45 GiB. What README.md calls proved wasn't checked again.

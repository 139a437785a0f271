# Notes

## Rules that must always hold
1. I get back each sample with the value, the channel and the instant that it was recorded with, however my upload was cut into pieces.
2. When a channel was off, I'm told of a gap and never given zeros. Real zeros aren't a gap, and nor are samples that are deleted, damaged or still to be uploaded.
3. Once a piece is acknowledged, no command but DELETE takes it back, no crash or power failure loses it, and I can resume from the byte after it.
4. A piece that's damaged, repeated or out of order changes nothing.
5. Every part of a read is true of the recording that the read began on, and reads the same later, until that recording is deleted.
6. The server keeps within its memory budget, however long and however many the recordings are. A good piece that it has no memory for gets `ERR busy`, and never just loses its connection.
7. A good recording is accepted however it's cut, and whenever a piece is acknowledged, there's still a way to continue and finish.
8. My upload never fails just because its source is slow.
9. Analysts never hold more than their share of the connections, and a place that's given up is never lost.
10. I never delete more than I've archived: DELETE needs the size and the checksum of all that the server has received.
11. A recording is whole or gone. Once I'm told that it's deleted, none of it comes back, and no other recording has changed, including a later one of the same name.
12. A recording has exactly one name, and renaming changes nothing else about it. After a crash with no reply, that's either the old name or the new.
13. Damaged samples are never served, and never stop the server. The exception is damage in the store's log, since starting without that would break rule 3.

## Other rules

### Access
- Every token can read every recording. Any uploader can add to any that's open, or finish it for good.
- A token that's in both ANALYSTS and UPLOADERS can only read, and counts as an analyst's.
- A connection counts once, by the token that it last gave. An analyst's place is free again when it signs in as an uploader, or ends in any way.
- Nobody who has signed in is thrown off to make room for another connection. One that hasn't signed in may be.
- After 30 wrong tokens from an address on the Internet, tokens of under 16 bytes are refused from it for a while. Right tokens never count toward that, even if they get `ERR busy`.

### Waits
- A write gets `ERR busy` once it has waited 90 seconds for room to receive a piece of over 64 KiB, 30 seconds for its turn to be saved, or a minute for memory. Memory counts as short while the store holds over 60% of the budget.
- A piece has two minutes to arrive once there's room for it. A connection is closed with no reply after that, after a minute's silence inside a request, or after ten minutes between requests.

### Pieces and reads
- A piece or a read is tied to its recording when the server reads its line. If that recording is then renamed, the piece gets `ERR finished`.
- A piece for a name that was free then goes to the first recording that's created with that name while it arrives, if that's still open. Otherwise it gets `ERR missing`, even if that recording has been finished, or another has been renamed to that name.
- A piece with several faults gets the first of `missing`, `finished`, `offset`, `checksum` and `format`.
- A repeated piece gets `ERR offset`, a repeated CREATE `ERR exists` and a repeated DELETE or RENAME `ERR missing`, but a repeated FINISH gets `OK`.
- A recording that stops in the middle of a run stays open, and its complete instants can still be read. That includes one whose header promises more frames than any disk holds.
- So does one that an earlier version left stuck in a wrong header. Any next piece gets `ERR format`, even an empty one, and FINISH gets `ERR partial`.
- A gap comes as one part, even for a channel that was never on. Unbroken samples may come as several, which can be split differently from one read to the next.

### The disk
- A name that a deletion or a renaming frees stays on disk, with the number of times that it has been freed. No request shows it.
- RENAME frees no space, so on a full disk it gets `ERR down`, as an upload does.
- A deleted recording that clearing passed over for damage is tried again at each start.

### The Python client
- It refuses to upload an empty file. If it's given a request during a read, it ends that read.
- While it waits for a source, it sends `AUTH` every few seconds, and so keeps its connection and its place. If sending fails during a pause, `upload` raises that when the source next gives bytes or ends.

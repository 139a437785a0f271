# Notes

## Open questions
- Is it enough that damage is mended from a copy? The store can't rewrite or drop a damaged file, so one can keep space from coming back and stop all writes. And a damaged log keeps the server from starting, even if the flipped bit is in a sample: there rule 3 outranks rule 16, since starting would take back acknowledged pieces. Doing better means keeping the samples outside the store, which is a new design.

## Rules that must always hold
1. I get back each sample with the value, the channel and the instant that it was recorded with, however my upload was cut into pieces.
2. When a channel was off, I'm told of a gap and never given zeros. Real zeros aren't a gap, and nor is a period that hasn't been uploaded yet.
3. Once a piece is acknowledged, no command but DELETE takes it back, no crash or power failure loses it, and I can resume from the byte after it.
4. A piece that's damaged, repeated or out of order changes nothing.
5. What I've read once reads the same later, while the upload goes on and after it, until the recording is deleted.
6. The server keeps within its memory budget, however long and however many the recordings are.
7. Whenever a piece of mine is acknowledged, there's still a way to continue that recording and finish it.
8. A good recording is accepted however it's cut.
9. Analysts never hold more than their share of the connections, and a place that's given up is never lost.
10. Deleting a recording never changes any other, including a later one of the same name.
11. A recording is whole or gone. Once I'm told that it's deleted, none of it comes back.
12. Every part of a read is true of the recording that the read began on. Deleted samples are never reported as a gap.
13. I never delete more than I've archived: DELETE needs the size and the checksum of all that the server has received.
14. Renaming changes nothing about a recording but its name.
15. A recording has exactly one name. After a crash with no reply, that's either the old one or the new.
16. Damaged samples never stop the server, and are never served as samples or as a gap.
17. A good piece never loses its connection for lack of memory.
18. My upload never fails just because its source is slow.

## Other rules
- The format in README.md is the only one, so an uploader converts whatever its rig writes.
- Every token can read every recording. Any uploader can add to any that's open, or finish it for good, and can delete any, or rename any that's finished.
- A header may promise more frames than any disk holds. Such a recording can be continued, read and deleted, but in practice never finished.
- A piece or a read is tied to its recording when the server reads its line. If that recording is then deleted, it gets `ERR missing`, even if the name has been taken again. If it's renamed, the read carries on to its end, and the piece gets `ERR finished`.
- A piece for a name that no recording had gets `ERR missing`, even if one is renamed to that while the piece arrives. If one is created with that name meanwhile, and is still open, the piece goes to it.
- A deleted recording counts as `clearing` until its disk space has been given back. One that was passed over for damage is tried again at each start.
- A name that a deletion or a renaming frees stays on disk, with the number of times that it has been freed. No request shows it.
- RENAME frees no space, so on a full disk it gets `ERR down`, as an upload does.
- An instant is served only once its whole frame has arrived. The bytes of a cut frame are saved, and wait for the rest.
- A recording that stops in the middle of a run stays open, and its complete instants can still be read.
- A piece with several faults gets the first of `missing`, `finished`, `offset`, `checksum` and `format`.
- A recording that an earlier version left stuck in a wrong header stays open, and its complete instants can be read. Any next piece gets `ERR format`, even an empty one, and FINISH gets `ERR partial`.
- A repeated piece gets `ERR offset`, a repeated CREATE `ERR exists` and a repeated DELETE or RENAME `ERR missing`, but a repeated FINISH gets `OK`.
- A gap comes as one part. Unbroken samples may come as several, which can be split differently from one read to the next.
- A channel that was never on reads as one gap.
- A token that's in both ANALYSTS and UPLOADERS can only read, and counts as an analyst's.
- A connection counts once, by the token that it last gave. An analyst's place is free again when it signs in as an uploader, or ends in any way.
- Nobody who has signed in is thrown off to make room for another connection. One that hasn't signed in may be.
- At most 16 pieces of over 64 KiB are received at once, first come, first served, or 4 while the store holds over 60% of the budget. Another waits its turn, and gets `ERR busy` after 90 seconds.
- Any write waits up to a minute for memory, and then gets `ERR busy`.
- A piece has two minutes to arrive once its turn has come. A connection is closed with no reply after that, after a minute's silence inside a request, or after ten minutes between requests.
- After 30 wrong tokens from an address on the Internet, tokens of under 16 bytes are refused from it for a while. Right tokens never count toward that, even if they get `ERR busy`.
- The Python client refuses to upload an empty file. If it's given a request during a read, it ends that read.
- While the client waits for a source, it sends `AUTH` every few seconds, and so keeps its connection and its place. If sending fails during a pause, `upload` raises that when the source next gives bytes or ends.

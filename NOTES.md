# Notes

## Open questions
- **What do the rigs write?** SPEC.md names no format, so the server has a small one of its own (README.md), which an uploader converts to. A sample is 1 to 8 opaque bytes, an instant is a count of the rig's sampling ticks, and channels are numbered from 0 to 4,095.
- **May a recording ever be deleted?** SPEC.md doesn't say, so none can be, and the disk only fills.
- **Who may see or add to a recording?** For now every token can read them all, and every uploader can add to any that's open.

## Rules that must always hold
1. I get back each sample with the value, the channel and the instant that it was recorded with, however my upload was cut into pieces.
2. When a channel was off, I'm told of a gap and never given zeros. Real zeros aren't a gap, and nor is a period that hasn't been uploaded yet.
3. Once a piece is acknowledged, no crash or power failure loses it, and I can resume from the byte after it.
4. A piece that's damaged, repeated or out of order changes nothing.
5. What I've read once reads the same later, while the upload goes on and after it.
6. The server keeps within its memory budget, however long and however many the recordings are.

## Other rules
- An instant is served only once its whole frame has arrived. The bytes of a cut frame are saved, and wait for the rest.
- A recording that stops in the middle of a run stays open, and its complete instants can still be read.
- A header is checked once enough of it has arrived. If its acknowledged beginning is what's wrong, the recording can go no further, and the rest has to be uploaded under a new name.
- A repeated piece gets `ERR offset` and a repeated CREATE gets `ERR exists`, but a repeated FINISH gets `OK`.
- A gap comes as one part. Unbroken samples may come as several, which can be split differently from one read to the next.
- A channel that was never on reads as one gap.
- A token that's in both ANALYSTS and UPLOADERS can only read.
- At most 16 pieces of over 64 KiB are received at once. Another waits its turn, and gets `ERR busy` after 90 seconds.

// Decides when a recording's chunks are rearranged into blocks. A larger batch gives longer blocks,
// but all of it has to be in memory at once, and so does each block when it's read.
import bytes { Bytes }
import ./stream { Run }
import ./units { Channel, max_channels }

pub data Limits {
  // These are in bytes. A batch can go over them by one chunk.
  batch: Size = 4 << 20,
  block: Size = 64 << 10,

  // A change that has saved this many blocks begins no more batches.
  new_blocks: Size = max_channels,
}

// Roughly what each of these takes besides its samples. Counting them keeps the batch small even if
// the pieces are tiny, or the channels change at every instant.
const chunk_overhead = 1_024
const run_overhead = 128
const stretch_overhead = 64

pub type Batch { size: Size = 0, block_size: Size = 0, last_channels: List<Channel> = [] }

pub Batch is Bytes

pub fn Batch.new() -> Batch { Batch {} }

pub fn Batch.add_chunk(edit self, runs: [Run]) {
  @size += chunk_overhead
  for run in runs {
    Run { header, width, .. } = run
    @size += run_overhead
    if not header.channels.is_empty() {
      overhead = if header.channels == @last_channels { 0 } else { stretch_overhead }
      per_channel = (header.end - header.start) * width + overhead
      @size += per_channel * header.channels.size
      @block_size += per_channel
    }

    @last_channels = header.channels
  }
}

pub fn Batch.is_full(self, limits: Limits) -> Bool {
  @size >= limits.batch or @block_size >= limits.block
}

// Turns frames, which are ordered by time, into blocks, which each hold one channel.
import server/store
import ./stream { Run }
import ./units { Channel, Instant, Width }

// One channel's samples at every instant from `start` up to `end`.
pub data Stretch { start: Instant, end: Instant, width: Width, samples: List<u8> }
  where start <= end and samples.size == (i128(end) - start) * width

// Some stretches of one channel, in order. It was off between them, and nothing is stored for that.
// They share one list of samples, because a list for each takes too much memory when they're short.
pub type Block { width: Width, spans: List<Span> = [], samples: List<u8> = [] }

pub Block is store.Row

// A stretch whose samples begin at `offset` in its block's.
data Span { start: Instant, end: Instant, offset: Size } where start <= end

// Adds each of the run's samples to its channel's block.
pub fn add_run(edit blocks: Map<Channel, Block>, run: Run) {
  for position, channel in run.header.channels {
    blocks.get_or_insert(channel, Block { width: run.width }).add(column(run, position))
  }
}

// Returns none if the channel is off during the run.
pub fn stretch_of(run: Run, channel: Channel) -> Stretch? {
  column(run, try run.header.channels.find(channel))
}

// Returns the parts of the stretches that are from `from` up to `to`.
pub fn clip(stretches: [Stretch], from: Instant, to: Instant) -> List<Stretch> {
  stretches.filter_map(stretch => stretch.clip(from, to))
}

// The instant after the block's last sample.
pub fn Block.end(self) -> Instant {
  require not @spans.is_empty()

  @spans[@spans.size - 1].end
}

// The number of bytes of samples.
pub fn Block.size(self) -> Int { @samples.size }

pub fn Block.stretches(self) -> List<Stretch> {
  @spans.map(span => {
    samples = @samples[span.offset..span.offset + (span.end - span.start) * @width]
    Stretch { start: span.start, end: span.end, width: @width, samples }
  })
}

fn Block.add(edit self, stretch: Stretch) {
  require stretch.width == @width

  last = @spans.size - 1
  if last >= 0 and @spans[last].end == stretch.start {
    @spans[last].end = stretch.end
  } else {
    @spans.push(Span { start: stretch.start, end: stretch.end, offset: @samples.size })
  }

  @samples.extend(stretch.samples)
}

fn Stretch.clip(self, from: Instant, to: Instant) -> Stretch? {
  (start, end) = (max(@start, from), min(@end, to))
  if start >= end { return none }
  samples = @samples[(start - @start) * @width..(end - @start) * @width]
  Stretch { start, end, width: @width, samples }
}

// Takes the sample at one position from each of the run's frames.
fn column(run: Run, position: Size) -> Stretch {
  require position < run.header.channels.size

  Run { header, width, frames } = run
  length = header.end - header.start
  var samples = List.filled(length * width, u8(0))
  for frame in 0..length {
    source = (frame * header.channels.size + position) * width
    for byte in 0..width { samples[frame * width + byte] = frames[source + byte] }
  }

  Stretch { start: header.start, end: header.end, width, samples }
}

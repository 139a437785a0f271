// Turns frames, which are ordered by time, into blocks, which each hold one channel.
import ./stream { Run }
import ./units { Channel, Instant, Width }

// One channel's samples at every instant from `start` up to `end`.
pub data Stretch { start: Instant, end: Instant, width: Width, samples: List<u8> }
  where start <= end and samples.size == (i128(end) - start) * width

// Some stretches of one channel, in order. It was off between them, and nothing is stored for that.
pub data Block { stretches: List<Stretch> = [] }

// Adds each of the run's samples to its channel's block.
pub fn add_run(edit blocks: Map<Channel, Block>, run: Run) {
  for position, channel in run.header.channels {
    blocks.get_or_insert(channel, Block {}).add(column(run, position))
  }
}

// Returns none if the channel is off during the run.
pub fn stretch_of(run: Run, channel: Channel) -> Stretch? {
  column(run, try run.header.channels.find(channel))
}

// Returns the parts of the stretches that are from `from` up to `to`.
pub fn clip(stretches: [Stretch], from: Instant, to: Instant) -> List<Stretch> {
  stretches.filter_map(stretch => stretch.clip(from, to))
}

// The instant after the block's last sample.
pub fn Block.end(self) -> Instant {
  require not @stretches.is_empty()

  @stretches[@stretches.size - 1].end
}

// The number of bytes of samples.
pub fn Block.size(self) -> Int { @stretches.sum(stretch => stretch.samples.size) }

fn Block.add(edit self, take stretch: Stretch) {
  last = @stretches.size - 1
  if last >= 0 and @stretches[last].is_continued_by(stretch) {
    @stretches[last].extend(stretch)
  } else {
    @stretches.push(stretch)
  }
}

fn Stretch.is_continued_by(self, next: Stretch) -> Bool {
  next.start == @end and next.width == @width
}

fn Stretch.extend(edit self, next: Stretch) {
  require @is_continued_by(next)

  @samples.extend(next.samples)
  @end = next.end
}

fn Stretch.clip(self, from: Instant, to: Instant) -> Stretch? {
  (start, end) = (max(@start, from), min(@end, to))
  if start >= end { return none }
  samples = @samples[(start - @start) * @width..(end - @start) * @width]
  Stretch { start, end, width: @width, samples }
}

// Takes the sample at one position from each of the run's frames.
fn column(run: Run, position: Size) -> Stretch {
  require position < run.header.channels.size

  Run { header, width, frames } = run
  length = header.end - header.start
  var samples = List.filled(length * width, u8(0))
  for frame in 0..length {
    source = (frame * header.channels.size + position) * width
    for byte in 0..width { samples[frame * width + byte] = frames[source + byte] }
  }

  Stretch { start: header.start, end: header.end, width, samples }
}

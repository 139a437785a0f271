// Turns frames, which are ordered by time, into blocks, which each hold one channel.
part proofs/blocks

import server/store
import ./meaning { SampleByte }
import ./stream { Run }
import ./units { Channel, Instant, Width }

// One channel's samples at every instant from `start` up to `end`.
pub data Stretch { start: Instant, end: Instant, width: Width, samples: List<u8> }
  where start <= end and samples.size == (i128(end) - start) * width

// Some stretches of one channel, in order. It was off between them, and nothing is stored for that.
// They share one list of samples, because a list for each takes too much memory when they're short.
pub type Block { width: Width, spans: List<Span> = [], samples: List<u8> = [] }
  claim every span in @spans { span.end_offset(@width) <= @samples.size }
  claim if @spans.last() is some(span) { span.end_offset(@width) == @samples.size }

pub Block is store.Row

// A stretch whose samples begin at `offset` in its block's.
data Span { start: Instant, end: Instant, offset: Size } where start <= end

fn Span.end_offset(self, width: Width) -> i128 { @offset + (i128(@end) - @start) * width }

pub fn add_runs(edit blocks: Map<Channel, Block>, runs: [Run]) {
  claim every channel: Channel, byte: SampleByte {
    blocks_have(blocks, channel, byte)
      == (blocks_have(old blocks, channel, byte) or stream.runs_have(runs, channel, byte))
  }

  claim every width: Int, from: Int, start: Int, end: Int {
    if from <= start <= end
        and blocks_fit(old blocks, width, from, start)
        and stream.runs_fit(runs, width, start, end) {
      blocks_fit(blocks, width, from, end)
    }
  }

  for i, run in runs {
    invariant every width: Int, from: Int, start: Int, end: Int {
      if from <= start <= end
          and blocks_fit(old blocks, width, from, start)
          and stream.runs_fit(runs, width, start, end) {
        blocks_fit(blocks, width, from, if i == 0 { start } else { runs[i - 1].header.end })
      }
    }

    add_run(edit blocks, run)
  }
}

// Adds each of the run's samples to its channel's block.
fn add_run(edit blocks: Map<Channel, Block>, run: Run) {
  claim every channel: Channel, byte: SampleByte {
    blocks_have(blocks, channel, byte)
      == (blocks_have(old blocks, channel, byte) or run.has(channel, byte))
  }

  // A run that comes after all that the blocks have keeps them in order.
  claim every from: Int {
    if comes_after(old blocks, from, run) { blocks_fit(blocks, run.width, from, run.header.end) }
  }

  for position, channel in run.header.channels {
    invariant every from: Int, other: Channel {
      if comes_after(old blocks, from, run) and blocks.get(other) is some(block) {
        block.fits(run.width, from, run.header.end)
          and (run.header.channels[..position].has(other)
            or block.fits(run.width, from, run.header.start))
      }
    }

    invariant every other: Channel, byte: SampleByte {
      blocks_have(blocks, other, byte)
        == (blocks_have(old blocks, other, byte) or any done in 0..position {
          run.header.channels[done] == other and run.column_has(done, byte)
        })
    }

    blocks.get_or_insert(channel, Block { width: run.width }).add(column(run, position))
  }
}

// Returns a stretch for each of the runs in which the channel is on.
pub fn stretches_of(runs: [Run], channel: Channel) -> List<Stretch> {
  claim every width: Int, from: Int, to: Int {
    if stream.runs_fit(runs, width, from, to) { stretches_fit(result, width, from, to) }
  }

  claim if every run in runs { run.header.has_no_repeats() } {
    every byte: SampleByte {
      stretches_have(result, byte) == stream.runs_have(runs, channel, byte)
    }
  }

  runs.filter_map(run => stretch_of(run, channel))
}

// Returns none if the channel is off during the run.
fn stretch_of(run: Run, channel: Channel) -> Stretch? {
  claim (result is not none) == run.header.channels.has(channel)
  claim if result is some(stretch) {
    stretch.start == run.header.start
      and stretch.end == run.header.end
      and stretch.width == run.width
      and every byte: SampleByte {
        if stretch.has(byte) { run.has(channel, byte) }
      }
  }

  // Nor is any byte lost. The decoder never gives a run that lists a channel twice.
  claim if run.header.has_no_repeats() {
    every byte: SampleByte {
      (result is some(stretch) and stretch.has(byte)) == run.has(channel, byte)
    }
  }

  column(run, try run.header.channels.find(channel))
}

// Returns the parts of the stretches that are from `from` up to `to`.
pub fn clip(stretches: [Stretch], from: Instant, to: Instant) -> List<Stretch> {
  claim every byte: SampleByte {
    stretches_have(result, byte) == (from <= byte.instant < to and stretches_have(stretches, byte))
  }

  claim every width: Int, start: Int, end: Int {
    if stretches_fit(stretches, width, start, end) {
      stretches_fit(result, width, max(start, from), min(end, to))
    }
  }

  stretches.filter_map(stretch => stretch.clip(from, to))
}

// The number of bytes of samples.
pub fn Block.size(self) -> Int { @samples.size }

// A block of very short stretches is mostly spans, each of which is three 8-byte numbers.
pub fn Block.size_in_memory(self) -> Int { @samples.size + 24 * @spans.size }

pub fn Block.stretches(self) -> List<Stretch> {
  claim every byte: SampleByte { stretches_have(result, byte) == @has(byte) }
  claim every width: Int, from: Int, to: Int {
    if @fits(width, from, to) { stretches_fit(result, width, from, to) }
  }

  @spans.map(span => {
    samples = @samples[span.offset..Int(span.end_offset(@width))]
    Stretch { start: span.start, end: span.end, width: @width, samples }
  })
}

fn Block.add(edit self, stretch: Stretch) {
  require stretch.width == @width
  claim every byte: SampleByte { @has(byte) == ((old self).has(byte) or stretch.has(byte)) }
  claim every from: Int {
    if from <= stretch.start < stretch.end and (old self).fits(@width, from, stretch.start) {
      @fits(@width, from, stretch.end)
    }
  }

  last = @spans.size - 1
  if last >= 0 and @spans[last].end == stretch.start {
    @spans[last].end = stretch.end
  } else {
    @spans.push(Span { start: stretch.start, end: stretch.end, offset: @samples.size })
  }

  @samples.extend(stretch.samples)
}

fn Stretch.clip(self, from: Instant, to: Instant) -> Stretch? {
  claim every byte: SampleByte {
    (result is some(part) and part.has(byte)) == (from <= byte.instant < to and @has(byte))
  }

  claim if result is some(part) { part.fits(@width, max(@start, from), min(@end, to)) }

  (start, end) = (max(@start, from), min(@end, to))
  if start >= end { return none }
  samples = @samples[(start - @start) * @width..(end - @start) * @width]
  Stretch { start, end, width: @width, samples }
}

// Takes the sample at one position from each of the run's frames.
fn column(run: Run, position: Size) -> Stretch {
  require position < run.header.channels.size
  claim every byte: SampleByte { result.has(byte) == run.column_has(position, byte) }
  claim result.start == run.header.start
    and result.end == run.header.end
    and result.width == run.width

  Run { header, width, frames } = run
  length = header.end - header.start
  var samples = List.filled(length * width, u8(0))
  for frame in 0..length {
    source = (frame * header.channels.size + position) * width
    for index in 0..width { samples[frame * width + index] = frames[source + index] }
  }

  stretch = Stretch { start: header.start, end: header.end, width, samples }
  prove every byte: SampleByte { stretch.has(byte) == run.column_has(position, byte) } by {
    copy_is_column(run, position, stretch, byte)
  }

  stretch
}

// ## What each form of the data means, for the claims

pub spec fn Stretch.has(self, byte: SampleByte) -> Bool {
  byte.is_within(@start, @end, @width) and byte.is_at(@samples, (byte.instant - @start) * @width)
}

pub spec fn stretches_have(stretches: [Stretch], byte: SampleByte) -> Bool {
  any stretch in stretches { stretch.has(byte) }
}

spec fn Span.has(self, samples: [u8], width: Int, byte: SampleByte) -> Bool {
  byte.is_within(@start, @end, width)
    and byte.is_at(samples, @offset + (byte.instant - @start) * width)
}

pub spec fn Block.has(self, byte: SampleByte) -> Bool {
  any span in @spans { span.has(@samples, @width, byte) }
}

pub spec fn blocks_have(blocks: Map<Channel, Block>, channel: Channel, byte: SampleByte) -> Bool {
  blocks.get(channel) is some(block) and block.has(byte)
}

// ## That nothing comes twice or out of order, and all of it is between `from` and `to`

pub spec fn Stretch.fits(self, width: Int, from: Int, to: Int) -> Bool {
  @width == width and from <= @start < @end <= to
}

pub spec fn stretches_fit(stretches: [Stretch], width: Int, from: Int, to: Int) -> Bool {
  every j, stretch in stretches {
    stretch.fits(width, from, to) and every i in 0..j { stretches[i].end <= stretch.start }
  }
}

pub spec fn Block.fits(self, width: Int, from: Int, to: Int) -> Bool {
  @width == width and every j, span in @spans {
    from <= span.start < span.end <= to and every i in 0..j { @spans[i].end <= span.start }
  }
}

pub spec fn blocks_fit(blocks: Map<Channel, Block>, width: Int, from: Int, to: Int) -> Bool {
  every channel: Channel {
    if blocks.get(channel) is some(block) { block.fits(width, from, to) }
  }
}

spec fn comes_after(blocks: Map<Channel, Block>, from: Int, run: Run) -> Bool {
  run.fits(run.width, from, run.header.end)
    and blocks_fit(blocks, run.width, from, run.header.start)
}

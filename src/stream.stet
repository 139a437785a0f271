// Decodes the bytes of a recording, which may be cut anywhere.
//
// A recording is a series of runs. Each has a header, and then a frame for each of its instants. A
// frame is one sample from each of the run's channels, in the order that the header lists them.
part proofs/stream, proofs/cut_header

import bytes { Bytes }
import ./meaning { Ending, Layout, SampleByte }
import ./rejection { Rejection }
import ./units { Channel, Instant, Width, max_channels }

// A header is a u64 start, a u64 end and a u16 count, and then that many u16 channels.
const fixed_header_size = 18

// Says which channels are on from `start` up to `end`. All the others are off.
pub data Header { start: Instant, end: Instant, channels: List<Channel> }
  where start <= end and channels.size <= max_channels

// The whole frames of a run, or of a part of one.
pub data Run { header: Header, width: Width, frames: List<u8> }
  where frames.size == (i128(header.end) - header.start) * (header.channels.size * width)

pub type Decoder {
  pub readonly width: Width,

  // The part of the current run that's still to come. If that's empty, a header is next.
  awaited: Header = Header { start: 0, end: 0, channels: [] },

  // The beginning of a header or a frame that was cut.
  pub readonly carry: List<u8> = [],

  // The size of the whole headers so far. Earlier versions didn't count it, so use only its growth.
  pub readonly header_bytes: Size = 0,
}

pub Decoder is Bytes

pub fn Decoder.new(width: Width) -> Decoder { Decoder { width } }

// Every instant before this one has been decoded.
pub fn Decoder.complete_until(self) -> Instant { @awaited.start }

pub fn Decoder.is_between_runs(self) -> Bool { @awaited.is_empty() and @carry.is_empty() }

// Returns the frames that these bytes complete. If it fails, discard the decoder.
pub fn Decoder.feed(edit self, piece: [u8]) -> List<Run> {
  // Whatever bytes come later, the cut after this piece doesn't add, lose or move any sample.
  claim if succeeds {
    every later: [u8], channel: Channel, byte: SampleByte {
      (old self).would_find(piece + later, channel, byte)
        == (runs_have(result, channel, byte) or @would_find(later, channel, byte))
    }
  }

  // No whole header or frame is held back.
  claim if succeeds {
    if @awaited.is_empty() {
      @awaited.layout(@width).next(@carry) is none
    } else {
      @carry.size < @awaited.channels.size * @width
    }
  }

  // It takes just the pieces after which the recording can still be good, wherever they're cut.
  claim succeeds == (old self).would_take(piece)
  claim if fails { fails :format }
  claim if fails {
    every later: [u8] { not (old self).would_take(piece + later) }
  }

  claim if succeeds {
    every later: [u8] { (old self).would_take(piece + later) == @would_take(later) }
  }

  // It's between runs exactly when the bytes so far are the whole of a good recording.
  claim if succeeds { @would_end_well([]) == @is_between_runs() }
  claim if succeeds {
    every later: [u8] {
      (old self).would_end_well(piece + later) == @would_end_well(later)
    }
  }

  // An instant is complete exactly when its whole frame has arrived.
  claim if succeeds { @would_complete([]) == @complete_until() }
  claim if succeeds {
    every later: [u8] {
      (old self).would_complete(piece + later) == @would_complete(later)
    }
  }

  // No instant comes twice or out of order.
  claim if succeeds {
    @width == old @width and (old self).complete_until() <= @complete_until()
  }

  claim if succeeds and (old self).is_valid() {
    @is_valid() and runs_fit(result, @width, (old self).complete_until(), @complete_until())
  }

  input = @carry + piece
  var runs = List<Run>(), at: Size = 0
  loop {
    invariant at <= input.size
    invariant (old @awaited).start <= @awaited.start
    invariant if (old self).is_valid() {
      @awaited.has_no_repeats() and runs_fit(runs, @width, (old @awaited).start, @awaited.start)
    }

    // What's left has the same samples, good beginnings, good endings and complete instants.
    invariant every later: [u8], channel: Channel, byte: SampleByte {
      (old @awaited).layout(@width).stream_has(input + later, channel, byte)
        == (runs_have(runs, channel, byte)
          or @awaited.layout(@width).stream_has(input[at..] + later, channel, byte))
    }

    invariant every later: [u8] {
      (old self).would_take(piece + later)
        == @awaited.layout(@width).is_well_formed(input[at..] + later)
    }

    invariant every later: [u8] {
      (old self).would_end_well(piece + later)
        == @awaited.layout(@width).is_good(input[at..] + later)
    }

    invariant every later: [u8] {
      (old self).would_complete(piece + later)
        == @awaited.layout(@width).complete_until(input[at..] + later)
    }

    proof with_nothing_later(old self, piece, @awaited.layout(@width), input[at..])
    if @awaited.is_empty() {
      proof bad_header_stays_bad(@awaited.layout(@width), input[at..])
      header = parse_header(input[at..], @awaited.end) else break
      proof passing_a_header(@awaited, header, @width, input[at..])
      at += header.size()
      @header_bytes += header.size()
      @awaited = header
    } else {
      run = whole_frames(input[at..], @awaited, @width)
      if run.header.is_empty() { break }
      proof passing_frames(@awaited, run, input[at..])
      @awaited.start = run.header.end
      at += run.frames.size
      runs.push(run)
    }
  }

  proof judging_the_carry(@awaited.layout(@width), input[at..])
  if @awaited.is_empty() { check_cut_header(input[at..], @awaited.end) }
  @carry = input[at..]
  runs
}

fn Header.is_empty(self) -> Bool { @start == @end }

fn Header.size(self) -> Size { fixed_header_size + 2 * @channels.size }

// Returns none if the header hasn't all arrived. Each run has to start where the last one ended,
// which also catches a wrong sample width, since samples then get read as a header.
fn parse_header(input: [u8], start: Instant) -> Header? {
  claim if fails { fails :format }
  claim if succeeds and result is some(header) { header.size() <= input.size }
  claim if succeeds {
    every before: Layout {
      if before.end == start {
        before.next(input)
          == if result is some(header) { some(header.layout(before.width)) } else { none }
      }
    }
  }

  claim every before: Layout {
    if before.end == start {
      succeeds
        == (before.allows_header(input)
          and if before.next(input) is some(next) { next.has_valid_channels() } else { true })
    }
  }

  if input.size < fixed_header_size { return none }
  end = Instant.of(input.load_le64(8)) else fail Rejection.format
  count = Int(input.load_le16(16))
  if input.load_le64(0) != u64(start) or end < start or count > max_channels {
    fail Rejection.format
  }

  list = try input.slice(fixed_header_size, fixed_header_size + 2 * count)
  Header { start, end, channels: parse_channels(list) }
}

fn parse_channels(list: [u8]) -> List<Channel> {
  claim if succeeds {
    result.size == list.size / 2 and every i, channel in result { channel == list.load_le16(2 * i) }
  }

  spec numbers = range_list(0, list.size / 2).map(i => Int(list.le16(2 * i) else 0))
  claim succeeds == (numbers.all_distinct(n => n) and every n in numbers { n < 4_096 })

  var channels = List<Channel>()
  for i in 0..list.size / 2 {
    channels.push(Channel.of(list.load_le16(2 * i)) else fail Rejection.format)
  }

  has_repeats = Set.of(channels).size < channels.size
  if has_repeats { fail Rejection.format }
  channels
}

// Fails unless the rest of this header could still make it good. Its bytes are about to be
// acknowledged, and can't be taken back. `parse_header` has judged the fixed part, if that's whole.
fn check_cut_header(cut: [u8], start: Instant) {
  claim if fails { fails :format and not cut.is_empty() }
  claim every before: Layout {
    if before.end == start and before.allows_header(cut) and before.next(cut) is none {
      succeeds == begins_good_header(before, cut)
    }
  }

  if cut.size < fixed_header_size {
    pause = longest_pause(start)
    proof judging_cut_numbers(cut, pause, start)
    _ = parse_header(cut + pause[cut.size..], start)
  } else {
    proof judging_cut_channels(cut)
    check_cut_channels(cut[fixed_header_size..])
  }
}

// This header has the latest end and the lowest count, so if its bytes can't complete a number that
// was cut, none can.
fn longest_pause(start: Instant) -> List<u8> {
  claim is_longest_pause(result, start)

  var header = List<u8>()
  header.put_le64(u64(start))
  header.put_le64(u64(Int.max_value()))
  header.put_le16(0)
  header
}

// The count is at most `max_channels`, so there are always enough left for those not yet begun.
fn check_cut_channels(list: [u8]) {
  claim succeeds == can_go_on(list)

  listed = parse_channels(list)
  if list.size % 2 == 1 and unlisted_channel(list[list.size - 1], listed) is none {
    fail Rejection.format
  }
}

fn unlisted_channel(low_byte: u8, listed: [Channel]) -> Channel? {
  claim if result is some(channel) {
    channel % 256 == low_byte and not listed.has(channel)
  } else {
    every channel: Channel { channel % 256 != low_byte or listed.has(channel) }
  }

  for high_byte in 0..max_channels / 256 {
    channel = Channel(256 * high_byte + low_byte)
    if not listed.has(channel) { return channel }
  }

  none
}

// Returns as many of the awaited frames as the input has. With no channels on, that's all of them.
fn whole_frames(input: [u8], awaited: Header, width: Width) -> Run {
  frame_size = awaited.channels.size * width
  wanted = awaited.end - awaited.start
  count = if frame_size == 0 { wanted } else { min(wanted, input.size / frame_size) }
  Run {
    header: Header { ..awaited, end: awaited.start + count },
    width,
    frames: input[..count * frame_size],
  }
}

// ## For the claims

pub spec fn Header.layout(self, width: Int) -> Layout {
  Layout { start: @start, end: @end, channels: @channels.map(channel => Int(channel)), width }
}

pub spec fn Run.has(self, channel: Channel, byte: SampleByte) -> Bool {
  @header.layout(@width).frames_have(@frames, channel, byte)
}

pub spec fn Run.column_has(self, position: Int, byte: SampleByte) -> Bool {
  @header.layout(@width).column_has(@frames, position, byte)
}

pub spec fn Header.has_no_repeats(self) -> Bool { @channels.all_distinct(channel => channel) }

pub spec fn Decoder.is_valid(self) -> Bool {
  @awaited.has_no_repeats()
    and @would_complete([]) == @awaited.start
    and @would_end_well([]) == @is_between_runs()
}

pub spec fn Run.fits(self, width: Int, from: Int, to: Int) -> Bool {
  @width == width and from <= @header.start < @header.end <= to and @header.has_no_repeats()
}

// The runs are in order, don't overlap, and are all between `from` and `to`.
pub spec fn runs_fit(runs: [Run], width: Int, from: Int, to: Int) -> Bool {
  every j, run in runs {
    run.fits(width, from, to) and every i in 0..j { runs[i].header.end <= run.header.start }
  }
}

pub spec fn runs_have(runs: [Run], channel: Channel, byte: SampleByte) -> Bool {
  any run in runs { run.has(channel, byte) }
}

pub spec fn Decoder.would_find(self, later: [u8], channel: Channel, byte: SampleByte) -> Bool {
  @awaited.layout(@width).stream_has(@carry + later, channel, byte)
}

pub spec fn Decoder.would_take(self, later: [u8]) -> Bool {
  @awaited.layout(@width).is_well_formed(@carry + later)
}

pub spec fn Decoder.would_end_well(self, later: [u8]) -> Bool {
  @awaited.layout(@width).is_good(@carry + later)
}

pub spec fn Decoder.would_complete(self, later: [u8]) -> Int {
  @awaited.layout(@width).complete_until(@carry + later)
}

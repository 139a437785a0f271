// Decodes the bytes of a recording, which may be cut anywhere.
//
// A recording is a series of runs. Each has a header, and then a frame for each of its instants. A
// frame is one sample from each of the run's channels, in the order that the header lists them.
import bytes { Bytes }
import ./rejection { Rejection }
import ./units { Channel, Instant, Width, max_channels }

// A header is a u64 start, a u64 end and a u16 count, and then that many u16 channels.
const fixed_header_size = 18

// Says which channels are on from `start` up to `end`. All the others are off.
pub data Header { start: Instant, end: Instant, channels: List<Channel> }
  where start <= end and channels.size <= max_channels

// The whole frames of a run, or of a part of one.
pub data Run { header: Header, width: Width, frames: List<u8> }
  where frames.size == (i128(header.end) - header.start) * (header.channels.size * width)

pub type Decoder {
  pub readonly width: Width,

  // The part of the current run that's still to come. If that's empty, a header is next.
  awaited: Header = Header { start: 0, end: 0, channels: [] },

  // The beginning of a header or a frame that was cut.
  carry: List<u8> = [],
}

pub Decoder is Bytes

pub fn Decoder.new(width: Width) -> Decoder { Decoder { width } }

// Every instant before this one has been decoded.
pub fn Decoder.complete_until(self) -> Instant { @awaited.start }

pub fn Decoder.is_between_runs(self) -> Bool { @awaited.is_empty() and @carry.is_empty() }

// Returns the frames that these bytes complete. If it fails, discard the decoder.
pub fn Decoder.feed(edit self, piece: [u8]) -> List<Run> {
  input = @carry + piece
  var runs = List<Run>(), at: Size = 0
  loop {
    if @awaited.is_empty() {
      @awaited = parse_header(input[at..], @awaited.end) else break
      at += fixed_header_size + 2 * @awaited.channels.size
    } else {
      run = whole_frames(input[at..], @awaited, @width)
      if run.header.is_empty() { break }
      @awaited.start = run.header.end
      at += run.frames.size
      runs.push(run)
    }
  }

  @carry = input[at..]
  runs
}

fn Header.is_empty(self) -> Bool { @start == @end }

// Returns none if the header hasn't all arrived. Each run has to start where the last one ended,
// which also catches a wrong sample width, since samples then get read as a header.
fn parse_header(input: [u8], start: Instant) -> Header? {
  if input.size < fixed_header_size { return none }
  end = Instant.of(input.load_le64(8)) else fail Rejection.format
  count = Int(input.load_le16(16))
  if input.load_le64(0) != u64(start) or end < start or count > max_channels {
    fail Rejection.format
  }

  list = try input.slice(fixed_header_size, fixed_header_size + 2 * count)
  Header { start, end, channels: parse_channels(list) }
}

fn parse_channels(list: [u8]) -> List<Channel> {
  var channels = List<Channel>()
  for i in 0..list.size / 2 {
    channels.push(Channel.of(list.load_le16(2 * i)) else fail Rejection.format)
  }

  has_repeats = Set.of(channels).size < channels.size
  if has_repeats { fail Rejection.format }
  channels
}

// Returns as many of the awaited frames as the input has. With no channels on, that's all of them.
fn whole_frames(input: [u8], awaited: Header, width: Width) -> Run {
  frame_size = awaited.channels.size * width
  wanted = awaited.end - awaited.start
  count = if frame_size == 0 { wanted } else { min(wanted, input.size / frame_size) }
  Run {
    header: Header { ..awaited, end: awaited.start + count },
    width,
    frames: input[..count * frame_size],
  }
}

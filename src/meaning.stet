// What the bytes of a recording mean, as README.md gives it. This is only for claims, and shares no
// code with the decoder.

// Says that byte `index` of the sample at `instant` is `value`.
pub spec data SampleByte { instant: Int, index: Int, value: u8 }

pub spec fn SampleByte.is_within(self, start: Int, end: Int, width: Int) -> Bool {
  start <= @instant < end and 0 <= @index < width
}

pub spec fn SampleByte.is_at(self, bytes: [u8], sample_offset: Int) -> Bool {
  0 <= sample_offset + @index < bytes.size and bytes[sample_offset + @index] == @value
}

// How the frames of one run are laid out.
pub spec data Layout { start: Int, end: Int, channels: List<Int>, width: Int }

// A recording begins as if a run had just ended at instant 0.
pub spec fn beginning(width: Int) -> Layout { Layout { start: 0, end: 0, channels: [], width } }

pub spec fn Layout.frames_size(self) -> Int { (@end - @start) * (@channels.size * @width) }

pub spec fn Layout.column_has(self, frames: [u8], position: Int, byte: SampleByte) -> Bool {
  samples_before = (byte.instant - @start) * @channels.size + position
  byte.is_within(@start, @end, @width) and byte.is_at(frames, samples_before * @width)
}

pub spec fn Layout.frames_have(self, frames: [u8], channel: Int, byte: SampleByte) -> Bool {
  any position in 0..@channels.size {
    @channels[position] == channel and @column_has(frames, position, byte)
  }
}

// The layout of the next run, if the input begins with the whole of its header.
pub spec fn Layout.next(self, input: [u8]) -> Layout? {
  if input.size < 18 { return none }
  count = Int(input.load_le16(16))
  if input.size < 18 + 2 * count { return none }
  channels = range_list(0, count).map(i => Int(input.le16(18 + 2 * i) else 0))
  Layout { start: @end, end: input.load_le64(8), channels, width: @width }
}

// The input is this run's frames, and then any number of runs, of which the last may be cut short.
pub spec fn Layout.stream_has(self, input: [u8], channel: Int, byte: SampleByte) -> Bool {
  decreases input.size

  if byte.instant < @end { return @frames_have(input, channel, byte) }
  if not 0 <= @frames_size() <= input.size { return false }
  rest = input[@frames_size()..]
  next = @next(rest) else return false
  next.stream_has(rest[18 + 2 * next.channels.size..], channel, byte)
}

// Whether such an input is the whole of a good recording: every header makes sense, and it ends
// where a run does.
pub spec fn Layout.is_good(self, input: [u8]) -> Bool {
  decreases input.size

  if not 0 <= @frames_size() <= input.size { return false }
  rest = input[@frames_size()..]
  next = @next(rest) else return rest.size == 0
  @has_good_header(rest) and next.is_good(rest[18 + 2 * next.channels.size..])
}

// Any number of bytes, with no limit.
pub spec data Ending { bytes: List<u8> }

// Whether such an input is the beginning of any good recording.
pub spec fn Layout.is_well_formed(self, input: [u8]) -> Bool {
  opaque

  any ending: Ending { @is_good(input + ending.bytes) }
}

// Whether the input begins with a whole header that makes sense after this run.
pub spec fn Layout.has_good_header(self, input: [u8]) -> Bool {
  @allows_header(input) and @next(input) is some(next) and next.has_valid_channels()
}

// Whether the start, the end and the count make sense, if the input has all three.
pub spec fn Layout.allows_header(self, input: [u8]) -> Bool {
  input.size < 18
    or (input.load_le64(0) == @end
      and @end <= input.load_le64(8) < 1 << 63
      and input.load_le16(16) <= 4_096)
}

pub spec fn Layout.has_valid_channels(self) -> Bool {
  @channels.all_distinct(channel => channel) and every channel in @channels { channel < 4_096 }
}

// The first instant whose frame isn't all in such an input.
pub spec fn Layout.complete_until(self, input: [u8]) -> Int {
  decreases input.size

  frame_size = @channels.size * @width
  if not 0 <= @frames_size() <= input.size { return @start + input.size / frame_size }
  rest = input[@frames_size()..]
  next = @next(rest) else return @end
  next.complete_until(rest[18 + 2 * next.channels.size..])
}

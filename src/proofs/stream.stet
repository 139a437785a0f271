// Neither step of `Decoder.feed` changes what the rest of the recording means.
part of stream

proof fn header_keeps_byte(
  awaited: Header,
  next: Header,
  width: Width,
  input: [u8],
  later: [u8],
  channel: Channel,
  byte: SampleByte,
) {
  require awaited.is_empty()
  require awaited.layout(width).next(input) == some(next.layout(width))
  require next.size() <= input.size
  claim awaited.layout(width).stream_has(input + later, channel, byte)
    == next.layout(width).stream_has(input[next.size()..] + later, channel, byte)

  prove awaited.layout(width).next(input + later) == some(next.layout(width))
}

proof fn frames_keep_byte(
  awaited: Header,
  run: Run,
  input: [u8],
  later: [u8],
  channel: Channel,
  byte: SampleByte,
) {
  require run.header.start == awaited.start and run.header.end <= awaited.end
  require run.header.channels == awaited.channels
  require run.frames.size <= input.size and run.frames == input[..run.frames.size]

  spec before = awaited.layout(run.width)
  spec after = Layout { ..before, start: run.header.end }
  spec rest = input[run.frames.size..] + later
  claim before.stream_has(input + later, channel, byte)
    == (run.has(channel, byte) or after.stream_has(rest, channel, byte))

  prove before.frames_size() == run.frames.size + after.frames_size()
  prove every position in 0..awaited.channels.size {
    before.column_has(input + later, position, byte)
      == (run.column_has(position, byte) or after.column_has(rest, position, byte))
  }
}

proof fn header_keeps_form(before: Layout, next: Layout, input: [u8], later: [u8]) {
  spec size = 18 + 2 * next.channels.size

  require before.start == before.end and before.next(input) == some(next) and size <= input.size
  require before.allows_header(input) and next.has_valid_channels()

  claim before.is_well_formed(input + later) == next.is_well_formed(input[size..] + later)
  claim before.complete_until(input + later) == next.complete_until(input[size..] + later)

  prove before.next(input + later) == some(next)
}

proof fn frames_keep_form(before: Layout, after: Layout, size: Int, input: [u8], later: [u8]) {
  require after == Layout { ..before, start: after.start }
  require before.start <= after.start <= before.end and before.width > 0
  require size == (after.start - before.start) * (before.channels.size * before.width)
  require 0 <= size <= input.size
  claim before.is_well_formed(input + later) == after.is_well_formed(input[size..] + later)
  claim before.complete_until(input + later) == after.complete_until(input[size..] + later)

  prove before.frames_size() == size + after.frames_size()
}

proof fn passing_a_header(awaited: Header, next: Header, width: Width, input: [u8]) {
  require awaited.is_empty()
  require awaited.layout(width).next(input) == some(next.layout(width))
  require next.size() <= input.size
  require awaited.layout(width).allows_header(input) and next.layout(width).has_valid_channels()
  claim every later: [u8] {
    awaited.layout(width).is_well_formed(input + later)
        == next.layout(width).is_well_formed(input[next.size()..] + later)
      and awaited.layout(width).complete_until(input + later)
        == next.layout(width).complete_until(input[next.size()..] + later)
  } by {
    header_keeps_form(awaited.layout(width), next.layout(width), input, later)
  }

  claim every later: [u8], channel: Channel, byte: SampleByte {
    awaited.layout(width).stream_has(input + later, channel, byte)
      == next.layout(width).stream_has(input[next.size()..] + later, channel, byte)
  } by {
    header_keeps_byte(awaited, next, width, input, later, channel, byte)
  }
}

proof fn passing_frames(awaited: Header, run: Run, input: [u8]) {
  require run.header.start == awaited.start and run.header.end <= awaited.end
  require run.header.channels == awaited.channels
  require run.frames.size <= input.size and run.frames == input[..run.frames.size]

  spec before = awaited.layout(run.width)
  spec after = Layout { ..before, start: run.header.end }
  claim every later: [u8] {
    before.is_well_formed(input + later) == after.is_well_formed(input[run.frames.size..] + later)
      and before.complete_until(input + later)
        == after.complete_until(input[run.frames.size..] + later)
  } by {
    frames_keep_form(before, after, run.frames.size, input, later)
  }

  claim every later: [u8], channel: Channel, byte: SampleByte {
    before.stream_has(input + later, channel, byte)
      == (run.has(channel, byte)
        or after.stream_has(input[run.frames.size..] + later, channel, byte))
  } by {
    frames_keep_byte(awaited, run, input, later, channel, byte)
  }
}

proof fn bad_header_stays_bad(before: Layout, input: [u8]) {
  spec is_good = before.allows_header(input)
    and if before.next(input) is some(next) { next.has_valid_channels() } else { true }

  require before.start == before.end

  claim every later: [u8] { is_good or not before.is_well_formed(input + later) } by {
    prove if before.next(input) is some(next) { before.next(input + later) == some(next) }
  }
}

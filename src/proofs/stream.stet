// Neither step of `Decoder.feed` changes what the rest of the recording means.
part of stream

proof fn header_keeps_byte(
  awaited: Header,
  next: Header,
  width: Width,
  input: [u8],
  later: [u8],
  channel: Channel,
  byte: SampleByte,
) {
  require awaited.is_empty()
  require awaited.layout(width).next(input) == some(next.layout(width))
  require next.size() <= input.size
  claim awaited.layout(width).stream_has(input + later, channel, byte)
    == next.layout(width).stream_has(input[next.size()..] + later, channel, byte)

  prove awaited.layout(width).next(input + later) == some(next.layout(width))
}

proof fn frames_keep_byte(
  awaited: Header,
  run: Run,
  input: [u8],
  later: [u8],
  channel: Channel,
  byte: SampleByte,
) {
  require run.header.start == awaited.start and run.header.end <= awaited.end
  require run.header.channels == awaited.channels
  require run.frames.size <= input.size and run.frames == input[..run.frames.size]

  spec before = awaited.layout(run.width)
  spec after = Layout { ..before, start: run.header.end }
  spec rest = input[run.frames.size..] + later
  claim before.stream_has(input + later, channel, byte)
    == (run.has(channel, byte) or after.stream_has(rest, channel, byte))

  prove before.frames_size() == run.frames.size + after.frames_size()
  prove every position in 0..awaited.channels.size {
    before.column_has(input + later, position, byte)
      == (run.column_has(position, byte) or after.column_has(rest, position, byte))
  }
}

proof fn passing_a_header(awaited: Header, next: Header, width: Width, input: [u8]) {
  require awaited.is_empty()
  require awaited.layout(width).next(input) == some(next.layout(width))
  require next.size() <= input.size
  claim every later: [u8], channel: Channel, byte: SampleByte {
    awaited.layout(width).stream_has(input + later, channel, byte)
      == next.layout(width).stream_has(input[next.size()..] + later, channel, byte)
  } by {
    header_keeps_byte(awaited, next, width, input, later, channel, byte)
  }
}

proof fn passing_frames(awaited: Header, run: Run, input: [u8]) {
  require run.header.start == awaited.start and run.header.end <= awaited.end
  require run.header.channels == awaited.channels
  require run.frames.size <= input.size and run.frames == input[..run.frames.size]

  spec before = awaited.layout(run.width)
  spec after = Layout { ..before, start: run.header.end }
  claim every later: [u8], channel: Channel, byte: SampleByte {
    before.stream_has(input + later, channel, byte)
      == (run.has(channel, byte)
        or after.stream_has(input[run.frames.size..] + later, channel, byte))
  } by {
    frames_keep_byte(awaited, run, input, later, channel, byte)
  }
}

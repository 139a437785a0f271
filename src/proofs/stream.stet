// Neither step of `Decoder.feed` changes what the rest of the recording means.
part of stream

proof fn header_keeps_byte(
  awaited: Header,
  next: Header,
  width: Width,
  input: [u8],
  later: [u8],
  channel: Channel,
  byte: SampleByte,
) {
  require awaited.is_empty()
  require awaited.layout(width).next(input) == some(next.layout(width))
  require next.size() <= input.size
  claim awaited.layout(width).stream_has(input + later, channel, byte)
    == next.layout(width).stream_has(input[next.size()..] + later, channel, byte)

  prove awaited.layout(width).next(input + later) == some(next.layout(width))
}

proof fn frames_keep_byte(
  awaited: Header,
  run: Run,
  input: [u8],
  later: [u8],
  channel: Channel,
  byte: SampleByte,
) {
  require run.header.start == awaited.start and run.header.end <= awaited.end
  require run.header.channels == awaited.channels
  require run.frames.size <= input.size and run.frames == input[..run.frames.size]

  spec before = awaited.layout(run.width)
  spec after = Layout { ..before, start: run.header.end }
  spec rest = input[run.frames.size..] + later
  claim before.stream_has(input + later, channel, byte)
    == (run.has(channel, byte) or after.stream_has(rest, channel, byte))

  prove before.frames_size() == run.frames.size + after.frames_size()
  prove every position in 0..awaited.channels.size {
    before.column_has(input + later, position, byte)
      == (run.column_has(position, byte) or after.column_has(rest, position, byte))
  }
}

proof fn header_keeps_form(before: Layout, next: Layout, input: [u8], later: [u8]) {
  spec size = 18 + 2 * next.channels.size

  require before.start == before.end and before.next(input) == some(next) and size <= input.size
  require before.allows_header(input) and next.has_valid_channels()

  claim before.is_good(input + later) == next.is_good(input[size..] + later)
  claim before.complete_until(input + later) == next.complete_until(input[size..] + later)

  prove before.next(input + later) == some(next)
}

proof fn frames_keep_form(before: Layout, after: Layout, size: Int, input: [u8], later: [u8]) {
  require after == Layout { ..before, start: after.start }
  require before.start <= after.start <= before.end and before.width > 0
  require size == (after.start - before.start) * (before.channels.size * before.width)
  require 0 <= size <= input.size
  claim before.is_good(input + later) == after.is_good(input[size..] + later)
  claim before.complete_until(input + later) == after.complete_until(input[size..] + later)

  prove before.frames_size() == size + after.frames_size()
}

proof fn passing_a_header(awaited: Header, next: Header, width: Width, input: [u8]) {
  require awaited.is_empty()
  require awaited.layout(width).next(input) == some(next.layout(width))
  require next.size() <= input.size
  require awaited.layout(width).allows_header(input) and next.layout(width).has_valid_channels()
  claim every later: [u8] {
    awaited.layout(width).is_good(input + later)
        == next.layout(width).is_good(input[next.size()..] + later)
      and awaited.layout(width).complete_until(input + later)
        == next.layout(width).complete_until(input[next.size()..] + later)
  } by {
    header_keeps_form(awaited.layout(width), next.layout(width), input, later)
  }

  spec before = awaited.layout(width)
  spec after = next.layout(width)
  spec rest = input[next.size()..]
  claim every later: [u8] {
    before.is_well_formed(input + later) == after.is_well_formed(rest + later)
  } by {
    prove every more: Ending {
      before.is_good(input + more.bytes) == after.is_good(rest + more.bytes)
    } by {
      header_keeps_form(before, after, input, more.bytes)
    }

    same_ending_will_do(before, input, after, rest, later)
    same_ending_will_do(after, rest, before, input, later)  // and the other way round
  }

  claim every later: [u8], channel: Channel, byte: SampleByte {
    awaited.layout(width).stream_has(input + later, channel, byte)
      == next.layout(width).stream_has(input[next.size()..] + later, channel, byte)
  } by {
    header_keeps_byte(awaited, next, width, input, later, channel, byte)
  }
}

proof fn passing_frames(awaited: Header, run: Run, input: [u8]) {
  require run.header.start == awaited.start and run.header.end <= awaited.end
  require run.header.channels == awaited.channels
  require run.frames.size <= input.size and run.frames == input[..run.frames.size]

  spec before = awaited.layout(run.width)
  spec after = Layout { ..before, start: run.header.end }
  claim every later: [u8] {
    before.is_good(input + later) == after.is_good(input[run.frames.size..] + later)
      and before.complete_until(input + later)
        == after.complete_until(input[run.frames.size..] + later)
  } by {
    frames_keep_form(before, after, run.frames.size, input, later)
  }

  spec rest = input[run.frames.size..]
  claim every later: [u8] {
    before.is_well_formed(input + later) == after.is_well_formed(rest + later)
  } by {
    same_ending_will_do(before, input, after, rest, later)
    same_ending_will_do(after, rest, before, input, later)  // and the other way round
  }

  claim every later: [u8], channel: Channel, byte: SampleByte {
    before.stream_has(input + later, channel, byte)
      == (run.has(channel, byte)
        or after.stream_has(input[run.frames.size..] + later, channel, byte))
  } by {
    frames_keep_byte(awaited, run, input, later, channel, byte)
  }
}

proof fn same_ending_will_do(one: Layout, input: [u8], other: Layout, rest: [u8], later: [u8]) {
  require every more: Ending {
    one.is_good(input + more.bytes) == other.is_good(rest + more.bytes)
  }

  claim if one.is_well_formed(input + later) { other.is_well_formed(rest + later) }

  prove every ending: Ending {
    if one.is_good(input + later + ending.bytes) { other.is_well_formed(rest + later) }
  } by {
    spec more = Ending { bytes: later + ending.bytes }
    prove input + later + ending.bytes == input + more.bytes
    prove rest + later + ending.bytes == rest + more.bytes
    prove one.is_good(input + more.bytes) == other.is_good(rest + more.bytes)
    ends_well(other, rest + later, ending)
  }
}

proof fn with_nothing_later(decoder: Decoder, piece: [u8], layout: Layout, rest: [u8]) {
  require every later: [u8] {
    decoder.would_take(piece + later) == layout.is_well_formed(rest + later)
  }

  claim decoder.would_take(piece) == layout.is_well_formed(rest)
}

proof fn bad_header_stays_bad(before: Layout, input: [u8]) {
  spec is_good = before.allows_header(input)
    and if before.next(input) is some(next) { next.has_valid_channels() } else { true }

  require before.start == before.end

  claim every later: [u8] { is_good or not before.is_well_formed(input + later) }

  if not is_good { no_header_no_recording(before, input) }
}

proof fn no_header_no_recording(before: Layout, input: [u8]) {
  require before.start == before.end and input.size > 0 and not begins_good_header(before, input)
  claim every later: [u8] { not before.is_well_formed(input + later) } by {
    prove every ending: Ending { not before.is_good(input + later + ending.bytes) } by {
      spec both = Ending { bytes: later + ending.bytes }
      prove not before.has_good_header(input + both.bytes)
      prove input + later + ending.bytes == input + both.bytes
    }
  }
}

proof fn ends_well(layout: Layout, input: [u8], ending: Ending) {
  require layout.is_good(input + ending.bytes)
  claim layout.is_well_formed(input)
}

// Zeros will do for the frames.
proof fn header_then_frames(before: Layout, cut: [u8], rest: [u8]) {
  require before.start == before.end and before.width > 0
  require before.next(cut) is none and before.has_good_header(cut + rest)
  claim before.is_well_formed(cut)

  if before.next(cut + rest) is some(next) {
    spec size = 18 + 2 * next.channels.size
    prove cut.size < size
    spec header = cut + rest[..size - cut.size]
    spec frames = repeated_byte(0, next.frames_size())
    prove header == (cut + rest)[..size]
    prove before.next(header) == some(next)
    prove next.frames_size() >= 0
    prove next.is_good(frames)
    header_keeps_form(before, next, header, frames)
    prove header[size..] + frames == frames
    prove header + frames == cut + (rest[..size - cut.size] + frames)
    ends_well(before, cut, Ending { bytes: rest[..size - cut.size] + frames })
  }
}

proof fn judging_the_carry(layout: Layout, carry: [u8]) {
  require layout.width > 0
  claim if carry.size < layout.frames_size() { layout.is_well_formed(carry) }
  claim if layout.start == layout.end and layout.next(carry) is none {
    if begins_good_header(layout, carry) {
      layout.is_well_formed(carry)
    } else {
      carry.size == 0 or every later: [u8] { not layout.is_well_formed(carry + later) }
    }
  }

  if carry.size < layout.frames_size() {
    ends_well(layout, carry, Ending { bytes: repeated_byte(0, layout.frames_size() - carry.size) })
  }

  if layout.start == layout.end and layout.next(carry) is none {
    prove every ending: Ending {
      if layout.has_good_header(carry + ending.bytes) { layout.is_well_formed(carry) }
    } by {
      header_then_frames(layout, carry, ending.bytes)
    }

    if carry.size > 0 and not begins_good_header(layout, carry) {
      no_header_no_recording(layout, carry)
    }
  }
}

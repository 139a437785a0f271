import ./model { DrawnPeriod, PieceSize, header_bytes }

test "every frame is decoded once, however the bytes are cut" (
  width: Width,
  periods: List<DrawnPeriod>,
  sizes: List<PieceSize>,
) {
  rig = model.drawn_rig(width, periods)
  var decoder = Decoder(width), next = 0
  for piece in model.cut(rig.stream(), sizes) {
    for run in decoder.feed(piece) {
      expect run.header.start == next
      next = run.header.end

      var expected = List<u8>()
      for instant in run.header.start..run.header.end {
        on = model.drawn_channels.count(channel => rig.sample(channel, instant) is not none)
        expect run.header.channels.size == on
        for channel in run.header.channels {
          expected.extend(rig.sample(channel, instant) else panic("the channel was off"))
        }
      }

      expect run.frames == expected
    }

    expect decoder.complete_until() == next
  }

  expect next == rig.length() and decoder.is_between_runs()
}

test "an instant is complete as soon as the last byte of its frame arrives" {
  var decoder = Decoder(2)
  expect decoder.feed(header_bytes(0, 2, [7, 3]) + [1, 2, 3]).is_empty()
  expect decoder.complete_until() == 0
  expect decoder.feed([4, 5]).map(run => run.frames) == [[1, 2, 3, 4]]
  expect decoder.complete_until() == 1 and not decoder.is_between_runs()
}

test "a pause may last until the last instant" {
  var decoder = Decoder(8)
  _ = decoder.feed(header_bytes(0, u64(Int.max_value()), []))
  expect decoder.complete_until() == Int.max_value()
}

test "a run may have every channel, and last until the last instant" {
  var decoder = Decoder(8)
  _ = decoder.feed(header_bytes(0, u64(Int.max_value()), List.filled_by(4_096, i => i)))
  _ = decoder.feed(List.filled(4_096 * 8, u8(0)))
  expect decoder.complete_until() == 1
}

test "a header that makes no sense is rejected" {
  for header in [
    header_bytes(4, 9, [1]),  // It overlaps the last run.
    header_bytes(6, 9, [1]),  // It skips an instant.
    header_bytes(5, 4, [1]),
    header_bytes(5, 1 << 63, [1]),
    header_bytes(5, 9, [1, 2, 1]),
    header_bytes(5, 9, [4_096]),
    header_bytes(5, 9, List.filled(4_097, 1)).first_items(fixed_header_size),
  ] {
    var decoder = Decoder(2)
    _ = decoder.feed(header_bytes(0, 5, []))
    expect decoder.feed(header) fails :format
  }
}

fn Decoder.takes(self, piece: [u8]) -> Bool {
  var decoder = copy self
  _ = decoder.feed(piece) catch :format { return false }
  true
}

fn paused_until(start: Instant) -> Decoder {
  var decoder = Decoder(2)
  _ = decoder.feed(header_bytes(0, u64(start), []))
  decoder
}

test "whatever part of a header is taken, there's a way to complete it" (
  start: Instant,
  wrong_start: u64?,
  end: u64,
  channels: List<u16>,
) {
  header = header_bytes(wrong_start else u64(start), end, channels.map(channel => Int(channel)))
  var decoder = paused_until(start)
  for meant in header {
    choices = [meant] + List.filled_by(256, byte => u8(byte))
    taken = choices.first_where(byte => decoder.takes([byte])) else panic("the recording is stuck")
    _ = decoder.feed([taken])
  }

  expect decoder.carry.is_empty()
}

test "a good header is taken wherever it's cut" (a: Instant, b: Instant, channels: Set<Channel>) {
  header = header_bytes(u64(min(a, b)), u64(max(a, b)), channels.map(channel => Int(channel)))
  decoder = paused_until(min(a, b))
  for cut in 0..=header.size { expect decoder.takes(header[..cut]) }
}

test "near the last instant, one byte can show that a run's end is too early" {
  start = Int.max_value() - 5
  decoder = paused_until(start)
  expect decoder.takes(header_bytes(u64(start), u64(start), [])[..9])
  expect not decoder.takes(header_bytes(u64(start), u64(start - 1), [])[..9])
}

test "the last of 4,096 channels has to begin as the only one that's left does" {
  (last, is_taken) = each((4_095, true), (4_094, false))
  header = header_bytes(0, 1, List.filled_by(4_095, i => i) + [last])
  expect Decoder(2).takes(header[..header.size - 1]) == is_taken
}

import ./model { DrawnPeriod, PieceSize, header_bytes }

fn add(edit recording: Recording, bytes: [u8]) {
  _ = recording.accept(Piece { offset: recording.received, checksum: crc.crc32(0, bytes), bytes })
}

// The first run has two frames, of four bytes each.
fn recording_of(frames: [u8]) -> Recording {
  var recording = Recording(2)
  add(edit recording, header_bytes(0, 2, [7, 3]) + frames)
  recording
}

test "every good piece passes the check on progress, even an empty one" (
  width: Width,
  periods: List<DrawnPeriod>,
  sizes: List<PieceSize>,
) {
  var recording = Recording(width)
  for piece in model.cut(model.drawn_rig(width, periods).stream(), sizes) {
    for size in [0, piece.size] {
      earlier = copy recording
      add(edit recording, piece[..size])
      expect recording.continues(earlier)
    }
  }
}

test "the saved bytes of a cut frame or header can't be dropped or changed" {
  (before, after, kept) = each(
    ("ab", "ab", ""),
    ("ab", "ab", "xy"),
    ("ab", "abc", "c"),
    ("ab", "abc", "ab"),
    ("ab", "abc", "xyc"),
    ("ab", "abcdef", "abcd"),
    ("ab", "abcdefgh\u{2}\u{0}", "abcdefgh"),  // The next header starts at 2.
  )
  (earlier, later) = (recording_of(before), recording_of(after))
  expect later.continues(earlier)
  expect not Recording { ..later, decoder: recording_of(kept).decoder }.continues(earlier)
}

test "the checksum changes only with new bytes, and a finished recording stays as it is" {
  open = recording_of("abcdefgh")
  finished = Recording { ..open, is_finished: true }
  expect finished.continues(open) and not open.continues(finished)
  expect not Recording { ..open, checksum: 0 }.continues(open)
  expect not Recording { ..recording_of("abcdefgh\u{2}"), is_finished: true }.continues(finished)
}

part of reading

// If the stretches are all that was recorded in a period, then the rest of it is gaps.
proof fn parts_are_true(
  width: Int,
  whole: [u8],
  channel: Channel,
  stretches: [Stretch],
  parts: [Part],
  from: Int,
  until: Int,
) {
  spec end = stretches.last()?.end else from

  require from <= until and blocks.stretches_fit(stretches, width, from, until)
  require every part in parts { part.lies_among(stretches, from) }
  require every byte: SampleByte {
    if from <= byte.instant < until {
      blocks.stretches_have(stretches, byte) == was_recorded(width, whole, channel, byte)
    }
  }

  claim every part in parts { part.is_true(width, whole, channel) }
  claim end <= until and was_off(width, whole, channel, end, until)
}

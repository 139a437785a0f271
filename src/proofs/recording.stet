// Decoding a piece in parts is the same as decoding it whole.
part of recording

proof fn rest_is_taken(
  first: Decoder,
  bytes: [u8],
  at: Size,
  size: Size,
  chunks: [Chunk],
  now: Decoder,
) {
  require at + size <= bytes.size and decodes_to(first, bytes[..at], chunks, now)
  claim every input: [u8] {
    if bytes.is_prefix_of(input) {
      first.would_take(input) == now.would_take(bytes[at..at + size] + input[at + size..])
    }
  }
}

proof fn one_more_part(
  first: Decoder,
  done: [u8],
  earlier: [Chunk],
  before: Decoder,
  part: [u8],
  runs: [Run],
  chunks: [Chunk],
  after: Decoder,
) {
  require decodes_to(first, done, earlier, before)
  require every later: [u8] { before.would_take(part + later) == after.would_take(later) }
  require every later: [u8] {
    before.would_end_well(part + later) == after.would_end_well(later)
  }

  require every later: [u8] {
    before.would_complete(part + later) == after.would_complete(later)
  }

  require every later: [u8], channel: Channel, byte: SampleByte {
    before.would_find(part + later, channel, byte)
      == (stream.runs_have(runs, channel, byte) or after.would_find(later, channel, byte))
  }

  require every channel: Channel, byte: SampleByte {
    chunks_have(chunks, channel, byte)
      == (chunks_have(earlier, channel, byte) or stream.runs_have(runs, channel, byte))
  }

  claim decodes_to(first, done + part, chunks, after)
}

// One recording's progress, which is all that's needed to resume its upload.
part proofs/recording

import crc
import server/store
import ./batch { Batch }
import ./meaning { SampleByte }
import ./rejection { Rejection }
import ./stream { Decoder, Run }
import ./units { Channel, Instant, Width }

// A piece is saved in parts of about this many bytes, so that a reader never has to hold more.
const chunk_size = 64 << 10

// Some bytes of a recording, with their position in it and the CRC-32 that the client gave.
pub data Piece { offset: Size, checksum: u32, bytes: List<u8> }

// Consecutive frames that are still in time order, and end just before the instant `end`.
pub data Chunk { end: Instant, runs: List<Run> }

pub fn Chunk.start(self) -> Instant { @runs.first()?.header.start else @end }

// The number of bytes of samples.
pub fn Chunk.size(self) -> Int { @runs.sum(run => run.frames.size) }

pub type Recording {
  pub readonly decoder: Decoder,
  pub readonly received: Size = 0,
  pub readonly checksum: u32 = 0,               // of all the bytes received
  pub readonly sample_bytes: Size = 0,          // in all the whole frames
  pub readonly channels: Set<Channel> = Set(),  // those that have any samples
  pub readonly is_finished: Bool = false,

  // The chunks that wait to be rearranged: where each full batch ends, and the one that's filling.
  pub full_batches: List<Instant> = [],
  pub batch: Batch = Batch(),
}

pub Recording is store.Row

pub fn Recording.new(width: Width) -> Recording {
  claim every whole: [u8] { result.is_partway_through(whole) }

  Recording { decoder: Decoder(width) }
}

// Checks the next piece, and returns the frames that it completes.
pub fn Recording.accept(edit self, piece: Piece) -> List<Chunk> {
  claim if fails { identical(self, old self) }
  claim if succeeds {
    not old @is_finished
      and piece.offset == old @received
      and piece.checksum == crc.crc32(0, piece.bytes)
      and @received == old @received + piece.bytes.size
  }

  // A good piece is accepted, wherever it's cut, and no other is.
  claim succeeds == ((old self).awaits(piece) and (old @decoder).would_take(piece.bytes))
  claim if fails and (old self).awaits(piece) { fails :format }

  claim every rest: [u8] {
    if (old self).awaits(piece)
        and piece.bytes.is_prefix_of(rest)
        and (old @decoder).would_take(rest) {
      succeeds
    }
  }

  // The chunks have just the samples that the piece completes, once each and in order.
  claim if succeeds { decodes_to(old @decoder, piece.bytes, result, @decoder) }
  claim if succeeds { are_next(old @decoder, result, @decoder) }
  claim @is_finished == old @is_finished

  // A channel is listed once any of the chunks has it.
  claim if succeeds {
    every channel: Channel {
      @channels.has(channel)
        == ((old @channels).has(channel) or any chunk in result { chunk.has_channel(channel) })
    }
  }

  // The size and the checksum that a client resumes from are those of all that it has sent.
  claim every whole: [u8] {
    if succeeds and (old self).is_partway_through(whole) and piece.is_part_of(whole) {
      @is_partway_through(whole)
    }
  }

  if @is_finished { fail Rejection.finished }
  if piece.offset != @received { fail Rejection.offset }
  if piece.checksum != crc.crc32(0, piece.bytes) { fail Rejection.checksum }

  var decoder = @decoder
  chunks = decode(edit decoder, piece.bytes)

  @decoder = decoder
  @received += piece.bytes.size
  @checksum = crc.crc32(@checksum, piece.bytes)
  @sample_bytes += chunks.sum(chunk => chunk.size())
  add_channels(edit @channels, chunks)
  chunks
}

fn add_channels(edit channels: Set<Channel>, chunks: [Chunk]) {
  claim every channel: Channel {
    channels.has(channel)
      == ((old channels).has(channel) or any chunk in chunks { chunk.has_channel(channel) })
  }

  for chunk in chunks {
    for run in chunk.runs { channels.extend(run.header.channels) }
  }
}

// Returns a chunk for each part of the bytes that completes any frames. Even an empty piece is fed,
// since an earlier version may have left the decoder in a header that can't be completed.
fn decode(edit decoder: Decoder, bytes: [u8]) -> List<Chunk> {
  claim succeeds == (old decoder).would_take(bytes)
  claim if fails { fails :format }
  claim every input: [u8] {
    if bytes.is_prefix_of(input) and (old decoder).would_take(input) { succeeds }
  }

  claim if succeeds { decodes_to(old decoder, bytes, result, decoder) }
  claim if succeeds { are_next(old decoder, result, decoder) }

  var chunks = List<Chunk>(), at: Size = 0
  loop {
    // The chunks so far are what the bytes so far would give if they were fed at once.
    invariant at <= bytes.size and decodes_to(old decoder, bytes[..at], chunks, decoder)

    part = bytes[at..].first_items(chunk_size)
    spec before = decoder
    spec earlier = chunks
    proof rest_is_taken(old decoder, bytes, at, part.size, chunks, decoder)
    runs = decoder.feed(part)
    spec found = runs
    if not runs.is_empty() { chunks.push(Chunk { end: decoder.complete_until(), runs }) }
    proof one_more_part(old decoder, bytes[..at], earlier, before, part, found, chunks, decoder)
    at += part.size
    if at == bytes.size { return chunks }
  }
}

// Ends the upload, if the client agrees on the size and the CRC-32 of the whole recording.
pub fn Recording.finish(edit self, size: Size, checksum: u32) {
  claim succeeds == (size == @received and checksum == @checksum and @decoder.is_between_runs())
  claim @is_finished == (succeeds or old @is_finished)

  @check_same_bytes(size, checksum)
  if not @decoder.is_between_runs() { fail Rejection.partial }
  @is_finished = true
}

// Fails unless these are the size and the CRC-32 of all the bytes received.
pub fn Recording.check_same_bytes(self, size: Size, checksum: u32) {
  if size != @received { fail Rejection.offset }
  if checksum != @checksum { fail Rejection.checksum }
}

// Returns whether nothing that the earlier version had acknowledged has been taken back.
pub fn Recording.continues(self, earlier: Recording) -> Bool {
  if @received == earlier.received {
    return @decoder == earlier.decoder
      and @checksum == earlier.checksum
      and @sample_bytes == earlier.sample_bytes
      and (@is_finished or not earlier.is_finished)
  }

  @received > earlier.received
    and not earlier.is_finished
    and @decoder.width == earlier.decoder.width
    and @decoder.complete_until() >= earlier.decoder.complete_until()
    and @keeps_cut_bytes(earlier)
}

// Returns whether each byte that was cut, or has come since, is either decoded or still saved.
fn Recording.keeps_cut_bytes(self, earlier: Recording) -> Bool {
  waiting = earlier.decoder.carry.size + @received - earlier.received
  decoded = @decoded_bytes() - earlier.decoded_bytes()
  @decoder.carry.size == waiting - decoded
    and (decoded > 0 or @decoder.carry.starts_with(earlier.decoder.carry))
}

fn Recording.decoded_bytes(self) -> Int { @decoder.header_bytes + @sample_bytes }

// ## For the claims

pub spec fn Piece.is_part_of(self, whole: [u8]) -> Bool {
  @offset + @bytes.size <= whole.size and whole[@offset..@offset + @bytes.size] == @bytes
}

pub spec fn Recording.awaits(self, piece: Piece) -> Bool {
  not @is_finished and piece.offset == @received and piece.checksum == crc.crc32_of(0, piece.bytes)
}

// The progress is what it should be after the first `received` bytes of `whole`.
pub spec fn Recording.is_partway_through(self, whole: [u8]) -> Bool {
  beginning = meaning.beginning(@decoder.width)
  @received <= whole.size
    and @checksum == crc.crc32_of(0, whole[..@received])
    and @decoder.would_take(whole[@received..]) == beginning.is_well_formed(whole)
    and @decoder.would_end_well(whole[@received..]) == beginning.is_good(whole)
    and @decoder.would_complete(whole[@received..]) == beginning.complete_until(whole)
}

pub spec fn Chunk.has(self, channel: Channel, byte: SampleByte) -> Bool {
  stream.runs_have(@runs, channel, byte)
}

spec fn Chunk.has_channel(self, channel: Channel) -> Bool {
  any run in @runs { run.header.channels.has(channel) }
}

pub spec fn Chunk.is_valid(self, width: Int) -> Bool {
  @start() < @end and stream.runs_fit(@runs, width, @start(), @end)
}

pub spec fn chunks_have(chunks: [Chunk], channel: Channel, byte: SampleByte) -> Bool {
  any chunk in chunks { chunk.has(channel, byte) }
}

// Whatever input begins with `bytes`, taking `chunks` out of those hasn't changed what it means.
pub spec fn decodes_to(before: Decoder, bytes: [u8], chunks: [Chunk], after: Decoder) -> Bool {
  every input: [u8] {
    if bytes.is_prefix_of(input) {
      mean_the_same(before, input, chunks, after, input[bytes.size..])
    }
  }
}

pub spec fn mean_the_same(
  before: Decoder,
  input: [u8],
  chunks: [Chunk],
  after: Decoder,
  rest: [u8],
) -> Bool {
  before.would_take(input) == after.would_take(rest)
    and before.would_end_well(input) == after.would_end_well(rest)
    and before.would_complete(input) == after.would_complete(rest)
    and every channel: Channel, byte: SampleByte {
      before.would_find(input, channel, byte)
        == (chunks_have(chunks, channel, byte) or after.would_find(rest, channel, byte))
    }
}

// The chunks are in order, and have only instants that became complete between the two decoders.
pub spec fn are_next(before: Decoder, chunks: [Chunk], after: Decoder) -> Bool {
  after.width == before.width
    and before.complete_until() <= after.complete_until()
    and if before.is_valid() {
      after.is_valid()
        and chunks_fit(chunks, before.width, before.complete_until(), after.complete_until())
    }
}

pub spec fn chunks_fit(chunks: [Chunk], width: Int, from: Int, until: Int) -> Bool {
  from <= until and every j, chunk in chunks {
    chunk.is_valid(width)
      and from <= chunk.start()
      and chunk.end <= until
      and every i in 0..j { chunks[i].end <= chunk.start() }
  }
}

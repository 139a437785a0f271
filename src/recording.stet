// One recording's progress, which is all that's needed to resume its upload.
import crc
import server/store
import ./batch { Batch }
import ./rejection { Rejection }
import ./stream { Decoder, Run }
import ./units { Channel, Instant, Width }

// A piece is saved in parts of about this many bytes, so that a reader never has to hold more.
const chunk_size = 64 << 10

// Some bytes of a recording, with their position in it and the CRC-32 that the client gave.
pub data Piece { offset: Size, checksum: u32, bytes: List<u8> }

// Consecutive frames that are still in time order, and end just before the instant `end`.
pub data Chunk { end: Instant, runs: List<Run> }

pub fn Chunk.start(self) -> Instant { @runs.first()?.header.start else @end }

// The number of bytes of samples.
pub fn Chunk.size(self) -> Int { @runs.sum(run => run.frames.size) }

pub type Recording {
  pub readonly decoder: Decoder,
  pub readonly received: Size = 0,
  pub readonly checksum: u32 = 0,               // of all the bytes received
  pub readonly sample_bytes: Size = 0,          // in all the whole frames
  pub readonly channels: Set<Channel> = Set(),  // those that have any samples
  pub readonly is_finished: Bool = false,
  pub batch: Batch = Batch(),  // the chunks that are waiting to be rearranged
}

pub Recording is store.Row

pub fn Recording.new(width: Width) -> Recording { Recording { decoder: Decoder(width) } }

// Checks the next piece, and returns the frames that it completes.
pub fn Recording.accept(edit self, piece: Piece) -> List<Chunk> {
  claim if fails { identical(self, old self) }
  claim if succeeds {
    not old @is_finished
      and piece.offset == old @received
      and piece.checksum == crc.crc32(0, piece.bytes)
      and @received == old @received + piece.bytes.size
  }

  if @is_finished { fail Rejection.finished }
  if piece.offset != @received { fail Rejection.offset }
  if piece.checksum != crc.crc32(0, piece.bytes) { fail Rejection.checksum }

  var decoder = @decoder, chunks = List<Chunk>()
  for part in piece.bytes.chunks(chunk_size) {
    runs = decoder.feed(part)
    if not runs.is_empty() { chunks.push(Chunk { end: decoder.complete_until(), runs }) }
  }

  @decoder = decoder
  @received += piece.bytes.size
  @checksum = crc.crc32(@checksum, piece.bytes)
  @sample_bytes += chunks.sum(chunk => chunk.size())
  for chunk in chunks {
    for run in chunk.runs { @channels.extend(run.header.channels) }
  }

  chunks
}

// Ends the upload, if the client agrees on the size and the CRC-32 of the whole recording.
pub fn Recording.finish(edit self, size: Size, checksum: u32) {
  claim succeeds == (size == @received and checksum == @checksum and @decoder.is_between_runs())
  claim @is_finished == (succeeds or old @is_finished)

  if size != @received { fail Rejection.offset }
  if checksum != @checksum { fail Rejection.checksum }
  if not @decoder.is_between_runs() { fail Rejection.partial }
  @is_finished = true
}

// Returns whether nothing that the earlier version had acknowledged has been taken back.
pub fn Recording.continues(self, earlier: Recording) -> Bool {
  if @received == earlier.received {
    return @decoder == earlier.decoder
      and @checksum == earlier.checksum
      and @sample_bytes == earlier.sample_bytes
      and (@is_finished or not earlier.is_finished)
  }

  @received > earlier.received
    and not earlier.is_finished
    and @decoder.width == earlier.decoder.width
    and @decoder.complete_until() >= earlier.decoder.complete_until()
    and @keeps_cut_bytes(earlier)
}

// Returns whether each byte that was cut, or has come since, is either decoded or still saved.
fn Recording.keeps_cut_bytes(self, earlier: Recording) -> Bool {
  waiting = earlier.decoder.carry.size + @received - earlier.received
  decoded = @decoded_bytes() - earlier.decoded_bytes()
  @decoder.carry.size == waiting - decoded
    and (decoded > 0 or @decoder.carry.starts_with(earlier.decoder.carry))
}

fn Recording.decoded_bytes(self) -> Int { @decoder.header_bytes + @sample_bytes }

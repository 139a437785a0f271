// The stored data, and the rules that every change to it has to follow. Every table is on disk, so
// that memory doesn't grow with the data.
part state_meaning

import server/saved_state
import server/store
import ./batch { Batch, Limits }
import ./blocks { Block, Stretch }
import ./meaning { SampleByte }
import ./recording { Chunk, Piece, Recording, chunks_fit, chunks_have }
import ./rejection { Rejection }
import ./units { Channel, Instant, Name, Width, max_channels }

const names_per_page = 100

// Each block takes up to 1.5 KB besides its samples, until its change is on disk.
const max_blocks_per_change = 2 * max_channels

// A whole frame's samples are in a chunk at first, and later in a batch's blocks. Each key has the
// instant where the chunk or the batch ends, so the one that covers an instant is the first after
// it. A block's channel comes last, because the store merges far less when new keys go at the end.
pub type State {
  recordings: store.Table<Name, Recording, store.OnDisk> = store.Table(),
  chunks: store.Table<(Name, Instant), Chunk, store.OnDisk> = store.Table(),
  blocks: store.Table<(Name, Instant, Channel), Block, store.OnDisk> = store.Table(),
}

pub State is store.Tables

pub const database = saved_state.Database<State>.new()

pub fn State.new() -> State {
  claim every name: Name { result.is_valid(name) }

  State {}
}

pub State is saved_state.Stored {
  fn rules(before: State, after: State, edit tx: saved_state.Tx) {
    progress_is_kept = after.recordings.all_changes(before.recordings, (_, old_row, new_row) => {
      earlier = old_row else return true
      new_row is some(later) and later.continues(earlier)
    })

    tx.guard_rule("a recording's progress is never taken back", progress_is_kept)

    chunks_are_new = after.chunks.all_changes(before.chunks, ((name, end), old_row, new_row) => {
      chunk = new_row else return true
      old_row is none
        and chunk.end == end
        and before.complete_until(name) <= chunk.start()
        and end <= after.complete_until(name)
    })

    tx.guard_rule("a chunk is only saved for instants that have just arrived", chunks_are_new)

    blocks_are_fixed = after.blocks.all_old_rows(before.blocks, _ => false)
    tx.guard_rule("a block is never changed or removed", blocks_are_fixed)

    new_blocks = after.blocks.total_change(before.blocks, _ => 1)
    tx.guard_rule("a change's blocks fit in memory", new_blocks <= max_blocks_per_change)

    decoded = after.recordings.total_change(before.recordings, recording => recording.sample_bytes)
    stored = after.chunks.total_change(before.chunks, chunk => chunk.size())
      + after.blocks.total_change(before.blocks, block => block.size())
    tx.guard_rule("as many samples are stored as were decoded", stored == decoded)

    // No change, even one that's added later, alters what's stored for a complete instant.
    if not tx.skips_proof {
      proved require every name: Name { after.extends(name, before) }
    }
  }
}

pub fn State.recording(self, name: Name) -> Recording {
  @recordings.get(name) else fail Rejection.missing
}

fn State.complete_until(self, name: Name) -> Instant {
  @recordings.get(name)?.decoder.complete_until() else 0
}

// ## Uploading

pub fn State.create(edit self, name: Name, width: Width) {
  claim succeeds == ((old @recordings).row(name) is none)
  claim if succeeds {
    @progress(name) is some(made)
      and made.decoder.width == width
      and made.received == 0
      and not made.is_finished
  }

  claim if fails { identical(self, old self) }
  claim @differs_only_in(name, old self)
  claim every whole: [u8] {
    if succeeds and (old self).is_valid(name) { @holds_start_of(name, whole) }
  }

  claim @extends(name, old self)

  if @recordings.has(name) { fail Rejection.exists }
  @recordings.insert(name, Recording(width))
}

// Returns the number of bytes that the recording now has.
pub fn State.add_piece(edit self, name: Name, piece: Piece, limits: Limits = Limits {}) -> Size {
  // After each piece, wherever it's cut, the tables hold just what has been uploaded.
  claim every whole: [u8] {
    if succeeds and (old self).holds_start_of(name, whole) and piece.is_part_of(whole) {
      @holds_start_of(name, whole)
    }
  }

  // The next piece of a well-formed recording is never refused.
  claim every whole: [u8] {
    if (old self).holds_start_of(name, whole)
        and piece.is_part_of(whole)
        and (old self).progress(name) is some(earlier)
        and earlier.awaits(piece)
        and meaning.beginning(earlier.decoder.width).is_well_formed(whole) {
      succeeds
    }
  }

  // A piece is acknowledged only if the recording can still be made good, and refused for its
  // format only if it can't.
  claim every sent: [u8] {
    if (old self).holds_start_of(name, sent)
        and piece.is_part_of(sent)
        and sent.size == piece.offset + piece.bytes.size
        and (old self).progress(name) is some(earlier)
        and earlier.awaits(piece) {
      if meaning.beginning(earlier.decoder.width).is_well_formed(sent) {
        succeeds
      } else {
        fails :format
      }
    }
  }

  claim if succeeds {
    (old self).progress(name) is some(earlier)
      and earlier.awaits(piece)
      and @progress(name) is some(later)
      and later.decoder.width == earlier.decoder.width
      and not later.is_finished
      and result == later.received
      and result == piece.offset + piece.bytes.size
  }

  claim if fails { identical(self, old self) }
  claim @differs_only_in(name, old self)
  claim @extends(name, old self)

  var recording = @recording(name)
  spec before = recording.decoder
  chunks = recording.accept(piece)
  spec added = chunks
  @add_chunks(name, chunks, edit recording.batch, edit recording.full_batches, limits)
  @rearrange_some(name, edit recording.full_batches, limits)
  spec stored = self
  prove if (old self).is_valid(name) {
    @is_in_order(name, before.width, recording.decoder.complete_until())
  }

  @recordings.put(name, recording)
  prove every channel: Channel, byte: SampleByte {
    @has(name, channel, byte)
      == ((old self).has(name, channel, byte) or chunks_have(added, channel, byte))
  }

  recording.received
}

pub fn State.finish(edit self, name: Name, size: Size, checksum: u32) {
  claim succeeds
    == ((old self).progress(name) is some(earlier)
      and size == earlier.received
      and checksum == earlier.checksum
      and earlier.decoder.is_between_runs())

  // Once all of a good recording has been sent it can be finished, and nothing else can.
  claim every sent: [u8] {
    if (old self).holds_start_of(name, sent)
        and (old self).progress(name) is some(earlier)
        and earlier.received == sent.size {
      succeeds
        == (size == sent.size
          and checksum == earlier.checksum
          and meaning.beginning(earlier.decoder.width).is_good(sent))
    }
  }

  claim every whole: [u8] {
    if (old self).holds_start_of(name, whole) { @holds_start_of(name, whole) }
  }

  claim if succeeds {
    (old self).progress(name) is some(earlier)
      and @progress(name) is some(later)
      and later.is_finished
      and later.decoder == earlier.decoder
      and later.received == earlier.received
  }

  claim if fails { identical(self, old self) }
  claim @differs_only_in(name, old self)
  claim @extends(name, old self)

  var recording = @recording(name)
  recording.finish(size, checksum)
  _ = @rearrange(name, recording.decoder.complete_until())
  recording.full_batches = []
  recording.batch = Batch()
  @recordings.put(name, recording)
}

// Whether the last piece filled more batches than its change could rearrange.
pub fn State.is_behind(self, name: Name) -> Bool {
  @recordings.get(name) is some(recording) and not recording.full_batches.is_empty()
}

// Rearranges some more of those batches.
pub fn State.catch_up(edit self, name: Name, limits: Limits = Limits {}) {
  claim every whole: [u8] {
    if (old self).holds_start_of(name, whole) { @holds_start_of(name, whole) }
  }

  claim if (old self).progress(name) is some(earlier) {
    @progress(name) is some(later)
      and later.is_finished == earlier.is_finished
      and later.decoder == earlier.decoder
      and later.received == earlier.received
  }

  claim @differs_only_in(name, old self)
  claim @extends(name, old self)

  var recording = @recording(name)
  @rearrange_some(name, edit recording.full_batches, limits)
  @recordings.put(name, recording)
}

fn State.add_chunks(
  edit self,
  name: Name,
  take chunks: List<Chunk>,
  edit batch: Batch,
  edit full_batches: List<Instant>,
  limits: Limits,
) {
  claim @differs_only_in(name, old self) and identical(@recordings, old @recordings)
  claim every width: Width, from: Instant, until: Instant {
    if (old self).is_in_order(name, width, from) and chunks_fit(old chunks, width, from, until) {
      @is_in_order(name, width, until)
    }
  }

  claim every channel: Channel, byte: SampleByte {
    @has(name, channel, byte)
      == ((old self).has(name, channel, byte) or chunks_have(old chunks, channel, byte))
  }

  for i, chunk in take chunks {
    invariant every width: Width, from: Instant, until: Instant {
      if (old self).is_in_order(name, width, from) and chunks_fit(old chunks, width, from, until) {
        @is_in_order(name, width, if i == 0 { from } else { (old chunks)[i - 1].end })
      }
    }

    batch.add_chunk(chunk.runs)
    if batch.is_full(limits) {
      full_batches.push(chunk.end)
      batch = Batch()
    }

    @add_chunk(name, chunk)
  }
}

fn State.add_chunk(edit self, name: Name, take chunk: Chunk) {
  claim @differs_only_in(name, old self) and identical(@recordings, old @recordings)
  claim every width: Width, until: Instant {
    if (old self).is_in_order(name, width, until)
        and until <= (old chunk).start()
        and (old chunk).is_valid(width) {
      @is_in_order(name, width, (old chunk).end)
    }
  }

  claim every channel: Channel, byte: SampleByte {
    @has(name, channel, byte)
      == ((old self).has(name, channel, byte) or (old chunk).has(channel, byte))
  }

  @chunks.insert((name, chunk.end), chunk)
}

// Rearranges the oldest of the full batches, as far as one change has room for their blocks.
fn State.rearrange_some(edit self, name: Name, edit full_batches: List<Instant>, limits: Limits) {
  claim @differs_only_in(name, old self) and identical(@recordings, old @recordings)
  claim every width: Width, until: Instant {
    if (old self).is_in_order(name, width, until) { @is_in_order(name, width, until) }
  }

  claim every channel: Channel, byte: SampleByte {
    @has(name, channel, byte) == (old self).has(name, channel, byte)
  }

  var new_blocks = 0
  while new_blocks < limits.new_blocks and not full_batches.is_empty() {
    new_blocks += @rearrange(name, full_batches.remove(0))
  }
}

// Replaces the chunks that end by `batch_end` with one block for each channel that they have.
// Returns the number of blocks.
fn State.rearrange(edit self, name: Name, batch_end: Instant) -> Size {
  claim @differs_only_in(name, old self) and identical(@recordings, old @recordings)
  claim every width: Width, until: Instant {
    if (old self).is_in_order(name, width, until) { @is_in_order(name, width, until) }
  }

  claim every channel: Channel, byte: SampleByte {
    @has(name, channel, byte) == (old self).has(name, channel, byte)
  }

  (by_channel, end) = @chunks_as_blocks(name, batch_end)
  count = by_channel.size
  spec added = by_channel
  @add_blocks(name, end, by_channel)
  @remove_chunks(name, batch_end)
  prove every channel: Channel, byte: SampleByte {
    if blocks.blocks_have(added, channel, byte) {
      @blocks.row((name, end, channel)) is some(block) and block.has(byte)
    }
  }

  count
}

// The keys of the chunks that end by `batch_end`, in order.
fn State.chunk_keys(self, name: Name, batch_end: Instant) -> List<(Name, Instant)> {
  claim every key in result {
    key.0 == name and key.1 <= batch_end and @chunks.row(key) is not none
  }

  claim every end: Instant {
    if end <= batch_end and @chunks.row((name, end)) is not none { result.has((name, end)) }
  }

  claim every i in 1..result.size { result[i - 1].1 < result[i].1 }

  @chunks.keys_in(:under(name)).filter(key => key.1 <= batch_end)
}

// Also returns the instant where the last of those chunks ends.
fn State.chunks_as_blocks(self, name: Name, batch_end: Instant) -> (Map<Channel, Block>, Instant) {
  claim every channel: Channel, byte: SampleByte {
    blocks.blocks_have(result.0, channel, byte) == any end: Instant {
      end <= batch_end and @chunks.row((name, end)) is some(chunk) and chunk.has(channel, byte)
    }
  }

  claim result.0.is_empty() or @chunks.row((name, result.1)) is not none
  claim result.1 <= batch_end
  claim every width: Width, from: Instant, until: Instant {
    if @chunks_fit(name, width, from, until) { blocks.blocks_fit(result.0, width, from, result.1) }
  }

  var by_channel = Map<Channel, Block>(), end: Instant = 0
  keys = @chunk_keys(name, batch_end)
  for i, key in keys {
    invariant if i == 0 { by_channel.is_empty() } else { end == keys[i - 1].1 }
    invariant every channel: Channel, byte: SampleByte {
      blocks.blocks_have(by_channel, channel, byte) == any done in 0..i {
        @chunks.row(keys[done]) is some(chunk) and chunk.has(channel, byte)
      }
    }

    invariant every width: Width, from: Instant, until: Instant {
      if @chunks_fit(name, width, from, until) { blocks.blocks_fit(by_channel, width, from, end) }
    }

    chunk = @chunks.get(key) else panic("its key was just listed")
    prove every width: Width, from: Instant, until: Instant {
      if @chunks_fit(name, width, from, until) {
        from <= chunk.start() < chunk.end
          and chunk.end == key.1
          and blocks.blocks_fit(by_channel, width, from, chunk.start())
          and chunk.is_valid(width)
      }
    }

    blocks.add_runs(edit by_channel, chunk.runs)
    end = key.1
  }

  (by_channel, end)
}

fn State.add_blocks(edit self, name: Name, end: Instant, take by_channel: Map<Channel, Block>) {
  claim identical(@chunks, old @chunks) and identical(@recordings, old @recordings)
  claim every other: Name, at: Instant, channel: Channel {
    if other == name and at == end and (old by_channel).has(channel) {
      (old @blocks).row((other, at, channel)) is none
        and identical(@blocks.row((other, at, channel)), (old by_channel).get(channel))
    } else {
      identical(@blocks.row((other, at, channel)), (old @blocks).row((other, at, channel)))
    }
  }

  channels = by_channel.keys()
  for i, channel in channels {
    invariant every each: Channel {
      channels[..i].has(each) or identical(by_channel.get(each), (old by_channel).get(each))
    }

    invariant every other: Name, at: Instant, each: Channel {
      if other == name and at == end and channels[..i].has(each) {
        (old @blocks).row((other, at, each)) is none
          and identical(@blocks.row((other, at, each)), (old by_channel).get(each))
      } else {
        identical(@blocks.row((other, at, each)), (old @blocks).row((other, at, each)))
      }
    }

    block = by_channel.swap_remove(channel) else panic("its key was just listed")
    @blocks.insert((name, end, channel), block)
  }
}

fn State.remove_chunks(edit self, name: Name, batch_end: Instant) {
  claim identical(@blocks, old @blocks) and identical(@recordings, old @recordings)
  claim every other: Name, end: Instant {
    identical(
      @chunks.row((other, end)),
      if other == name and end <= batch_end { none } else { (old @chunks).row((other, end)) },
    )
  }

  keys = @chunk_keys(name, batch_end)
  for i, key in keys {
    invariant every other: Name, end: Instant {
      identical(
        @chunks.row((other, end)),
        if keys[..i].has((other, end)) { none } else { (old @chunks).row((other, end)) },
      )
    }

    @chunks.remove(key)
  }
}

// ## Reading

pub fn State.names_after(self, last: Name?) -> List<Name> {
  @recordings.all().after(last).limit(names_per_page).keys()
}

// All of a channel's samples in one batch or chunk, and the instant where that ends.
pub data Excerpt { stretches: List<Stretch>, end: Instant }

// Reads the first batch or chunk that ends after `instant`. There may be none even if the instant
// is complete, because a batch in which every channel was off leaves no blocks.
pub fn State.excerpt_after(self, name: Name, channel: Channel, instant: Instant) -> Excerpt? {
  claim if @is_valid(name) and @finds_batches() and @progress(name) is some(recording) {
    if result is some(excerpt) {
      instant < excerpt.end
        and blocks.stretches_fit(excerpt.stretches, recording.decoder.width, 0, excerpt.end)
        and every byte: SampleByte {
          if instant <= byte.instant < excerpt.end {
            blocks.stretches_have(excerpt.stretches, byte) == @has(name, channel, byte)
          }
        }
    } else {
      every byte: SampleByte { byte.instant < instant or not @has(name, channel, byte) }
    }
  }

  if @batch_end_after(name, instant) is some(end) {
    block = @blocks.get((name, end, channel)) else return Excerpt { stretches: [], end }
    return Excerpt { stretches: block.stretches(), end }
  }

  (end, chunk) = try @chunk_after(name, instant)
  Excerpt { stretches: blocks.stretches_of(chunk.runs, channel), end }
}

fn State.batch_end_after(self, name: Name, instant: Instant) -> Instant? {
  var later_blocks = @blocks.all().under(name).after((name, instant))
  (_, end, _) = (try later_blocks.next()).key()
  end
}

fn State.chunk_after(self, name: Name, instant: Instant) -> (Instant, Chunk)? {
  claim if result is some((end, chunk)) {
    instant < end and identical(@chunks.row((name, end)), some(chunk))
  }

  claim every later: Instant {
    if instant < later and @chunks.row((name, later)) is not none {
      result is some((end, _)) and end <= later
    }
  }

  var later_chunks = @chunks.all().under(name).after((name, instant))
  row = try later_chunks.next()
  (row.key().1, row.value())
}

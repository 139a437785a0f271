// The stored data, and the rules that every change to it has to follow. Every table is on disk, so
// that memory doesn't grow with the data.
part state_deleting, state_earlier_versions, state_meaning, state_naming

import server/saved_state
import server/store
import ./batch { Batch, Limits }
import ./blocks { Block, Stretch }
import ./meaning { SampleByte }
import ./recording { Chunk, Piece, Recording, chunks_fit, chunks_have }
import ./rejection { Rejection }
import ./units { Channel, Count, Id, Instant, Name, Width, max_channels, number_mark }

// Each block takes up to 1.5 KB besides its samples, until its change is on disk.
const max_blocks_per_change = 2 * max_channels

// A whole frame's samples are in a chunk at first, and later in a batch's blocks. Each key has the
// instant where the chunk or the batch ends, so the one that covers an instant is the first after
// it. A block's channel comes last, because the store merges far less when new keys go at the end.
pub type State {
  recordings: store.Table<Id, Recording, store.OnDisk> = store.Table(),
  chunks: store.Table<(Id, Instant), Chunk, store.OnDisk> = store.Table(),
  pub readonly blocks: store.Table<(Id, Instant, Channel), Block, store.OnDisk> = store.Table(),

  // How many times each name has been freed, by deleting or renaming its recording, and under
  // `created_key`, how many recordings have been created. Saved data has both in this one table.
  counters: store.Table<Text, Count, store.OnDisk> = store.Table(),

  // Each recording's id, by its present name. state_earlier_versions.stet has the one exception.
  ids: store.Table<Text, Id, store.OnDisk> = store.Table(),

  // The deleted recordings that aren't yet cleared away.
  deletions: store.Table<Id, Deletion, store.OnDisk> = store.Table(),
}

// These two keep their old names on disk, or the data that's already saved wouldn't open.
pub State is store.Tables {
  counters as "generations"
  ids as "renamed"
}

pub const database = saved_state.Database<State>.new()

pub fn State.new() -> State {
  claim every id: Id { result.is_valid(id) }
  claim result.has_right_names()

  State {}
}

pub State is saved_state.Stored {
  fn rules(before: State, after: State, edit tx: saved_state.Tx) {
    progress_is_kept = after.recordings.all_changes(before.recordings, (id, old_row, new_row) => {
      earlier = old_row else return true
      later = new_row else return after.has_deletion_of(id, earlier)
      later.continues(earlier)
    })

    tx.guard_rule("a recording's progress is kept until it's deleted", progress_is_kept)

    chunks_are_new = after.chunks.all_changes(before.chunks, ((id, end), old_row, new_row) => {
      chunk = new_row else return true
      old_row is none
        and chunk.end == end
        and before.complete_until(id) <= chunk.start()
        and end <= after.complete_until(id)
    })

    tx.guard_rule("a chunk is only saved for instants that have just arrived", chunks_are_new)

    blocks_are_fixed = after.blocks.all_changes(before.blocks, ((id, _, _), old_row, new_row) => {
      old_row is none or (new_row is none and not before.recordings.has(id))
    })

    tx.guard_rule(
      "a block never changes, and stays until its recording is deleted",
      blocks_are_fixed,
    )

    nothing_is_left = after.deletions.all_changes(before.deletions, (id, _, new_row) => {
      new_row is not none or not after.has_samples(id)
    })

    tx.guard_rule("a deletion is remembered until its samples are cleared away", nothing_is_left)

    var new_blocks = 0  // Those that are cleared away don't make room for more.
    _ = after.blocks.all_changes(before.blocks, (_, old_row, _) => {
      if old_row is none { new_blocks += 1 }
      true
    })

    tx.guard_rule("a change's blocks fit in memory", new_blocks <= max_blocks_per_change)

    tx.guard_rule("as many samples are stored as were decoded", after.lost_bytes(before) == 0)

    if not tx.skips_proof {
      proved require if before.has_sound_ids() { after.has_sound_ids() }

      // No change, even one that's added later, alters what's stored for a complete instant,
      // unless the whole recording is gone.
      proved require if before.has_sound_ids() {
        every id: Id { after.extends(id, before) or after.is_gone(id) }
      }

      // Nor does any bring a deleted recording back.
      proved require if before.has_sound_ids() {
        every id: Id { after.is_gone(id) or not before.is_gone(id) }
      }

      // Nor does any leave a recording with no name or with two, or rename one that's open.
      proved require if before.has_right_names() { after.has_right_names() }
      proved require if before.has_sound_ids() {
        every name: Name { after.respects_name(name, before) }
      }
    }
  }
}

// The bytes of samples that a change decoded, less those that it added to the tables. A deleted
// recording is left out, so that nothing done to it can hide a loss from another.
fn State.lost_bytes(self, before: State) -> Int {
  var lost = 0
  _ = @recordings.all_changes(before.recordings, (_, old_row, new_row) => {
    if new_row is some(later) { lost += later.sample_bytes - (old_row?.sample_bytes else 0) }
    true
  })

  _ = @chunks.all_changes(before.chunks, ((id, _), old_row, new_row) => {
    if old_row is some(chunk) and @recordings.has(id) { lost += chunk.size() }
    if new_row is some(chunk) { lost -= chunk.size() }
    true
  })

  _ = @blocks.all_changes(before.blocks, ((id, _, _), old_row, new_row) => {
    if old_row is some(block) and @recordings.has(id) { lost += block.size() }
    if new_row is some(block) { lost -= block.size() }
    true
  })

  lost
}

pub fn State.recording(self, id: Id) -> Recording {
  @recordings.get(id) else fail Rejection.missing
}

fn State.complete_until(self, id: Id) -> Instant {
  @recordings.get(id)?.decoder.complete_until() else 0
}

// ## Uploading

pub fn State.create(edit self, name: Name, width: Width) {
  spec id = Id.numbered((old self).counter(created_key))

  claim succeeds == ((old self).progress((old self).current_id(name)) is none)
  claim if succeeds {
    @current_id(name) == id
      and (old self).progress(id) is none
      and @progress(id) is some(made)
      and made.decoder.width == width
      and made.received == 0
      and not made.is_finished
  }

  claim if fails { identical(self, old self) }

  // The rules keep every id valid until it's gone, which this one isn't, so it starts empty.
  claim every whole: [u8] {
    if succeeds and (old self).is_valid(id) { @holds_start_of(id, whole) }
  }

  claim @extends(id, old self)

  // No other recording changes, or loses its name.
  claim @has_same_others(id, old self)
  claim every other: Name {
    other == name or @current_id(other) == (old self).current_id(other)
  }

  claim if (old self).has_right_names() { @has_right_names() }

  if @recordings.has(@id_of(name)) { fail Rejection.exists }
  new_id = @take_next_id()
  @recordings.insert(new_id, Recording(width))
  @ids.insert(name, new_id)
}

// Returns the number of bytes that the recording now has.
pub fn State.add_piece(edit self, id: Id, piece: Piece, limits: Limits = Limits {}) -> Size {
  // After each piece, wherever it's cut, the tables hold just what has been uploaded.
  claim every whole: [u8] {
    if succeeds and (old self).holds_start_of(id, whole) and piece.is_part_of(whole) {
      @holds_start_of(id, whole)
    }
  }

  // The next piece of a well-formed recording is never refused.
  claim every whole: [u8] {
    if (old self).holds_start_of(id, whole)
        and piece.is_part_of(whole)
        and (old self).progress(id) is some(earlier)
        and earlier.awaits(piece)
        and meaning.beginning(earlier.decoder.width).is_well_formed(whole) {
      succeeds
    }
  }

  // A piece is acknowledged only if the recording can still be made good, and refused for its
  // format only if it can't.
  claim every sent: [u8] {
    if (old self).holds_start_of(id, sent)
        and piece.is_part_of(sent)
        and sent.size == piece.offset + piece.bytes.size
        and (old self).progress(id) is some(earlier)
        and earlier.awaits(piece) {
      if meaning.beginning(earlier.decoder.width).is_well_formed(sent) {
        succeeds
      } else {
        fails :format
      }
    }
  }

  claim if succeeds {
    (old self).progress(id) is some(earlier)
      and earlier.awaits(piece)
      and @progress(id) is some(later)
      and later.decoder.width == earlier.decoder.width
      and not later.is_finished
      and result == later.received
      and result == piece.offset + piece.bytes.size
  }

  claim if fails { identical(self, old self) }
  claim @differs_only_in(id, old self)
  claim @extends(id, old self)

  var recording = @recording(id)
  spec before = recording.decoder
  chunks = recording.accept(piece)
  spec added = chunks
  @add_chunks(id, chunks, edit recording.batch, edit recording.full_batches, limits)
  @rearrange_some(id, edit recording.full_batches, limits)
  spec stored = self
  prove if (old self).is_valid(id) {
    @is_in_order(id, before.width, recording.decoder.complete_until())
  }

  @recordings.put(id, recording)
  prove every channel: Channel, byte: SampleByte {
    @has(id, channel, byte)
      == ((old self).has(id, channel, byte) or chunks_have(added, channel, byte))
  }

  recording.received
}

pub fn State.finish(edit self, id: Id, size: Size, checksum: u32) {
  claim succeeds
    == ((old self).progress(id) is some(earlier)
      and size == earlier.received
      and checksum == earlier.checksum
      and earlier.decoder.is_between_runs())

  // Once all of a good recording has been sent it can be finished, and nothing else can.
  claim every sent: [u8] {
    if (old self).holds_start_of(id, sent)
        and (old self).progress(id) is some(earlier)
        and earlier.received == sent.size {
      succeeds
        == (size == sent.size
          and checksum == earlier.checksum
          and meaning.beginning(earlier.decoder.width).is_good(sent))
    }
  }

  claim every whole: [u8] {
    if (old self).holds_start_of(id, whole) { @holds_start_of(id, whole) }
  }

  claim if succeeds {
    (old self).progress(id) is some(earlier)
      and @progress(id) is some(later)
      and later.is_finished
      and later.decoder == earlier.decoder
      and later.received == earlier.received
  }

  claim if fails { identical(self, old self) }
  claim @differs_only_in(id, old self)
  claim @extends(id, old self)

  var recording = @recording(id)
  recording.finish(size, checksum)
  _ = @rearrange(id, recording.decoder.complete_until())
  recording.full_batches = []
  recording.batch = Batch()
  @recordings.put(id, recording)
}

// Whether the last piece filled more batches than its change could rearrange.
pub fn State.is_behind(self, id: Id) -> Bool {
  @recordings.get(id) is some(recording) and not recording.full_batches.is_empty()
}

// Rearranges some more of those batches.
pub fn State.catch_up(edit self, id: Id, limits: Limits = Limits {}) {
  claim every whole: [u8] {
    if (old self).holds_start_of(id, whole) { @holds_start_of(id, whole) }
  }

  claim if (old self).progress(id) is some(earlier) {
    @progress(id) is some(later)
      and later.is_finished == earlier.is_finished
      and later.decoder == earlier.decoder
      and later.received == earlier.received
  }

  claim @differs_only_in(id, old self)
  claim @extends(id, old self)

  var recording = @recording(id)
  @rearrange_some(id, edit recording.full_batches, limits)
  @recordings.put(id, recording)
}

fn State.add_chunks(
  edit self,
  id: Id,
  take chunks: List<Chunk>,
  edit batch: Batch,
  edit full_batches: List<Instant>,
  limits: Limits,
) {
  claim @differs_only_in(id, old self) and identical(@recordings, old @recordings)
  claim every width: Width, from: Instant, until: Instant {
    if (old self).is_in_order(id, width, from) and chunks_fit(old chunks, width, from, until) {
      @is_in_order(id, width, until)
    }
  }

  claim every channel: Channel, byte: SampleByte {
    @has(id, channel, byte)
      == ((old self).has(id, channel, byte) or chunks_have(old chunks, channel, byte))
  }

  for i, chunk in take chunks {
    invariant every width: Width, from: Instant, until: Instant {
      if (old self).is_in_order(id, width, from) and chunks_fit(old chunks, width, from, until) {
        @is_in_order(id, width, if i == 0 { from } else { (old chunks)[i - 1].end })
      }
    }

    batch.add_chunk(chunk.runs)
    if batch.is_full(limits) {
      full_batches.push(chunk.end)
      batch = Batch()
    }

    @add_chunk(id, chunk)
  }
}

fn State.add_chunk(edit self, id: Id, take chunk: Chunk) {
  claim @differs_only_in(id, old self) and identical(@recordings, old @recordings)
  claim every width: Width, until: Instant {
    if (old self).is_in_order(id, width, until)
        and until <= (old chunk).start()
        and (old chunk).is_valid(width) {
      @is_in_order(id, width, (old chunk).end)
    }
  }

  claim every channel: Channel, byte: SampleByte {
    @has(id, channel, byte) == ((old self).has(id, channel, byte) or (old chunk).has(channel, byte))
  }

  @chunks.insert((id, chunk.end), chunk)
}

// Rearranges the oldest of the full batches, as far as one change has room for their blocks.
fn State.rearrange_some(edit self, id: Id, edit full_batches: List<Instant>, limits: Limits) {
  claim @differs_only_in(id, old self) and identical(@recordings, old @recordings)
  claim every width: Width, until: Instant {
    if (old self).is_in_order(id, width, until) { @is_in_order(id, width, until) }
  }

  claim every channel: Channel, byte: SampleByte {
    @has(id, channel, byte) == (old self).has(id, channel, byte)
  }

  var new_blocks = 0
  while new_blocks < limits.new_blocks and not full_batches.is_empty() {
    new_blocks += @rearrange(id, full_batches.remove(0))
  }
}

// Replaces the chunks that end by `batch_end` with one block for each channel that they have.
// Returns the number of blocks.
fn State.rearrange(edit self, id: Id, batch_end: Instant) -> Size {
  claim @differs_only_in(id, old self) and identical(@recordings, old @recordings)
  claim every width: Width, until: Instant {
    if (old self).is_in_order(id, width, until) { @is_in_order(id, width, until) }
  }

  claim every channel: Channel, byte: SampleByte {
    @has(id, channel, byte) == (old self).has(id, channel, byte)
  }

  (by_channel, end) = @chunks_as_blocks(id, batch_end)
  count = by_channel.size
  spec added = by_channel
  @add_blocks(id, end, by_channel)
  @remove_chunks(id, batch_end)
  prove every channel: Channel, byte: SampleByte {
    if blocks.blocks_have(added, channel, byte) {
      @blocks.row((id, end, channel)) is some(block) and block.has(byte)
    }
  }

  count
}

// The keys of the chunks that end by `batch_end`, in order.
fn State.chunk_keys(self, id: Id, batch_end: Instant) -> List<(Id, Instant)> {
  claim every key in result {
    key.0 == id and key.1 <= batch_end and @chunks.row(key) is not none
  }

  claim every end: Instant {
    if end <= batch_end and @chunks.row((id, end)) is not none { result.has((id, end)) }
  }

  claim every i in 1..result.size { result[i - 1].1 < result[i].1 }

  @chunks.keys_in(:under(id)).filter(key => key.1 <= batch_end)
}

// Also returns the instant where the last of those chunks ends.
fn State.chunks_as_blocks(self, id: Id, batch_end: Instant) -> (Map<Channel, Block>, Instant) {
  claim every channel: Channel, byte: SampleByte {
    blocks.blocks_have(result.0, channel, byte) == any end: Instant {
      end <= batch_end and @chunks.row((id, end)) is some(chunk) and chunk.has(channel, byte)
    }
  }

  claim result.0.is_empty() or @chunks.row((id, result.1)) is not none
  claim result.1 <= batch_end
  claim every width: Width, from: Instant, until: Instant {
    if @chunks_fit(id, width, from, until) { blocks.blocks_fit(result.0, width, from, result.1) }
  }

  var by_channel = Map<Channel, Block>(), end: Instant = 0
  keys = @chunk_keys(id, batch_end)
  for i, key in keys {
    invariant if i == 0 { by_channel.is_empty() } else { end == keys[i - 1].1 }
    invariant every channel: Channel, byte: SampleByte {
      blocks.blocks_have(by_channel, channel, byte) == any done in 0..i {
        @chunks.row(keys[done]) is some(chunk) and chunk.has(channel, byte)
      }
    }

    invariant every width: Width, from: Instant, until: Instant {
      if @chunks_fit(id, width, from, until) { blocks.blocks_fit(by_channel, width, from, end) }
    }

    chunk = @chunks.get(key) else panic("its key was just listed")
    prove every width: Width, from: Instant, until: Instant {
      if @chunks_fit(id, width, from, until) {
        from <= chunk.start() < chunk.end
          and chunk.end == key.1
          and blocks.blocks_fit(by_channel, width, from, chunk.start())
          and chunk.is_valid(width)
      }
    }

    blocks.add_runs(edit by_channel, chunk.runs)
    end = key.1
  }

  (by_channel, end)
}

fn State.add_blocks(edit self, id: Id, end: Instant, take by_channel: Map<Channel, Block>) {
  claim identical(@chunks, old @chunks) and identical(@recordings, old @recordings)
  claim every other: Id, at: Instant, channel: Channel {
    if other == id and at == end and (old by_channel).has(channel) {
      (old @blocks).row((other, at, channel)) is none
        and identical(@blocks.row((other, at, channel)), (old by_channel).get(channel))
    } else {
      identical(@blocks.row((other, at, channel)), (old @blocks).row((other, at, channel)))
    }
  }

  channels = by_channel.keys()
  for i, channel in channels {
    invariant every each: Channel {
      channels[..i].has(each) or identical(by_channel.get(each), (old by_channel).get(each))
    }

    invariant every other: Id, at: Instant, each: Channel {
      if other == id and at == end and channels[..i].has(each) {
        (old @blocks).row((other, at, each)) is none
          and identical(@blocks.row((other, at, each)), (old by_channel).get(each))
      } else {
        identical(@blocks.row((other, at, each)), (old @blocks).row((other, at, each)))
      }
    }

    block = by_channel.swap_remove(channel) else panic("its key was just listed")
    @blocks.insert((id, end, channel), block)
  }
}

fn State.remove_chunks(edit self, id: Id, batch_end: Instant) {
  claim identical(@blocks, old @blocks) and identical(@recordings, old @recordings)
  claim every other: Id, end: Instant {
    identical(
      @chunks.row((other, end)),
      if other == id and end <= batch_end { none } else { (old @chunks).row((other, end)) },
    )
  }

  keys = @chunk_keys(id, batch_end)
  for i, key in keys {
    invariant every other: Id, end: Instant {
      identical(
        @chunks.row((other, end)),
        if keys[..i].has((other, end)) { none } else { (old @chunks).row((other, end)) },
      )
    }

    @chunks.remove(key)
  }
}

// ## Reading

pub data Usage { recordings: Size, bytes: Int, clearing: Size }

// This adds up the rows each time, since earlier versions kept no total to go on from.
pub fn State.usage(self) -> Usage {
  var bytes = 0
  for row in @recordings.all() { bytes += row.read(recording => recording.received) }

  Usage { recordings: @recordings.size(), bytes, clearing: @deletions.size() }
}

// All of a channel's samples in one batch or chunk, and the instant where that ends.
pub data Excerpt { stretches: List<Stretch>, end: Instant }

// Reads the first batch or chunk that ends after `instant`. There may be none even if the instant
// is complete, because a batch in which every channel was off leaves no blocks. It fails if the
// recording has been deleted, since rows that were cleared away would look just the same.
pub fn State.excerpt_after(self, id: Id, channel: Channel, instant: Instant) -> Excerpt? {
  claim if @progress(id) is none { fails :missing } else { succeeds }
  claim if succeeds and @is_valid(id) and @finds_batches() and @progress(id) is some(recording) {
    if result is some(excerpt) {
      instant < excerpt.end
        and blocks.stretches_fit(excerpt.stretches, recording.decoder.width, 0, excerpt.end)
        and every byte: SampleByte {
          if instant <= byte.instant < excerpt.end {
            blocks.stretches_have(excerpt.stretches, byte) == @has(id, channel, byte)
          }
        }
    } else {
      every byte: SampleByte { byte.instant < instant or not @has(id, channel, byte) }
    }
  }

  if not @recordings.has(id) { fail Rejection.missing }
  if @batch_end_after(id, instant) is some(end) {
    block = @blocks.get((id, end, channel)) else return Excerpt { stretches: [], end }
    return Excerpt { stretches: block.stretches(), end }
  }

  (end, chunk) = try @chunk_after(id, instant)
  Excerpt { stretches: blocks.stretches_of(chunk.runs, channel), end }
}

fn State.batch_end_after(self, id: Id, instant: Instant) -> Instant? {
  var later_blocks = @blocks.all().under(id).after((id, instant))
  (_, end, _) = (try later_blocks.next()).key()
  end
}

fn State.chunk_after(self, id: Id, instant: Instant) -> (Instant, Chunk)? {
  claim if result is some((end, chunk)) {
    instant < end and identical(@chunks.row((id, end)), some(chunk))
  }

  claim every later: Instant {
    if instant < later and @chunks.row((id, later)) is not none {
      result is some((end, _)) and end <= later
    }
  }

  var later_chunks = @chunks.all().under(id).after((id, instant))
  row = try later_chunks.next()
  (row.key().1, row.value())
}

// The stored data, and the rules that every change to it has to follow. Every table is on disk, so
// that memory doesn't grow with the data.
import server/saved_state
import server/store
import ./batch { Batch, Limits }
import ./blocks { Block, Stretch }
import ./recording { Chunk, Piece, Recording }
import ./rejection { Rejection }
import ./units { Channel, Instant, Name, Width }

const names_per_page = 100

// A whole frame's samples are in a chunk at first, and later in a batch's blocks. Each key has the
// instant where the chunk or the batch ends, so the one that covers an instant is the first after
// it. A block's channel comes last, because the store merges far less when new keys go at the end.
pub type State {
  recordings: store.Table<Name, Recording, store.OnDisk> = store.Table(),
  chunks: store.Table<(Name, Instant), Chunk, store.OnDisk> = store.Table(),
  blocks: store.Table<(Name, Instant, Channel), Block, store.OnDisk> = store.Table(),
}

pub State is store.Tables

pub const database = saved_state.Database<State>.new()

pub fn State.new() -> State { State {} }

pub State is saved_state.Stored {
  fn rules(before: State, after: State, edit tx: saved_state.Tx) {
    progress_is_kept = after.recordings.all_changes(before.recordings, (_, old_row, new_row) => {
      earlier = old_row else return true
      new_row is some(later) and later.continues(earlier)
    })

    tx.guard_rule("a recording's progress is never taken back", progress_is_kept)

    chunks_are_new = after.chunks.all_changes(before.chunks, ((name, end), old_row, new_row) => {
      chunk = new_row else return true
      old_row is none
        and chunk.end == end
        and before.complete_until(name) <= chunk.start()
        and end <= after.complete_until(name)
    })

    tx.guard_rule("a chunk is only saved for instants that have just arrived", chunks_are_new)

    blocks_are_fixed = after.blocks.all_old_rows(before.blocks, _ => false)
    tx.guard_rule("a block is never changed or removed", blocks_are_fixed)

    decoded = after.recordings.total_change(before.recordings, recording => recording.sample_bytes)
    stored = after.chunks.total_change(before.chunks, chunk => chunk.size())
      + after.blocks.total_change(before.blocks, block => block.size())
    tx.guard_rule("as many samples are stored as were decoded", stored == decoded)
  }
}

pub fn State.recording(self, name: Name) -> Recording {
  @recordings.get(name) else fail Rejection.missing
}

fn State.complete_until(self, name: Name) -> Instant {
  @recordings.get(name)?.decoder.complete_until() else 0
}

// ## Uploading

pub fn State.create(edit self, name: Name, width: Width) {
  if @recordings.has(name) { fail Rejection.exists }
  @recordings.insert(name, Recording(width))
}

// Returns the number of bytes that the recording now has.
pub fn State.add_piece(edit self, name: Name, piece: Piece, limits: Limits = Limits {}) -> Size {
  var recording = @recording(name)
  for chunk in recording.accept(piece) {
    recording.batch.add_chunk(chunk.runs)
    @chunks.insert((name, chunk.end), chunk)
    if recording.batch.is_full(limits) { @rearrange(name, edit recording) }
  }

  @recordings.put(name, recording)
  recording.received
}

pub fn State.finish(edit self, name: Name, size: Size, checksum: u32) {
  var recording = @recording(name)
  recording.finish(size, checksum)
  @rearrange(name, edit recording)
  @recordings.put(name, recording)
}

// Replaces all of a recording's chunks with one block for each channel that they have.
fn State.rearrange(edit self, name: Name, edit recording: Recording) {
  var by_channel = Map<Channel, Block>(), end: Instant = 0
  for row in @chunks.all().under(name) {
    chunk = row.value()
    end = chunk.end
    for run in chunk.runs { blocks.add_run(edit by_channel, run) }
  }

  for channel, block in take by_channel { @blocks.insert((name, end, channel), block) }
  for key in @chunks.all().under(name).keys() { @chunks.remove(key) }

  recording.batch = Batch()
}

// ## Reading

pub fn State.names_after(self, last: Name?) -> List<Name> {
  @recordings.all().after(last).limit(names_per_page).keys()
}

// All of a channel's samples in one batch or chunk, and the instant where that ends.
pub data Excerpt { stretches: List<Stretch>, end: Instant }

// Reads the first batch or chunk that ends after `instant`. There may be none even if the instant
// is complete, because a batch in which every channel was off leaves no blocks.
pub fn State.excerpt_after(self, name: Name, channel: Channel, instant: Instant) -> Excerpt? {
  var later_blocks = @blocks.all().under(name).after((name, instant))
  if later_blocks.next() is some(row) {
    (_, end, _) = row.key()
    block = @blocks.get((name, end, channel)) else return Excerpt { stretches: [], end }
    return Excerpt { stretches: block.stretches(), end }
  }

  var later_chunks = @chunks.all().under(name).after((name, instant))
  chunk = (try later_chunks.next()).value()
  Excerpt { stretches: blocks.stretches_of(chunk.runs, channel), end: chunk.end }
}

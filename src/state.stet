// The stored data, and the rules that every change to it has to follow. Every table is on disk, so
// that memory doesn't grow with the data.
import server/saved_state
import server/store
import ./blocks { Stretch }
import ./recording { Chunk, Piece, Recording }
import ./rejection { Rejection }
import ./units { Channel, Instant, Name, Width }

pub type State {
  recordings: store.Table<Name, Recording, store.OnDisk> = store.Table(),
  chunks: store.Table<(Name, Instant), Chunk, store.OnDisk> = store.Table(),
}

pub State is store.Tables

pub const database = saved_state.Database<State>.new()

pub fn State.new() -> State { State {} }

pub State is saved_state.Stored {
  fn rules(before: State, after: State, edit tx: saved_state.Tx) {
    is_kept = after.recordings.all_changes(before.recordings, (_, _, later) => later is not none)
    tx.guard_rule("a recording is never removed", is_kept)
  }
}

pub fn State.recording(self, name: Name) -> Recording {
  @recordings.get(name) else fail Rejection.missing
}

// ## Uploading

pub fn State.create(edit self, name: Name, width: Width) {
  if @recordings.has(name) { fail Rejection.exists }
  @recordings.insert(name, Recording(width))
}

// Returns the number of bytes that the recording now has.
pub fn State.add_piece(edit self, name: Name, piece: Piece) -> Size {
  var recording = @recording(name)
  for chunk in recording.accept(piece) { @chunks.insert((name, chunk.end), chunk) }

  @recordings.put(name, recording)
  recording.received
}

// ## Reading

// Returns the channel's first few stretches from `from` up to `to`. There are none only if it has
// no samples in that whole period.
pub fn State.first_stretches(
  self,
  name: Name,
  channel: Channel,
  from: Instant,
  to: Instant,
) -> List<Stretch> {
  for row in @chunks.all().under(name).after((name, from)) {
    chunk = row.value()
    found = blocks.clip(chunk.runs.filter_map(run => blocks.stretch_of(run, channel)), from, to)
    if not found.is_empty() or chunk.end >= to { return found }
  }

  []
}

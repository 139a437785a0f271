// Saves what a request asks for. Every step here waits for memory, even one that only reads, so
// that a brief shortage doesn't end an upload.
import ./rationing
import ./recording { Piece }
import ./rejection { Rejection }
import ./state { State, Tie }
import ./storage
import ./units { Id, Name }

// Makes one change in its turn, and waits until it's on disk.
pub fn save<T: Copy + Owned>(
  makes_room: Bool = false,
  apply: fn(edit State) -> T fails Rejection,
) -> T {
  rationing.when_memory_allows(() => rationing.in_turn(() => storage.change(makes_room, apply)))
}

pub fn tie(name: Name) -> Tie { read_before_saving(state => state.tie(name)) }

// Returns the number of bytes that the recording then has.
pub fn add_piece(tie: Tie, piece: Piece) -> Size {
  id = read_before_saving(state => state.id_for_piece(tie))
  save_once_caught_up(id, state => state.add_piece(id, piece))
}

pub fn finish(name: Name, size: Size, checksum: u32) {
  id = read_before_saving(state => state.id_of(name))
  save_once_caught_up(id, state => state.finish(id, size, checksum))
}

// First rearranges any batches that the recording's last piece left, so that they can't pile up.
fn save_once_caught_up<T: Copy + Owned>(id: Id, apply: fn(edit State) -> T fails Rejection) -> T {
  loop {
    outcome = save(state => {
      if not state.is_behind(id) { return some(apply(edit state)) }
      state.catch_up(id)
      none
    })

    if outcome is some(value) { return value }
  }
}

fn read_before_saving<T: Copy + Owned>(look: fn(State) -> T) -> T {
  rationing.when_memory_allows(() => storage.read(look))
}

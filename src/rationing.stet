// Shares the memory budget among the connections. A write may have to wait for room for its piece,
// for its turn to change the store, and for memory. A wait that runs out gives ERR busy.
import error
import runtime
import tasks
import server/listener
import server/slots
import ./rejection { Rejection }

// ## Room

// A piece is in memory while it waits for its change, and the budget has no room for a large one
// from every connection. So only some are read at once, and the rest stay in the network.
const max_small_piece_size = 64 << 10
const max_large_pieces = 16
pub const max_wait_for_room = 90s  // This outlasts a sender who has gone silent.

// Where the store has left little memory, the pieces that wait could take all that a change needs.
const max_large_pieces_when_short = 4

// Waits until a piece of this size may be held in memory, and then receives it.
pub fn with_room_for<E>(size: Int, receive: fn() -> Size fails E) -> Size {
  if size <= max_small_piece_size { return receive() }
  slots.run_when_free("large pieces", () => {
    if is_memory_short() { max_large_pieces_when_short } else { max_large_pieces }
  }, max_wait_for_room, receive) else fail listener.EndReason.full
}

// ## Turns

// A change may hold a whole batch in memory until it's on disk, so only a few are let in at once.
const max_changes = 2
const max_changes_when_short = 1
const max_wait_for_turn = 30s

pub fn in_turn<T: Owned, E>(change: fn() -> T fails E) -> T {
  slots.run_when_free("changes", () => {
    if is_memory_short() { max_changes_when_short } else { max_changes }
  }, max_wait_for_turn, change) else fail listener.EndReason.full
}

// ## Memory

// The store's memory rises and falls as it writes its files, so what doesn't fit now soon may.
const max_wait_for_memory = 1m
const memory_retry_delay = 100ms

// Tries again for as long as it's only memory that's lacking, and nothing has been saved.
pub fn when_memory_allows<T: Owned>(
  attempt: fn() -> T fails Rejection | listener.EndReason | error.Error,
) -> T {
  deadline = Clock.monotonic() + max_wait_for_memory
  loop {
    {
      return attempt()
    } catch error.Error { cause: :no_memory, effect, .. } {
      may_retry = effect is :not_applied and Clock.monotonic() < deadline
      if not may_retry or tasks.sleep(memory_retry_delay) is not :woke {
        fail listener.EndReason.full
      }
    }
  }
}

// Memory is short while the store holds more of the budget than this. One of 10 GiB already holds
// about half of the default, and has no need to take fewer pieces at once.
const max_store_percent = 60

fn is_memory_short() -> Bool {
  runtime.read(:memory_limit) is some(limit)
    and runtime.read(:memory_long_lived) is some(held)
    and held > limit * max_store_percent / 100
}

// Clears deleted recordings away in the background, and gives their disk space back. What's left to
// do is all in the store, so it carries on after a restart.
import tasks
import server/store
import ./changes
import ./state { State, database }

// Space comes back at the end of each round, so a huge recording's comes about 1 GiB at a time.
const changes_per_round = 256

const retry_delay = 1s

pub fn run() {
  while not tasks.is_canceled() {
    run_round() catch e {
      if tasks.is_canceled() { return }
      Log.line("clearing failed, and will be tried again: {e}")
      _ = tasks.sleep(retry_delay)
    }
  }
}

fn run_round() {
  news = database.watch(state => not state.next_deletions(1).is_empty())
  if not news.key.wait_until(() => news.is_due()) { return }

  ids = store.read_state(database.state(), state => state.next_deletions(changes_per_round))
  var cleared = 0
  for _ in 0..changes_per_round {
    id = ids.get(cleared) else break
    if save_and_rest(state => state.clear_some(id)) { cleared += 1 }
  }

  // Left to itself, the store keeps removed rows until they're a large share of its files.
  database.erase_removed_data()
  save_and_rest(state => {
    for id in ids[..cleared] { state.forget(id) }
  })
}

// Rests for twice as long as the change took, so that uploads and reads get most of the time.
fn save_and_rest<T: Copy + Owned>(apply: fn(edit State) -> T) -> T {
  began = Clock.monotonic()
  outcome = changes.save(makes_room: true, apply)
  _ = tasks.sleep((Clock.monotonic() - began) * 2)
  outcome
}

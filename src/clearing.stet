// Clears deleted recordings away in the background, and gives their disk space back. What's left to
// do is all in the store, so it carries on after a restart.
//
// Once the store has to rewrite a file that's damaged, it gives no more space back at all. So a
// recording whose blocks are near any damage is passed over, until a restart may have mended that.
import error
import tasks
import ./state { State, database }
import ./storage
import ./units { Id }

// Space comes back at the end of each round, so a huge recording's comes about 1 GiB at a time.
const changes_per_round = 256

const retry_delay = 1s

// What's known of the deleted recordings: those with no damage within reach, and those with some.
type Survey { sound: List<Id> = [], passed_over: Set<Id> = Set() }

pub fn run() {
  var survey = Survey {}
  while not tasks.is_canceled() {
    run_round(edit survey) catch e {
      if tasks.is_canceled() { return }
      Log.line("clearing failed, and will be tried again: {e}")
      _ = tasks.sleep(retry_delay)
    }
  }
}

fn run_round(edit survey: Survey) {
  news = database.watch(state => not state.next_deletions(1, survey.passed_over).is_empty())
  if not news.key.wait_until(() => news.is_due()) { return }

  var ids = storage.read(state => state.next_deletions(changes_per_round, survey.passed_over))
  var cleared = 0, has_changed = false
  for _ in 0..changes_per_round {
    id = copy ids.get(cleared) else break
    {
      if not survey.sound.has(id) { survey.sound = read_around(id, ids[cleared..]) }
      if save_and_rest(state => state.clear_some(id)) { cleared += 1 }
      has_changed = true
    } catch error.Error { cause: :damaged, .. } {
      Log.line("a deleted recording can't be cleared away, because of damage in it or near it")
      survey.passed_over.add(ids.remove(cleared))
    }
  }

  if not has_changed { return }

  // Left to itself, the store keeps removed rows until they're a large share of its files.
  database.erase_removed_data()
  save_and_rest(state => {
    for id in ids[..cleared] { state.forget(id) }
  })
}

// Reads all of the recording's blocks and those within reach, and fails if any is damaged. Returns
// those of `ids` that this has covered, since many small recordings may lie together.
fn read_around(id: Id, ids: [Id]) -> List<Id> {
  var key = storage.read(state => state.first_block(id)) else return [id]
  _ = storage.read(state => state.read_before(key))
  while key.0 == id {
    key = storage.read(state => state.read_after(key)) else return ids
  }

  _ = storage.read(state => state.read_after(key))
  ids.filter(other => other < key.0)
}

// Rests for twice as long as the change took, so that uploads and reads get most of the time.
fn save_and_rest<T: Copy + Owned>(apply: fn(edit State) -> T) -> T {
  began = Clock.monotonic()
  outcome = storage.change(makes_room: true, apply)
  _ = tasks.sleep((Clock.monotonic() - began) * 2)
  outcome
}

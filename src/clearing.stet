// Clears deleted recordings away in the background, and gives their disk space back. What's left to
// do is all in the store, so it carries on after a restart.
import error
import tasks
import ./damage { Survey }
import ./state { State, database }
import ./storage
import ./units { Id }

// Space comes back at the end of each round, so a huge recording's comes about 1 GiB at a time.
const steps_per_round = 256

const retry_delay = 1s

// What one step did with a deleted recording.
type Outcome = partly_cleared | cleared(Id) | passed_over

pub fn run() {
  var survey = Survey()
  while not tasks.is_canceled() {
    run_round(edit survey) catch e {
      if tasks.is_canceled() { return }
      Log.line("clearing failed, and will be tried again: {e}")
      _ = tasks.sleep(retry_delay)
    }
  }
}

fn run_round(edit survey: Survey) {
  if not wait_for_deletion(survey.passed_over) { return }
  outcomes = take_steps(edit survey)
  if outcomes.all(outcome => outcome is :passed_over) { return }
  give_space_back(outcomes)
}

// Returns false if the wait was canceled.
fn wait_for_deletion(passed_over: Set<Id>) -> Bool {
  news = database.watch(state => not state.next_deletions(1, passed_over).is_empty())
  news.key.wait_until(() => news.is_due())
}

// Works on each deleted recording in turn, until it's cleared or passed over.
fn take_steps(edit survey: Survey) -> List<Outcome> {
  var waiting = storage.read(state => state.next_deletions(steps_per_round, survey.passed_over))
  var outcomes = List<Outcome>()
  while outcomes.size < steps_per_round and not waiting.is_empty() {
    outcome = take_step(waiting[0], waiting, edit survey)
    if outcome is not :partly_cleared { waiting.remove(0) }
    outcomes.push(outcome)
  }

  outcomes
}

fn take_step(id: Id, waiting: [Id], edit survey: Survey) -> Outcome {
  {
    survey.check(id, waiting)
    if change_and_rest(state => state.clear_some(id)) { :cleared(id) } else { :partly_cleared }
  } catch error.Error { cause: :damaged, .. } {
    Log.line("a deleted recording can't be cleared away, because of damage in it or near it")
    survey.pass_over(id)
    :passed_over
  }
}

// Left to itself, the store keeps removed rows until they're a large share of its files. Once it
// has dropped them, the recordings that were cleared stop counting as `clearing`.
fn give_space_back(outcomes: [Outcome]) {
  database.erase_removed_data()
  change_and_rest(state => {
    for outcome in outcomes {
      if outcome is :cleared(id) { state.forget(id) }
    }
  })
}

// Rests for twice as long as the change took, so that uploads and reads get most of the time.
fn change_and_rest<T: Copy + Owned>(apply: fn(edit State) -> T) -> T {
  began = Clock.monotonic()
  value = storage.change(makes_room: true, apply)
  _ = tasks.sleep((Clock.monotonic() - began) * 2)
  value
}

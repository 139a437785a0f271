// Reads and changes the store. These make one try, and fail at once if they meet a damaged row or
// memory runs short. Each runs in a task of its own, so that fails nothing else.
//
// That's enough for clearing, which tries again by itself, and for a request that only reads, which
// gets ERR down and loses nothing by being sent again. A write has to wait, as writing.stet does.
import error
import tasks
import server/rules
import server/store
import ./state { State, database }

// Sees only what's on disk.
pub fn read<T: Copy + Owned, E: Copy + Owned>(look: fn(State) -> T fails E) -> T {
  store.read_state(database.state(), look)
}

// Makes one change, and waits until it's on disk. If `apply` fails, its edits are discarded.
// A change that `makes_room` is allowed even when the disk is full.
pub fn change<T: Copy + Owned, E: Copy + Owned>(
  makes_room: Bool,
  apply: fn(edit State) -> T fails E,
) -> T {
  tasks.isolated(() => {
    database.change(rules.no_caller(), (state, tx) => {
      if makes_room { tx.allow_when_full() }
      apply(edit state)
    })
  }) catch tasks.StopReport(report) {
    fail error_for(report)
  }
}

fn error_for(report: tasks.StopReport) -> error.Error {
  cause = match report.reason {
    :memory => error.Cause.no_memory
    else => if report.code == "damaged_row" { :damaged } else { :other }
  }

  if report.had_side_effect {
    error.outcome_unknown("a change was stopped", cause, :store)
  } else {
    error.failed("a change was stopped", cause, :store)
  }
}

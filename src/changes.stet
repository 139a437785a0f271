// Makes every change to the store. A change is stopped if it meets a damaged row or memory runs
// short, so each runs in a task of its own, and that fails only the change.
import error
import tasks
import server/rules
import ./state { State, database }

// Makes one change, and waits until it's on disk. If `apply` fails, its edits are discarded.
// A change that `makes_room` is allowed even when the disk is full.
pub fn save<T: Copy + Owned, E: Copy + Owned>(
  makes_room: Bool,
  apply: fn(edit State) -> T fails E,
) -> T {
  tasks.isolated(() => {
    database.change(rules.no_caller(), (state, tx) => {
      if makes_room { tx.allow_when_full() }
      apply(edit state)
    })
  }) catch tasks.StopReport(report) {
    fail error_for(report)
  }
}

fn error_for(report: tasks.StopReport) -> error.Error {
  cause = match report.reason {
    :memory => error.Cause.no_memory
    else => if report.code == "damaged_row" { :damaged } else { :other }
  }

  if report.had_side_effect {
    error.outcome_unknown("a change was stopped", cause, :store)
  } else {
    error.failed("a change was stopped", cause, :store)
  }
}

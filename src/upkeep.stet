// The background work of ending abandoned transfers and drafts, and freeing what nothing needs.
import tasks
import server/rules
import ./batches
import ./rejection { Rejection }
import ./state { database, rows_per_trim }
import ./turns { in_turn }
import ./zone { Retention }

const interval = 1s

pub fn run(retention: Retention, hold_bytes: Size) {
  _ = tasks.all(() => keep_tidy(retention, hold_bytes), undo_failed_releases)
}

// Taking a turn undoes them. That may wait for a whole release, so tidying has its own task.
fn undo_failed_releases() {
  while tasks.sleep(interval) is :woke {
    if database.state().zone.next is :unstarted { continue }
    in_turn(() => {}) catch Rejection(_) { return }  // The server is stopping.
  }
}

fn keep_tidy(retention: Retention, hold_bytes: Size) {
  while tasks.sleep(interval) is :woke {
    tidy(retention, hold_bytes) catch e {
      Log.line("can't trim the history, and will try again: {e}")
    }
  }
}

fn tidy(retention: Retention, hold_bytes: Size) {
  batches.run(
    rows_per_trim,
    () => database.state().needs_tidying(Clock.now(), retention, hold_bytes),
    max_rows => database.change(rules.no_caller(), (state, tx) => {
      tx.allow_when_full()  // This is what makes room.
      state.tidy(tx.now, retention, hold_bytes, max_rows)
    }),
  )
}

// Runs a release as a series of changes, so that secondaries' changes can come between them.
import error
import tasks
import server/rules
import ./batches
import ./differences { Checksum }
import ./rejection { Rejection }
import ./serials { Serial }
import ./state { database }

// A secondary's change may wait for one batch, which has about this many bytes of records.
const batch_size = 256 << 10

// Undoes the work of any release that failed or was killed. It has to be called in turn.
pub fn undo_failed() {
  batches.run(
    batch_size,
    () => database.state().zone.next is not :unstarted,
    size => {
      database.change(rules.no_caller(), (state, tx) => {
        tx.allow_when_full()  // This is what makes room.
        state.zone.undo_next(size)
      })
    },
  ) catch e {
    Log.line("can't undo a release, and will try again: {e}")
  }
}

// Returns the new serial. It has to be called in turn.
pub fn run(id: Str, base: Serial, checksum: Checksum, chosen: Serial?) -> Serial {
  // Whatever this has saved, nothing has been published if it fails.
  serial = tasks.isolated(() => stage(id, base, checksum, chosen)) catch e {
    match e {
      Rejection(reason) => fail reason
      error.Error(failure) => Log.line("can't save a release: {failure}")
      tasks.StopReport(report) => Log.line("can't save a release: {report}")
    }

    undo_failed()  // The publisher's next lines may need the room.
    fail Rejection.unsaved
  }

  tasks.isolated(() => {
    database.change(rules.no_caller(), (state, tx) => {
      tx.allow_when_full()  // The room has been taken already, and this ends the draft.

      // allow(slow-guard): It looks up one name in each table, once for each release.
      state.finish_release(serial)
      state.zone.serial()
    })
  })
}

fn stage(id: Str, base: Serial, checksum: Checksum, chosen: Serial?) -> Serial {
  serial = database.change(rules.no_caller(), (state, tx) => {
    state.start_release(id, base, checksum, tx.now, chosen)
  })

  while not database.state().is_staged() {
    database.change(rules.no_caller(), (state, _) => state.stage(batch_size))
  }

  serial
}

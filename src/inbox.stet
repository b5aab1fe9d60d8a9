// Holds an update's or a part's lines as they arrive, and decides whether there's memory for them.
//
// When memory is short, the runtime stops a task that holds much of its own, and for a connection
// that means no reply. Frozen values aren't the task's own, so the lines are kept in those, and are
// given up if the server has no room for them. Each Frozen costs its holder a little, so there's
// one for a batch of lines, and not one for each.
import serving
import tasks
import server/rules
import ./protocol { Change }
import ./records { footprint, Edit }
import ./rejection { Rejection }
import ./state { database, State }

const batch_size = 32

// The store takes no more data at 75% of memory, and this leaves a little for removals above that.
const update_memory_percent = 77

// A draft may stay for hours, so its parts stop well short of that, and leave room for updates and
// differences. A release that changes every name only fits if its draft ended below this anyway.
const part_memory_percent = 60

const memory_page_size = 4_096

pub type Inbox {
  is_part: Bool,
  batches: List<Frozen<List<Edit>>> = [],
  size: Size = 0,
  has_overflowed: Bool = false,
}

// Reads all of a change's lines even if they don't fit, so that the next request can follow them.
pub fn Inbox.receive<E>(change: Change, read_edit: fn() -> Edit fails E) -> Inbox {
  var inbox = Inbox { is_part: change is :part(..) }
  count = change.line_count()
  for first in 0..count by batch_size {
    var batch = List<Edit>()
    for _ in first..min(first + batch_size, count) { batch.push(read_edit()) }
    inbox.add(batch)
  }

  inbox
}

fn Inbox.add(edit self, take batch: List<Edit>) {
  if @has_overflowed { return }
  @size += batch.sum(change => change.name.size + footprint(change.record))

  // One batch is always held, so that a small removal can get through however full memory is.
  if not @batches.is_empty() and not @has_room_to_save() {
    @has_overflowed = true
    @batches.clear()
  } else {
    @batches.push(Frozen.of(batch))
  }
}

// Saving will copy the lines, so there has to be room for as much again.
fn Inbox.has_room_to_save(self) -> Bool {
  max_percent = if @is_part { part_memory_percent } else { update_memory_percent }
  @size == 0 or not serving.lasts_past(max_percent, @size / memory_page_size)
}

// Saves what `apply` does with the lines, and returns its reply. If there's no memory for them, any
// other refusal comes first: from `apply`, or if they were given up, from `check_first_line`.
//
// It's isolated, so that running out of memory fails it with a StopReport, and doesn't end the
// connection.
pub fn Inbox.save(
  self,
  check_first_line: fn(State) fails Rejection,
  apply: pure fn(edit State, [read Edit], Moment) -> Text fails Rejection,
) -> Text {
  tasks.isolated(() => {
    if @has_overflowed {
      check_first_line(database.state())
      fail no_room()
    }

    edits = @edits()

    // The store has the last word on an update, but would let a part go past its lower limit.
    has_room = not @is_part or @has_room_to_save()
    database.change(rules.no_caller(), (state, tx) => {
      reply = apply(edit state, edits, tx.now)
      if not has_room { fail no_room() }
      reply
    })
  })
}

fn Inbox.edits(self) -> List<read Edit> {
  var edits = List<read Edit>()
  for batch in @batches {
    for change in batch.value { edits.push(change) }
  }

  edits
}

fn no_room() -> Rejection {
  Log.line("can't save a change: there isn't enough memory for its lines")
  :unsaved
}

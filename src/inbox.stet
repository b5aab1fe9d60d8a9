// Holds an update's or a part's lines as they arrive, without putting its connection at risk.
//
// When memory is short, the runtime stops a task that holds much of its own, and for a connection
// that means no reply. Frozen values aren't the task's own, so the lines are kept in those, and are
// given up if the server has no room for them. Each Frozen costs its holder a little, so there's
// one for a batch of lines, and not one for each.
import serving
import ./records { footprint, Edit }

pub const batch_size = 32

// The store takes no more data at 75% of memory, and this leaves a little for removals above that.
pub const update_memory_percent = 77

// A draft may stay for hours, so its parts stop well short of that, and leave room for updates and
// differences. A release that changes every name only fits if its draft ended below this anyway.
pub const part_memory_percent = 60

const memory_page_size = 4_096

pub type Inbox {
  max_memory_percent: Int,
  batches: List<Frozen<List<Edit>>> = [],
  size: Size = 0,
  has_overflowed: Bool = false,
}

pub fn Inbox.new(max_memory_percent: Int) -> Inbox { Inbox { max_memory_percent } }

// Saving will copy the lines, so there has to be room for as much again.
pub fn Inbox.has_room_to_save(self) -> Bool {
  @size == 0 or not serving.lasts_past(@max_memory_percent, @size / memory_page_size)
}

pub fn Inbox.add(edit self, take batch: List<Edit>) {
  if @has_overflowed { return }
  @size += batch.sum(change => change.name.size + footprint(change.record))

  // One batch is always held, so that a small removal can get through however full memory is.
  if not @batches.is_empty() and not @has_room_to_save() {
    @has_overflowed = true
    @batches.clear()
  } else {
    @batches.push(Frozen.of(batch))
  }
}

// Returns all of the lines in order, or none if they didn't fit.
pub fn Inbox.edits(self) -> List<read Edit>? {
  if @has_overflowed { return none }
  var edits = List<read Edit>()
  for batch in @batches {
    for change in batch.value { edits.push(change) }
  }

  edits
}

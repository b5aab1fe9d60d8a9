// The zone: each name's records. Other modules can only change it by publishing an update.
import server/store
import ./differences { Checksum }
import ./records { Edit, Name, Record }
import ./rejection { Rejection }
import ./serials { serial_of, Serial, Version }

// A name is never split between pages, so this bounds the size of a page.
const max_records_per_name = 256

// A name's records, in no particular order. None is there twice.
data RecordSet { records: List<Record> }

// What's known about the whole zone at one version.
pub data Summary {
  size: Size = 0,  // How many bytes its records take in a full copy.
  checksum: Checksum = 0,
}

pub type Zone {
  has_begun: Bool = false,
  pub readonly version: Version = 0,
  pub readonly summary: Summary = Summary {},
  names: store.Table<Name, RecordSet> = store.Table(),
}

pub Zone is store.Tables

pub fn Zone.new() -> Zone { Zone {} }

// Gives a new zone its first serial, and leaves any other alone.
pub fn Zone.begin_at(edit self, first: Serial) {
  if @has_begun { return }
  @has_begun = true
  @version = first
}

pub fn Zone.serial(self) -> Serial { serial_of(@version) }

fn Zone.records_now(self, name: Name) -> List<Record> { @names.get(name)?.records else [] }

// Makes the edits in order, as one new version. `base` is the serial that they were written for.
pub fn Zone.publish(edit self, base: Serial, edits: [Edit]) {
  if base != @serial() { fail Rejection.stale(@serial()) }
  edited = @edited_names(edits)
  @has_begun = true
  @version += 1
  for name, records in edited {
    difference = differences.between(name, @records_now(name), records)
    @summary.size += difference.growth()
    @summary.checksum = difference.checksum_after(@summary.checksum)
    if records.is_empty() { @names.remove(name) } else { @names.put(name, RecordSet { records }) }
  }
}

// Returns the records that the edits would leave under each name that they mention.
fn Zone.edited_names(self, edits: [Edit]) -> Map<Name, List<Record>> {
  var edited = Map<Name, List<Record>>()
  for index, change in edits {
    line = index + 1
    edit records = edited.get_or_insert_by(change.name, () => @records_now(change.name))
    match change.action {
      :add => {
        if records.has(change.record) { fail Rejection.exists(line) }
        if records.size >= max_records_per_name { fail Rejection.crowded(line) }
        records.push(change.record)
      }
      :remove => _ = records.remove(records.find(change.record) else fail Rejection.missing(line))
    }
  }

  edited
}

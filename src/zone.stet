// The zone and its history, and how to read them. Other modules can only change them through the
// methods here and in these parts.
part zone_next, zone_pages, zone_proofs, zone_serials, zone_trimming, zone_updates

import server/store
import ./differences { bytes_of, has_no_repeats, Checksum, Difference }
import ./pages { Page, PageSize }
import ./records { footprint_of_name, max_records_per_name, Edit, Name, Record }
import ./rejection { Rejection }
import ./serial_sets { SerialSet }
import ./serials { is_ahead, serial_count, serial_of, Serial, Unwrapped, Version }
import ./sums

// A name's records, in no particular order. None is there twice.
data RecordSet { records: List<Record> }

// What's known about the whole zone at one version.
pub data Summary {
  size: Size = 0,  // How many bytes its records take in a full copy.
  checksum: Checksum = 0,
  history_written: Size = 0,  // Roughly how many bytes of history all versions so far have added.
  skipped: Unwrapped = 0,     // How many serials all versions so far have jumped over.
}

// Whether an update or a release made this version, which is true of all but the empty zone that a
// folder begins with. Each of those writes some history, even if it changes nothing.
pub fn Summary.is_published(self) -> Bool { @history_written > 0 }

// How far back a new difference may start. It has to be within both limits. `serials` counts the
// ones that were published, and not those that were skipped.
pub data Retention { serials: Size, bytes: Size }

// What's become of the version after the newest. It's built in the zone's own tables, where it
// doesn't show: a name's row in `past` says what the newest version has, as it does for any other.
pub type NextVersion = unstarted | building(Summary) | undoing

// Where a change to a name comes in the history.
type Place = (Version, Text)

data PastIndexes { by_version: store.Index<Place> }

PastIndexes is store.Indexes<(Name, Version), RecordSet> {
  fn add_keys(edit self, key: (Name, Version), _before: RecordSet) {
    @by_version.add((key.1, key.0))
  }
}

pub type Zone {
  pub readonly has_begun: Bool = false,
  pub readonly version: Version = 0,
  pub readonly summary: Summary = Summary {},
  pub readonly next: NextVersion = :unstarted,
  names: store.Table<Name, RecordSet> = store.Table(),

  // The history reaches back to this version.
  pub readonly oldest: Version = 0,
  // A row for each name that a version changed, with the records that it had just before.
  past: store.Table<(Name, Version), RecordSet, store.InMemory, PastIndexes> = store.Table(),
  // A row for each version that's held, apart from the newest.
  past_summaries: store.Table<Version, Summary> = store.Table(),
  // The serials of the versions before the oldest, which a secondary may still call with.
  // Call `complete_trimmed_serials` before using them.
  trimmed_serials: SerialSet = SerialSet.new(),
}

pub Zone is store.Tables { trimmed_serials as "forgotten_serials" }

pub fn Zone.new() -> Zone { Zone {} }

// Gives a new zone its first serial, and leaves any other alone.
pub fn Zone.begin_at(edit self, first: Serial) {
  claim if (old self).is_valid() { @is_valid() and @continues(old self) }
  claim @is_published() == (old self).is_published()

  if @has_begun { return }
  @has_begun = true
  @version = first
  @oldest = first
}

// Whether an update or a release has ever been published.
pub fn Zone.is_published(self) -> Bool { @summary.is_published() }

// ## Reading

// Whether the zone can still be read as it was at this version.
pub fn Zone.holds(self, version: Version) -> Bool { @oldest <= version <= @version }

pub fn Zone.summary_at(self, version: Version) -> Summary {
  require @holds(version)

  if version == @version { return @summary }
  @past_summaries.get(version) else panic("each version that's held has a summary")
}

// Roughly the memory taken by the history that has been published since this version.
pub fn Zone.history_since(self, version: Version) -> Int {
  @summary.history_written - @summary_at(version).history_written
}

// Whether a new difference may start at this version. Older history may be held for a transfer
// that's open, but it isn't offered, or callers could take turns to hold it forever.
pub fn Zone.retains(self, version: Version, retention: Retention) -> Bool {
  claim result == @is_in_window(version, retention)

  @holds(version)
    and @version - version <= retention.serials
    and @history_since(version) <= retention.bytes
}

// The records that a name has so far in the next version. Unless that's being built or undone, they
// are the newest version's.
pub fn Zone.records_in_next(self, name: Name) -> List<Record> { @names.get(name)?.records else [] }

// Returns the first name after `after` that `records_in_next` has records for.
pub fn Zone.name_after(self, after: Name?) -> Name? {
  claim if result is some(next) { follows(next, after) }
  claim every name: Name {
    if follows(name, after) and precedes(name, result) { @has_next(name).is_empty() }
  }

  @names.all().after(after).limit(1).keys().first()
}

// Returns the first version after `since` that changed this name.
fn Zone.next_change(self, name: Name, since: Version) -> Version? {
  claim if result is some(changed) {
    changed > since
      and @past.row((name, changed)) is not none
      and @is_unchanged(name, since, changed - 1)
  } else {
    @is_unchanged(name, since, @version + 1)
  }

  @past.all().under(name).after((name, since)).limit(1).keys().first()?.1
}

fn Zone.records_at(self, name: Name, version: Version) -> List<Record> {
  require @holds(version)
  claim if @is_valid() { result == @had(name, version) }

  changed = @next_change(name, version) else {
    proof quiet_versions_are_alike(self, name, version, @version)
    return @records_in_next(name)
  }

  before = @past.get((name, changed)) else panic("next_change found this row")
  before.records
}

// Returns the first change that comes after `place` in the history.
fn Zone.change_after(self, place: Place) -> (Name, Version)? {
  claim if result is some((name, changed)) {
    (changed, name) > place and @past.row((name, changed)) is not none
  }

  claim every name: Name, changed: Version {
    if (changed, name) > place
        and (if result is some(next) { (changed, name) < (next.1, next.0) } else { true }) {
      @past.row((name, changed)) is none
    }
  }

  @past.all_by(it => it.by_version).after(place).limit(1).keys().first()
}

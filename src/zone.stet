// The zone and its history. Other modules can only change it through the methods here.
part zone_proofs

import server/store
import ./differences { bytes_of, has_no_repeats, Checksum, Difference }
import ./pages { Page, PageSize }
import ./records { footprint_of_name, max_records_per_name, Edit, Name, Record }
import ./rejection { Rejection }
import ./serial_sets { SerialSet }
import ./serials { is_ahead, serial_count, serial_of, Serial, Unwrapped, Version }
import ./sums

// A name's records, in no particular order. None is there twice.
data RecordSet { records: List<Record> }

// Roughly the memory that a row of `past_summaries` takes.
const summary_row_size = 45

// Roughly the memory that a row of `past` takes. Its name is in its key, and again in the index.
fn past_row_size(name: Name, records: [Record]) -> Int {
  50 + 2 * name.size + records.sum(record => record.size + 2)
}

// What's known about the whole zone at one version.
pub data Summary {
  size: Size = 0,  // How many bytes its records take in a full copy.
  checksum: Checksum = 0,
  history_written: Size = 0,  // Roughly how many bytes of history all versions so far have added.
  skipped: Unwrapped = 0,     // How many serials all versions so far have jumped over.
}

// Only the empty zone that a folder begins with wasn't. Even an empty update writes some history.
pub fn Summary.is_published(self) -> Bool { @history_written > 0 }

// How far back a new difference may start. It has to be within both limits. `serials` counts the
// ones that were published, and not those that were skipped.
pub data Retention { serials: Size, bytes: Size }

// What's become of the version after the newest. It's built in the zone's own tables, where it
// doesn't show: a name's row in `past` says what the newest version has, as it does for any other.
pub type NextVersion = unstarted | building(Summary) | undoing

// Where a change to a name comes in the history.
type Place = (Version, Text)

data PastIndexes { by_version: store.Index<Place> }

PastIndexes is store.Indexes<(Name, Version), RecordSet> {
  fn add_keys(edit self, key: (Name, Version), _before: RecordSet) {
    @by_version.add((key.1, key.0))
  }
}

pub type Zone {
  pub readonly has_begun: Bool = false,
  pub readonly version: Version = 0,
  pub readonly summary: Summary = Summary {},
  pub readonly next: NextVersion = :unstarted,
  names: store.Table<Name, RecordSet> = store.Table(),

  // The history reaches back to this version.
  pub readonly oldest: Version = 0,
  // A row for each name that a version changed, with the records that it had just before.
  past: store.Table<(Name, Version), RecordSet, store.InMemory, PastIndexes> = store.Table(),
  // A row for each version that's held, apart from the newest.
  past_summaries: store.Table<Version, Summary> = store.Table(),
  // The serials of the versions before the oldest, which a secondary may still call with.
  forgotten_serials: SerialSet = SerialSet.new(),
}

pub Zone is store.Tables

pub fn Zone.new() -> Zone { Zone {} }

// Gives a new zone its first serial, and leaves any other alone.
pub fn Zone.begin_at(edit self, first: Serial) {
  claim if (old self).is_valid() { @is_valid() and @continues(old self) }
  claim @is_published() == (old self).is_published()

  if @has_begun { return }
  @has_begun = true
  @version = first
  @oldest = first
}

pub fn Zone.serial(self) -> Serial { serial_of(@version + @summary.skipped) }

// Whether there has ever been an update.
pub fn Zone.is_published(self) -> Bool { @summary.is_published() }

// ## Reading

// Whether the zone can still be read as it was at this version.
pub fn Zone.holds(self, version: Version) -> Bool { @oldest <= version <= @version }

pub fn Zone.summary_at(self, version: Version) -> Summary {
  require @holds(version)

  if version == @version { return @summary }
  @past_summaries.get(version) else panic("each version that's held has a summary")
}

fn Zone.unwrapped_at(self, version: Version) -> Unwrapped { version + @summary_at(version).skipped }

pub fn Zone.serial_at(self, version: Version) -> Serial {
  claim @has_serial(version, result)

  serial_of(@unwrapped_at(version))
}

// Returns the versions held that have this serial. Each time round, at most one has it.
pub fn Zone.versions_with(self, serial: Serial) -> List<Version> {
  claim every version: Version {
    if @is_valid() { result.has(version) == @has_serial(version, serial) }
  }

  first = @unwrapped_at(@oldest)
  var found = List<Version>()
  var wanted = @unwrapped_at(@version) - Int(@serial() -% serial)
  while wanted >= first {
    invariant wanted.floor_mod(4_294_967_296) == serial
    invariant every version: Version {
      if @is_valid() {
        found.has(version)
          == (@has_serial(version, serial)
            and @summary_of(version) is some(summary)
            and version + summary.skipped > wanted)
      }
    }

    if @version_at(wanted) is some(version) { found.push(version) }
    wanted -= serial_count
  }

  found
}

pub fn Zone.has_forgotten(self, serial: Serial) -> Bool {
  claim if @is_valid() { result == @may_have_used(serial) }

  (first, last) = @unlisted_serials() else return @forgotten_serials.has(serial)
  serial -% first <= last -% first
}

// A build from before chosen serials didn't list what it trimmed. In a zone that it left so, this
// returns the first and last of the 2^31 serials before the oldest, which all count as forgotten.
// They're only listed at the next trim, so that starting on such a folder needs no write.
fn Zone.unlisted_serials(self) -> (Serial, Serial)? {
  is_trimmed = @has_begun and @summary_at(@oldest).is_published()
  if not is_trimmed or not @forgotten_serials.is_empty() { return none }
  oldest = @serial_at(@oldest)
  (oldest -% u32(serial_count / 2), oldest -% 1)
}

// Unwrapped serials rise with the versions, so a binary search finds one, and no index is needed.
fn Zone.version_at(self, wanted: Unwrapped) -> Version? {
  claim every version: Version {
    if @is_valid() { (result == version) == @has_unwrapped(version, wanted) }
  }

  var low = @oldest, high = @version
  while low < high {
    invariant every version: Version {
      if @is_valid() and @has_unwrapped(version, wanted) { low <= version <= high }
    }

    middle = low + (high - low) / 2
    if @unwrapped_at(middle) < wanted { low = middle + 1 } else { high = middle }
  }

  if @unwrapped_at(low) == wanted { low } else { none }
}

// Roughly the memory taken by the history of the updates after this version.
pub fn Zone.history_since(self, version: Version) -> Int {
  @summary.history_written - @summary_at(version).history_written
}

// Whether a new difference may start at this version. Older history may be held for a transfer
// that's open, but it isn't offered, or callers could take turns to hold it forever.
pub fn Zone.retains(self, version: Version, retention: Retention) -> Bool {
  claim result == @is_in_window(version, retention)

  @holds(version)
    and @version - version <= retention.serials
    and @history_since(version) <= retention.bytes
}

// If a version is being built, these are the records that it has so far.
pub fn Zone.records_now(self, name: Name) -> List<Record> { @names.get(name)?.records else [] }

// Returns the first name after `after` that `records_now` has records for.
pub fn Zone.name_after(self, after: Name?) -> Name? {
  claim if result is some(next) { follows(next, after) }
  claim every name: Name {
    if follows(name, after) and precedes(name, result) { @has_next(name).is_empty() }
  }

  @names.all().after(after).limit(1).keys().first()
}

// Returns the first version after `since` that changed this name.
fn Zone.next_change(self, name: Name, since: Version) -> Version? {
  claim if result is some(changed) {
    changed > since
      and @past.row((name, changed)) is not none
      and @is_unchanged(name, since, changed - 1)
  } else {
    @is_unchanged(name, since, @version + 1)
  }

  @past.all().under(name).after((name, since)).limit(1).keys().first()?.1
}

fn Zone.records_at(self, name: Name, version: Version) -> List<Record> {
  require @holds(version)
  claim if @is_valid() { result == @had(name, version) }

  changed = @next_change(name, version) else {
    proof quiet_versions_are_alike(self, name, version, @version)
    return @records_now(name)
  }

  before = @past.get((name, changed)) else panic("next_change found this row")
  before.records
}

// Returns the first name after `after` that's in the zone or in its history.
fn Zone.next_name(self, after: Name?) -> Name? {
  claim if result is some(next) { follows(next, after) }
  claim every name: Name {
    if follows(name, after) and precedes(name, result) { @is_unknown(name) }
  }

  present = @names.all().after(after).limit(1).keys()
  past = @past.all().after(after).limit(1).keys().map(key => key.0)
  (present + past).min()
}

// Returns the page of a full copy that follows the name `after`, or with none the first page.
// Names come in order.
pub fn Zone.full_page(self, version: Version, after: Name?, max_size: PageSize) -> Page {
  require @holds(version)

  // **Full copies.** What's sent for a name is exactly the records that it had at that version.
  claim every entry in result.entries {
    if @is_valid() {
      entry.removed.is_empty() and entry.added == @had(entry.name, version) and not entry.is_empty()
    }
  }

  // Names come in order after the cursor, so none comes twice.
  claim every entry in result.entries { follows(entry.name, after) }
  claim every j in 0..result.entries.size {
    every i in 0..j { result.entries[i].name < result.entries[j].name }
  }

  // No name is left out, from the cursor as far as the page reaches.
  claim every name: Name {
    if @is_valid()
        and follows(name, after)
        and not @had(name, version).is_empty()
        and not result.has(name) {
      not result.is_last and every entry in result.entries { entry.name < name }
    }
  }

  var page = Page.new(), last = after
  while @next_name(last) is some(name) {
    invariant after is none or (after is some(first) and not follows(first, last))
    invariant every entry in page.entries {
      follows(entry.name, after) and not follows(entry.name, last)
    }

    invariant every done: Name {
      if @is_valid()
          and follows(done, after)
          and not follows(done, last)
          and not @had(done, version).is_empty() {
        page.has(done)
      }
    }

    added = @records_at(name, version)
    if not added.is_empty()
        and not page.try_add(Difference { name, removed: [], added }, max_size) {
      break
    }

    last = name
  }

  page
}

// Returns the first change that comes after `place` in the history.
fn Zone.change_after(self, place: Place) -> (Name, Version)? {
  claim if result is some((name, changed)) {
    (changed, name) > place and @past.row((name, changed)) is not none
  }

  claim every name: Name, changed: Version {
    if (changed, name) > place
        and (if result is some(next) { (changed, name) < (next.1, next.0) } else { true }) {
      @past.row((name, changed)) is none
    }
  }

  @past.all_by(it => it.by_version).after(place).limit(1).keys().first()
}

// Returns the page of a difference that follows the name `after`, or with none the first page.
// Names come in the order of their first change after `base`, so the cost depends on how much has
// changed, and not on the size of the zone or of the rest of its history.
pub fn Zone.difference_page(
  self,
  base: Version,
  target: Version,
  after: Name?,
  max_size: PageSize,
) -> Page {
  require @holds(base), @holds(target), base <= target

  // **Differences.** What's sent for a name is exactly its net change between the two versions.
  claim if succeeds and @is_valid() {
    every entry in result.entries {
      entry.leads(@had(entry.name, base), @had(entry.name, target)) and not entry.is_empty()
    }
  }

  // It only fails for a cursor that didn't change between them.
  claim if fails and @is_valid() {
    after is some(name) and @first_change(name, base) > target and not @differs(name, base, target)
  }

  // Names come in order after the cursor, so none comes twice.
  claim if succeeds {
    every entry in result.entries { @place_of(entry.name, base) > @place_of(after, base) }
  }

  claim if succeeds { @are_in_place_order(result.entries, base) }

  // No name that differs is left out, from the cursor as far as the page reaches.
  claim every name: Name {
    if succeeds
        and @is_valid()
        and @differs(name, base, target)
        and @place_of(name, base) > @place_of(after, base)
        and not result.has(name) {
      not result.is_last
        and every entry in result.entries { @place_of(entry.name, base) < @place_of(name, base) }
    }
  }

  prove every name: Name {
    if @differs(name, base, target) { @first_change(name, base) <= target }
  } by {
    if @first_change(name, base) > target { quiet_versions_are_alike(self, name, base, target) }
  }

  var place: Place = (base + 1, "")
  if after is some(last) {
    changed = @next_change(last, base) else fail Rejection.cursor
    if changed > target { fail Rejection.cursor }
    place = (changed, last)
  }

  var page = Page.new()
  while @change_after(place) is some((name, changed)) and changed <= target {
    invariant page.is_last and place.0 > base and place >= @place_of(after, base)
    invariant every entry in page.entries {
      @place_of(after, base) < @place_of(entry.name, base) <= place
    }

    invariant every done: Name {
      if @is_valid()
          and @differs(done, base, target)
          and @place_of(after, base) < @place_of(done, base) <= place {
        page.has(done)
      }
    }

    invariant if @is_valid() {
      every entry in page.entries {
        entry.leads(@had(entry.name, base), @had(entry.name, target)) and not entry.is_empty()
      }
    }

    place = (changed, name)
    if @next_change(name, base) != changed { continue }  // Its first change has covered it.
    prove changed == @first_change(name, base)
    difference = differences.between(name, @records_at(name, base), @records_at(name, target))
    if not difference.is_empty() and not page.try_add(difference, max_size) { break }
  }

  page
}

// ## Publishing

// Returns the serial for an update or a release that was written for `base`.
pub fn Zone.check_serials(self, base: Serial, chosen: Serial?) -> Serial {
  if base != @serial() { fail Rejection.stale(@serial()) }
  serial = chosen else (base +% 1)
  if not is_ahead(serial, base) { fail Rejection.behind }
  serial
}

// A failed release is undone before the next request, so this only fails if that couldn't be saved.
pub fn Zone.check_settled(self) {
  if @next is not :unstarted { fail Rejection.unsaved }
}

pub fn Zone.touches_more_than(self, edits: [read Edit], limit: Size) -> Bool {
  records.touches_more_than(edits, limit, name => @records_now(name))
}

// Makes the edits in order, as one new version. `base` is the serial that they were written for.
pub fn Zone.publish(edit self, base: Serial, edits: [read Edit], chosen: Serial? = none) {
  claim if succeeds { @version == old @version + 1 and @oldest == old @oldest }
  claim if succeeds and (old self).is_valid() { @is_valid() }
  claim if succeeds { @is_published() and @next is :unstarted }

  // **Publishing.** The new version is the one before it with just these edits made.
  claim every name: Name, record: Record {
    if succeeds and (old self).is_valid() {
      @had(name, @version).has(record) == (old self).would_have(edits, name, record)
    }
  }

  // **Serials.** It has the one that was chosen, or else the next.
  claim if succeeds { @serial_now() == (chosen else (base +% 1)) }

  // It's refused if and only if it's stale or behind, has a line that isn't allowed or comes before
  // a failed release has been undone, and then does nothing.
  claim if (old self).is_valid() {
    succeeds
      == (base == (old self).serial_now()
        and not serials.is_behind(chosen, base)
        and (old self).next is :unstarted
        and every at, change in edits { (old self).allows(edits[..at], change) })
  }

  claim if fails { identical(self, old self) }

  // Every earlier version reads as it did before.
  claim every name: Name, version: Version {
    if succeeds and (old self).is_valid() and version < @version {
      @had(name, version) == (old self).had(name, version)
    }
  }

  claim if (old self).is_valid() { @continues(old self) }

  serial = @check_serials(base, chosen)
  @check_settled()
  edited = @edited_names(edits)
  @start_next()
  for name, records in edited {
    invariant if (old self).is_valid() { @is_valid() and @looks_like(old self) }

    invariant every other: Name, record: Record {
      if (old self).is_valid() {
        @has_next(other).has(record)
          == if _rest.has(other) {
            (old self).has_now(other).has(record)
          } else {
            (old self).draft(edited, other).has(record)
          }
      }
    }

    @set_records(name, records)
  }

  @publish_next(serial)
}

pub fn Zone.start_next(edit self) {
  require @next is :unstarted
  claim if (old self).is_valid() { @is_valid() and @looks_like(old self) }
  claim every name: Name, version: Version { @had(name, version) == (old self).had(name, version) }

  @has_begun = true
  @next = :building(@summary)
  proof {
    if (old self).is_valid() { the_table_has_the_size(self) }
  }
}

// Gives a name its records in the version that's being built. Each name may be given them once.
pub fn Zone.set_records(edit self, name: Name, records: List<Record>) {
  claim every record: Record {
    if (old self).is_valid() and has_no_repeats(records) {
      @has_next(name).has(record) == records.has(record)
    }
  }

  claim every other: Name {
    other == name or @has_next(other) == (old self).has_next(other)
  }

  claim if (old self).is_valid() and has_no_repeats(records) { @is_valid() }
  claim (@next is :building(_)) == ((old self).next is :building(_))

  // Nothing that a secondary can read is changed.
  claim @looks_like(old self)
  claim every other: Name, version: Version {
    @had(other, version) == (old self).had(other, version)
  }

  before = @records_now(name)
  difference = differences.between(name, before, records)
  proof {
    if @is_valid() and has_no_repeats(records) { difference.has_the_net_size(before, records) }
  }

  if difference.is_empty() { return }

  summary = @next_summary()
  @next = :building(Summary {
    ..summary,
    size: summary.size + difference.growth(),
    checksum: difference.checksum_after(summary.checksum),
    history_written: summary.history_written + past_row_size(name, before),
  })

  @past.insert((name, @version + 1), RecordSet { records: before })
  @put_records(name, records)
  prove if (old self).is_valid() and has_no_repeats(records) {
    @next_summary().size == bytes_in(@names)
  }

  proof the_next_version_is_unseen(self, old self)
}

fn Zone.put_records(edit self, name: Name, records: List<Record>) {
  if records.is_empty() { @names.remove(name) } else { @names.put(name, RecordSet { records }) }
}

fn Zone.next_summary(self) -> Summary {
  :building(summary) = @next else panic("a version is being built")
  summary
}

// Makes the version that has been built the newest. It's a small change, however large that is.
pub fn Zone.publish_next(edit self, serial: Serial) {
  require is_ahead(serial, @serial())
  claim @serial_now() == serial

  // However far the serial jumps, it's one version, and counts for the same bytes of history.
  claim (old self).next is :building(built)
    and @summary.history_written == built.history_written + 45
  claim @version == old @version + 1 and @oldest == old @oldest
  claim @is_published() and @next is :unstarted
  claim if (old self).is_valid() { @is_valid() and @continues(old self) }
  claim every name: Name {
    if (old self).is_valid() { @had(name, @version) == (old self).has_next(name) }
  }

  claim every name: Name, version: Version {
    if (old self).is_valid() and version < @version {
      @had(name, version) == (old self).had(name, version)
    }
  }

  skipped = @summary.skipped + Int(serial -% @serial()) - 1
  @past_summaries.insert(@version, @summary)
  @summary = Summary { ..@next_summary(), skipped }
  @summary.history_written += summary_row_size
  @version += 1
  @next = :unstarted
  proof {
    if (old self).is_valid() { the_table_has_the_size(self) }
  }
}

// Gives up any version that's being built, and puts back about `batch_size` bytes of the records
// that it replaced. Another can be started once they're all back.
pub fn Zone.undo_next(edit self, batch_size: Size) {
  claim if (old self).is_valid() { @is_valid() and @looks_like(old self) }
  claim @next is not :building(_)

  var place: Place = (@version + 1, ""), size = 0
  @next = if @change_after(place) is none { :unstarted } else { :undoing }
  while size < batch_size and @change_after(place) is some((name, changed)) {
    invariant place.0 > @version
    invariant if (old self).is_valid() { @has_no_future() and @has_no_record_twice() }
    invariant every other: Name {
      if (old self).is_valid() { @has_now(other) == (old self).has_now(other) }
    }

    invariant every key: (Name, Version) {
      if key.1 <= @version { @past.row(key) == (old @past).row(key) }
    }

    before = @past.get((name, changed)) else panic("change_after found this row")
    @put_records(name, before.records)
    @past.remove((name, changed))
    size += footprint_of_name(name, before.records)
    place = (changed, name)
  }

  proof {
    if (old self).is_valid() { the_next_version_is_unseen(self, old self) }
  }
}

// Returns the records that the edits would leave under each name that they mention.
fn Zone.edited_names(self, edits: [read Edit]) -> Map<Name, List<Record>> {
  require @next is :unstarted
  claim if succeeds and @is_valid() {
    every _, records in result { has_no_repeats(records) }
  }

  claim every name: Name, record: Record {
    if succeeds and @is_valid() {
      @draft(result, name).has(record) == @would_have(edits, name, record)
    }
  }

  claim if @is_valid() {
    succeeds == every at, change in edits { @allows(edits[..at], change) }
  }

  prove every name: Name {
    if @is_valid() { @has_now(name) == @has_next(name) }
  }

  var edited = Map<Name, List<Record>>()
  for index, change in edits {
    invariant if @is_valid() {
      every _, records in edited { has_no_repeats(records) }
    }

    invariant every name: Name, record: Record {
      if @is_valid() {
        @draft(edited, name).has(record) == @would_have(edits[..index], name, record)
      }
    }

    invariant every name: Name {
      if @is_valid() {
        @draft(edited, name).size == @would_count(edits[..index], name)
      }
    }

    invariant if @is_valid() {
      every at in 0..index { @allows(edits[..at], edits[at]) }
    }

    line = index + 1
    edit records = edited.get_or_insert_by(change.name, () => @records_now(change.name))
    match change.action {
      :add => {
        if records.has(change.record) { fail Rejection.exists(line) }
        if records.size >= max_records_per_name { fail Rejection.crowded(line) }
        records.push(change.record)
      }
      :remove => _ = records.remove(records.find(change.record) else fail Rejection.missing(line))
    }
  }

  edited
}

// ## Trimming

// Forgets how the zone was at its oldest version. Returns how many rows that removed. If the
// version after it changed over `limit` names, the rest are left for `free_forgotten`.
pub fn Zone.forget_oldest(edit self, limit: Size = 10_000) -> Size {
  require @oldest < @version
  claim @oldest == old @oldest + 1 and @version == old @version
  claim if (old self).is_valid() { @is_valid() }

  // **Trimming.** The versions that are left read as they did before.
  claim every name: Name, version: Version {
    if @holds(version) { @had(name, version) == (old self).had(name, version) }
  }

  claim @continues(old self)
  claim @summary == old @summary

  if @unlisted_serials() is some((first, last)) { @forgotten_serials.start_with(first, last) }
  @forgotten_serials.add(@serial_at(@oldest))
  @past_summaries.remove(@oldest)
  @oldest += 1
  1 + @free_forgotten(limit)
}

pub fn Zone.has_forgotten_rows(self) -> Bool { not @forgotten_keys(1).is_empty() }

// Returns some of the history's keys that no version which is still held reads.
fn Zone.forgotten_keys(self, limit: Size) -> List<(Name, Version)> {
  @past.all_by(it => it.by_version).through(@oldest).limit(limit).keys()
}

// Removes up to `limit` of the rows that are left from forgotten versions, and returns how many.
pub fn Zone.free_forgotten(edit self, limit: Size) -> Size {
  claim if (old self).is_valid() { @is_valid() }
  claim if @oldest <= @version { @looks_like(old self) }

  keys = @forgotten_keys(limit)
  prove every key in keys { key.1 <= @oldest }
  for key in keys {
    invariant every other: (Name, Version) {
      if other.1 > @oldest { @past.row(other) == (old @past).row(other) }
    }

    @past.remove(key)
  }

  proof {
    if @oldest <= @version { same_records_same_size(self, old self) }
  }

  prove every name: Name, version: Version {
    if @holds(version) { @had(name, version) == (old self).had(name, version) }
  } by {
    same_history(self, old self, name, version, @version)
  }

  keys.size
}

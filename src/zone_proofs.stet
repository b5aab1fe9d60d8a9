// What the history means, and the lemmas that the zone's claims rest on.
part of zone

pub spec fn Zone.is_valid(self) -> Bool {
  (@has_begun or (@version == 0 and @next is :unstarted))
    and @oldest <= @version
    and @has_no_future()
    and @has_no_record_twice()
    and @summary.size == @bytes_now()
    and (if @next is :building(summary) { summary.size == bytes_in(@names) })
    and (every version: Version { not @holds(version) or @summary_of(version) is not none })
    and @skips_only_forward()
    and @trimmed_serials.is_valid()
}

spec fn Zone.skips_only_forward(self) -> Bool {
  every earlier: Version, later: Version {
    if @oldest <= earlier <= later <= @version
        and @summary_of(earlier) is some(first)
        and @summary_of(later) is some(second) {
      first.skipped <= second.skipped
    }
  }
}

spec fn bytes_in(names: store.Table<Name, RecordSet>) -> Int {
  opaque
  names.entries().sum(((name, set)) => bytes_of(name, set.records))
}

// The size of the newest version, whatever has been built of the next.
spec fn Zone.bytes_now(self) -> Int {
  opaque
  @known_names().sum(name => bytes_of(name, @had(name, @version)))
}

spec fn Zone.has_no_future(self) -> Bool {
  every key: (Name, Version) {
    if key.1 > @version + 1 or (key.1 > @version and @next is :unstarted) { @past.row(key) is none }
  }
}

spec fn Zone.has_no_record_twice(self) -> Bool {
  (every name: Name { has_no_repeats(@has_next(name)) }) and every key: (Name, Version) {
    if @past.row(key) is some(before) { has_no_repeats(before.records) }
  }
}

pub proof fn a_new_zone_is_valid() { claim Zone.new().is_valid() }

pub proof fn a_new_zone_is_unpublished() { claim not Zone.new().is_published() }

// The records that a name had at a version, found by undoing each later version in turn.
pub spec fn Zone.had(self, name: Name, version: Version) -> [Record] {
  claim if @has_no_record_twice() { has_no_repeats(result) }
  decreases @version - version

  if version >= @version { return @has_now(name) }
  if @past.row((name, version + 1)) is some(before) {
    before.records
  } else {
    @had(name, version + 1)
  }
}

// The records that a name has in the newest version, whatever has been built of the next.
spec fn Zone.has_now(self, name: Name) -> [Record] {
  if @replaced(name) is some(before) { before.records } else { @has_next(name) }
}

// What the next version has replaced under a name. The last version there can be has no next.
spec fn Zone.replaced(self, name: Name) -> RecordSet? {
  if @version < Int.max_value() { @past.row((name, @version + 1)) } else { none }
}

// The records that a name would have if the next version were published now.
// `records_in_next` reads them.
pub spec fn Zone.has_next(self, name: Name) -> [Record] {
  if @names.row(name) is some(set) { set.records } else { [] }
}

spec fn Zone.is_unchanged(self, name: Name, since: Version, until: Int) -> Bool {
  every version: Version {
    if since < version <= until { @past.row((name, version)) is none }
  }
}

// Neither the zone nor its history mentions this name.
spec fn Zone.is_unknown(self, name: Name) -> Bool {
  @names.row(name) is none and every version: Version { @past.row((name, version)) is none }
}

// A list with no repeats, in which is each name that has a record at any version.
pub spec fn Zone.known_names(self) -> [Name] {
  opaque

  claim result.all_distinct(name => name)
  claim every name: Name, version: Version {
    result.has(name) or @had(name, version).is_empty()
  } by {
    if not result.has(name) { unknown_names_are_empty(self, name, version) }
  }

  sums.without_repeats(@names.entries().map(row => row.0) + @past.entries().map(row => row.0.0))
}

proof fn unknown_names_are_empty(zone: Zone, name: Name, version: Version) {
  require zone.is_unknown(name)
  claim zone.had(name, version).is_empty()
}

// With nothing built of a next version, the table of names is the newest.
proof fn the_table_has_the_size(zone: Zone) {
  require every name: Name { zone.replaced(name) is none }
  claim zone.bytes_now() == bytes_in(zone.names)

  present = zone.names.entries().map(row => row.0)
  sums.same_terms_same_sum(
    present,
    zone.known_names(),
    name => bytes_of(name, zone.had(name, zone.version)),
  )
}

proof fn same_records_same_size(a: Zone, b: Zone) {
  require every name: Name { a.has_now(name) == b.has_now(name) }
  claim a.bytes_now() == b.bytes_now()

  prove b.known_names().sum(name => bytes_of(name, a.had(name, a.version))) == b.bytes_now()

  sums.same_terms_same_sum(
    a.known_names(),
    b.known_names(),
    name => bytes_of(name, a.had(name, a.version)),
  )
}

// In these two, none is no bound at all.
pub spec fn follows(name: Name, bound: Name?) -> Bool {
  if bound is some(other) { name > other } else { true }
}

pub spec fn precedes(name: Name, bound: Name?) -> Bool {
  if bound is some(other) { name < other } else { true }
}

// The first version after `since` that changed this name, or else one that's still to come.
spec fn Zone.first_change(self, name: Name, since: Version) -> Int {
  claim result > since and @is_unchanged(name, since, result - 1)
  claim result > @version or @past.row((name, result)) is not none
  decreases @version - since

  if since >= @version or @past.row((name, since + 1)) is not none { return since + 1 }
  @first_change(name, since + 1)
}

// Where a name comes in a difference from `base`. With none, it's the place before every name.
pub spec fn Zone.place_of(self, name: Name?, base: Version) -> (Int, Str) {
  if name is some(given) { (@first_change(given, base), given) } else { (base + 1, "") }
}

spec fn Zone.are_in_place_order(self, entries: [Difference], base: Version) -> Bool {
  every j in 0..entries.size {
    every i in 0..j {
      @place_of(entries[i].name, base) < @place_of(entries[j].name, base)
    }
  }
}

// Whether a name's records are different at the two versions.
spec fn Zone.differs(self, name: Name, base: Version, target: Version) -> Bool {
  any record: Record {
    @had(name, base).has(record) != @had(name, target).has(record)
  }
}

pub spec fn Zone.summary_of(self, version: Version) -> Summary? {
  if version == @version { @summary } else { @past_summaries.row(version) }
}

// Whether an update or a release made this version. Each of those writes some history.
pub spec fn Zone.was_published(self, version: Version) -> Bool {
  @summary_of(version) is some(summary) and summary.history_written > 0
}

spec fn Zone.has_unwrapped(self, version: Version, unwrapped: Unwrapped) -> Bool {
  @holds(version) and @summary_of(version)?.skipped == unwrapped - version
}

// The newest version's serial.
pub spec fn Zone.serial_now(self) -> Int { (@version + @summary.skipped) % 4_294_967_296 }

// Whether a version is held, and has this serial.
pub spec fn Zone.has_serial(self, version: Version, serial: Serial) -> Bool {
  @oldest <= version <= @version
    and @summary_of(version) is some(summary)
    and (version + summary.skipped) % 4_294_967_296 == serial
}

// Whether a version is held, and is recent enough by both of the operator's limits.
pub spec fn Zone.is_in_window(self, version: Version, retention: Retention) -> Bool {
  max(@oldest, @version - retention.serials) <= version <= @version
    and @summary_of(version) is some(earlier)
    and @summary.history_written <= earlier.history_written + retention.bytes
}

// Whether this zone is a later state of `earlier`. Each version that both hold has the same summary
// and records, and changed the same names, which is what puts a difference in order.
pub spec fn Zone.continues(self, earlier: Zone) -> Bool {
  @oldest >= earlier.oldest
    and @version >= earlier.version
    and @remembers_serials(earlier)
    and @invents_no_serials(earlier)
    and (every version: Version {
      if @oldest <= version <= earlier.version {
        @summary_of(version) == earlier.summary_of(version)
      }
    })
    and (every name: Name, version: Version {
      if @oldest <= version <= earlier.version { @had(name, version) == earlier.had(name, version) }
    })
    and (every name: Name, version: Version {
      if @oldest < version <= earlier.version {
        (@past.row((name, version)) is none) == (earlier.past.row((name, version)) is none)
      }
    })
}

// Whether a version that's no longer held may have had this serial.
// Of a past that isn't listed, all that's known is that it came before the oldest.
pub spec fn Zone.may_have_used(self, serial: Serial) -> Bool {
  @trimmed_serials.covers(serial)
    or (@has_unlisted_past()
      and @summary_of(@oldest) is some(first)
      and (Int(serial) - @oldest - first.skipped).floor_mod(4_294_967_296) > 2_147_483_647)
}

// Whether versions have been trimmed, but none of their serials is listed. That's how a build from
// before chosen serials left a zone.
pub spec fn Zone.has_unlisted_past(self) -> Bool {
  @has_begun and @was_published(@oldest) and @trimmed_serials.is_empty()
}

// Whether the serial of each version that has been trimmed is still known to have been used.
spec fn Zone.remembers_serials(self, earlier: Zone) -> Bool {
  (@has_begun or not earlier.has_begun)
    and (every serial: Serial { @may_have_used(serial) or not earlier.may_have_used(serial) })
    and (every version: Version, serial: Serial {
      if earlier.has_begun and version < @oldest and earlier.has_serial(version, serial) {
        @may_have_used(serial)
      }
    })
}

// Whether a serial has only come to count as used by the trimming of a version that had it. That
// can't be told once versions which `earlier` didn't have are trimmed too.
spec fn Zone.invents_no_serials(self, earlier: Zone) -> Bool {
  every serial: Serial {
    if earlier.has_begun
        and @oldest <= earlier.version
        and @may_have_used(serial)
        and not earlier.may_have_used(serial) {
      any version: Version { version < @oldest and earlier.has_serial(version, serial) }
    }
  }
}

// Whether nothing has been published or trimmed since `earlier`, and each version reads as it did.
pub spec fn Zone.looks_like(self, earlier: Zone) -> Bool {
  @continues(earlier)
    and @version == earlier.version
    and @oldest == earlier.oldest
    and @summary == earlier.summary
}

// Two zones read alike if they only differ in what they've built of the next version.
proof fn the_next_version_is_unseen(a: Zone, b: Zone) {
  require a.version == b.version, every name: Name { a.has_now(name) == b.has_now(name) }
  require every key: (Name, Version) {
    if key.1 <= a.version { a.past.row(key) == b.past.row(key) }
  }

  claim a.bytes_now() == b.bytes_now()
  claim every name: Name, version: Version { a.had(name, version) == b.had(name, version) }

  same_records_same_size(a, b)
}

// So what's proved of each change holds of any number of them.
pub proof fn continuing_is_transitive(first: Zone, second: Zone, third: Zone) {
  require second.continues(first), third.continues(second)
  claim third.continues(first)
}

// A name in a difference keeps its place, so a cursor means the same whenever it's used.
pub proof fn places_are_kept(
  earlier: Zone,
  later: Zone,
  name: Name,
  base: Version,
  target: Version,
) {
  require later.continues(earlier), later.oldest <= base <= target <= earlier.version
  require earlier.differs(name, base, target)
  claim later.place_of(name, base) == earlier.place_of(name, base)

  if earlier.first_change(name, base) > target {
    quiet_versions_are_alike(earlier, name, base, target)
  }
}

// Whether a name would have a record after these edits. The last edit to mention it decides.
pub spec fn Zone.would_have(self, edits: [read Edit], name: Name, record: Record) -> Bool {
  last = edits.last() else return @has_now(name).has(record)
  if last.name == name and last.record == record { return last.action is :add }
  @would_have(edits[..edits.size - 1], name, record)
}

// How many records a name would have after these edits, if each of them is allowed.
spec fn Zone.would_count(self, edits: [read Edit], name: Name) -> Int {
  last = edits.last() else return @has_now(name).size
  step = if last.name != name { 0 } else if last.action is :add { 1 } else { -1 }
  @would_count(edits[..edits.size - 1], name) + step
}

// Whether an edit may follow the `earlier` ones of its update.
pub spec fn Zone.allows(self, earlier: [read Edit], change: Edit) -> Bool {
  is_there = @would_have(earlier, change.name, change.record)
  match change.action {
    :add => not is_there and @would_count(earlier, change.name) < 256
    :remove => is_there
  }
}

// The records that a name has partway through an update.
spec fn Zone.has_with(self, edited: Map<Name, List<Record>>, name: Name) -> [Record] {
  if edited.get(name) is some(records) { records } else { @has_now(name) }
}

proof fn quiet_versions_are_alike(zone: Zone, name: Name, since: Version, until: Version) {
  require since <= until <= zone.version, zone.is_unchanged(name, since, until)
  claim zone.had(name, since) == zone.had(name, until)
  decreases until - since

  if since < until { quiet_versions_are_alike(zone, name, since + 1, until) }
}

// Two zones that agree at `until`, and on the history that leads up to it, agree at `since`.
proof fn same_history(a: Zone, b: Zone, name: Name, since: Version, until: Version) {
  require since <= until <= min(a.version, b.version), a.had(name, until) == b.had(name, until)
  require every version: Version {
    if since < version <= until { a.past.row((name, version)) == b.past.row((name, version)) }
  }

  claim a.had(name, since) == b.had(name, since)
  decreases until - since

  if since < until { same_history(a, b, name, since + 1, until) }
}

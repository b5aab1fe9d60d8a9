// Trims the oldest history, and remembers which serials it had.
part of zone

// Gives up how the zone was at its oldest version. Returns how many rows that removed. If the
// version after it changed over `limit` names, the rest are left for `free_rows`.
pub fn Zone.trim_oldest(edit self, limit: Size = 10_000) -> Size {
  require @oldest < @version
  claim @oldest == old @oldest + 1 and @version == old @version
  claim if (old self).is_valid() { @is_valid() }

  // **Trimming.** The versions that are left read as they did before.
  claim every name: Name, version: Version {
    if @holds(version) { @had(name, version) == (old self).had(name, version) }
  }

  claim @continues(old self)
  claim @summary == old @summary

  @complete_trimmed_serials()
  @trimmed_serials.add(@serial_at(@oldest))
  @past_summaries.remove(@oldest)
  @oldest += 1
  1 + @free_rows(limit)
}

// Whether trimmed versions have left rows that `free_rows` has yet to remove.
pub fn Zone.has_unfreed_rows(self) -> Bool { not @unfreed_keys(1).is_empty() }

// Returns some of the history's keys that no version which is still held reads.
fn Zone.unfreed_keys(self, limit: Size) -> List<(Name, Version)> {
  @past.all_by(it => it.by_version).through(@oldest).limit(limit).keys()
}

// Removes up to `limit` of the rows that are left from trimmed versions, and returns how many.
pub fn Zone.free_rows(edit self, limit: Size) -> Size {
  claim if (old self).is_valid() { @is_valid() }
  claim if @oldest <= @version { @looks_like(old self) }

  keys = @unfreed_keys(limit)
  prove every key in keys { key.1 <= @oldest }
  for key in keys {
    invariant every other: (Name, Version) {
      if other.1 > @oldest { @past.row(other) == (old @past).row(other) }
    }

    @past.remove(key)
  }

  proof {
    if @oldest <= @version { same_records_same_size(self, old self) }
  }

  prove every name: Name, version: Version {
    if @holds(version) { @had(name, version) == (old self).had(name, version) }
  } by {
    same_history(self, old self, name, version, @version)
  }

  keys.size
}

// Whether a version that has been trimmed may have had this serial.
pub fn Zone.has_trimmed_serial(self, serial: Serial) -> Bool {
  claim if @is_valid() { result == @may_have_used(serial) }

  var completed = copy self

  // allow(lost-edit): A read saves nothing. The copy shares the tables' rows, so it's cheap.
  completed.complete_trimmed_serials()
  completed.trimmed_serials.has(serial)
}

// A build from before chosen serials didn't list what it trimmed. In a zone that it left so, this
// lists the 2^31 serials before the oldest. It's called wherever the list is used, and not at the
// start, so that starting on such a folder needs no write.
fn Zone.complete_trimmed_serials(edit self) {
  is_trimmed = @has_begun and @summary_at(@oldest).is_published()
  if not is_trimmed or not @trimmed_serials.is_empty() { return }
  oldest = @serial_at(@oldest)
  @trimmed_serials.start_with(oldest -% u32(serial_count / 2), oldest -% 1)
}

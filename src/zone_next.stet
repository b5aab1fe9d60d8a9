// Builds the next version out of sight, and then publishes or undoes it. Updates and releases both
// go this way.
part of zone

// Roughly the memory that a row of `past_summaries` takes.
const summary_row_size = 45

// Roughly the memory that a row of `past` takes. Its name is in its key, and again in the index.
fn past_row_size(name: Name, records: [Record]) -> Int {
  50 + 2 * name.size + records.sum(record => record.size + 2)
}

pub fn Zone.start_next(edit self) {
  require @next is :unstarted
  claim if (old self).is_valid() { @is_valid() and @looks_like(old self) }
  claim every name: Name, version: Version { @had(name, version) == (old self).had(name, version) }

  @has_begun = true
  @next = :building(@summary)
  proof {
    if (old self).is_valid() { the_table_has_the_size(self) }
  }
}

// Gives a name its records in the version that's being built. Each name may be given them once.
pub fn Zone.set_records(edit self, name: Name, records: List<Record>) {
  claim every record: Record {
    if (old self).is_valid() and has_no_repeats(records) {
      @has_next(name).has(record) == records.has(record)
    }
  }

  claim every other: Name {
    other == name or @has_next(other) == (old self).has_next(other)
  }

  claim if (old self).is_valid() and has_no_repeats(records) { @is_valid() }
  claim (@next is :building(_)) == ((old self).next is :building(_))

  // Nothing that a secondary can read is changed.
  claim @looks_like(old self)
  claim every other: Name, version: Version {
    @had(other, version) == (old self).had(other, version)
  }

  before = @records_in_next(name)
  difference = differences.between(name, before, records)
  proof {
    if @is_valid() and has_no_repeats(records) { difference.has_the_net_size(before, records) }
  }

  if difference.is_empty() { return }

  summary = @next_summary()
  @next = :building(Summary {
    ..summary,
    size: summary.size + difference.growth(),
    checksum: difference.checksum_after(summary.checksum),
    history_written: summary.history_written + past_row_size(name, before),
  })

  @past.insert((name, @version + 1), RecordSet { records: before })
  @put_records(name, records)
  prove if (old self).is_valid() and has_no_repeats(records) {
    @next_summary().size == bytes_in(@names)
  }

  proof the_next_version_is_unseen(self, old self)
}

fn Zone.put_records(edit self, name: Name, records: List<Record>) {
  if records.is_empty() { @names.remove(name) } else { @names.put(name, RecordSet { records }) }
}

fn Zone.next_summary(self) -> Summary {
  :building(summary) = @next else panic("a version is being built")
  summary
}

// Makes the version that has been built the newest. It's a small change, however large that is.
pub fn Zone.publish_next(edit self, serial: Serial) {
  require is_ahead(serial, @serial())
  claim @serial_now() == serial

  // However far the serial jumps, it's one version, and counts for the same bytes of history.
  claim (old self).next is :building(built)
    and @summary.history_written == built.history_written + 45
  claim @version == old @version + 1 and @oldest == old @oldest
  claim @is_published() and @next is :unstarted
  claim if (old self).is_valid() { @is_valid() and @continues(old self) }
  claim every name: Name {
    if (old self).is_valid() { @had(name, @version) == (old self).has_next(name) }
  }

  claim every name: Name, version: Version {
    if (old self).is_valid() and version < @version {
      @had(name, version) == (old self).had(name, version)
    }
  }

  skipped = @summary.skipped + Int(serial -% @serial()) - 1
  @past_summaries.insert(@version, @summary)
  @summary = Summary { ..@next_summary(), skipped }
  @summary.history_written += summary_row_size
  @version += 1
  @next = :unstarted
  proof {
    if (old self).is_valid() { the_table_has_the_size(self) }
  }
}

// Gives up any version that's being built, and puts back about `batch_size` bytes of the records
// that it replaced. Another can be started once they're all back.
pub fn Zone.undo_next(edit self, batch_size: Size) {
  claim if (old self).is_valid() { @is_valid() and @looks_like(old self) }
  claim @next is not :building(_)

  var place: Place = (@version + 1, ""), size = 0
  @next = if @change_after(place) is none { :unstarted } else { :undoing }
  while size < batch_size and @change_after(place) is some((name, changed)) {
    invariant place.0 > @version
    invariant if (old self).is_valid() { @has_no_future() and @has_no_record_twice() }
    invariant every other: Name {
      if (old self).is_valid() { @has_now(other) == (old self).has_now(other) }
    }

    invariant every key: (Name, Version) {
      if key.1 <= @version { @past.row(key) == (old @past).row(key) }
    }

    before = @past.get((name, changed)) else panic("change_after found this row")
    @put_records(name, before.records)
    @past.remove((name, changed))
    size += footprint_of_name(name, before.records)
    place = (changed, name)
  }

  proof {
    if (old self).is_valid() { the_next_version_is_unseen(self, old self) }
  }
}

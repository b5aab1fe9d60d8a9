// Checks an update, and publishes it as the next version.
part of zone

// Returns the serial for an update or a release that was written for `base`.
pub fn Zone.check_serials(self, base: Serial, chosen: Serial?) -> Serial {
  if base != @serial() { fail Rejection.stale(@serial()) }
  serial = chosen else (base +% 1)
  if not is_ahead(serial, base) { fail Rejection.behind }
  serial
}

// A failed release is undone before the next request, so this only fails if that couldn't be saved.
pub fn Zone.check_settled(self) {
  if @next is not :unstarted { fail Rejection.unsaved }
}

pub fn Zone.touches_more_than(self, edits: [read Edit], limit: Size) -> Bool {
  records.touches_more_than(edits, limit, name => @records_in_next(name))
}

// Makes the edits in order, as one new version. `base` is the serial that they were written for.
pub fn Zone.publish(edit self, base: Serial, edits: [read Edit], chosen: Serial? = none) {
  claim if succeeds { @version == old @version + 1 and @oldest == old @oldest }
  claim if succeeds and (old self).is_valid() { @is_valid() }
  claim if succeeds { @is_published() and @next is :unstarted }

  // **Publishing.** The new version is the one before it with just these edits made.
  claim every name: Name, record: Record {
    if succeeds and (old self).is_valid() {
      @had(name, @version).has(record) == (old self).would_have(edits, name, record)
    }
  }

  // **Serials.** It has the one that was chosen, or else the next.
  claim if succeeds { @serial_now() == (chosen else (base +% 1)) }

  // It's refused if and only if it's stale or behind, has a line that isn't allowed or comes before
  // a failed release has been undone, and then does nothing.
  claim if (old self).is_valid() {
    succeeds
      == (base == (old self).serial_now()
        and not serials.is_behind(chosen, base)
        and (old self).next is :unstarted
        and every at, change in edits { (old self).allows(edits[..at], change) })
  }

  claim if fails { identical(self, old self) }

  // Every earlier version reads as it did before.
  claim every name: Name, version: Version {
    if succeeds and (old self).is_valid() and version < @version {
      @had(name, version) == (old self).had(name, version)
    }
  }

  claim if (old self).is_valid() { @continues(old self) }

  serial = @check_serials(base, chosen)
  @check_settled()
  edited = @edited_names(edits)
  @start_next()
  for name, records in edited {
    invariant if (old self).is_valid() { @is_valid() and @looks_like(old self) }

    invariant every other: Name, record: Record {
      if (old self).is_valid() {
        @has_next(other).has(record)
          == if _rest.has(other) {
            (old self).has_now(other).has(record)
          } else {
            (old self).has_with(edited, other).has(record)
          }
      }
    }

    @set_records(name, records)
  }

  @publish_next(serial)
}

// Returns the records that the edits would leave under each name that they mention.
fn Zone.edited_names(self, edits: [read Edit]) -> Map<Name, List<Record>> {
  require @next is :unstarted
  claim if succeeds and @is_valid() {
    every _, records in result { has_no_repeats(records) }
  }

  claim every name: Name, record: Record {
    if succeeds and @is_valid() {
      @has_with(result, name).has(record) == @would_have(edits, name, record)
    }
  }

  claim if @is_valid() {
    succeeds == every at, change in edits { @allows(edits[..at], change) }
  }

  prove every name: Name {
    if @is_valid() { @has_now(name) == @has_next(name) }
  }

  var edited = Map<Name, List<Record>>()
  for index, change in edits {
    invariant if @is_valid() {
      every _, records in edited { has_no_repeats(records) }
    }

    invariant every name: Name, record: Record {
      if @is_valid() {
        @has_with(edited, name).has(record) == @would_have(edits[..index], name, record)
      }
    }

    invariant every name: Name {
      if @is_valid() {
        @has_with(edited, name).size == @would_count(edits[..index], name)
      }
    }

    invariant if @is_valid() {
      every at in 0..index { @allows(edits[..at], edits[at]) }
    }

    line = index + 1
    edit records = edited.get_or_insert_by(change.name, () => @records_in_next(change.name))
    match change.action {
      :add => {
        if records.has(change.record) { fail Rejection.exists(line) }
        if records.size >= max_records_per_name { fail Rejection.crowded(line) }
        records.push(change.record)
      }
      :remove => _ = records.remove(records.find(change.record) else fail Rejection.missing(line))
    }
  }

  edited
}

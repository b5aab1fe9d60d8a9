// What a plan's pages have to hold, for a full copy and a difference alike.
part of plans

// Whether the zone has all the history that the pages are made from.
pub spec fn Plan.fits(self, zone: Zone) -> Bool {
  zone.oldest <= @oldest_needed() <= @target <= zone.version
}

// The records that a name has in the copy that the transfer is applied to.
spec fn Plan.start(self, zone: Zone, name: Name) -> [Record] {
  if @base is some(base) { zone.had(name, base) } else { [] }
}

// Whether the transfer has any lines to send for this name.
spec fn Plan.is_due(self, zone: Zone, name: Name) -> Bool {
  any record: Record {
    @start(zone, name).has(record) != zone.had(name, @target).has(record)
  }
}

spec fn Plan.bytes_for(self, zone: Zone, name: Name) -> Int {
  claim result >= 0

  differences.bytes_between(name, @start(zone, name), zone.had(name, @target))
}

// The size that the transfer ought to have, worked out from the records at its two ends.
spec fn Plan.bytes(self, zone: Zone) -> Int {
  zone.known_names().sum(name => @bytes_for(zone, name))
}

// Whether the replica could be a copy of this version, going by what its caller has said.
spec fn may_be_copy_of(zone: Zone, version: Version, replica: Replica) -> Bool {
  zone.has_serial(version, replica.serial)
    and (replica.checksum is none or replica.checksum == zone.summary_of(version)?.checksum)
}

// Whether a difference for this replica may start at `base`. That's the latest version that it
// could be a copy of, and they all have to agree. Without a checksum, none may be the empty zone.
spec fn may_start_at(zone: Zone, base: Version, replica: Replica?, retention: Retention) -> Bool {
  replica is some(given)
    and may_be_copy_of(zone, base, given)
    and zone.is_in_window(base, retention)
    and (given.checksum is not none or not zone.may_have_used(given.serial))
    and every other: Version {
      if may_be_copy_of(zone, other, given) {
        other <= base
          and zone.summary_of(other)?.checksum == zone.summary_of(base)?.checksum
          and (given.checksum is not none or zone.was_published(other))
      }
    }
}

// **Serials that come round again.** A secondary copied `version` when the zone was `then`. However
// much later it calls with just that serial, it's never taken for a copy with another checksum.
pub proof fn a_copy_is_never_mistaken(
  then: Zone,
  version: Version,
  serial: Serial,
  now: Zone,
  base: Version,
  retention: Retention,
) {
  require then.has_begun, then.has_serial(version, serial), now.continues(then)
  require may_start_at(now, base, Replica { serial }, retention)
  claim now.holds(version) and now.summary_of(base)?.checksum == then.summary_of(version)?.checksum

  // If that was the empty zone, which it can't have copied, it's never taken for any.
  claim then.was_published(version)
}

// The same for a version that a build from before chosen serials trimmed, when no serial could be
// skipped. That's if it trimmed no more than 2^31 of them.
pub proof fn an_unlisted_copy_is_never_mistaken(
  then: Zone,
  version: Version,
  now: Zone,
  base: Version,
  retention: Retention,
) {
  require then.has_unlisted_past(), then.summary_of(then.oldest)?.skipped == 0
  require then.oldest - 2_147_483_648 <= version < then.oldest, now.continues(then)
  claim not may_start_at(now, base, Replica { serial: serials.serial_of(version) }, retention)
}

// Where a name comes in the transfer. With none, it's the place before every name.
spec fn Plan.place_of(self, zone: Zone, name: Name?) -> (Int, Str) {
  if @base is some(base) { return zone.place_of(name, base) }
  if name is some(given) { (0, given) } else { (0, "") }
}

// Each entry is the whole net change of a name that has one, and no name comes twice.
spec fn Plan.may_send(self, zone: Zone, entries: [Difference]) -> Bool {
  entries.all_distinct(entry => entry.name) and every entry in entries {
    @is_due(zone, entry.name)
      and entry.leads(@start(zone, entry.name), zone.had(entry.name, @target))
  }
}

// Whether a page has just the names that are due after the cursor, as far as its own last name, or
// to the end if it's the last page.
pub spec fn Plan.is_page(self, zone: Zone, after: Name?, page: Page) -> Bool {
  @may_send(zone, page.entries) and every name: Name {
    if @is_due(zone, name) {
      page.has(name)
        == (@place_of(zone, after) < @place_of(zone, name)
          and (page.is_last or @place_of(zone, name) <= @place_of(zone, page.next_cursor())))
    }
  }
}

spec fn Plan.is_in_order(self, zone: Zone, after: Name?, entries: [Difference]) -> Bool {
  every j in 0..entries.size {
    @place_of(zone, after) < @place_of(zone, entries[j].name) and every i in 0..j {
      @place_of(zone, entries[i].name) < @place_of(zone, entries[j].name)
    }
  }
}

proof fn ordered_entries_are_a_page(plan: Plan, zone: Zone, after: Name?, page: Page) {
  require plan.is_in_order(zone, after, page.entries)
  require every entry in page.entries {
    entry.leads(plan.start(zone, entry.name), zone.had(entry.name, plan.target))
      and not entry.is_empty()
  }

  require every name: Name {
    if plan.is_due(zone, name)
        and plan.place_of(zone, after) < plan.place_of(zone, name)
        and not page.has(name) {
      not page.is_last and every entry in page.entries {
        plan.place_of(zone, entry.name) < plan.place_of(zone, name)
      }
    }
  }

  claim plan.is_page(zone, after, page)
}

// Whether the entries are the transfer as far as the cursor.
spec fn Plan.is_sent_through(self, zone: Zone, cursor: Name?, entries: [Difference]) -> Bool {
  @may_send(zone, entries) and every name: Name {
    if @is_due(zone, name) {
      mentions(entries, name) == (@place_of(zone, name) <= @place_of(zone, cursor))
    }
  }
}

// Whether the entries are the whole transfer.
spec fn Plan.is_sent(self, zone: Zone, entries: [Difference]) -> Bool {
  @may_send(zone, entries) and every name: Name {
    if @is_due(zone, name) { mentions(entries, name) }
  }
}

spec fn bytes_in(entries: [Difference]) -> Int { entries.sum(entry => entry.bytes()) }

spec fn mentions(entries: [Difference], name: Name) -> Bool {
  any entry in entries { entry.name == name }
}

// Whether a secondary has a record once it has applied the entries in order, removals first.
spec fn has_after(entries: [Difference], name: Name, record: Record, had_before: Bool) -> Bool {
  last = entries.last() else return had_before
  had = has_after(entries[..entries.size - 1], name, record, had_before)
  if last.name != name { return had }
  last.added.has(record) or (had and not last.removed.has(record))
}

// What the server has when it's asked for a page. It may have restarted with another page size.
pub data Visit { zone: Zone, page_size: PageSize }

// Fetches a transfer as a secondary does, one page at each visit. Returns none if the visits run
// out first. The server doesn't call this, which is here for its claims.
pub fn Plan.fetch_all(self, opened: Zone, visits: [Visit]) -> List<Difference>? {
  // Anything may be published or trimmed between the pages, as long as it follows `State.rules`.
  proved require opened.is_valid() and @fits(opened)
  proved require every visit in visits {
    visit.zone.is_valid() and visit.zone.continues(opened) and visit.zone.oldest <= @oldest_needed()
  }

  // No page is refused, and the last one comes: there's at most one more page than there are names.
  claim succeeds and (result is not none or visits.size <= opened.known_names().size)

  // **Transfers.** Applying the pages gives exactly the zone at the plan's version.
  claim every name: Name, record: Record {
    if succeeds and result is some(entries) {
      has_after(entries, name, record, @start(opened, name).has(record))
        == opened.had(name, @target).has(record)
    }
  } by {
    if succeeds and result is some(entries) {
      applying_is_exact(self, opened, entries, name, record)
    }
  }

  // No name comes twice, so none is split between pages, and no line is needless or repeated.
  claim if succeeds and result is some(entries) { @is_sent(opened, entries) }

  // Their lines take the size that `choose` goes by.
  claim if succeeds and result is some(entries) { bytes_in(entries) == @bytes(opened) } by {
    if result is some(sent) { sent_bytes_add_up(self, opened, sent) }
  }

  var entries = List<Difference>(), after: Name? = none
  for done, visit in visits {
    // So far it has sent just the names up to the cursor, as the zone that was opened orders them.
    invariant @is_sent_through(opened, after, entries) and entries.size >= done

    page = @page(visit.zone, after, visit.page_size)
    proof later_pages_are_alike(self, opened, visit.zone, after, page)
    proof pages_join(self, opened, entries, after, page)
    entries.extend(page.entries)
    after = page.next_cursor() else return entries
  }

  proof pigeonhole(entries, entry => entry.name, opened.known_names())
  none
}

proof fn nothing_is_sent_at_first(plan: Plan, zone: Zone) {
  claim plan.is_sent_through(zone, none, [])
}

proof fn pages_join(plan: Plan, zone: Zone, sent: [Difference], after: Name?, page: Page) {
  require plan.is_sent_through(zone, after, sent), plan.is_page(zone, after, page)
  claim if page.is_last { plan.is_sent(zone, sent + page.entries) }
  claim if page.next_cursor() is some(name) {
    plan.is_due(zone, name) and plan.is_sent_through(zone, name, sent + page.entries)
  }
}

proof fn later_pages_are_alike(plan: Plan, opened: Zone, later: Zone, after: Name?, page: Page) {
  require plan.fits(opened), plan.fits(later), later.continues(opened)
  require plan.is_page(later, after, page), if after is some(name) { plan.is_due(opened, name) }
  claim plan.is_page(opened, after, page)

  prove every name: Name { plan.is_due(later, name) == plan.is_due(opened, name) }
  prove every name: Name {
    if plan.is_due(opened, name) { plan.place_of(later, name) == plan.place_of(opened, name) }
  } by {
    if plan.base is some(base) { zone.places_are_kept(opened, later, name, base, plan.target) }
  }
}

proof fn applying_is_exact(
  plan: Plan,
  zone: Zone,
  entries: [Difference],
  name: Name,
  record: Record,
) {
  require plan.may_send(zone, entries)
  claim has_after(entries, name, record, plan.start(zone, name).has(record))
    == if mentions(entries, name) {
      zone.had(name, plan.target).has(record)
    } else {
      plan.start(zone, name).has(record)
    }

  decreases entries.size

  if not entries.is_empty() {
    applying_is_exact(plan, zone, entries[..entries.size - 1], name, record)
  }
}

proof fn sent_bytes_add_up(plan: Plan, zone: Zone, entries: [Difference]) {
  require zone.is_valid(), plan.may_send(zone, entries)
  claim bytes_in(entries) <= plan.bytes(zone)
  claim if plan.is_sent(zone, entries) { bytes_in(entries) == plan.bytes(zone) }

  prove every entry in entries { entry.bytes() == plan.bytes_for(zone, entry.name) } by {
    entry.has_the_net_size(plan.start(zone, entry.name), zone.had(entry.name, plan.target))
  }

  prove every name: Name {
    if plan.bytes_for(zone, name) > 0 { plan.is_due(zone, name) and zone.known_names().has(name) }
  }

  names = entries.map(entry => entry.name)
  sums.subset_sum(names, zone.known_names(), name => plan.bytes_for(zone, name))
  if plan.is_sent(zone, entries) {
    sums.subset_sum(zone.known_names(), names, name => plan.bytes_for(zone, name))
  }
}

proof fn a_full_copy_has_the_zones_size(plan: Plan, current: Zone) {
  require current.is_valid(), plan.base is none, plan.target == current.version
  claim plan.bytes(current) == current.summary.size

  prove every name: Name {
    plan.bytes_for(current, name) == differences.bytes_of(name, current.had(name, current.version))
  }
}

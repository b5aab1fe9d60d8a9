// What a plan's pages have to hold, for a full copy and a difference alike.
part of plans

// Whether the zone has all the history that the pages are made from.
pub spec fn Plan.fits(self, zone: Zone) -> Bool {
  zone.oldest <= @oldest_needed() <= @target <= zone.version
}

// The records that a name has in the copy that the transfer is applied to.
spec fn Plan.start(self, zone: Zone, name: Name) -> [Record] {
  if @base is some(base) { zone.had(name, base) } else { [] }
}

// Whether the transfer has any lines to send for this name.
spec fn Plan.is_due(self, zone: Zone, name: Name) -> Bool {
  any record: Record {
    @start(zone, name).has(record) != zone.had(name, @target).has(record)
  }
}

// Where a name comes in the transfer. With none, it's the place before every name.
spec fn Plan.place_of(self, zone: Zone, name: Name?) -> (Int, Str) {
  if @base is some(base) { return zone.place_of(name, base) }
  if name is some(given) { (0, given) } else { (0, "") }
}

// Each entry is the whole net change of a name that has one, and no name comes twice.
spec fn Plan.may_send(self, zone: Zone, entries: [Difference]) -> Bool {
  entries.all_distinct(entry => entry.name) and every entry in entries {
    @is_due(zone, entry.name)
      and entry.leads(@start(zone, entry.name), zone.had(entry.name, @target))
  }
}

// Whether a page has just the names that are due after the cursor, as far as its own last name, or
// to the end if it's the last page.
pub spec fn Plan.is_page(self, zone: Zone, after: Name?, page: Page) -> Bool {
  @may_send(zone, page.entries) and every name: Name {
    if @is_due(zone, name) {
      page.has(name)
        == (@place_of(zone, after) < @place_of(zone, name)
          and (page.is_last or @place_of(zone, name) <= @place_of(zone, page.next_cursor())))
    }
  }
}

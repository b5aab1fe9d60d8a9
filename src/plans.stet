// What a transfer sends, and the choice between a difference and a full copy.
part plan_proofs

import ./differences { Checksum, Difference }
import ./pages { Page, PageSize }
import ./records { Name, Record }
import ./serials { Serial, Version }
import ./zone { Retention, Zone }

// What a secondary says about the copy that it has.
pub data Replica { serial: Serial, checksum: Checksum? = none }

// The pages aren't stored. They're worked out from the history, and come out the same each time.
pub data Plan {
  base: Version?,  // where a difference starts, or none for a full copy
  target: Version,
  checksum: Checksum,  // of the zone at `target`
  size: Size,          // of the record lines in all of the pages
}

pub fn Plan.is_up_to_date(self) -> Bool { @base == @target }

// The oldest version that the pages are made from.
pub fn Plan.oldest_needed(self) -> Version { @base else @target }

pub fn full_copy(zone: Zone) -> Plan {
  Plan {
    base: none,
    target: zone.version,
    checksum: zone.summary.checksum,
    size: zone.summary.size,
  }
}

// Returns the plan that sends the fewest bytes. A tie goes to the difference, which is measured in
// pages of `batch_size` so that it's never all in memory.
pub fn choose(
  zone: Zone,
  replica: Replica?,
  retention: Retention,
  batch_size: PageSize = pages.max_page_size,
) -> Plan {
  claim if succeeds {
    result.target == zone.version and result.size <= zone.summary.size
  }

  // A difference starts at the caller's own serial, and only within the retained history.
  claim if succeeds and result.base is some(base) {
    replica is some(given)
      and base % 4_294_967_296 == given.serial
      and zone.oldest <= base <= zone.version
      and zone.version - base <= retention.serials
  }

  full = full_copy(zone)
  base = base_for(zone, replica else return full, retention) else return full
  size = size_of_difference(zone, base, full.size, batch_size) else return full
  Plan { ..full, base, size }
}

// Measures the difference from `base` to the newest version. Returns none if it's over `limit`.
fn size_of_difference(zone: Zone, base: Version, limit: Size, batch_size: PageSize) -> Size? {
  var size = 0, after: Name? = none
  loop {
    page = zone.difference_page(base, zone.version, after, batch_size)
    size += page.size
    if size > limit { return none }
    after = page.next_cursor() else return size
  }
}

// Returns the version that the replica is a copy of, if the retained history reaches it.
fn base_for(zone: Zone, replica: Replica, retention: Retention) -> Version? {
  base = try serials.version_of(replica.serial, zone.oldest, zone.version)
  if not zone.retains(base, retention) { return none }
  if replica.checksum is some(checksum) and checksum != zone.summary_at(base).checksum {
    return none
  }

  base
}

// The history may be trimmed between choosing a plan and opening its transfer. The caller is then
// older than the retained history after all.
pub fn Plan.or_full_copy(self, zone: Zone) -> Plan {
  if zone.holds(@oldest_needed()) { self } else { full_copy(zone) }
}

// Returns the page that follows the name `after`, or with none the first page.
pub fn Plan.page(self, zone: Zone, after: Name?, max_size: PageSize) -> Page {
  // **Pages.** It's the page that the plan calls for, however far the zone has moved on.
  claim if succeeds and zone.is_valid() { @is_page(zone, after, result) }

  // The first page is never refused, and nor is one that follows a name in the transfer.
  claim if fails and zone.is_valid() { after is some(name) and not @is_due(zone, name) }

  page = match @base {
    some(base) => zone.difference_page(base, @target, after, max_size)
    none => zone.full_page(@target, after, max_size)
  }

  proof {
    if zone.is_valid() { ordered_entries_are_a_page(self, zone, after, page) }
  }

  page
}

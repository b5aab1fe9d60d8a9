// What a transfer sends, and the choice between a difference and a full copy.
part plan_proofs

import ./differences { Checksum, Difference }
import ./pages { Page, PageSize }
import ./records { Name, Record }
import ./rejection { Rejection }
import ./serials { Serial, Version }
import ./sums
import ./zone { Retention, Zone }

// A batch takes several times this much memory, and the server may have little to spare.
const usual_batch_size = 64 << 10

// What a secondary says about the copy that it has.
pub data Replica { serial: Serial, checksum: Checksum? = none }

// The pages aren't stored. They're worked out from the history, and come out the same each time.
pub data Plan {
  base: Version?,  // where a difference starts, or none for a full copy
  target: Version,
  checksum: Checksum,  // of the zone at `target`
  size: Size,          // of the record lines in all of the pages
}

pub fn Plan.is_up_to_date(self) -> Bool { @base == @target }

// The oldest version that the pages are made from.
pub fn Plan.oldest_needed(self) -> Version { @base else @target }

pub fn full_copy(zone: Zone) -> Plan {
  claim result.base is none and result.target == zone.version
  claim if zone.is_valid() { result.size == result.bytes(zone) } by {
    a_full_copy_has_the_zones_size(result, zone)
  }

  Plan {
    base: none,
    target: zone.version,
    checksum: zone.summary.checksum,
    size: zone.summary.size,
  }
}

// Returns the plan that sends the fewest bytes. A tie goes to the difference, which is measured in
// pages of `batch_size` so that it's never all in memory.
pub fn choose(
  zone: Zone,
  replica: Replica?,
  retention: Retention,
  batch_size: PageSize = usual_batch_size,
) -> Plan {
  // Nobody is offered a zone, or found up to date with one, before the registry has published it.
  // From then on, everyone is.
  claim if not zone.is_published() {
    fails Rejection.unready
  } else if zone.is_valid() {
    succeeds and result.fits(zone)
  }

  // The plan leads to the newest version. It states the size of what will be sent, which is never
  // more than a full copy.
  claim if succeeds {
    result.target == zone.version
      and result.checksum == zone.summary.checksum
      and result.size <= zone.summary.size
      and (if zone.is_valid() { result.size == result.bytes(zone) })
  }

  // **The choice.** It's a difference exactly when one may be sent and the full copy isn't smaller.
  claim every base: Version {
    if succeeds and zone.is_valid() {
      difference = Plan { ..result, base }.bytes(zone)
      whole = Plan { ..result, base: none }.bytes(zone)
      (result.base == base)
        == (may_start_at(zone, base, replica, retention) and difference <= whole)
    }
  }

  // This says what mustn't go wrong without `may_start_at`, so that a slip there would show.
  // - A difference starts at the caller's own serial, and only within the retained history.
  // - A serial alone is only taken for a copy that could have been sent, so not for the empty zone.
  // - A caller is only up to date if it has the newest serial, and no wrong checksum.
  claim if succeeds and zone.is_valid() and result.base is some(base) {
    replica is some(given)
      and zone.has_serial(base, given.serial)
      and zone.version - base <= retention.serials
      and (zone.was_published(base) or given.checksum == zone.summary_of(base)?.checksum)
      and (if result.is_up_to_date() {
        given.serial == zone.serial_now()
          and (given.checksum is none or given.checksum == zone.summary.checksum)
      })
  }

  if not zone.is_published() { fail Rejection.unready }
  full = full_copy(zone)
  base = base_for(zone, replica else return full, retention) else return full
  difference = Plan { ..full, base }
  size = difference.measure(zone, full.size, batch_size) else return full
  Plan { ..difference, size }
}

// Adds up the sizes of its pages. Returns none if that's over `limit`.
fn Plan.measure(self, zone: Zone, limit: Size, batch_size: PageSize) -> Size? {
  claim if succeeds and result is some(size) { size <= limit }
  claim if zone.is_valid() {
    succeeds and if result is some(size) { size == @bytes(zone) } else { @bytes(zone) > limit }
  }

  var size = 0, after: Name? = none
  spec var sent = List<Difference>()
  proof nothing_is_sent_at_first(self, zone)
  loop {
    invariant size == bytes_in(sent)
    invariant if zone.is_valid() and after is some(name) { @is_due(zone, name) }

    page = @page(zone, after, batch_size)
    proof {
      if zone.is_valid() {
        pages_join(self, zone, sent, after, page)
        sent_bytes_add_up(self, zone, sent + page.entries)
      }
    }

    spec sent = sent + page.entries
    size += page.size
    if size > limit { return none }
    after = page.next_cursor() else return size
  }
}

// Returns the version that the replica is a copy of, if the retained history reaches it.
fn base_for(zone: Zone, replica: Replica, retention: Retention) -> Version? {
  claim every base: Version {
    if zone.is_valid() {
      (result == base) == may_start_at(zone, base, replica, retention)
    }
  }

  // Jumps can bring a serial round again, and then only a checksum says which copy its caller has.
  if replica.checksum is none and zone.has_trimmed_serial(replica.serial) { return none }
  versions = zone.versions_with(replica.serial)
  checksum = try (replica.checksum else shared_checksum(zone, versions))
  base = try versions.filter(version => zone.summary_at(version).checksum == checksum).max()
  if zone.retains(base, retention) { base } else { none }
}

// Returns none unless all of these versions were published, and have the same checksum. Nobody was
// sent the empty zone, so a caller with its serial got its records from somewhere else.
fn shared_checksum(zone: Zone, versions: [Version]) -> Checksum? {
  checksum = zone.summary_at(try versions.first()).checksum
  is_shared = versions.all(version => {
    summary = zone.summary_at(version)
    summary.is_published() and summary.checksum == checksum
  })

  if is_shared { checksum } else { none }
}

// The history may be trimmed between choosing a plan and opening its transfer. The caller is then
// older than the retained history after all.
pub fn Plan.or_full_copy(self, zone: Zone) -> Plan {
  if zone.holds(@oldest_needed()) { self } else { full_copy(zone) }
}

// Returns the page that follows the name `after`, or with none the first page.
pub fn Plan.page(self, zone: Zone, after: Name?, max_size: PageSize) -> Page {
  // **Pages.** It's the page that the plan calls for, however far the zone has moved on.
  claim if succeeds and zone.is_valid() { @is_page(zone, after, result) }

  // The first page is never refused, and nor is one that follows a name in the transfer.
  claim if fails and zone.is_valid() { after is some(name) and not @is_due(zone, name) }

  page = match @base {
    some(base) => zone.difference_page(base, @target, after, max_size)
    none => zone.full_page(@target, after, max_size)
  }

  proof {
    if zone.is_valid() { ordered_entries_are_a_page(self, zone, after, page) }
  }

  page
}

// All that the server saves, and the rules that every change to it has to follow.
import server/saved_state
import server/store
import ./access { Secondary }
import ./differences { Checksum }
import ./drafts { Drafts }
import ./pages { PageSize }
import ./plans { Plan }
import ./records { footprint_of_name, Name, Record }
import ./rejection { Rejection }
import ./serials { Serial, Version }
import ./transfers { Transfers }
import ./zone { follows, precedes, Retention, Zone }

// Other changes wait for a trim, so it stops once it has removed this many rows.
pub const rows_per_trim = 5_000

pub type State {
  pub zone: Zone = Zone.new(),
  pub transfers: Transfers = Transfers.new(),
  pub drafts: Drafts = Drafts.new(),
}

pub State is store.Tables

pub const database = saved_state.Database<State>.new()

pub State is saved_state.Stored {
  fn rules(before: State, after: State, edit tx: saved_state.Tx) {
    tx.guard_rule("the zone never goes back", after.zone.version >= before.zone.version)
    tx.guard_rule("open transfers have their history", after.zone.oldest <= after.oldest_needed())

    // The proofs about transfers start from these.
    if not tx.skips_proof {
      proved require if before.is_valid() { after.is_valid() }
      proved require if before.is_valid() { after.zone.continues(before.zone) }
      proved require after.keeps_plans(before)
      proved require if before.is_valid() { after.drafts.continues(before.drafts) }

      // A zone that's published stays so, and it only becomes so with a new version.
      proved require after.zone.is_published() == before.zone.is_published()
        or (after.zone.is_published() and after.zone.version > before.zone.version)
    }
  }
}

// **Resuming.** Each open transfer still has the history that its pages are made from.
pub spec fn State.is_valid(self) -> Bool {
  @zone.is_valid()
    and @drafts.is_valid()
    and @is_staged_through(@drafts.open?.staged_through)
    and every key: (Text, Text) {
      if @transfers.plan_under(key) is some(plan) {
        @zone.has_begun and @zone.oldest <= plan.oldest_needed()
      }
    }
}

// If a version is being built, it has just the draft's records for each name up to `last`.
spec fn State.is_staged_through(self, last: Name?) -> Bool {
  every name: Name, record: Record {
    if @zone.next is :building(_) and not follows(name, last) {
      @zone.has_next(name).has(record) == @drafts.has(name).has(record)
    }
  }
}

pub proof fn a_new_state_is_valid() { claim State {}.is_valid() }

// A transfer's plan stays the same for as long as it's open.
spec fn State.keeps_plans(self, before: State) -> Bool {
  every key: (Text, Text) {
    if before.transfers.plan_under(key) is some(was) and @transfers.plan_under(key) is some(plan) {
      plan == was
    }
  }
}

// Returns the plan that was opened, since `chosen` may be from an earlier snapshot.
pub fn State.open_transfer(
  edit self,
  owner: Secondary,
  id: Str,
  chosen: Plan,
  expires: Moment,
) -> Plan {
  require @zone.has_begun

  // The plan that's saved is the one that's returned, and that's `chosen` unless it's too old.
  claim @transfers.plan_under((owner.name, id)) == result
  claim result == if @zone.holds(chosen.oldest_needed()) { chosen } else { plans.full_copy(@zone) }

  // Other secondaries' transfers stay as they were.
  claim every key: (Text, Text) {
    key.0 == owner.name or @transfers.plan_under(key) == (old @transfers).plan_under(key)
  }

  plan = chosen.or_full_copy(@zone)

  // allow(slow-guard): That the id is new takes one lookup in a table, once for each transfer.
  @transfers.add(owner, id, plan, expires)
  plan
}

// Returns the reply to a request for a page.
pub fn State.page(self, owner: Secondary, id: Str, after: Name?, max_size: PageSize) -> Text {
  spec own = @transfers.plan_under((owner.name, id))

  // It's the page of the caller's own plan, under that plan's serial.
  claim if succeeds {
    own is some(plan)
      and result == plan.page(@zone, after, max_size).reply(id, @zone.serial_at(plan.target), after)
  }

  // Nothing is sent before the zone is published, though an older build may have opened a transfer.
  claim if own is not none and not @zone.is_published() { fails Rejection.unready }

  // Otherwise an open transfer's page is only refused if its plan refuses the cursor. So no reply
  // depends on another secondary's transfers.
  claim if own is none { fails Rejection.gone }
  claim if fails and own is some(plan) and @zone.is_published() {
    fails Rejection.cursor and plan.page(@zone, after, max_size) fails Rejection.cursor
  }

  plan = @transfers.plan(owner, id)
  if not @zone.is_published() { fail Rejection.unready }
  plan.page(@zone, after, max_size).reply(id, @zone.serial_at(plan.target), after)
}

// ## Releasing
// A release is too large for one change. So it's started, staged in batches as the zone's next
// version, and then finished by one small change, which is the only one that a secondary can see.

// Returns the serial to finish it with.
pub fn State.start_release(
  edit self,
  id: Str,
  base: Serial,
  checksum: Checksum,
  now: Moment,
  chosen: Serial? = none,
) -> Serial {
  claim if succeeds { result == (chosen else (base +% 1)) }
  claim if (old self).is_valid() { @is_valid() and @zone.looks_like(old @zone) }
  claim if fails { identical(self, old self) }

  // It's refused by the first of these checks that it fails, and by nothing else.
  spec is_open = (old @drafts).open is some(draft) and draft.id == id and now < draft.expires
  claim if base != (old @zone).serial_now() {
    fails Rejection.stale(_)
  } else if serials.is_behind(chosen, base) {
    fails Rejection.behind
  } else if not is_open {
    fails Rejection.gone
  } else if (old @drafts).open?.checksum != checksum {
    fails Rejection.mismatch
  } else {
    succeeds == ((old @zone).next is :unstarted)
  }

  serial = @zone.check_serials(base, chosen)
  if @drafts.find(id, now).checksum != checksum { fail Rejection.mismatch }
  @zone.check_settled()
  @zone.start_next()
  @drafts.set_staged_through(none)
  serial
}

// Returns the first name after `after` that's in the zone or in the draft.
fn State.name_to_stage(self, after: Name?) -> Name? {
  claim if result is some(next) { follows(next, after) }
  claim every name: Name {
    if follows(name, after) and precedes(name, result) {
      @zone.has_next(name).is_empty() and @drafts.has(name).is_empty()
    }
  }

  match (@zone.name_after(after), @drafts.name_after(after)) {
    (some(present), some(drafted)) => if present < drafted { present } else { drafted }
    (present, drafted) => present else drafted
  }
}

pub fn State.is_staged(self) -> Bool { @name_to_stage(@drafts.open?.staged_through) is none }

// Gives more names the draft's records, until their old and new ones come to `batch_size` bytes.
pub fn State.stage(edit self, batch_size: Size) {
  // No secondary sees any of it.
  claim if (old self).is_valid() { @is_valid() and @zone.looks_like(old @zone) }
  claim @zone.summary == old @zone.summary

  var last = @drafts.open?.staged_through, size = 0
  while size < batch_size and @name_to_stage(last) is some(name) {
    invariant if (old self).is_valid() { @zone.is_valid() and @is_staged_through(last) }

    drafted = @drafts.records_of(name)
    size += footprint_of_name(name, drafted) + footprint_of_name(name, @zone.records_in_next(name))
    @zone.set_records(name, drafted)
    last = name
  }

  @drafts.set_staged_through(last)
}

pub fn State.finish_release(edit self, serial: Serial) {
  require @drafts.open is not none, @is_staged()
  claim if (old self).is_valid() { @is_valid() and @zone.continues(old @zone) }

  // **Releases.** One new version has exactly the draft's records, and the draft has ended.
  claim @zone.version == old @zone.version + 1 and @zone.is_published() and @drafts.open is none
  claim @zone.serial_now() == serial
  claim every name: Name, record: Record {
    if (old self).is_valid() {
      @zone.had(name, @zone.version).has(record) == (old @drafts).has(name).has(record)
    }
  }

  @zone.publish_next(serial)
  @drafts.end()
}

// ## Tidying

// A release that's under way is finished, even if its draft's time runs out.
fn State.must_end_draft(self, now: Moment) -> Bool {
  @drafts.has_expired(now) and @zone.next is not :building(_)
}

fn State.oldest_needed(self) -> Version { @transfers.oldest_needed() else @zone.version }

fn can_trim(zone: Zone, oldest_needed: Version, retention: Retention) -> Bool {
  zone.oldest < oldest_needed and not zone.retains(zone.oldest, retention)
}

pub fn State.needs_tidying(self, now: Moment, retention: Retention, hold_bytes: Size) -> Bool {
  @transfers.any_expired(now, @zone, hold_bytes)
    or @must_end_draft(now)
    or @drafts.has_ended_rows()
    or @zone.has_unfreed_rows()
    or can_trim(@zone, @oldest_needed(), retention)
}

// Ends the draft and the transfers that have expired. Then it frees some of the rows of ended
// drafts, and trims some of the history that's neither retained nor needed by the transfers that
// are left.
pub fn State.tidy(
  edit self,
  now: Moment,
  retention: Retention,
  hold_bytes: Size,
  max_rows: Size = rows_per_trim,
) {
  claim if (old self).is_valid() { @is_valid() and @zone.continues(old @zone) }

  // It ends the transfers whose time is up or that hold too much history, and no others.
  claim every key: (Text, Text) {
    (@transfers.plan_under(key) is not none)
      == (old @transfers).is_live(key, now, old @zone, hold_bytes)
  }

  // It only ends a draft whose time is up.
  claim if (old @drafts).open is some(draft) and now < draft.expires { @drafts.open == draft }

  // It never trims a version that a new difference may start at.
  claim every version: Version {
    if (old @zone).is_in_window(version, retention) { @zone.holds(version) }
  }

  if @must_end_draft(now) { @drafts.end() }
  @drafts.free_ended(max_rows.ceil_div(2))
  @transfers.close_expired(now, @zone, hold_bytes)
  oldest_needed = @oldest_needed()
  var rows = @zone.free_rows(max_rows.ceil_div(2))
  while rows < max_rows and can_trim(@zone, oldest_needed, retention) {
    invariant every version: Version {
      if (old @zone).is_in_window(version, retention) { @zone.is_in_window(version, retention) }
    }

    // The usual limit takes all of the largest update's rows, so trimming keeps up with updates.
    rows += @zone.trim_oldest(2 * max_rows)
  }
}

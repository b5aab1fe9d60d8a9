// All that the server saves, and the rules that every change to it has to follow.
import server/saved_state
import server/store
import ./access { Secondary }
import ./plans { Plan }
import ./serials { Version }
import ./transfers { Transfers }
import ./zone { Retention, Zone }

// Other changes wait for a trim, so it stops once it has removed this many rows.
const rows_per_trim = 5_000

pub type State { pub zone: Zone = Zone.new(), pub transfers: Transfers = Transfers.new() }

pub State is store.Tables

pub const database = saved_state.Database<State>.new()

pub State is saved_state.Stored {
  fn rules(before: State, after: State, edit tx: saved_state.Tx) {
    tx.guard_rule("the zone never goes back", after.zone.version >= before.zone.version)
    tx.guard_rule("open transfers have their history", after.zone.oldest <= after.oldest_needed())

    // The proofs about transfers start from these.
    if not tx.skips_proof {
      proved require if before.zone.is_valid() { after.zone.is_valid() }
      proved require if before.zone.is_valid() { after.zone.continues(before.zone) }
    }
  }
}

// Returns the plan that was opened, since `chosen` may be from an earlier snapshot.
pub fn State.open_transfer(
  edit self,
  owner: Secondary,
  id: Str,
  chosen: Plan,
  expires: Moment,
) -> Plan {
  plan = chosen.or_full_copy(@zone)
  @transfers.add(owner, id, plan, expires)
  plan
}

fn State.oldest_needed(self) -> Version { @transfers.oldest_needed() else @zone.version }

fn can_trim(zone: Zone, oldest_needed: Version, retention: Retention) -> Bool {
  zone.oldest < oldest_needed and not zone.retains(zone.oldest, retention)
}

pub fn State.needs_tidying(self, now: Moment, retention: Retention) -> Bool {
  @transfers.any_expired(now) or can_trim(@zone, @oldest_needed(), retention)
}

// Ends the transfers that have expired, and trims some of the history that's neither retained nor
// needed by those that are left.
pub fn State.tidy(edit self, now: Moment, retention: Retention) {
  @transfers.close_expired(now)
  oldest_needed = @oldest_needed()
  var rows = 0
  while rows < rows_per_trim and can_trim(@zone, oldest_needed, retention) {
    rows += @zone.forget_oldest()
  }
}

// The transfers that are open. They're saved, so one can be resumed even after a restart.
import server/store
import ./access { Secondary }
import ./plans { Plan }
import ./rejection { Rejection }
import ./serials { Version }
import ./zone { Zone }

const max_per_secondary = 8

data Transfer { plan: Plan, expires: Moment }

spec fn Transfer.is_live(self, now: Moment, zone: Zone, hold_bytes: Size) -> Bool {
  now < @expires
    and zone.summary_of(@plan.target) is some(stated)
    and zone.summary.history_written <= stated.history_written + hold_bytes
}

// A transfer expires when its time is up, or when too much has been published since its serial.
fn Transfer.has_expired(self, now: Moment, zone: Zone, hold_bytes: Size) -> Bool {
  claim result == not @is_live(now, zone, hold_bytes)

  @expires <= now or zone.history_since(@plan.target) > hold_bytes
}

// The key is the secondary's name and the transfer's id. Ids sort by when they were made.
pub type Transfers { open: store.Table<(Text, Text), Transfer> = store.Table() }

pub Transfers is store.Tables

pub fn Transfers.new() -> Transfers { Transfers {} }

pub spec fn Transfers.plan_under(self, key: (Text, Text)) -> Plan? { @open.row(key)?.plan }

pub spec fn Transfers.is_live(
  self,
  key: (Text, Text),
  now: Moment,
  zone: Zone,
  hold_bytes: Size,
) -> Bool {
  @open.row(key) is some(transfer) and transfer.is_live(now, zone, hold_bytes)
}

pub fn Transfers.count(self) -> Size { @open.size() }

// A secondary that crashes may forget its ids. So that it's never locked out by them, a new
// transfer takes the place of its oldest once it has too many.
pub fn Transfers.add(edit self, owner: Secondary, id: Str, plan: Plan, expires: Moment) {
  require not @open.has((owner.name, id))

  // It never ends another secondary's transfer, and ends none of the owner's unless it has eight.
  claim every key: (Text, Text) {
    if key != (owner.name, id) and @plan_under(key) != (old self).plan_under(key) {
      key.0 == owner.name and (old @open).count_in(:under(owner.name)) >= 8
    }
  }

  if @open.count_under(owner.name) >= max_per_secondary {
    _ = @open.remove_range(:under(owner.name), limit: 1)
  }

  @open.insert((owner.name, id), Transfer { plan, expires })
}

pub fn Transfers.plan(self, owner: Secondary, id: Str) -> Plan {
  transfer = @open.get((owner.name, id)) else fail Rejection.gone
  transfer.plan
}

pub fn Transfers.close(edit self, owner: Secondary, id: Str) {
  // It ends that transfer, and no other.
  claim every key: (Text, Text) {
    @plan_under(key) == if key == (owner.name, id) { none } else { (old self).plan_under(key) }
  }

  @open.remove((owner.name, id))
}

// The oldest version that any open transfer needs.
pub fn Transfers.oldest_needed(self) -> Version? {
  claim every key: (Text, Text) {
    if @plan_under(key) is some(plan) { result is some(oldest) and oldest <= plan.oldest_needed() }
  }

  claim if result is some(oldest) {
    any key: (Text, Text) {
      @plan_under(key) is some(plan) and oldest == plan.oldest_needed()
    }
  }

  @open.all().values().map(transfer => transfer.plan.oldest_needed()).min()
}

pub fn Transfers.any_expired(self, now: Moment, zone: Zone, hold_bytes: Size) -> Bool {
  @open.all().values().any(transfer => transfer.has_expired(now, zone, hold_bytes))
}

pub fn Transfers.close_expired(edit self, now: Moment, zone: Zone, hold_bytes: Size) {
  claim every key: (Text, Text) {
    @plan_under(key)
      == if (old self).is_live(key, now, zone, hold_bytes) {
        (old self).plan_under(key)
      } else {
        none
      }
  }

  for (key, transfer) in @open.all().to_list() {
    if transfer.has_expired(now, zone, hold_bytes) { @open.remove(key) }
  }
}

// Carries out each request, and returns its reply. A change only gets one once it's on disk.
import cores
import tasks
import server/rules
import ./access { Publisher, Secondary }
import ./differences { Checksum }
import ./inbox { Inbox }
import ./pages { PageSize }
import ./plans { Plan, Replica }
import ./records { max_touched_size, Name }
import ./rejection { Rejection }
import ./releases
import ./serials { Serial }
import ./state { database }
import ./zone { Retention, Zone }

pub data Settings {
  page_size: PageSize,
  retention: Retention,
  hold_bytes: Size,
  transfer_time: Duration,
  draft_time: Duration,
  connections_per_caller: Int,
}

pub fn status() -> Text {
  state = database.state()
  zone = state.zone
  contents = "{zone.serial()} {zone.summary.checksum.hex(16)} {zone.summary.size}"
  "OK {contents} {zone.serial_at(zone.oldest)} {state.transfers.count()}\n"
}

pub fn update(_publisher: Publisher, base: Serial, inbox: Inbox, chosen: Serial?) -> Text {
  inbox.save(
    state => { _ = state.zone.check_serials(base, chosen) },
    (state, edits, _) => {
      // The store would only refuse a large update once it was all in memory. One that has already
      // been applied has to be called stale, or its publisher would split it and send it again.
      _ = state.zone.check_serials(base, chosen)
      state.zone.check_settled()
      if state.zone.touches_more_than(edits, max_touched_size) { fail Rejection.large }
      state.zone.publish(base, edits, chosen)
      "OK {state.zone.serial()}\n"
    },
  )
}

pub fn begin(_publisher: Publisher, settings: Settings) -> Text {
  database.change(rules.no_caller(), (state, tx) => {
    tx.allow_when_full()  // It ends the draft before it, which may be what filled the memory.
    id = tx.new_id()
    state.drafts.begin(id, tx.now + settings.draft_time)
    "OK {id}\n"
  })
}

pub fn add_part(_publisher: Publisher, id: Str, offset: Int, inbox: Inbox) -> Text {
  inbox.save(
    state => { _ = state.drafts.find_at(id, offset, Clock.now()) },
    // allow(slow-guard): That the lines are additions takes one pass, and adding them takes several.
    (state, lines, now) => "OK {state.drafts.add(id, offset, lines, now)}\n",
  )
}

pub fn release(
  _publisher: Publisher,
  id: Str,
  base: Serial,
  checksum: Checksum,
  chosen: Serial?,
) -> Text {
  "OK {releases.run(id, base, checksum, chosen)}\n"
}

pub fn drop(_publisher: Publisher, id: Str) -> Text {
  database.change(rules.no_caller(), (state, tx) => {
    tx.allow_when_full()
    state.drafts.drop(id)
    "OK\n"
  })
}

pub fn open(secondary: Secondary, replica: Replica?, settings: Settings) -> Text {
  // Measuring a difference can take a while, so it's done on a snapshot, where nobody waits for it.
  snapshot = database.state()
  chosen = choose_within_memory(snapshot.zone, replica, settings.retention)
  if chosen.is_up_to_date() { return "CURRENT {describe_target(chosen, snapshot.zone)}\n" }

  // It's isolated, so that running out of memory doesn't end the connection.
  tasks.isolated(() => {
    database.change(rules.no_caller(), (state, tx) => {
      tx.allow_when_full()  // A zone that can't grow can still be copied.
      id = tx.new_id()
      plan = state.open_transfer(secondary, id, chosen, tx.now + settings.transfer_time)
      kind = if plan.base is none { "FULL" } else { "DIFF" }
      "{kind} {id} {describe_target(plan, state.zone)} {plan.size}\n"
    })
  })
}

// This is isolated apart from the change, which the store may refuse to a task that has used much
// memory. If there isn't enough to measure a difference, it chooses as it would for a bare OPEN.
fn choose_within_memory(zone: Zone, replica: Replica?, retention: Retention) -> Plan {
  tasks.isolated(() => {
    cores.compute(() => plans.choose(zone, replica, retention)) else fail Rejection.busy
  }) catch tasks.StopReport(report) {
    if report.reason is not :memory { fail report }
    plans.choose(zone, none, retention)
  }
}

fn describe_target(plan: Plan, zone: Zone) -> Text {
  "{zone.serial_at(plan.target)} {plan.checksum.hex(16)}"
}

pub fn page(secondary: Secondary, id: Str, after: Name?, settings: Settings) -> Text {
  state = database.state()

  // One page may have to pass over a lot of history, and other callers mustn't wait for that.
  cores.compute(() => state.page(secondary, id, after, settings.page_size)) else fail Rejection.busy
}

pub fn close(secondary: Secondary, id: Str) -> Text {
  database.change(rules.no_caller(), (state, tx) => {
    tx.allow_when_full()
    state.transfers.close(secondary, id)
    "OK\n"
  })
}

// Carries out each request, and returns its reply. A change only gets one once it's on disk.
import cores
import server/rules
import ./access { Publisher, Secondary }
import ./pages { PageSize }
import ./plans
import ./records { Edit, Name }
import ./rejection { Rejection }
import ./serials { serial_of, Serial }
import ./state { database }

pub data Settings { page_size: PageSize }

pub fn status() -> Text {
  state = database.state()
  summary = state.zone.summary
  "OK {state.zone.serial()} {summary.checksum.hex(16)} {summary.size} {state.transfers.count()}\n"
}

pub fn update(_publisher: Publisher, base: Serial, edits: [Edit]) -> Text {
  database.change(rules.no_caller(), (state, _) => {
    state.zone.publish(base, edits)
    "OK {state.zone.serial()}\n"
  })
}

pub fn open(secondary: Secondary) -> Text {
  database.change(rules.no_caller(), (state, tx) => {
    tx.allow_when_full()  // A zone that can't grow can still be copied.
    id = tx.new_id()
    plan = plans.full_copy(state.zone)
    state.transfers.add(secondary, id, plan)
    "FULL {id} {serial_of(plan.target)} {plan.checksum.hex(16)} {plan.size}\n"
  })
}

pub fn page(secondary: Secondary, id: Str, after: Name?, settings: Settings) -> Text {
  state = database.state()
  plan = state.transfers.plan(secondary, id)

  // One page may have to pass over a lot of history, and other callers mustn't wait for that.
  cores.compute(() => pages.cut(state.zone, plan, after, settings.page_size).reply(id, plan, after))
    else fail Rejection.busy
}

pub fn close(secondary: Secondary, id: Str) -> Text {
  database.change(rules.no_caller(), (state, tx) => {
    tx.allow_when_full()
    state.transfers.close(secondary, id)
    "OK\n"
  })
}

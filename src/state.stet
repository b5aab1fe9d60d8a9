// All that the server saves, and the rules that every change to it has to follow.
import server/saved_state
import server/store
import ./transfers { Transfers }
import ./zone { Zone }

pub type State { pub zone: Zone = Zone.new(), pub transfers: Transfers = Transfers.new() }

pub State is store.Tables

pub const database = saved_state.Database<State>.new()

pub State is saved_state.Stored {
  fn rules(before: State, after: State, edit tx: saved_state.Tx) {
    tx.guard_rule("the zone never goes back", after.zone.version >= before.zone.version)
  }
}

// The stored data, and the rules that it follows.
import server/saved_state { Tx }
import server/store
import ./spectrum { Band }

// The role of a compliance officer. Every other member is an engineer.
pub const officer_role = 1

pub type State { pub bands: store.Table<Text, Band> = store.Table() }
pub State is store.Tables

pub const database = saved_state.Database<State>.new()

pub State is saved_state.Stored {
  keeps_members = true

  fn rules(before: State, after: State, edit tx: Tx) {
    State { bands } = after  // A new table won't compile until it's listed here.
    is_officer = tx.role >= officer_role

    only_officers = bands.all_changes(before.bands, (_, _, _) => is_officer)
    tx.guard_rule("only an officer changes a band", only_officers)
  }
}

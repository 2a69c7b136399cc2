// The stored data, and the rules that every change to it has to pass.
import server/saved_state { Tx }
import server/store

pub type SuiteName = Text where 1 <= it.size <= 200

pub data Suite { name: SuiteName }

pub type State { pub suites: store.Table<Text, Suite> = store.Table() }
pub State is store.Tables

pub const database = saved_state.Database<State>.new()

pub State is saved_state.Stored {
  keeps_members = true

  fn rules(before: State, after: State, edit tx: Tx) {
    // A new table won't compile until it's listed here.
    State { suites } = after

    suites_stay = suites.all_changes(before.suites, (_, _, suite) => suite is not none)
    tx.guard_rule("a suite is never deleted", suites_stay)
  }
}

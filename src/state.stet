// The stored data, and the rules that it follows. Rows are kept in memory, and each change is
// synced to a log on disk before its response is sent.
import server/saved_state { Tx }
import server/store
import ./records { Credential, System }

// Each table's key is its records' id.
pub type State {
  pub credentials: store.Table<Text, Credential> = store.Table(),
  pub systems: store.Table<Text, System> = store.Table(),
}

pub State is store.Tables

pub const database = saved_state.Database<State>.new()

pub State is saved_state.Stored {
  // This runs after every change, whichever route made it. If a rule is broken, nothing is saved.
  fn rules(_before: State, after: State, edit _tx: Tx) {
    // A new table won't compile until it's listed here.
    State { credentials: _, systems: _ } = after
  }
}

// The stored data, and the rules that it follows. Rows are kept in memory, and each change is
// synced to a log on disk before its response is sent.
import server/saved_state { Tx }
import server/store
import ./records { Credential, File, System }

// Each table's key is its records' id.
pub type State {
  pub credentials: store.Table<Text, Credential> = store.Table(),
  pub systems: store.Table<Text, System> = store.Table(),
  pub files: store.Table<Text, File, store.InMemory, FileIndexes> = store.Table(),
}

pub State is store.Tables

pub const database = saved_state.Database<State>.new()

pub data FileIndexes { credential: store.Index<Text>, inner: store.Index<Text> }

pub FileIndexes is store.Indexes<Text, File> {
  fn add_keys(edit self, _id: Text, file: File) {
    for signing in file.signings { @credential.add(signing.credential) }
    for id in file.contains { @inner.add(id) }
  }
}

pub fn State.is_credential_in_use(self, id: Str) -> Bool {
  @files.count_by(it => it.credential, id) > 0
}

pub fn State.is_file_in_use(self, id: Str) -> Bool { @files.count_by(it => it.inner, id) > 0 }

pub State is saved_state.Stored {
  // This runs after every change, whichever route made it. If a rule is broken, nothing is saved.
  fn rules(before: State, after: State, edit tx: Tx) {
    // A new table won't compile until it's listed here.
    State { credentials, systems: _, files } = after

    files_are_fixed = files.all_changes(before.files, (_, was, now) => was is none or now is none)
    tx.guard_rule("a file never changes", files_are_fixed)

    files_resolve = files.all_changes(before.files, (_, _, now) => {
      file = now else return true
      file.signings.all(signing => credentials.has(signing.credential))
        and file.contains.all(id => files.get(id) is some(inner) and inner.level < file.level)
    })

    tx.guard_rule("a file refers to what's recorded, and is above what it contains", files_resolve)

    keeps_used_credentials = credentials.all_changes(before.credentials, (id, _, now) => {
      now is not none or not after.is_credential_in_use(id)
    })

    tx.guard_rule("a credential that's in use stays", keeps_used_credentials)

    keeps_used_files = files.all_changes(before.files, (id, _, now) => {
      now is not none or not after.is_file_in_use(id)
    })

    tx.guard_rule("a file that's in use stays", keeps_used_files)
  }
}

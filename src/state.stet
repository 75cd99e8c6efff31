// The stored data, and the rules that it follows. Rows are kept in memory, and each change is
// synced to a log on disk before its response is sent.
import server/saved_state { Tx }
import server/store
import ./records { Credential, File, Incident, Model, Release, System }

// Each table's key is its records' id.
pub type State {
  pub credentials: store.Table<Text, Credential> = store.Table(),
  pub systems: store.Table<Text, System> = store.Table(),
  pub files: store.Table<Text, File, store.InMemory, FileIndexes> = store.Table(),
  pub models: store.Table<Text, Model, store.InMemory, ModelIndexes> = store.Table(),
  pub releases: store.Table<Text, Release, store.InMemory, ReleaseIndexes> = store.Table(),
  pub incidents: store.Table<Text, Incident, store.InMemory, IncidentIndexes> = store.Table(),
  // the size of every file's `contains` and every release's `models`, in all
  pub link_count: Int = 0,
}

pub State is store.Tables

pub const database = saved_state.Database<State>.new()

pub data FileIndexes { credential: store.Index<Text>, inner: store.Index<Text> }

pub FileIndexes is store.Indexes<Text, File> {
  fn add_keys(edit self, _id: Text, file: File) {
    for signing in file.signings { @credential.add(signing.credential) }
    for id in file.contains { @inner.add(id) }
  }
}

pub data ModelIndexes { system: store.Index<Text> }

pub ModelIndexes is store.Indexes<Text, Model> {
  fn add_keys(edit self, _id: Text, model: Model) {
    for id in model.systems { @system.add(id) }
  }
}

pub data ReleaseIndexes {
  package: store.Index<Text>,
  model: store.Index<Text>,
  system: store.Index<Text>,
}

pub ReleaseIndexes is store.Indexes<Text, Release> {
  fn add_keys(edit self, _id: Text, release: Release) {
    @package.add(release.package)
    for id in release.models { @model.add(id) }
    for id in release.systems { @system.add(id) }
  }
}

pub data IncidentIndexes { credential: store.Index<Text> }

pub IncidentIndexes is store.Indexes<Text, Incident> {
  fn add_keys(edit self, _id: Text, incident: Incident) { @credential.add(incident.credential) }
}

pub fn State.is_credential_in_use(self, id: Str) -> Bool {
  @files.count_by(it => it.credential, id) > 0 or @incidents.count_by(it => it.credential, id) > 0
}

pub fn State.is_file_in_use(self, id: Str) -> Bool {
  @files.count_by(it => it.inner, id) > 0 or @releases.count_by(it => it.package, id) > 0
}

pub fn State.is_system_in_use(self, id: Str) -> Bool {
  @models.count_by(it => it.system, id) > 0 or @releases.count_by(it => it.system, id) > 0
}

pub fn State.is_model_in_use(self, id: Str) -> Bool { @releases.count_by(it => it.model, id) > 0 }

// Brings `link_count` up to date with a change.
fn State.count_links(edit self, before: State) {
  in_files = @files.total_change(before.files, file => file.contains.size)
  in_releases = @releases.total_change(before.releases, release => release.models.size)
  @link_count += Int(in_files + in_releases)
}

pub State is saved_state.Stored {
  fn add_to_change(before: State, edit after: State, edit _tx: Tx) { after.count_links(before) }

  // This runs after every change, whichever route made it. If a rule is broken, nothing is saved.
  fn rules(before: State, after: State, edit tx: Tx) {
    // A new table won't compile until it's listed here.
    State { credentials, systems, files, models, releases, incidents, link_count } = after

    files_are_fixed = files.all_changes(before.files, (_, was, now) => was is none or now is none)
    kept_files_are_fixed = tx.keeps_rule("a file never changes", files_are_fixed)
    proved require kept_files_are_fixed

    incidents_are_fixed =
      incidents.all_changes(before.incidents, (_, was, now) => { was is none or now is none })

    kept_incidents_are_fixed = tx.keeps_rule("an incident never changes", incidents_are_fixed)
    proved require kept_incidents_are_fixed

    incidents_resolve =
      incidents.all_new_values(before.incidents, it => it.credential, id => { credentials.has(id) })

    kept_incidents_resolve =
      tx.keeps_rule("an incident refers to what's recorded", incidents_resolve)
    proved require kept_incidents_resolve

    files_resolve = files.all_changes(before.files, (_, _, now) => {
      file = now else return true
      file.signings.all(signing => credentials.has(signing.credential))
        and file.contains.all(id => files.get(id) is some(inner) and inner.level < file.level)
    })

    tx.guard_rule("a file refers to what's recorded, and is above what it contains", files_resolve)

    models_resolve = models.all_new_values(
      before.models,
      model => model.systems,
      ids => { ids.all(id => systems.has(id)) },
    )

    kept_models_resolve = tx.keeps_rule("a model refers to what's recorded", models_resolve)
    proved require kept_models_resolve

    releases_resolve = releases.all_changes(before.releases, (_, _, now) => {
      release = now else return true
      files.has(release.package)
        and release.models.all(id => models.has(id))
        and release.systems.all(id => systems.has(id))
    })

    kept_releases_resolve = tx.keeps_rule("a release refers to what's recorded", releases_resolve)
    proved require kept_releases_resolve

    keeps_used_credentials = credentials.all_changes(before.credentials, (id, _, now) => {
      now is not none or not after.is_credential_in_use(id)
    })

    tx.guard_rule("a credential that's in use stays", keeps_used_credentials)

    keeps_used_files = files.all_changes(before.files, (id, _, now) => {
      now is not none or not after.is_file_in_use(id)
    })

    tx.guard_rule("a file that's in use stays", keeps_used_files)

    keeps_used_systems = systems.all_changes(before.systems, (id, _, now) => {
      now is not none or not after.is_system_in_use(id)
    })

    tx.guard_rule("a system that's in use stays", keeps_used_systems)

    keeps_used_models = models.all_changes(before.models, (id, _, now) => {
      now is not none or not after.is_model_in_use(id)
    })

    tx.guard_rule("a model that's in use stays", keeps_used_models)

    // The quotas keep the records small enough to be evaluated on the day that it matters. A
    // request may break one, and gets 409 with its message.
    tx.guard_rule(
      "credential quota",
      credentials.size() <= 1000,
      message: "At most 1,000 credentials fit.",
    )
    tx.guard_rule("system quota", systems.size() <= 50, message: "At most 50 systems fit.")
    tx.guard_rule("file quota", files.size() <= 100_000, message: "At most 100,000 files fit.")
    tx.guard_rule("model quota", models.size() <= 5000, message: "At most 5,000 models fit.")
    tx.guard_rule(
      "release quota",
      releases.size() <= 10_000,
      message: "At most 10,000 releases fit.",
    )
    tx.guard_rule(
      "incident quota",
      incidents.size() <= 10_000,
      message: "At most 10,000 incidents fit.",
    )
    tx.guard_rule(
      "link quota",
      link_count <= 1_000_000,
      message: "At most 1,000,000 links from packages to files and from releases to models fit.",
    )
  }
}

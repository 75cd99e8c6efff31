// The stored data, and the rules that it follows. Rows are kept in memory, and each change is
// synced to a log on disk before its response is sent.
import server/saved_state { Tx }
import server/store
import ./records { Credential, File, Incident, Model, Release, System, names }

// Each table's key is its records' id.
pub type State {
  pub credentials: store.Table<Text, Credential> = store.Table(),
  pub systems: store.Table<Text, System> = store.Table(),
  pub files: store.Table<Text, File, store.InMemory, FileIndexes> = store.Table(),
  pub models: store.Table<Text, Model, store.InMemory, ModelIndexes> = store.Table(),
  pub releases: store.Table<Text, Release, store.InMemory, ReleaseIndexes> = store.Table(),
  pub incidents: store.Table<Text, Incident, store.InMemory, IncidentIndexes> = store.Table(),
  // the size of every file's `contains` and every release's `models`, in all
  pub link_count: Int = 0,
}

pub State is store.Tables

pub const database = saved_state.Database<State>.new()

pub data FileIndexes { credential: store.Index<Text>, inner: store.Index<Text> }

pub FileIndexes is store.Indexes<Text, File> {
  fn add_keys(edit self, _id: Text, file: File) {
    claim every id: Text {
      @credential.has(id)
        == ((old @credential).has(id) or any signing in file.signings { signing.credential == id })
    }

    claim every id: Text {
      @inner.has(id) == ((old @inner).has(id) or names(file.contains, id))
    }

    for signing in file.signings { @credential.add(signing.credential) }
    for id in file.contains { @inner.add(id) }
  }
}

pub data ModelIndexes { system: store.Index<Text> }

pub ModelIndexes is store.Indexes<Text, Model> {
  fn add_keys(edit self, _id: Text, model: Model) {
    claim every id: Text {
      @system.has(id) == ((old @system).has(id) or names(model.systems, id))
    }

    for id in model.systems { @system.add(id) }
  }
}

pub data ReleaseIndexes {
  package: store.Index<Text>,
  model: store.Index<Text>,
  system: store.Index<Text>,
}

pub ReleaseIndexes is store.Indexes<Text, Release> {
  fn add_keys(edit self, _id: Text, release: Release) {
    claim every id: Text {
      @package.has(id) == ((old @package).has(id) or release.package == id)
    }

    claim every id: Text {
      @model.has(id) == ((old @model).has(id) or names(release.models, id))
    }

    claim every id: Text {
      @system.has(id) == ((old @system).has(id) or names(release.systems, id))
    }

    @package.add(release.package)
    for id in release.models { @model.add(id) }

    // Giving this loop an index would count as a change to the saved types.
    spec var done = 0
    for id in release.systems {
      invariant every key: Text {
        @system.has(key) == ((old @system).has(key) or names(release.systems[..done], key))
      }

      @system.add(id)
      spec done += 1
    }
  }
}

pub data IncidentIndexes { credential: store.Index<Text> }

pub IncidentIndexes is store.Indexes<Text, Incident> {
  fn add_keys(edit self, _id: Text, incident: Incident) { @credential.add(incident.credential) }
}

pub fn State.is_credential_in_use(self, id: Str) -> Bool {
  @files.count_by(it => it.credential, id) > 0 or @incidents.count_by(it => it.credential, id) > 0
}

pub fn State.is_file_in_use(self, id: Str) -> Bool {
  @files.count_by(it => it.inner, id) > 0 or @releases.count_by(it => it.package, id) > 0
}

pub fn State.is_system_in_use(self, id: Str) -> Bool {
  @models.count_by(it => it.system, id) > 0 or @releases.count_by(it => it.system, id) > 0
}

pub fn State.is_model_in_use(self, id: Str) -> Bool { @releases.count_by(it => it.model, id) > 0 }

// Whether all that any record refers to is recorded, and each file is above those inside it.
pub spec fn State.is_whole(self) -> Bool {
  files_are_whole = every id: Text {
    if @files.row(id) is some(file) {
      (every signing in file.signings { @credentials.row(signing.credential) is not none })
        and every inner_id in file.contains {
          @files.row(inner_id) is some(inner) and inner.level < file.level
        }
    }
  }

  models_are_whole = every id: Text {
    if @models.row(id) is some(model) {
      every system_id in model.systems { @systems.row(system_id) is not none }
    }
  }

  releases_are_whole = every id: Text {
    if @releases.row(id) is some(release) {
      @files.row(release.package) is not none
        and (every model_id in release.models { @models.row(model_id) is not none })
        and every system_id in release.systems { @systems.row(system_id) is not none }
    }
  }

  incidents_are_whole = every id: Text {
    if @incidents.row(id) is some(incident) { @credentials.row(incident.credential) is not none }
  }

  files_are_whole and models_are_whole and releases_are_whole and incidents_are_whole
}

pub proof fn new_state_is_whole() { claim State {}.is_whole() }

// Brings `link_count` up to date with a change.
fn State.count_links(edit self, before: State) {
  in_files = @files.total_change(before.files, file => file.contains.size)
  in_releases = @releases.total_change(before.releases, release => release.models.size)
  @link_count += Int(in_files + in_releases)
}

pub State is saved_state.Stored {
  fn add_to_change(before: State, edit after: State, edit _tx: Tx) { after.count_links(before) }

  // This runs after every change, whichever route made it. If a rule is broken, nothing is saved.
  fn rules(before: State, after: State, edit tx: Tx) {
    // A new table won't compile until it's listed here.
    State { credentials, systems, files, models, releases, incidents, link_count } = after

    files_are_fixed = files.all_changes(before.files, (_, was, now) => was is none or now is none)
    kept_files_are_fixed = tx.keeps_rule("a file never changes", files_are_fixed)
    proved require kept_files_are_fixed

    incidents_are_fixed =
      incidents.all_changes(before.incidents, (_, was, now) => { was is none or now is none })

    kept_incidents_are_fixed = tx.keeps_rule("an incident never changes", incidents_are_fixed)
    proved require kept_incidents_are_fixed

    revocations_hold = credentials.all_changes(before.credentials, (_, was, now) => {
      not (was?.revoked_from is some(recorded)
        and now?.revoked_from is some(cutoff)
        and cutoff > recorded)
    })

    kept_revocations_hold = tx.keeps_rule("a revocation never moves later", revocations_hold)
    proved require kept_revocations_hold

    incidents_resolve =
      incidents.all_new_values(before.incidents, it => it.credential, id => { credentials.has(id) })

    kept_incidents_resolve =
      tx.keeps_rule("an incident refers to what's recorded", incidents_resolve)
    proved require kept_incidents_resolve

    files_resolve = files.all_changes(before.files, (_, _, now) => {
      file = now else return true
      file.signings.all(signing => credentials.has(signing.credential))
        and file.contains.all(id => files.get(id) is some(inner) and inner.level < file.level)
    })

    kept_files_resolve = tx.keeps_rule(
      "a file refers to what's recorded, and is above what it contains",
      files_resolve,
    )
    proved require kept_files_resolve

    // This is only about new files, since one that's older than the rule stays.
    saved_at = tx.now
    files_are_timely = files.all_new_values(
      before.files,
      file => file.signings,
      signings => {
        signings.all(signing => not signing.is_in_the_future(saved_at))
      },
    )

    kept_files_are_timely =
      tx.keeps_rule("a new file has no timestamp in the future", files_are_timely)
    proved require kept_files_are_timely

    models_resolve = models.all_new_values(
      before.models,
      model => model.systems,
      ids => { ids.all(id => systems.has(id)) },
    )

    kept_models_resolve = tx.keeps_rule("a model refers to what's recorded", models_resolve)
    proved require kept_models_resolve

    releases_resolve = releases.all_changes(before.releases, (_, _, now) => {
      release = now else return true
      files.has(release.package)
        and release.models.all(id => models.has(id))
        and release.systems.all(id => systems.has(id))
    })

    kept_releases_resolve = tx.keeps_rule("a release refers to what's recorded", releases_resolve)
    proved require kept_releases_resolve

    keeps_used_credentials = credentials.all_changes(before.credentials, (id, _, now) => {
      now is not none or not after.is_credential_in_use(id)
    })

    kept_used_credentials =
      tx.keeps_rule("a credential that's in use stays", keeps_used_credentials)
    proved require kept_used_credentials

    keeps_used_files = files.all_changes(before.files, (id, _, now) => {
      now is not none or not after.is_file_in_use(id)
    })

    kept_used_files = tx.keeps_rule("a file that's in use stays", keeps_used_files)
    proved require kept_used_files

    keeps_used_systems = systems.all_changes(before.systems, (id, _, now) => {
      now is not none or not after.is_system_in_use(id)
    })

    kept_used_systems = tx.keeps_rule("a system that's in use stays", keeps_used_systems)
    proved require kept_used_systems

    keeps_used_models = models.all_changes(before.models, (id, _, now) => {
      now is not none or not after.is_model_in_use(id)
    })

    kept_used_models = tx.keeps_rule("a model that's in use stays", keeps_used_models)
    proved require kept_used_models

    // The rules above look only at what changed. This says what they're for, of all the rows.
    if not tx.skips_proof {
      proved require if before.is_whole() { after.is_whole() }
    }

    // The quotas keep the records small enough to be evaluated on the day that it matters. A
    // request may break one, and gets 409 with its message.
    tx.guard_rule(
      "credential quota",
      credentials.size() <= 1000,
      message: "At most 1,000 credentials fit.",
    )
    tx.guard_rule("system quota", systems.size() <= 50, message: "At most 50 systems fit.")
    tx.guard_rule("file quota", files.size() <= 100_000, message: "At most 100,000 files fit.")
    tx.guard_rule("model quota", models.size() <= 5000, message: "At most 5,000 models fit.")
    tx.guard_rule(
      "release quota",
      releases.size() <= 10_000,
      message: "At most 10,000 releases fit.",
    )
    tx.guard_rule(
      "incident quota",
      incidents.size() <= 10_000,
      message: "At most 10,000 incidents fit.",
    )
    tx.guard_rule(
      "link quota",
      link_count <= 1_000_000,
      message: "At most 1,000,000 links from packages to files and from releases to models fit.",
    )
  }
}

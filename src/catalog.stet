// The records as an evaluation reads them, with the files in an order that has every inner file
// before the packages that contain it. A file is referred to by its position in that order.
import ./meaning
import ./records { Credential, Signing, System }
import ./state { State }
import ./supposed_cutoffs

part proofs/catalog

pub data ListedFile { id: Text, signings: List<Signing>, inner: List<Size> }
pub data ListedModel { id: Text, systems: List<Text> }

pub data ListedRelease {
  id: Text,
  package: Size,
  models: List<Text>,
  systems: List<Text>,
  released_at: Moment?,
}

pub type Catalog {
  pub readonly state: ProofOnly<State>,  // what it was built from
  pub readonly credentials: Map<Text, Credential>,
  pub readonly supposed_cutoffs: Map<Text, Moment>,  // by credential
  pub readonly systems: Map<Text, System>,
  pub readonly models: List<ListedModel>,
  pub readonly files: List<ListedFile>,
  pub readonly releases: List<ListedRelease>,
}
  where every at in 0..files.size {
    every inner in files[at].inner { inner < at }
  } and every release in releases { release.package < files.size }
  // It has every stored record, as it's stored and under its own id, and no others.
  claim every id: Text { @credentials.get(id) == @state.credentials.row(id) }
  claim every id: Text { @systems.get(id) == @state.systems.row(id) }
  claim supposed_cutoffs.has_all(@supposed_cutoffs, @state)
  claim lists_models(@models, @state)
  claim lists_files(@files, @state)
  claim lists_releases(@releases, @files, @state)
  claim every later in 0..@releases.size {
    every earlier in 0..later { @releases[earlier].id != @releases[later].id }
  }

spec fn lists_models(models: [ListedModel], state: State) -> Bool {
  are_stored = every model in models {
    state.models.row(model.id) is some(row) and model.systems == row.systems
  }

  are_stored and every id: Text {
    state.models.row(id) is none or any model in models { model.id == id }
  }
}

spec fn lists_files(files: [ListedFile], state: State) -> Bool {
  are_stored = every file in files {
    state.files.row(file.id) is some(row)
      and file.signings == row.signings
      and points_to(file.inner, files, row.contains)
  }

  are_distinct = every later in 0..files.size {
    every earlier in 0..later { files[earlier].id != files[later].id }
  }

  are_stored and are_distinct and every id: Text {
    state.files.row(id) is none or any file in files { file.id == id }
  }
}

// Whether `positions` are those of the files with these ids.
spec fn points_to(positions: [Size], files: [ListedFile], ids: [Text]) -> Bool {
  positions.size == ids.size and every i in 0..ids.size {
    positions[i] < files.size and files[positions[i]].id == ids[i]
  }
}

spec fn lists_releases(releases: [ListedRelease], files: [ListedFile], state: State) -> Bool {
  are_stored = every release in releases {
    state.releases.row(release.id) is some(row)
      and release.package < files.size
      and files[release.package].id == row.package
      and release.models == row.models
      and release.systems == row.systems
      and release.released_at == row.released_at
  }

  are_stored and every id: Text {
    state.releases.row(id) is none or any release in releases { release.id == id }
  }
}

pub fn Catalog.of(state: State) -> Catalog {
  claim identical(result.state, state)

  var rows = state.files.all().to_list()
  rows.sort_by_int(((_, file)) => file.level)

  var positions = Map<Text, Size>(), files = List<ListedFile>()
  spec sorted = rows
  prove every (id, file) in sorted { identical(state.files.row(id), some(file)) }
  prove every later in 0..sorted.size {
    every earlier in 0..later { sorted[earlier].0 != sorted[later].0 }
  }

  prove every id: Text {
    state.files.row(id) is none or any row in sorted { row.0 == id }
  }

  for done, (id, file) in take rows {
    invariant files.size == done
    invariant every key, at in positions { at < done and files[at].id == key }
    invariant every at in 0..done {
      files[at].id == sorted[at].0
        and files[at].signings == sorted[at].1.signings
        and points_to(files[at].inner, files, sorted[at].1.contains)
    }

    inner = file.contains.map(inner_id => position_of(positions, inner_id))
    positions[id] = files.size
    files.push(ListedFile { id, signings: file.signings, inner })
  }

  releases = state.releases.all().to_list().map(((id, release)) => ListedRelease {
    id,
    package: position_of(positions, release.package),
    models: release.models,
    systems: release.systems,
    released_at: release.released_at,
  })

  Catalog {
    state: proof_only(state),
    credentials: state.credentials.all().to_map(),
    supposed_cutoffs: supposed_cutoffs.by_credential(state),
    systems: state.systems.all().to_map(),
    models: state.models.all()
      .to_list()
      .map(((id, model)) => ListedModel { id, systems: model.systems }),
    files,
    releases,
  }
}

// Whether the file at `position` is the one at `package`, or is inside it.
pub spec fn Catalog.is_within(self, position: Int, package: Int) -> Bool {
  file = @files.get(position) else return false
  outer = @files.get(package) else return false
  meaning.is_within(@state, file.id, outer.id)
}

// Returns the ids of the files that are directly inside the one at `position`, and in `among`.
pub fn Catalog.inner_ids(self, position: Size, among: Set<Size>) -> List<Text> {
  require position < @files.size
  claim every id: Text {
    result.has(id)
      == (meaning.inner_files(@state, @files[position].id).has(id)
        and any at in 0..@files.size { among.has(at) and @files[at].id == id })
  }

  @files[position].inner.filter(at => among.has(at)).map(at => @files[at].id)
}

fn position_of(positions: Map<Text, Size>, id: Str) -> Size {
  positions.get(id) else panic("State.rules keeps each file that's in use, at a lower level")
}

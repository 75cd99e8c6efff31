// The records as an evaluation reads them, with the files in an order that has every inner file
// before the packages that contain it. A file is referred to by its position in that order.
import ./records { Credential, Signing, System }
import ./state { State }

pub data ListedFile { id: Text, signings: List<Signing>, inner: List<Size> }
pub data ListedModel { id: Text, systems: List<Text> }
pub data ListedRelease { id: Text, package: Size, models: List<Text>, systems: List<Text> }

pub data Catalog {
  credentials: Map<Text, Credential>,
  systems: Map<Text, System>,
  models: List<ListedModel>,
  files: List<ListedFile>,
  releases: List<ListedRelease>,
}
  where every at in 0..files.size {
    every inner in files[at].inner { inner < at }
  } and every release in releases { release.package < files.size }

pub fn Catalog.of(state: State) -> Catalog {
  var rows = state.files.all().to_list()
  rows.sort_by_int(((_, file)) => file.level)

  var positions = Map<Text, Size>(), files = List<ListedFile>()
  for (id, file) in take rows {
    inner = file.contains.map(inner_id => position_of(positions, inner_id))
    positions[id] = files.size
    files.push(ListedFile { id, signings: file.signings, inner })
  }

  releases = state.releases.all().to_list().map(((id, release)) => ListedRelease {
    id,
    package: position_of(positions, release.package),
    models: release.models,
    systems: release.systems,
  })

  Catalog {
    credentials: state.credentials.all().to_map(),
    systems: state.systems.all().to_map(),
    models: state.models.all()
      .to_list()
      .map(((id, model)) => ListedModel { id, systems: model.systems }),
    files,
    releases,
  }
}

fn position_of(positions: Map<Text, Size>, id: Str) -> Size {
  positions.get(id) else panic("State.rules keeps each file that's in use, at a lower level")
}

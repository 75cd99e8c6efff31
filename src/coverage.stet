// Which drivers a credential vouches for, whether or not any system accepts its signings.
import json { Json }
import ./catalog { Catalog }

// `files` are those that it has signed, and `releases` those that have one of them at any depth.
pub data Coverage is Json { files: List<Text>, releases: List<Text>, models: List<Text> }

pub fn of_credential(catalog: Catalog, credential_id: Str) -> Coverage {
  var files = List<Text>(), is_involved = List<Bool>()
  for file in catalog.files {
    is_signed = file.signings.any(signing => signing.credential == credential_id)
    if is_signed { files.push(file.id) }
    is_involved.push(is_signed or file.inner.any(at => is_involved[at]))
  }

  var releases = List<Text>(), models = Set<Text>()
  for release in catalog.releases {
    if not is_involved[release.package] { continue }
    releases.push(release.id)
    models.extend(release.models)
  }

  Coverage { files: files.sorted(), releases, models: models.keys().sorted() }
}

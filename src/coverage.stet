// Which drivers a credential vouches for, whether or not any system accepts its signings.
import json { Json }
import ./catalog { Catalog }
import ./meaning

// `files` are those that it has signed, and `releases` those that have one of them at any depth.
pub data Coverage is Json { files: List<Text>, releases: List<Text>, models: List<Text> }

pub fn of_credential(catalog: Catalog, credential_id: Str) -> Coverage {
  spec state = catalog.state
  claim every id: Text {
    result.files.has(id) == meaning.is_signed_by(state, id, credential_id)
  }

  claim every id: Text {
    result.releases.has(id) == meaning.vouches_for(state, credential_id, id)
  }

  claim every id: Text {
    result.models.has(id)
      == any release_id in result.releases { meaning.is_release_for(state, release_id, id) }
  }

  var files = List<Text>(), is_involved = List<Bool>()
  for done, file in catalog.files {
    invariant is_involved.size == done
    invariant every at in 0..done {
      is_involved[at] == meaning.involves(state, catalog.files[at].id, credential_id)
    }

    invariant every id: Text {
      files.has(id)
        == (meaning.is_signed_by(state, id, credential_id)
          and any at in 0..done { catalog.files[at].id == id })
    }

    proof meaning.involves_by_steps(state, file.id, credential_id)
    is_signed = file.signings.any(signing => signing.credential == credential_id)
    if is_signed { files.push(file.id) }
    is_involved.push(is_signed or file.inner.any(at => is_involved[at]))
  }

  var releases = List<Text>(), models = Set<Text>()
  for done, release in catalog.releases {
    invariant every id: Text {
      releases.has(id)
        == (meaning.vouches_for(state, credential_id, id)
          and any at in 0..done { catalog.releases[at].id == id })
    }

    invariant every id: Text {
      models.has(id) == any release_id in releases { meaning.is_release_for(state, release_id, id) }
    }

    if not is_involved[release.package] { continue }
    releases.push(release.id)
    models.extend(release.models)
  }

  Coverage { files: files.sorted(), releases, models: models.keys().sorted() }
}

// Which of some releases is the newest for each model. A release is referred to by its position in
// the catalog.
import ./catalog { Catalog }
import ./meaning
import ./records { release_date }

// Returns every release, from the oldest to the newest.
pub fn oldest_first(catalog: Catalog) -> List<Size> {
  claim ranks_all(result, catalog)

  releases = catalog.releases
  dates = releases.map(release => {
    release_date(release.released_at, catalog.files[release.package].signings)
  })

  List.filled_by(releases.size, at => Size(at)).sorted_by(at => (dates[at], releases[at].id[..]))
}

// Returns the newest of the `ranked` releases that's offered for each model on this system.
pub fn by_model(catalog: Catalog, ranked: [Size], system_id: Text) -> Map<Text, Size> {
  proved require is_oldest_first(ranked, catalog)
  claim has_newest(result, ranked, catalog, system_id)

  var newest = Map<Text, Size>()
  for done, position in ranked {
    invariant has_newest(newest, ranked[..done], catalog, system_id)

    release = catalog.releases[position]
    if release.systems.has(system_id) { put_all(edit newest, release.models, position) }
  }

  newest
}

fn put_all(edit newest: Map<Text, Size>, model_ids: [Text], position: Size) {
  claim every id: Text {
    newest.get(id) == if model_ids.has(id) { some(position) } else { (old newest).get(id) }
  }

  for id in model_ids { newest[id] = position }
}

pub spec fn ranks_all(ranked: [Size], catalog: Catalog) -> Bool {
  is_oldest_first(ranked, catalog) and every at in 0..catalog.releases.size {
    any found in ranked { found == at }
  }
}

pub spec fn is_oldest_first(ranked: [Size], catalog: Catalog) -> Bool {
  releases = catalog.releases
  (every at in ranked { at < releases.size }) and every later in 0..ranked.size {
    every earlier in 0..=later {
      meaning.is_as_new(catalog.state, releases[ranked[later]].id, releases[ranked[earlier]].id)
    }
  }
}

// Whether `newest` gives each model the newest of `among` that's offered for it on this system,
// and leaves out just the models that none of them is offered for.
pub spec fn has_newest(
  newest: Map<Text, Size>,
  among: [Size],
  catalog: Catalog,
  system_id: Text,
) -> Bool {
  releases = catalog.releases
  (every at in among { at < releases.size })
    and (every model_id, at in newest {
      among.has(at) and meaning.is_offered_for(catalog.state, releases[at].id, model_id, system_id)
    })
    and every other in among {
      every model_id: Text {
        if meaning.is_offered_for(catalog.state, releases[other].id, model_id, system_id) {
          newest.get(model_id) is some(at)
            and meaning.is_as_new(catalog.state, releases[at].id, releases[other].id)
        }
      }
    }
}

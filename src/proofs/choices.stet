// Why choosing among positions in the catalog gives the choices that the stored records call for.
part of choices

// The newest of all the catalog's releases is the newest of all that are stored.
proof fn newest_of_all(found: Map<Text, Size>, ranked: [Size], catalog: Catalog, system_id: Text) {
  require newest.ranks_all(ranked, catalog), newest.has_newest(found, ranked, catalog, system_id)
  claim every model_id: Text {
    if found.get(model_id) is some(at) {
      at < catalog.releases.size
        and meaning.is_newest_for(catalog.state, catalog.releases[at].id, model_id, system_id)
    } else {
      meaning.has_no_release(catalog.state, model_id, system_id)
    }
  }
}

spec fn are_kept(
  kept: [Size],
  ranked: [Size],
  needs: [Need],
  newest_offered: Map<Text, Size>,
  skipped: Set<Text>,
) -> Bool {
  every at: Size {
    kept.has(at)
      == (ranked.has(at) and any need in needs {
        not skipped.has(need.model) and newest_offered.get(need.model) == at
      })
  }
}

// Whether `kept` has the positions of just the releases that are kept on this system.
spec fn lists_kept(
  kept: [Size],
  system_id: Text,
  forecast: Forecast,
  cutoff: Moment,
  skipped: Set<Text>,
) -> Bool {
  releases = forecast.catalog.releases
  (every at in kept {
    at < releases.size and is_kept(releases[at].id, system_id, forecast, cutoff, skipped)
  })
    and every id: Text {
      if is_kept(id, system_id, forecast, cutoff, skipped) {
        any at in kept { releases[at].id == id }
      }
    }
}

proof fn kept_are_listed(
  kept: [Size],
  ranked: [Size],
  needs: [Need],
  newest_offered: Map<Text, Size>,
  system_id: Text,
  forecast: Forecast,
  cutoff: Moment,
  skipped: Set<Text>,
) {
  spec catalog = forecast.catalog

  require every need: Need {
    needs.has(need) == (need.system == system_id and is_stranded(need, forecast, cutoff))
  }

  require newest.ranks_all(ranked, catalog),
    newest.has_newest(newest_offered, ranked, catalog, system_id)
  require if skipped.size > 0 { are_kept(kept, ranked, needs, newest_offered, skipped) }

  claim if skipped.size > 0 { lists_kept(kept, system_id, forecast, cutoff, skipped) }

  if skipped.size == 0 { return }
  newest_of_all(newest_offered, ranked, catalog, system_id)
  meaning.newest_is_unique(catalog.state)
  prove every id: Text, model_id: Text {
    if meaning.is_newest_for(catalog.state, id, model_id, system_id) {
      newest_offered.get(model_id) is some(at) and ranked.has(at) and catalog.releases[at].id == id
    }
  }

  prove every need in needs {
    if not skipped.has(need.model) and newest_offered.get(need.model) is some(at) { kept.has(at) }
  }
}

proof fn chooses_rightly(
  prospect: Prospect,
  need: Need,
  ranked: [Size],
  kept: [Size],
  forecast: Forecast,
  cutoff: Moment,
  signing: Signing,
  skipped: Set<Text>,
) {
  spec catalog = forecast.catalog

  require newest.ranks_all(ranked, catalog)
  require newest.has_newest(prospect.newest_offered, ranked, catalog, need.system)
  require newest.has_newest(prospect.newest_kept, kept, catalog, need.system)
  require if skipped.size > 0 { lists_kept(kept, need.system, forecast, cutoff, skipped) }
  require prospect.accepts_signing
    == meaning.would_accept(catalog.state, need.system, signing, forecast.question, cutoff)

  claim is_right(prospect.choose(need.model, skipped), need, forecast, cutoff, signing, skipped)

  newest_of_all(prospect.newest_offered, ranked, catalog, need.system)
}

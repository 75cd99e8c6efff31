// Which release a new signing would rescue each stranded model with, or why it wouldn't.
import ./catalog { Catalog, ListedFile }
import ./forecast { Forecast, Need }
import ./impact
import ./meaning
import ./records { Signing }
import ./survival

pub type Reason = no_release | not_accepted | skipped

// A release is referred to by its position in the catalog.
pub type Choice = rescued_by(Size) | unrescued(Reason)

pub spec fn is_right(
  choice: Choice,
  need: Need,
  forecast: Forecast,
  cutoff: Moment,
  signing: Signing,
) -> Bool {
  state = forecast.catalog.state
  is_accepted = meaning.would_accept(state, need.system, signing, forecast.question, cutoff)
  match choice {
    :rescued_by(at) => is_accepted
      and at < forecast.catalog.releases.size
      and meaning.is_newest_for(state, forecast.catalog.releases[at].id, need.model, need.system)
    :unrescued(:no_release) => meaning.has_no_release(state, need.model, need.system)
    :unrescued(:not_accepted) =>
      not is_accepted and not meaning.has_no_release(state, need.model, need.system)
    :unrescued(:skipped) => false
  }
}

// Returns the choice for each stranded pair, in order of model and then of system.
pub fn for_stranded(forecast: Forecast, cutoff: Moment, signing: Signing) -> List<(Need, Choice)> {
  claim every need: Need {
    meaning.is_stranded(forecast.catalog.state, need.model, need.system, forecast.question, cutoff)
      == any found in result { found.0 == need }
  }

  claim every found in result { is_right(found.1, found.0, forecast, cutoff, signing) }

  catalog = forecast.catalog
  ranked = oldest_first(catalog)
  var prospects = Map<Text, Prospect>()
  for system_id, system in catalog.systems {
    invariant every id, prospect in prospects {
      has_newest(prospect.newest, catalog, id)
        and prospect.accepts_signing
          == meaning.would_accept(catalog.state, id, signing, forecast.question, cutoff)
    }

    prospects[system_id] = Prospect {
      newest: newest_on(catalog, ranked, system_id),
      accepts_signing: survival.of_signing(catalog, system, signing, forecast.question)
        .under(cutoff),
    }
  }

  var needs = impact.stranded(forecast, cutoff)
  needs.sort_by(need => (need.model[..], need.system[..]))
  needs.map(need => (need, prospects[need.system].choose(need.model)))
}

// What one system has to offer its stranded models. `newest` is by model.
data Prospect { newest: Map<Text, Size>, accepts_signing: Bool }

fn Prospect.choose(self, model_id: Str) -> Choice {
  release = @newest.get(model_id) else return :unrescued(:no_release)
  if @accepts_signing { :rescued_by(release) } else { :unrescued(:not_accepted) }
}

// Chooses again for each pair that would be rescued, if its model is `skipped`. It still gets a
// driver if a release that's kept for another model on its system is offered for it too.
pub fn after_skipping(
  catalog: Catalog,
  take decided: List<(Need, Choice)>,
  skipped: Set<Text>,
) -> List<(Need, Choice)> {
  if skipped.is_empty() { return decided }

  newest = newest_kept(catalog, kept_in(decided, skipped))
  decided.map(((need, choice)) => {
    if not skipped.has(need.model) or choice is :unrescued(_) { return (need, choice) }
    release = newest[need.system].get(need.model) else return (need, :unrescued(:skipped))
    (need, :rescued_by(release))
  })
}

// Returns each release and system that's chosen for a model which isn't skipped.
fn kept_in(decided: [(Need, Choice)], skipped: Set<Text>) -> Set<(Size, Text)> {
  var kept = Set<(Size, Text)>()
  for (need, choice) in decided {
    if choice is :rescued_by(at) and not skipped.has(need.model) { kept.add((at, need.system)) }
  }

  kept
}

// Returns the newest of the `kept` releases, by system and then by model.
fn newest_kept(catalog: Catalog, kept: Set<(Size, Text)>) -> Map<Text, Map<Text, Size>> {
  ranked = oldest_first(catalog)
  var newest = Map<Text, Map<Text, Size>>()
  for system_id, _ in catalog.systems {
    candidates = ranked.filter(at => kept.has((at, system_id)))
    newest[system_id] = newest_on(catalog, candidates, system_id)
  }

  newest
}

// Whether `newest` has the newest release that's offered for each model on this system.
spec fn has_newest(newest: Map<Text, Size>, catalog: Catalog, system_id: Text) -> Bool {
  every model_id: Text {
    if newest.get(model_id) is some(at) {
      at < catalog.releases.size
        and meaning.is_newest_for(catalog.state, catalog.releases[at].id, model_id, system_id)
    } else {
      meaning.has_no_release(catalog.state, model_id, system_id)
    }
  }
}

fn newest_on(catalog: Catalog, ranked: [Size], system_id: Text) -> Map<Text, Size> {
  proved require is_oldest_first(ranked, catalog)
  claim has_newest(result, catalog, system_id)

  var newest = Map<Text, Size>()
  for done, position in ranked {
    invariant every model_id, at in newest {
      ranked[..done].has(at)
        and meaning.is_offered_for(catalog.state, catalog.releases[at].id, model_id, system_id)
    }

    invariant every i in 0..done {
      every model_id: Text {
        if meaning.is_offered_for(
          catalog.state,
          catalog.releases[ranked[i]].id,
          model_id,
          system_id,
        ) {
          newest.get(model_id) is some(at)
            and meaning.is_as_new(
              catalog.state,
              catalog.releases[at].id,
              catalog.releases[ranked[i]].id,
            )
        }
      }
    }

    release = catalog.releases[position]
    if release.systems.has(system_id) { put_all(edit newest, release.models, position) }
  }

  newest
}

fn put_all(edit newest: Map<Text, Size>, model_ids: [Text], position: Size) {
  claim every id: Text {
    newest.get(id) == if model_ids.has(id) { some(position) } else { (old newest).get(id) }
  }

  for id in model_ids { newest[id] = position }
}

// Whether `ranked` has the positions of all the releases, from the oldest to the newest.
spec fn is_oldest_first(ranked: [Size], catalog: Catalog) -> Bool {
  releases = catalog.releases
  (every at in ranked { at < releases.size })
    and (every at in 0..releases.size {
      any found in ranked { found == at }
    })
    and every later in 0..ranked.size {
      every earlier in 0..=later {
        meaning.is_as_new(catalog.state, releases[ranked[later]].id, releases[ranked[earlier]].id)
      }
    }
}

fn oldest_first(catalog: Catalog) -> List<Size> {
  claim is_oldest_first(result, catalog)

  releases = catalog.releases
  stamps = releases.map(release => latest_stamp(catalog.files[release.package].signings))
  prove every a in 0..releases.size {
    every b in 0..releases.size {
      meaning.is_stamped_later(
        meaning.package_signings(catalog.state, releases[a].id),
        meaning.package_signings(catalog.state, releases[b].id),
      ) == (stamps[a] > stamps[b])
    }
  }

  List.filled_by(releases.size, at => Size(at)).sorted_by(at => (stamps[at], releases[at].id[..]))
}

// In microseconds. Having no timestamp counts as older than having any.
fn latest_stamp(signings: [Signing]) -> Int {
  claim every signing in signings {
    if signing.timestamp is some(stamp) { Int.min_value() < stamp.time.micros() <= result }
  }

  claim result == Int.min_value() or any signing in signings {
    signing.timestamp is some(stamp) and stamp.time.micros() == result
  }

  signings.filter_map(signing => signing.timestamp?.time).max()?.micros() else Int.min_value()
}

// Which release a new signing would rescue each stranded model with, or why it wouldn't.
import ./catalog { Catalog, ListedFile }
import ./forecast { Forecast, Need }
import ./impact
import ./meaning
import ./records { Signing, release_date }
import ./survival

pub type Reason = no_release | not_accepted | skipped

// A release is referred to by its position in the catalog.
pub type Choice = rescued_by(Size) | unrescued(Reason)

pub spec fn is_right(
  choice: Choice,
  need: Need,
  forecast: Forecast,
  cutoff: Moment,
  signing: Signing,
) -> Bool {
  state = forecast.catalog.state
  is_accepted = meaning.would_accept(state, need.system, signing, forecast.question, cutoff)
  match choice {
    :rescued_by(at) => is_accepted
      and at < forecast.catalog.releases.size
      and meaning.is_newest_for(state, forecast.catalog.releases[at].id, need.model, need.system)
    :unrescued(:no_release) => meaning.has_no_release(state, need.model, need.system)
    :unrescued(:not_accepted) =>
      not is_accepted and not meaning.has_no_release(state, need.model, need.system)
    :unrescued(:skipped) => false
  }
}

// Whether `decided` has just the stranded pairs.
pub spec fn are_stranded(decided: [(Need, Choice)], forecast: Forecast, cutoff: Moment) -> Bool {
  every need: Need {
    meaning.is_stranded(forecast.catalog.state, need.model, need.system, forecast.question, cutoff)
      == any found in decided { found.0 == need }
  }
}

// Skipping only changes the choice for a skipped model's pair that could be rescued.
pub spec fn are_right(
  decided: [(Need, Choice)],
  forecast: Forecast,
  cutoff: Moment,
  signing: Signing,
  skipped: Set<Text>,
) -> Bool {
  state = forecast.catalog.state
  every (need, choice) in decided {
    can_be_rescued = not meaning.has_no_release(state, need.model, need.system)
      and meaning.would_accept(state, need.system, signing, forecast.question, cutoff)
    if skipped.has(need.model) and can_be_rescued {
      is_right_for_skipped(choice, need, forecast.catalog, decided, skipped)
    } else {
      is_right(choice, need, forecast, cutoff, signing)
    }
  }
}

// Returns the choice for each stranded pair, in order of model and then of system.
pub fn decide(
  forecast: Forecast,
  cutoff: Moment,
  signing: Signing,
  skipped: Set<Text>,
) -> List<(Need, Choice)> {
  claim are_stranded(result, forecast, cutoff)
  claim are_right(result, forecast, cutoff, signing, skipped)

  unskipped = for_stranded(forecast, cutoff, signing)
  spec before = unskipped
  decided = after_skipping(forecast.catalog, unskipped, skipped)
  prove every at: Int, system_id: Text {
    is_kept(decided, skipped, at, system_id) == is_kept(before, skipped, at, system_id)
  }

  decided
}

// Chooses as if no model were skipped.
fn for_stranded(forecast: Forecast, cutoff: Moment, signing: Signing) -> List<(Need, Choice)> {
  claim are_stranded(result, forecast, cutoff)
  claim every found in result { is_right(found.1, found.0, forecast, cutoff, signing) }

  catalog = forecast.catalog
  ranked = oldest_first(catalog)
  var prospects = Map<Text, Prospect>()
  for system_id, system in catalog.systems {
    invariant every id, prospect in prospects {
      has_newest(prospect.newest, catalog, id)
        and prospect.accepts_signing
          == meaning.would_accept(catalog.state, id, signing, forecast.question, cutoff)
    }

    prospects[system_id] = Prospect {
      newest: newest_on(catalog, ranked, system_id),
      accepts_signing: survival.of_signing(catalog, system, signing, forecast.question)
        .under(cutoff),
    }
  }

  var needs = impact.stranded(forecast, cutoff)
  needs.sort_by(need => (need.model[..], need.system[..]))
  needs.map(need => (need, prospects[need.system].choose(need.model)))
}

// What one system has to offer its stranded models. `newest` is by model.
data Prospect { newest: Map<Text, Size>, accepts_signing: Bool }

fn Prospect.choose(self, model_id: Str) -> Choice {
  release = @newest.get(model_id) else return :unrescued(:no_release)
  if @accepts_signing { :rescued_by(release) } else { :unrescued(:not_accepted) }
}

// Whether the release at `position` is chosen on this system for a model that isn't skipped.
pub spec fn is_kept(
  decided: [(Need, Choice)],
  skipped: Set<Text>,
  position: Int,
  system_id: Text,
) -> Bool {
  any (need, choice) in decided {
    choice is :rescued_by(at)
      and at == position
      and need.system == system_id
      and not skipped.has(need.model)
  }
}

// A skipped pair goes with the newest kept release that's offered for it, if there is one.
pub spec fn is_right_for_skipped(
  choice: Choice,
  need: Need,
  catalog: Catalog,
  decided: [(Need, Choice)],
  skipped: Set<Text>,
) -> Bool {
  match choice {
    :rescued_by(at) => is_kept(decided, skipped, at, need.system)
      and offers(catalog, at, need.model, need.system)
      and every other in 0..catalog.releases.size {
        if is_kept(decided, skipped, other, need.system)
            and offers(catalog, other, need.model, need.system) {
          meaning.is_as_new(catalog.state, catalog.releases[at].id, catalog.releases[other].id)
        }
      }
    :unrescued(reason) => reason == :skipped and every at in 0..catalog.releases.size {
      not (is_kept(decided, skipped, at, need.system)
        and offers(catalog, at, need.model, need.system))
    }
  }
}

spec fn offers(catalog: Catalog, position: Int, model_id: Text, system_id: Text) -> Bool {
  0 <= position < catalog.releases.size
    and meaning.is_offered_for(catalog.state, catalog.releases[position].id, model_id, system_id)
}

// Chooses again for each pair that would be rescued, if its model is `skipped`. It still gets a
// driver if a release that's kept for another model on its system is offered for it too.
fn after_skipping(
  catalog: Catalog,
  take decided: List<(Need, Choice)>,
  skipped: Set<Text>,
) -> List<(Need, Choice)> {
  claim result.size == (old decided).size and every i, (need, choice) in old decided {
    result[i].0 == need
      and if skipped.has(need.model) and choice is :rescued_by(_) {
        is_right_for_skipped(result[i].1, need, catalog, old decided, skipped)
      } else {
        result[i].1 == choice
      }
  }

  if skipped.is_empty() { return decided }

  newest = newest_kept(catalog, kept_in(decided, skipped))
  decided.map(((need, choice)) => {
    if not skipped.has(need.model) or choice is :unrescued(_) { return (need, choice) }
    release = newest[need.system].get(need.model) else return (need, :unrescued(:skipped))
    (need, :rescued_by(release))
  })
}

// Returns each release and system that's chosen for a model which isn't skipped.
fn kept_in(decided: [(Need, Choice)], skipped: Set<Text>) -> Set<(Size, Text)> {
  claim every at: Size, system_id: Text {
    result.has((at, system_id)) == is_kept(decided, skipped, at, system_id)
  }

  var kept = Set<(Size, Text)>()
  for (need, choice) in decided {
    if choice is :rescued_by(at) and not skipped.has(need.model) { kept.add((at, need.system)) }
  }

  kept
}

spec fn has_newest_kept(
  newest: Map<Text, Size>,
  catalog: Catalog,
  kept: Set<(Size, Text)>,
  system_id: Text,
) -> Bool {
  (every model_id, at in newest {
    kept.has((at, system_id)) and offers(catalog, at, model_id, system_id)
  })
    and every at: Size, model_id: Text {
      if kept.has((at, system_id)) and offers(catalog, at, model_id, system_id) {
        has_as_new(newest, catalog, model_id, at)
      }
    }
}

// Whether `newest` gives the model the release at `position`, or a newer one.
spec fn has_as_new(
  newest: Map<Text, Size>,
  catalog: Catalog,
  model_id: Text,
  position: Size,
) -> Bool {
  newest.get(model_id) is some(at)
    and at < catalog.releases.size
    and position < catalog.releases.size
    and meaning.is_as_new(catalog.state, catalog.releases[at].id, catalog.releases[position].id)
}

// Returns the newest of the `kept` releases, by system and then by model.
fn newest_kept(catalog: Catalog, kept: Set<(Size, Text)>) -> Map<Text, Map<Text, Size>> {
  claim every id, by_model in result { has_newest_kept(by_model, catalog, kept, id) }

  ranked = oldest_first(catalog)
  var newest = Map<Text, Map<Text, Size>>()
  for system_id, _ in catalog.systems {
    invariant every id, by_model in newest { has_newest_kept(by_model, catalog, kept, id) }

    candidates = ranked.filter(at => kept.has((at, system_id)))
    newest[system_id] = newest_on(catalog, candidates, system_id)
  }

  newest
}

// Whether `newest` has the newest release that's offered for each model on this system.
spec fn has_newest(newest: Map<Text, Size>, catalog: Catalog, system_id: Text) -> Bool {
  every model_id: Text {
    if newest.get(model_id) is some(at) {
      at < catalog.releases.size
        and meaning.is_newest_for(catalog.state, catalog.releases[at].id, model_id, system_id)
    } else {
      meaning.has_no_release(catalog.state, model_id, system_id)
    }
  }
}

// Returns the newest of the `ranked` releases that's offered for each model on this system.
fn newest_on(catalog: Catalog, ranked: [Size], system_id: Text) -> Map<Text, Size> {
  proved require is_oldest_first(ranked, catalog)
  claim if has_every_release(ranked, catalog) { has_newest(result, catalog, system_id) }
  claim every model_id, at in result { ranked.has(at) and offers(catalog, at, model_id, system_id) }
  claim every at in ranked {
    every model_id: Text {
      if offers(catalog, at, model_id, system_id) { has_as_new(result, catalog, model_id, at) }
    }
  }

  var newest = Map<Text, Size>()
  for done, position in ranked {
    invariant every model_id, at in newest {
      ranked[..done].has(at)
        and meaning.is_offered_for(catalog.state, catalog.releases[at].id, model_id, system_id)
    }

    invariant every i in 0..done {
      every model_id: Text {
        if meaning.is_offered_for(
          catalog.state,
          catalog.releases[ranked[i]].id,
          model_id,
          system_id,
        ) {
          newest.get(model_id) is some(at)
            and meaning.is_as_new(
              catalog.state,
              catalog.releases[at].id,
              catalog.releases[ranked[i]].id,
            )
        }
      }
    }

    release = catalog.releases[position]
    if release.systems.has(system_id) { put_all(edit newest, release.models, position) }
  }

  newest
}

fn put_all(edit newest: Map<Text, Size>, model_ids: [Text], position: Size) {
  claim every id: Text {
    newest.get(id) == if model_ids.has(id) { some(position) } else { (old newest).get(id) }
  }

  for id in model_ids { newest[id] = position }
}

spec fn has_every_release(ranked: [Size], catalog: Catalog) -> Bool {
  every at in 0..catalog.releases.size {
    any found in ranked { found == at }
  }
}

// Whether `ranked` has positions of releases, from the oldest to the newest.
spec fn is_oldest_first(ranked: [Size], catalog: Catalog) -> Bool {
  releases = catalog.releases
  (every at in ranked { at < releases.size }) and every later in 0..ranked.size {
    every earlier in 0..=later {
      meaning.is_as_new(catalog.state, releases[ranked[later]].id, releases[ranked[earlier]].id)
    }
  }
}

fn oldest_first(catalog: Catalog) -> List<Size> {
  claim has_every_release(result, catalog) and is_oldest_first(result, catalog)

  releases = catalog.releases
  dates = releases.map(release => {
    release_date(release.released_at, catalog.files[release.package].signings)
  })

  List.filled_by(releases.size, at => Size(at)).sorted_by(at => (dates[at], releases[at].id[..]))
}

// Which release a new signing would rescue each stranded model with, or why it wouldn't.
import ./catalog { Catalog }
import ./forecast { Forecast, Need }
import ./meaning
import ./newest
import ./records { Signing }
import ./survival

part proofs/choices

pub type Reason = no_release | not_accepted | skipped

// A release is referred to by its position in the catalog.
pub type Choice = rescued_by(Size) | unrescued(Reason)

// Returns the choice for each stranded pair, in order of model and then of system.
pub fn decide(
  forecast: Forecast,
  cutoff: Moment,
  signing: Signing,
  skipped: Set<Text>,
) -> List<(Need, Choice)> {
  claim are_stranded(result, forecast, cutoff)
  claim every (need, choice) in result {
    is_right(choice, need, forecast, cutoff, signing, skipped)
  }

  ranked = newest.oldest_first(forecast.catalog)
  var decided = List<(Need, Choice)>()
  for system_id, _ in forecast.catalog.systems {
    invariant every need: Need {
      (is_stranded(need, forecast, cutoff) and not _rest.has(need.system))
        == any found in decided { found.0 == need }
    }

    invariant every (need, choice) in decided {
      is_right(choice, need, forecast, cutoff, signing, skipped)
    }

    decided.append(decide_on(system_id, ranked, forecast, cutoff, signing, skipped))
  }

  decided.sort_by(((need, _)) => (need.model[..], need.system[..]))
  decided
}

// `ranked` is every release, from the oldest to the newest.
fn decide_on(
  system_id: Text,
  ranked: [Size],
  forecast: Forecast,
  cutoff: Moment,
  signing: Signing,
  skipped: Set<Text>,
) -> List<(Need, Choice)> {
  require forecast.catalog.systems.has(system_id)
  proved require newest.ranks_all(ranked, forecast.catalog)
  claim every need: Need {
    (is_stranded(need, forecast, cutoff) and need.system == system_id)
      == any found in result { found.0 == need }
  }

  claim every (need, choice) in result {
    is_right(choice, need, forecast, cutoff, signing, skipped)
  }

  catalog = forecast.catalog
  needs = forecast.stranded_on(system_id, cutoff)
  newest_offered = newest.by_model(catalog, ranked, system_id)
  kept = kept_releases(catalog, ranked, needs, newest_offered, skipped)
  proof kept_are_listed(kept, ranked, needs, newest_offered, system_id, forecast, cutoff, skipped)
  survives = survival.of_signing(catalog, catalog.systems[system_id], signing, forecast.question)
  prospect = Prospect {
    accepts_signing: survives.under(cutoff),
    newest_offered,
    newest_kept: newest.by_model(catalog, kept, system_id),
  }

  prove every need in needs {
    is_right(prospect.choose(need.model, skipped), need, forecast, cutoff, signing, skipped)
  } by {
    chooses_rightly(prospect, need, ranked, kept, forecast, cutoff, signing, skipped)
  }

  needs.map(need => (need, prospect.choose(need.model, skipped)))
}

// What one system has to offer its stranded models. Each map is by model.
data Prospect {
  accepts_signing: Bool,
  newest_offered: Map<Text, Size>,
  newest_kept: Map<Text, Size>,
}

fn Prospect.choose(self, model_id: Text, skipped: Set<Text>) -> Choice {
  own = @newest_offered.get(model_id) else return :unrescued(:no_release)
  if not @accepts_signing { return :unrescued(:not_accepted) }
  if not skipped.has(model_id) { return :rescued_by(own) }
  :rescued_by(@newest_kept.get(model_id) else return :unrescued(:skipped))
}

// Returns the `ranked` releases that a skipped model can share, which are the others' newest.
fn kept_releases(
  catalog: Catalog,
  ranked: [Size],
  needs: [Need],
  newest_offered: Map<Text, Size>,
  skipped: Set<Text>,
) -> List<Size> {
  proved require newest.is_oldest_first(ranked, catalog)
  claim newest.is_oldest_first(result, catalog)
  claim if skipped.size > 0 { are_kept(result, ranked, needs, newest_offered, skipped) }

  if skipped.is_empty() { return [] }  // With nobody to share them, that would be wasted work.

  var kept = Set<Size>()
  for need in needs {
    if not skipped.has(need.model) and newest_offered.get(need.model) is some(at) { kept.add(at) }
  }

  ranked.filter(at => kept.has(at))
}

// ## What's claimed of the choices

pub spec fn is_stranded(need: Need, forecast: Forecast, cutoff: Moment) -> Bool {
  meaning.is_stranded(forecast.catalog.state, need.model, need.system, forecast.question, cutoff)
}

// Whether `decided` has just the stranded pairs.
pub spec fn are_stranded(decided: [(Need, Choice)], forecast: Forecast, cutoff: Moment) -> Bool {
  every need: Need {
    is_stranded(need, forecast, cutoff) == any found in decided { found.0 == need }
  }
}

// A pair that can be rescued gets the newest of its candidates. Only a skipped one can have none.
pub spec fn is_right(
  choice: Choice,
  need: Need,
  forecast: Forecast,
  cutoff: Moment,
  signing: Signing,
  skipped: Set<Text>,
) -> Bool {
  state = forecast.catalog.state
  releases = forecast.catalog.releases
  if meaning.has_no_release(state, need.model, need.system) {
    return choice is :unrescued(:no_release)
  }

  if not meaning.would_accept(state, need.system, signing, forecast.question, cutoff) {
    return choice is :unrescued(:not_accepted)
  }

  match choice {
    :rescued_by(at) =>
      at < releases.size and is_best(releases[at].id, need, forecast, cutoff, skipped)
    :unrescued(reason) => reason == :skipped
      and every id: Text { not is_candidate(id, need, forecast, cutoff, skipped) }
  }
}

pub spec fn is_best(
  release_id: Text,
  need: Need,
  forecast: Forecast,
  cutoff: Moment,
  skipped: Set<Text>,
) -> Bool {
  is_candidate(release_id, need, forecast, cutoff, skipped) and every other_id: Text {
    if is_candidate(other_id, need, forecast, cutoff, skipped) {
      meaning.is_as_new(forecast.catalog.state, release_id, other_id)
    }
  }
}

// Any release that's offered for a pair is a candidate, but a skipped model's also has to be kept.
spec fn is_candidate(
  release_id: Text,
  need: Need,
  forecast: Forecast,
  cutoff: Moment,
  skipped: Set<Text>,
) -> Bool {
  meaning.is_offered_for(forecast.catalog.state, release_id, need.model, need.system)
    and if skipped.has(need.model) { is_kept(release_id, need.system, forecast, cutoff, skipped) }
}

// Whether the release is the newest for a model that's stranded on this system and isn't skipped.
pub spec fn is_kept(
  release_id: Text,
  system_id: Text,
  forecast: Forecast,
  cutoff: Moment,
  skipped: Set<Text>,
) -> Bool {
  any need: Need {
    need.system == system_id
      and not skipped.has(need.model)
      and is_stranded(need, forecast, cutoff)
      and meaning.is_newest_for(forecast.catalog.state, release_id, need.model, system_id)
  }
}

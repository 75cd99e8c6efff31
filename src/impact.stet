// What one cutoff would do.
import json { Json }
import ./catalog { Catalog }
import ./exposure
import ./forecast { Forecast, Need, Offer }
import ./meaning { Question }
import ./repairs { Repair }
import ./state { State }
import ./supposed_cutoffs { SupposedCutoff }

pub data Impact is Json {
  cutoff: Moment,
  at: Moment,
  incidents_not_covered: List<Text>,
  other_cutoffs: List<SupposedCutoff>,
  stranded_models: List<StrandedModel>,
  broken_releases: List<BrokenRelease>,
  repairs: List<Repair>,
}

pub data StrandedModel { model: Text, system: Text, has_driver_today: Bool }
pub data BrokenRelease { release: Text, system: Text, installs_today: Bool }

// `at` is the time of installing, and `now` is the time of the marks for today.
pub fn assess(
  state: State,
  credential_id: Text,
  cutoff: Moment,
  at: Moment,
  now: Moment,
) -> Impact {
  spec question = Question { credential: credential_id, at }
  claim result.cutoff == cutoff and result.at == at
  claim exposure.warns_rightly(result.incidents_not_covered, state, credential_id, cutoff)
  claim supposed_cutoffs.lists_others(result.other_cutoffs, state, credential_id)

  // It has every stranded model and every broken release, and no others.
  claim every model: Text, system: Text {
    meaning.is_stranded(state, model, system, question, cutoff)
      == any row in result.stranded_models { row.model == model and row.system == system }
  }

  claim every release: Text, system: Text {
    meaning.is_broken(state, release, system, question, cutoff)
      == any row in result.broken_releases { row.release == release and row.system == system }
  }

  // Each is marked with whether it works today.
  claim every row in result.stranded_models {
    row.has_driver_today == meaning.has_driver_today(state, row.model, row.system, now)
  }

  claim every row in result.broken_releases {
    row.installs_today == meaning.installs_today(state, row.release, row.system, now)
  }

  claim repairs.is_in_order(result.repairs, state)
  claim repairs.is_exact(result.repairs, state, question, cutoff)
  claim repairs.names_inner_repairs(result.repairs, state)

  catalog = Catalog.of(state)
  proposed = Forecast(catalog, Question { credential: credential_id, at })
  (stranded_today, broken_today) = lost_today(catalog, now)
  needs = stranded(proposed, cutoff)
  offers = broken(proposed, cutoff)

  // Without these steps, the proof takes a long search.
  prove every model: Text, system: Text {
    meaning.is_stranded(state, model, system, question, cutoff) == needs.has(Need { model, system })
  }

  // The same for releases.
  prove every release: Text, system: Text {
    meaning.is_broken(state, release, system, question, cutoff)
      == offers.has(Offer { release, system })
  }

  Impact {
    cutoff,
    at,
    incidents_not_covered: exposure.incidents_not_covered(state, credential_id, cutoff),
    other_cutoffs: supposed_cutoffs.of_others(state, credential_id),
    stranded_models: needs.map(need => StrandedModel {
      model: need.model,
      system: need.system,
      has_driver_today: not stranded_today.has(need),
    }),
    broken_releases: offers.map(offer => BrokenRelease {
      release: offer.release,
      system: offer.system,
      installs_today: not broken_today.has(offer),
    }),
    repairs: repairs.list(proposed, cutoff),
  }
}

// Returns what's already stranded and broken, with just the revocations that are recorded.
fn lost_today(catalog: Catalog, now: Moment) -> (Set<Need>, Set<Offer>) {
  today = Forecast(catalog, Question { credential: none, at: now })
  (Set.of(stranded(today, none)), Set.of(broken(today, none)))
}

fn stranded(forecast: Forecast, cutoff: Moment?) -> List<Need> {
  // A model is stranded on a system exactly when it needs a driver there and none installs.
  claim every need: Need {
    result.has(need)
      == (forecast.is_need(need) and not forecast.has_driver(need.model, need.system, cutoff))
  }

  forecast.needs().filter(found => not found.1.under(cutoff)).map(found => found.0)
}

fn broken(forecast: Forecast, cutoff: Moment?) -> List<Offer> {
  claim every offer: Offer {
    result.has(offer) == (forecast.is_offer(offer) and not forecast.offer_installs(offer, cutoff))
  }

  forecast.offers().filter(found => not found.1.under(cutoff)).map(found => found.0)
}

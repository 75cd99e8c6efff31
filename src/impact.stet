// What one cutoff would do.
import json { Json }
import ./catalog { Catalog }
import ./exposure
import ./forecast { Forecast, Need, Offer }
import ./meaning { Question }
import ./repairs { Repair }
import ./state { State }
import ./supposed_cutoffs { SupposedCutoff }

pub data Impact is Json {
  cutoff: Moment,
  at: Moment,
  incidents_not_covered: List<Text>,
  other_cutoffs: List<SupposedCutoff>,
  stranded_models: List<StrandedModel>,
  broken_releases: List<BrokenRelease>,
  repairs: List<Repair>,
}

pub data StrandedModel { model: Text, system: Text, has_driver_today: Bool }
pub data BrokenRelease { release: Text, system: Text, installs_today: Bool }

// "Today" is `now`, with just the revocations that are recorded.
pub fn assess(state: State, question: Question, cutoff: Moment, now: Moment) -> Impact {
  spec as_of_today = Question { ..question, at: now, revokes_others: false }
  claim result.cutoff == cutoff and result.at == question.at
  claim exposure.warns_rightly(result.incidents_not_covered, state, question.credential, cutoff)
  claim supposed_cutoffs.lists_others(result.other_cutoffs, state, question.credential)

  // It has every stranded model and every broken release, and no others.
  claim every model: Text, system: Text {
    meaning.is_stranded(state, model, system, question, cutoff)
      == any row in result.stranded_models { row.model == model and row.system == system }
  }

  claim every release: Text, system: Text {
    meaning.is_broken(state, release, system, question, cutoff)
      == any row in result.broken_releases { row.release == release and row.system == system }
  }

  // Each is marked with whether it works today.
  claim every row in result.stranded_models {
    row.has_driver_today == meaning.has_driver(state, row.model, row.system, as_of_today, none)
  }

  claim every row in result.broken_releases {
    row.installs_today
      == meaning.release_installs(state, row.release, row.system, as_of_today, none)
  }

  claim repairs.is_in_order(result.repairs, state)
  claim repairs.is_exact(result.repairs, state, question, cutoff)
  claim repairs.names_inner_repairs(result.repairs, state)

  catalog = Catalog.of(state)
  proposed = Forecast(catalog, question)
  today = Forecast(catalog, Question { ..question, at: now, revokes_others: false })
  stranded_today = Set.of(stranded(today, none))
  broken_today = Set.of(broken(today, none))
  needs = stranded(proposed, cutoff)
  offers = broken(proposed, cutoff)

  // Without these steps, the proof takes a long search.
  prove every model: Text, system: Text {
    meaning.is_stranded(state, model, system, question, cutoff) == needs.has(Need { model, system })
  }

  // The same for releases.
  prove every release: Text, system: Text {
    meaning.is_broken(state, release, system, question, cutoff)
      == offers.has(Offer { release, system })
  }

  Impact {
    cutoff,
    at: question.at,
    incidents_not_covered: exposure.incidents_not_covered(state, question.credential, cutoff),
    other_cutoffs: supposed_cutoffs.of_others(state, question.credential),
    stranded_models: needs.map(need => StrandedModel {
      model: need.model,
      system: need.system,
      has_driver_today: not stranded_today.has(need),
    }),
    broken_releases: offers.map(offer => BrokenRelease {
      release: offer.release,
      system: offer.system,
      installs_today: not broken_today.has(offer),
    }),
    repairs: repairs.list(proposed, cutoff),
  }
}

pub fn stranded(forecast: Forecast, cutoff: Moment?) -> List<Need> {
  // A model is stranded on a system exactly when it needs a driver there and none installs.
  claim every need: Need {
    result.has(need)
      == (forecast.is_need(need) and not forecast.has_driver(need.model, need.system, cutoff))
  }

  forecast.needs().filter(found => not found.1.under(cutoff)).map(found => found.0)
}

fn broken(forecast: Forecast, cutoff: Moment?) -> List<Offer> {
  claim every offer: Offer {
    result.has(offer) == (forecast.is_offer(offer) and not forecast.offer_installs(offer, cutoff))
  }

  forecast.offers().filter(found => not found.1.under(cutoff)).map(found => found.0)
}

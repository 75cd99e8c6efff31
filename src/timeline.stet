// What stops installing for every possible cutoff of a credential.
import json { Json }
import ./catalog { Catalog }
import ./cutoffs { Recommendation }
import ./forecast { Forecast, Need, Offer }
import ./records { Credential }
import ./state { State }
import ./meaning { Question }

// A cutoff loses what's in `regardless`, and in each step whose `cutoff` is at or after it. The
// steps go from the latest to the earliest.
pub data Timeline is Json {
  at: Moment,
  recommended: Recommendation,
  regardless: Losses,
  steps: List<Step>,
}

pub data Losses { stranded_models: List<Need> = [], broken_releases: List<Offer> = [] }
pub data Step { cutoff: Moment, loses: Losses }

pub fn build(state: State, credential: Credential, question: Question) -> Timeline {
  catalog = Catalog.of(state)
  forecast = Forecast(catalog, question)
  var regardless = Losses {}, by_cutoff = Map<Moment, Losses>()
  for (need, survives) in take forecast.needs() {
    match survives {
      :always => {}
      :if_cutoff_after(time) => by_cutoff.get_or_insert(time, Losses {}).stranded_models.push(need)
      :not_at_all => regardless.stranded_models.push(need)
    }
  }

  for (offer, survives) in take forecast.offers() {
    match survives {
      :always => {}
      :if_cutoff_after(time) => by_cutoff.get_or_insert(time, Losses {}).broken_releases.push(offer)
      :not_at_all => regardless.broken_releases.push(offer)
    }
  }

  var steps = by_cutoff.map((cutoff, loses) => Step { cutoff, loses })
  steps.sort_by_int(step => -step.cutoff.micros())
  recommended = cutoffs.recommend(state, question.credential, credential)
  Timeline { at: question.at, recommended, regardless, steps }
}

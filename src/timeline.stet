// What stops installing for every possible cutoff of a credential.
import json { Json }
import ./catalog { Catalog }
import ./cutoffs { Recommendation }
import ./forecast { Forecast, Need, Offer }
import ./meaning { Question }
import ./records { Credential }
import ./state { State }
import ./supposed_cutoffs { SupposedCutoff }
import ./survival { Survival }

// A cutoff loses what's in `regardless`, and in each step whose `cutoff` is at or after it. The
// steps go from the latest to the earliest.
pub data Timeline is Json {
  at: Moment,
  recommended: Recommendation,
  other_cutoffs: List<SupposedCutoff>,
  regardless: Losses,
  steps: List<Threshold>,
}

pub data Losses { stranded_models: List<Need> = [], broken_releases: List<Offer> = [] }

// What's lost by this cutoff and every earlier one, but by no later one.
pub data Threshold { cutoff: Moment, loses: Losses }

pub fn build(state: State, credential_id: Text, credential: Credential, at: Moment) -> Timeline {
  spec question = Question { credential: credential_id, at }
  claim result.at == at
  claim result.recommended == cutoffs.recommend(state, credential_id, credential)
  claim supposed_cutoffs.lists_others(result.other_cutoffs, state, credential_id)
  claim every later in 0..result.steps.size {
    every earlier in 0..later { result.steps[earlier].cutoff > result.steps[later].cutoff }
  }

  // For every cutoff, it shows just what that cutoff would lose.
  claim every need: Need, cutoff: Moment {
    meaning.is_stranded(state, need.model, need.system, question, cutoff)
      == (result.regardless.stranded_models.has(need) or any step in result.steps {
        step.cutoff >= cutoff and step.loses.stranded_models.has(need)
      })
  }

  claim every offer: Offer, cutoff: Moment {
    meaning.is_broken(state, offer.release, offer.system, question, cutoff)
      == (result.regardless.broken_releases.has(offer) or any step in result.steps {
        step.cutoff >= cutoff and step.loses.broken_releases.has(offer)
      })
  }

  catalog = Catalog.of(state)
  forecast = Forecast(catalog, Question { credential: credential_id, at })
  needs = forecast.needs()
  offers = forecast.offers()
  spec all_needs = needs
  spec all_offers = offers
  (regardless, by_cutoff) = group(needs, offers)
  steps = latest_first(by_cutoff)
  prove every found in all_needs {
    match found.1 {
      :always => true
      :if_cutoff_after(time) => any step in steps {
        step.cutoff == time and step.loses.stranded_models.has(found.0)
      }
      :not_at_all => regardless.stranded_models.has(found.0)
    }
  }

  prove every found in all_offers {
    match found.1 {
      :always => true
      :if_cutoff_after(time) => any step in steps {
        step.cutoff == time and step.loses.broken_releases.has(found.0)
      }
      :not_at_all => regardless.broken_releases.has(found.0)
    }
  }

  recommended = cutoffs.recommend(state, credential_id, credential)
  other_cutoffs = supposed_cutoffs.of_others(state, credential_id)
  Timeline { at, recommended, other_cutoffs, regardless, steps }
}

// Puts each loss under the latest cutoff that causes it, or with those that no cutoff avoids.
fn group(
  take needs: List<(Need, Survival)>,
  take offers: List<(Offer, Survival)>,
) -> (Losses, Map<Moment, Losses>) {
  claim every need: Need {
    result.0.stranded_models.has(need) == (old needs).has((need, :not_at_all))
  }

  claim every need: Need, time: Moment {
    (result.1.get(time) is some(losses) and losses.stranded_models.has(need))
      == (old needs).has((need, :if_cutoff_after(time)))
  }

  claim every offer: Offer {
    result.0.broken_releases.has(offer) == (old offers).has((offer, :not_at_all))
  }

  claim every offer: Offer, time: Moment {
    (result.1.get(time) is some(losses) and losses.broken_releases.has(offer))
      == (old offers).has((offer, :if_cutoff_after(time)))
  }

  var regardless = Losses {}, by_cutoff = Map<Moment, Losses>()
  for (need, survives) in take needs {
    match survives {
      :always => {}
      :if_cutoff_after(time) => by_cutoff.get_or_insert(time, Losses {}).stranded_models.push(need)
      :not_at_all => regardless.stranded_models.push(need)
    }
  }

  for (offer, survives) in take offers {
    match survives {
      :always => {}
      :if_cutoff_after(time) => by_cutoff.get_or_insert(time, Losses {}).broken_releases.push(offer)
      :not_at_all => regardless.broken_releases.push(offer)
    }
  }

  (regardless, by_cutoff)
}

fn latest_first(by_cutoff: Map<Moment, Losses>) -> List<Threshold> {
  claim every later in 0..result.size {
    every earlier in 0..later { result[earlier].cutoff > result[later].cutoff }
  }

  claim every step in result { by_cutoff.get(step.cutoff) == step.loses }
  claim every cutoff: Moment {
    by_cutoff.get(cutoff) is none or any step in result { step.cutoff == cutoff }
  }

  var steps = by_cutoff.map((cutoff, loses) => Threshold { cutoff, loses })
  steps.sort_by_int(step => -step.cutoff.micros())
  steps
}

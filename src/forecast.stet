// Which cutoffs of one credential each file and each printer model survives, on every system.
import json { Json }
import ./catalog { Catalog, ListedRelease }
import ./meaning { Question }
import ./survival { Survival }

pub type Forecast {
  pub readonly catalog: read Catalog,
  pub readonly question: Question,
  files: Map<Text, List<Survival>>,  // by system
}
  claim every system_id, _ in @catalog.systems {
    @files.get(system_id) is some(found) and describes(found, @catalog, system_id, @question)
  }

// Whether `files` has the right survival for each of the catalog's files.
spec fn describes(files: [Survival], catalog: Catalog, system_id: Str, question: Question) -> Bool {
  files.size == catalog.files.size and every at in 0..files.size {
    every cutoff: Moment? {
      files[at].under(cutoff)
        == meaning.installs(catalog.state, system_id, catalog.files[at].id, question, cutoff)
    }
  }
}

pub fn Forecast.new(catalog: Catalog, take question: Question) -> Forecast {
  claim identical(result.catalog, catalog) and result.question == question

  var files = Map<Text, List<Survival>>()
  for system_id, _ in catalog.systems {
    invariant every id, _ in catalog.systems {
      _rest.has(id) or (files.get(id) is some(found) and describes(found, catalog, id, question))
    }

    files[system_id] = survival.of_files(catalog, system_id, question)
  }

  Forecast { catalog, question, files }
}

pub spec fn Forecast.installs(self, system_id: Text, position: Int, cutoff: Moment?) -> Bool {
  file = @catalog.files.get(position) else return false
  meaning.installs(@catalog.state, system_id, file.id, @question, cutoff)
}

spec fn Forecast.serves(
  self,
  release: ListedRelease,
  model_id: Text,
  system_id: Text,
  cutoff: Moment?,
) -> Bool {
  release.models.has(model_id)
    and release.systems.has(system_id)
    and @installs(system_id, release.package, cutoff)
}

pub spec fn Forecast.has_driver(self, model_id: Text, system_id: Text, cutoff: Moment?) -> Bool {
  meaning.has_driver(@catalog.state, model_id, system_id, @question, cutoff)
}

// Returns the survival of each of the catalog's files.
pub fn Forecast.files_on(self, system_id: Text) -> [Survival] {
  require @catalog.systems.has(system_id)
  claim result.size == @catalog.files.size
  claim every at in 0..result.size {
    every cutoff: Moment? { result[at].under(cutoff) == @installs(system_id, at, cutoff) }
  }

  @files[system_id]
}

// The survival of each model on one system, which is that of its best release there.
pub type ModelSurvivals { best: Map<Text, Survival> = Map() }

pub fn ModelSurvivals.of_model(self, model_id: Str) -> Survival {
  @best.get(model_id) else :not_at_all
}

fn ModelSurvivals.add(edit self, model_ids: [Text], offered: Survival) {
  claim every id: Text, cutoff: Moment? {
    @of_model(id).under(cutoff)
      == ((old self).of_model(id).under(cutoff) or (model_ids.has(id) and offered.under(cutoff)))
  }

  for model_id in model_ids {
    @best[model_id] = survival.either(@of_model(model_id), offered)
  }
}

pub fn Forecast.models_on(self, system_id: Text) -> ModelSurvivals {
  require @catalog.systems.has(system_id)
  claim every model_id: Text, cutoff: Moment? {
    result.of_model(model_id).under(cutoff) == @has_driver(model_id, system_id, cutoff)
  }

  files = @files_on(system_id)
  var models = ModelSurvivals {}
  for done, release in @catalog.releases {
    invariant every model_id: Text, cutoff: Moment? {
      models.of_model(model_id).under(cutoff)
        == any i in 0..done { @serves(@catalog.releases[i], model_id, system_id, cutoff) }
    }

    if release.systems.has(system_id) { models.add(release.models, files[release.package]) }
  }

  models
}

// A model on one of the systems where it needs a driver.
pub data Need is Json { model: Text, system: Text }

pub spec fn Forecast.is_need(self, need: Need) -> Bool {
  meaning.needs_driver(@catalog.state, need.model, need.system)
}

// Returns every need, in order of system and then of model.
pub fn Forecast.needs(self) -> List<(Need, Survival)> {
  claim every need: Need {
    @is_need(need) == any found in result { found.0 == need }
  }

  claim every found in result {
    every cutoff: Moment? {
      found.1.under(cutoff) == @has_driver(found.0.model, found.0.system, cutoff)
    }
  }

  var needs = List<(Need, Survival)>()
  for system, _ in @catalog.systems {
    invariant every need: Need {
      (@is_need(need) and not _rest.has(need.system)) == any found in needs { found.0 == need }
    }

    needs.append(@needs_on(system))
  }

  needs
}

fn Forecast.needs_on(self, system: Text) -> List<(Need, Survival)> {
  require @catalog.systems.has(system)
  claim every need: Need {
    (need.system == system and @is_need(need)) == any found in result { found.0 == need }
  }

  claim every found in result {
    every cutoff: Moment? {
      found.1.under(cutoff) == @has_driver(found.0.model, found.0.system, cutoff)
    }
  }

  survivals = @models_on(system)
  @catalog.models.filter_map(model => {
    if not model.systems.has(system) { return none }
    (Need { model: model.id, system }, survivals.of_model(model.id))
  })
}

// Returns the needs on one system that no release would meet, in order of model.
pub fn Forecast.stranded_on(self, system: Text, cutoff: Moment) -> List<Need> {
  require @catalog.systems.has(system)
  claim every need: Need {
    result.has(need)
      == (need.system == system
        and meaning.is_stranded(@catalog.state, need.model, system, @question, cutoff))
  }

  @needs_on(system)
    .filter_map(((need, survives)) => if survives.under(cutoff) { none } else { need })
}

// A release on one of the systems that it's offered for.
pub data Offer is Json { release: Text, system: Text }

pub spec fn Forecast.is_offer(self, offer: Offer) -> Bool {
  meaning.is_offered(@catalog.state, offer.release, offer.system)
}

pub spec fn Forecast.offer_installs(self, offer: Offer, cutoff: Moment?) -> Bool {
  meaning.release_installs(@catalog.state, offer.release, offer.system, @question, cutoff)
}

// Returns every offer, in order of system and then of release.
pub fn Forecast.offers(self) -> List<(Offer, Survival)> {
  claim every offer: Offer {
    @is_offer(offer) == any found in result { found.0 == offer }
  }

  claim every found in result {
    every cutoff: Moment? { found.1.under(cutoff) == @offer_installs(found.0, cutoff) }
  }

  var offers = List<(Offer, Survival)>()
  for system, _ in @catalog.systems {
    invariant every offer: Offer {
      (@is_offer(offer) and not _rest.has(offer.system)) == any found in offers { found.0 == offer }
    }

    offers.append(@offers_on(system))
  }

  offers
}

fn Forecast.offers_on(self, system: Text) -> List<(Offer, Survival)> {
  require @catalog.systems.has(system)
  claim every offer: Offer {
    (offer.system == system and @is_offer(offer)) == any found in result { found.0 == offer }
  }

  claim every found in result {
    every cutoff: Moment? { found.1.under(cutoff) == @offer_installs(found.0, cutoff) }
  }

  files = @files_on(system)
  @catalog.releases.filter_map(release => {
    if not release.systems.has(system) { return none }
    (Offer { release: release.id, system }, files[release.package])
  })
}

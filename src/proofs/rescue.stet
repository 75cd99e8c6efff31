// Why a plan is right if the choices that it's built from are.
part of rescue

spec fn lists_unrescued(rows: [Unrescued], decided: [(Need, Choice)]) -> Bool {
  (every row in rows {
    decided.has((Need { model: row.model, system: row.system }, :unrescued(row.reason)))
  })
    and every (need, choice) in decided {
      if choice is :unrescued(_) {
        any row in rows { row.model == need.model and row.system == need.system }
      }
    }
}

// Whether `it` is a release that rescues something, with just the pairs that it rescues.
spec fn is_group(it: Chosen, catalog: Catalog, decided: [(Need, Choice)]) -> Bool {
  it.rescues.size > 0 and any at, release in catalog.releases {
    release.id == it.release
      and release.package == it.package
      and (every need in it.rescues { decided.has((need, :rescued_by(Size(at)))) })
      and every (need, choice) in decided {
        if choice is :rescued_by(position) and position == at { it.rescues.has(need) }
      }
  }
}

spec fn groups_rescued(chosen: [Chosen], catalog: Catalog, decided: [(Need, Choice)]) -> Bool {
  (every it in chosen { is_group(it, catalog, decided) }) and every (need, choice) in decided {
    if choice is :rescued_by(at) {
      at < catalog.releases.size and any it in chosen {
        it.release == catalog.releases[at].id and it.rescues.has(need)
      }
    }
  }
}

spec fn has_step_for_each(steps: [Step], chosen: [Chosen]) -> Bool {
  steps.size == chosen.size and every number, step in steps {
    step.release == chosen[number].release
      and step.rescues == chosen[number].rescues
      and every id: Text {
        step.systems.has(id) == any need in step.rescues { need.system == id }
      }
  }
}

spec fn is_built_from(
  plan: Plan,
  catalog: Catalog,
  decided: [(Need, Choice)],
  chosen: [Chosen],
) -> Bool {
  groups_rescued(chosen, catalog, decided)
    and has_step_for_each(plan.steps, chosen)
    and lists_unrescued(plan.unrescued, decided)
}

proof fn covers_the_decided(
  plan: Plan,
  forecast: Forecast,
  decided: [(Need, Choice)],
  chosen: [Chosen],
) {
  require is_built_from(plan, forecast.catalog, decided, chosen)
  require choices.are_stranded(decided, forecast, plan.cutoff)
  claim covers_stranded(plan, forecast.catalog.state, forecast.question)
}

proof fn follows_the_choices(
  plan: Plan,
  forecast: Forecast,
  signing: Signing,
  skipped: Set<Text>,
  decided: [(Need, Choice)],
  chosen: [Chosen],
) {
  require is_built_from(plan, forecast.catalog, decided, chosen)
  require choices.are_stranded(decided, forecast, plan.cutoff)
  require every (need, choice) in decided {
    choices.is_right(choice, need, forecast, plan.cutoff, signing, skipped)
  }

  claim chooses_rightly(plan, forecast.catalog.state, forecast.question, signing, skipped)

  state = forecast.catalog.state
  cutoff = plan.cutoff
  meaning.newest_is_unique(state)
  prove every step in plan.steps {
    every need in step.rescues {
      choices.is_best(step.release, need, forecast, cutoff, skipped)
        and choices.is_stranded(need, forecast, cutoff)
        and meaning.would_accept(state, need.system, signing, forecast.question, cutoff)
    }
  }

  prove every step in plan.steps {
    every id in step.systems { choices.is_kept(step.release, id, forecast, cutoff, skipped) }
  }

  prove every number, step in plan.steps {
    every id in step.systems {
      any need in step.rescues { need.system == id and not skipped.has(need.model) }
    }
  } by {
    each_system_is_wanted(chosen[number], id, forecast, cutoff, signing, skipped, decided)
  }
}

// A release is only kept on a system for a model that isn't skipped, and that it then rescues.
proof fn each_system_is_wanted(
  it: Chosen,
  system_id: Text,
  forecast: Forecast,
  cutoff: Moment,
  signing: Signing,
  skipped: Set<Text>,
  decided: [(Need, Choice)],
) {
  spec catalog = forecast.catalog

  require is_group(it, catalog, decided), choices.are_stranded(decided, forecast, cutoff)
  require every (need, choice) in decided {
    choices.is_right(choice, need, forecast, cutoff, signing, skipped)
  }

  require choices.is_kept(it.release, system_id, forecast, cutoff, skipped)
  require meaning.would_accept(catalog.state, system_id, signing, forecast.question, cutoff)

  claim any need in it.rescues { need.system == system_id and not skipped.has(need.model) }

  meaning.newest_is_unique(catalog.state)
  prove every (need, choice) in decided {
    if need.system == system_id
        and not skipped.has(need.model)
        and meaning.is_newest_for(catalog.state, it.release, need.model, system_id) {
      choice is :rescued_by(at)
        and at < catalog.releases.size
        and catalog.releases[at].id == it.release
        and it.rescues.has(need)
    }
  }
}

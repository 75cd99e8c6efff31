// Why a plan is right if the choices that it's built from are.
part of rescue

spec fn lists_unrescued(rows: [Unrescued], decided: [(Need, Choice)]) -> Bool {
  (every row in rows {
    decided.has((Need { model: row.model, system: row.system }, :unrescued(row.reason)))
  })
    and every (need, choice) in decided {
      if choice is :unrescued(_) {
        any row in rows { row.model == need.model and row.system == need.system }
      }
    }
}

// Whether `it` is a release that rescues something, with just the pairs that it rescues.
spec fn is_group(it: Chosen, catalog: Catalog, decided: [(Need, Choice)]) -> Bool {
  it.rescues.size > 0 and any at, release in catalog.releases {
    release.id == it.release
      and release.package == it.package
      and (every need in it.rescues { decided.has((need, :rescued_by(Size(at)))) })
      and every (need, choice) in decided {
        if choice is :rescued_by(position) and position == at { it.rescues.has(need) }
      }
  }
}

spec fn groups_rescued(chosen: [Chosen], catalog: Catalog, decided: [(Need, Choice)]) -> Bool {
  (every it in chosen { is_group(it, catalog, decided) }) and every (need, choice) in decided {
    if choice is :rescued_by(at) {
      at < catalog.releases.size and any it in chosen {
        it.release == catalog.releases[at].id and it.rescues.has(need)
      }
    }
  }
}

spec fn has_step_for_each(steps: [Step], chosen: [Chosen]) -> Bool {
  steps.size == chosen.size and every number, step in steps {
    step.release == chosen[number].release
      and step.rescues == chosen[number].rescues
      and every id: Text {
        step.systems.has(id) == any need in step.rescues { need.system == id }
      }
  }
}

spec fn is_built_from(
  plan: Plan,
  catalog: Catalog,
  decided: [(Need, Choice)],
  chosen: [Chosen],
) -> Bool {
  groups_rescued(chosen, catalog, decided)
    and has_step_for_each(plan.steps, chosen)
    and lists_unrescued(plan.unrescued, decided)
}

proof fn covers_the_decided(
  plan: Plan,
  forecast: Forecast,
  decided: [(Need, Choice)],
  chosen: [Chosen],
) {
  require is_built_from(plan, forecast.catalog, decided, chosen)
  require choices.are_stranded(decided, forecast, plan.cutoff)
  claim covers_stranded(plan, forecast.catalog.state, forecast.question)
}

proof fn follows_the_choices(
  plan: Plan,
  forecast: Forecast,
  signing: Signing,
  skipped: Set<Text>,
  decided: [(Need, Choice)],
  chosen: [Chosen],
) {
  spec releases = forecast.catalog.releases

  require is_built_from(plan, forecast.catalog, decided, chosen)
  require choices.are_right(decided, forecast, plan.cutoff, signing, skipped)

  claim chooses_rightly(plan, forecast.catalog.state, forecast.question, signing, skipped)

  prove every step in plan.steps {
    every id in step.systems {
      any at, release in releases {
        release.id == step.release and choices.is_kept(decided, skipped, at, id)
      }
    }
  }

  prove every number, step in plan.steps {
    every id in step.systems {
      any need in step.rescues { need.system == id and not skipped.has(need.model) }
    }
  } by {
    each_system_is_wanted(chosen[number], id, forecast.catalog, decided, skipped)
  }
}

proof fn each_system_is_wanted(
  it: Chosen,
  system_id: Text,
  catalog: Catalog,
  decided: [(Need, Choice)],
  skipped: Set<Text>,
) {
  require is_group(it, catalog, decided), any need in it.rescues { need.system == system_id }
  require every (need, choice) in decided {
    if choice is :rescued_by(at) { choices.is_kept(decided, skipped, at, need.system) }
  }

  claim any need in it.rescues { need.system == system_id and not skipped.has(need.model) }
}

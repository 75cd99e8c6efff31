// A plan that gives every stranded model a driver, where a new signing can.
import error
import json { Json }
import ./catalog { Catalog, inner_files_come_first }
import ./choices { Choice, Reason }
import ./exposure
import ./forecast { Forecast, Need }
import ./meaning { Question }
import ./records { Signing }
import ./replies
import ./signing_order { Goal, PlannedFile }
import ./state { State }
import ./supposed_cutoffs { SupposedCutoff }

part proofs/rescue

pub data Plan is Json {
  cutoff: Moment,
  at: Moment,
  incidents_not_covered: List<Text>,
  other_cutoffs: List<SupposedCutoff>,
  steps: List<Step>,
  unrescued: List<Unrescued>,
}

pub data Step { release: Text, rescues: List<Need>, systems: List<Text>, files: List<PlannedFile> }
pub data Unrescued { model: Text, system: Text, reason: Reason }

// Each stranded pair is rescued or else listed as unrescued, and no other pair is.
pub spec fn covers_stranded(plan: Plan, state: State, question: Question) -> Bool {
  every need: Need {
    meaning.is_stranded(state, need.model, need.system, question, plan.cutoff)
      == ((any step in plan.steps { step.rescues.has(need) })
        or any row in plan.unrescued { row.model == need.model and row.system == need.system })
  }
}

// Whether the step's new release will be offered for the model on the system.
pub spec fn Step.serves(self, model_id: Text, system_id: Text, state: State) -> Bool {
  @systems.has(system_id) and meaning.is_offered_for(state, @release, model_id, system_id)
}

// A pair is rescued by its newest release, if it has one and its system would accept the signing.
// A skipped model's is rescued only by the newest of the steps that serve it anyway.
pub spec fn chooses_rightly(
  plan: Plan,
  state: State,
  question: Question,
  signing: Signing,
  skipped: Set<Text>,
) -> Bool {
  steps_are_right = every step in plan.steps {
    step.rescues.size > 0
      and (every id: Text {
        step.systems.has(id) == any need in step.rescues { need.system == id }
      })
      and (every id in step.systems {
        any need in step.rescues { need.system == id and not skipped.has(need.model) }
      })
      and every need in step.rescues {
        meaning.would_accept(state, need.system, signing, question, plan.cutoff)
          and if skipped.has(need.model) {
            step.serves(need.model, need.system, state) and every other in plan.steps {
              if other.serves(need.model, need.system, state) {
                meaning.is_as_new(state, step.release, other.release)
              }
            }
          } else {
            meaning.is_newest_for(state, step.release, need.model, need.system)
          }
      }
  }

  steps_are_right and every row in plan.unrescued {
    if meaning.has_no_release(state, row.model, row.system) {
      row.reason == :no_release
    } else if not meaning.would_accept(state, row.system, signing, question, plan.cutoff) {
      row.reason == :not_accepted
    } else {
      row.reason == :skipped
        and skipped.has(row.model)
        and every step in plan.steps { not step.serves(row.model, row.system, state) }
    }
  }
}

pub spec fn files_by_step(steps: [Step]) -> [List<PlannedFile>] { steps.map(step => step.files) }

// Whether the file is, or is inside, the step's package, and fails on one of the step's systems.
pub spec fn Step.needs(
  self,
  file_id: Text,
  state: State,
  question: Question,
  cutoff: Moment,
) -> Bool {
  state.releases.row(@release) is some(release)
    and meaning.is_within(state, file_id, release.package)
    and any system_id in @systems {
      not meaning.installs(state, system_id, file_id, question, cutoff)
    }
}

// The steps sign just the files that they need, each in the first step that reaches it.
pub spec fn signs_rightly(steps: [Step], state: State, question: Question, cutoff: Moment) -> Bool {
  files = files_by_step(steps)
  is_exact = every id: Text {
    signing_order.is_signed(files, id)
      == any step in steps { step.needs(id, state, question, cutoff) }
  }

  is_exact
    and signing_order.names_inner_files(files, state)
    and signing_order.is_in_order(files)
    and every number, step in steps {
      state.releases.row(step.release) is some(release)
        and signing_order.builds(files, number, release.package)
    }
}

// Supposes that each of the plan's files is given `signing`. Nothing is done for the sake of the
// `skipped` models.
pub fn plan(
  state: State,
  credential_id: Text,
  cutoff: Moment,
  at: Moment,
  signing: Signing,
  skipped: Set<Text>,
) -> Plan {
  spec question = Question { credential: credential_id, at }
  claim succeeds
    == (meaning.are_models(state, skipped)
      and meaning.is_safe_replacement(state, signing.credential)
      and meaning.has_known_authority(state, signing))
  claim if succeeds {
    result.cutoff == cutoff
      and result.at == at
      and exposure.warns_rightly(result.incidents_not_covered, state, credential_id, cutoff)
  }

  claim if succeeds {
    supposed_cutoffs.lists_others(result.other_cutoffs, state, credential_id)
  }

  claim if succeeds { covers_stranded(result, state, question) }
  claim if succeeds { chooses_rightly(result, state, question, signing, skipped) }
  claim if succeeds { signs_rightly(result.steps, state, question, cutoff) }

  if skipped.any(id => not state.models.has(id)) { fail replies.not_recorded("skip") }
  check_replacement(state, signing.credential)
  check_authority(state, signing)

  catalog = Catalog.of(state)
  forecast = Forecast(catalog, Question { credential: credential_id, at })
  decided = choices.decide(forecast, cutoff, signing, skipped)
  chosen = chosen_releases(catalog, decided)
  found = Plan {
    cutoff,
    at,
    incidents_not_covered: exposure.incidents_not_covered(state, credential_id, cutoff),
    other_cutoffs: supposed_cutoffs.of_others(state, credential_id),
    steps: steps_for(forecast, cutoff, chosen),
    unrescued: unrescued_in(decided),
  }

  proof covers_the_decided(found, forecast, decided, chosen)
  proof follows_the_choices(found, forecast, signing, skipped, decided, chosen)
  found
}

fn unrescued_in(decided: [(Need, Choice)]) -> List<Unrescued> {
  claim lists_unrescued(result, decided)

  decided.filter_map(((need, choice)) => {
    :unrescued(reason) = choice else return none
    Unrescued { model: need.model, system: need.system, reason }
  })
}

fn check_replacement(state: State, credential_id: Text) {
  claim succeeds == meaning.is_safe_replacement(state, credential_id)

  credential = state.credentials.get(credential_id) else fail replies.not_recorded("with")
  has_incident = state.incidents.count_by(it => it.credential, credential_id) > 0
  if has_incident or credential.revoked_from is not none {
    fail error.conflict(
      "The replacement has an incident or a revocation.",
      code: "unsafe_replacement",
    )
  }
}

// A timestamp that no system takes notice of would leave the new drivers to expire with their
// credential.
fn check_authority(state: State, signing: Signing) {
  claim succeeds == meaning.has_known_authority(state, signing)

  stamp = signing.timestamp else return
  systems = state.systems.all().values()
  if not systems.any(system => system.timestamp_authorities.has(stamp.authority)) {
    fail error.with_field(
      error.new(422, "No system lists it.", code: "unknown_authority"),
      "authority",
    )
  }
}

data Chosen { release: Text, package: Size, rescues: List<Need> }

// Returns the releases that rescue something, in the order of their steps.
fn chosen_releases(catalog: Catalog, decided: [(Need, Choice)]) -> List<Chosen> {
  claim groups_rescued(result, catalog, decided)

  var chosen = catalog.releases.map(release => Chosen {
    release: release.id,
    package: release.package,
    rescues: [],
  })

  for done, (need, choice) in decided {
    invariant every at, it in chosen {
      it.release == catalog.releases[at].id
        and it.package == catalog.releases[at].package
        and every other in it.rescues { decided.has((other, :rescued_by(Size(at)))) }
    }

    invariant every i in 0..done {
      if decided[i].1 is :rescued_by(at) {
        at < chosen.size and chosen[at].rescues.has(decided[i].0)
      }
    }

    if choice is :rescued_by(position) { chosen[position].rescues.push(need) }
  }

  chosen.retain(it => not it.rescues.is_empty())
  chosen.sort_by(it => (-it.rescues.size, it.release[..]))
  chosen
}

fn steps_for(forecast: Forecast, cutoff: Moment, chosen: [Chosen]) -> List<Step> {
  spec state = forecast.catalog.state
  proved require every it in chosen {
    it.package < forecast.catalog.files.size
      and state.releases.row(it.release) is some(release)
      and release.package == forecast.catalog.files[it.package].id
      and every need in it.rescues { forecast.catalog.systems.has(need.system) }
  }

  claim has_step_for_each(result, chosen)
  claim signs_rightly(result, state, forecast.question, cutoff)

  goals = chosen.map(it => Goal { package: it.package, systems: systems_of(it.rescues) })
  files = signing_order.list(forecast, cutoff, goals)
  steps = List.filled_by(chosen.size, number => Step {
    release: chosen[number].release,
    rescues: chosen[number].rescues,
    systems: goals[number].systems,
    files: files[number],
  })

  spec listed = forecast.catalog.files
  prove identical(files_by_step(steps), files)
  prove every number, step in steps {
    every at in 0..listed.size {
      step.needs(listed[at].id, state, forecast.question, cutoff)
        == (forecast.catalog.is_within(at, goals[number].package)
          and any id in goals[number].systems { not forecast.installs(id, at, cutoff) })
    }
  }

  prove every goal in goals {
    every id in goal.systems { forecast.catalog.systems.has(id) }
  }

  prove every at in 0..listed.size {
    signing_order.is_needed(forecast, cutoff, goals, at)
      == any step in steps { step.needs(listed[at].id, state, forecast.question, cutoff) }
  }

  prove every id: Text {
    every number, step in steps {
      if step.needs(id, state, forecast.question, cutoff) {
        any at in 0..listed.size { listed[at].id == id }
      }
    }
  } by {
    inner_files_come_first(forecast.catalog, goals[number].package, id)
  }

  steps
}

fn systems_of(needs: [Need]) -> List<Text> {
  claim every id: Text {
    result.has(id) == any need in needs { need.system == id }
  }

  var systems = needs.map(need => need.system).sorted()
  systems.dedup()
  systems
}

// What skipping models can't do to a plan. These follow from the claims of `rescue.plan`, and none
// of it runs.
import ../forecast { Need }
import ../meaning { Question }
import ../records { Signing }
import ../rescue { Plan, Unrescued }
import ../signing_order
import ../state { State }

// Whether the model isn't skipped, is stranded on the system, and has this as its newest release.
spec fn waits_for(
  need: Need,
  release_id: Text,
  state: State,
  question: Question,
  cutoff: Moment,
  skipped: Set<Text>,
) -> Bool {
  not skipped.has(need.model)
    and meaning.is_stranded(state, need.model, need.system, question, cutoff)
    and meaning.is_newest_for(state, release_id, need.model, need.system)
}

pub proof fn nothing_is_just_for_a_skipped_model(
  state: State,
  credential_id: Text,
  cutoff: Moment,
  at: Moment,
  signing: Signing,
  skipped: Set<Text>,
  plan: Plan,
) {
  spec question = Question { credential: credential_id, at }

  require rescue.plan(state, credential_id, cutoff, at, signing, skipped) returns found
    and identical(found, plan)

  claim every step in plan.steps {
    any need in step.rescues {
      waits_for(need, step.release, state, question, cutoff, skipped)
    }
  }

  claim every file_id: Text {
    if signing_order.is_signed(rescue.files_by_step(plan.steps), file_id) {
      any step in plan.steps {
        state.releases.row(step.release) is some(release)
          and meaning.is_within(state, file_id, release.package)
          and any need in step.rescues {
            waits_for(need, step.release, state, question, cutoff, skipped)
              and not meaning.installs(state, need.system, file_id, question, cutoff)
          }
      }
    }
  }

  prove every step in plan.steps { step.systems.has(step.rescues[0].system) }
  prove every step in plan.steps {
    every need in step.rescues {
      if not skipped.has(need.model) {
        waits_for(need, step.release, state, question, cutoff, skipped)
      }
    }
  }

  prove every step in plan.steps {
    every id in step.systems {
      any need in step.rescues {
        need.system == id and waits_for(need, step.release, state, question, cutoff, skipped)
      }
    }
  }
}

spec fn rescues_by(plan: Plan, need: Need, release_id: Text) -> Bool {
  any step in plan.steps { step.release == release_id and step.rescues.has(need) }
}

pub proof fn other_models_are_unaffected(
  state: State,
  credential_id: Text,
  cutoff: Moment,
  at: Moment,
  signing: Signing,
  skipped: Set<Text>,
  plan: Plan,
  whole: Plan,
) {
  spec question = Question { credential: credential_id, at }

  require rescue.plan(state, credential_id, cutoff, at, signing, skipped) returns found
    and identical(found, plan)
  require rescue.plan(state, credential_id, cutoff, at, signing, Set()) returns found
    and identical(found, whole)

  claim every need: Need, release_id: Text {
    if not skipped.has(need.model) {
      rescues_by(plan, need, release_id) == rescues_by(whole, need, release_id)
    }
  }

  claim every row: Unrescued {
    if not skipped.has(row.model) { plan.unrescued.has(row) == whole.unrescued.has(row) }
  }

  choices_ignore_skip(plan, state, question, signing, skipped)
  choices_ignore_skip(whole, state, question, signing, Set())
}

// For a model that isn't skipped, this gives the plan's choice without a mention of `skipped`.
proof fn choices_ignore_skip(
  plan: Plan,
  state: State,
  question: Question,
  signing: Signing,
  skipped: Set<Text>,
) {
  require rescue.covers_stranded(plan, state, question)
  require rescue.chooses_rightly(plan, state, question, signing, skipped)

  claim every need: Need, release_id: Text {
    if not skipped.has(need.model) {
      rescues_by(plan, need, release_id)
        == (meaning.is_stranded(state, need.model, need.system, question, plan.cutoff)
          and meaning.would_accept(state, need.system, signing, question, plan.cutoff)
          and meaning.is_newest_for(state, release_id, need.model, need.system))
    }
  }

  claim every row: Unrescued {
    if not skipped.has(row.model) {
      plan.unrescued.has(row)
        == (meaning.is_stranded(state, row.model, row.system, question, plan.cutoff)
          and if meaning.has_no_release(state, row.model, row.system) {
            row.reason == :no_release
          } else {
            row.reason == :not_accepted
              and not meaning.would_accept(state, row.system, signing, question, plan.cutoff)
          })
    }
  }
}

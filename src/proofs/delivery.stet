// Why recording a plan strands just its unrescued pairs. This joins the claims of `rescue.plan` to
// those of `reissue.record`, and none of it runs.
import ../forecast { Need }
import ../meaning { Question, installs }
import ../records { Signing, names }
import ../reissue { SentStep, SignedFile, has_copy, is_reissue, is_suffixed, keeps_records }
import ../rescue { Plan, Step }
import ../signing_order
import ../state { State }

// One call of `reissue.record`: what was sent, the new release's id, and the state that it left.
pub data Call { sent: SentStep, id: Text, state: State }

// Whether the calls send the plan's steps, with its signing and one suffix.
spec fn sends(calls: [Call], plan: Plan, signing: Signing, suffix: Text) -> Bool {
  calls.size == plan.steps.size and every number, step in plan.steps {
    sent = calls[number].sent
    sent.suffix == suffix
      and sent.signing == signing
      and sent.systems == step.systems
      and sent.files.size == step.files.size
      and every at, planned in step.files {
        sent.files[at].file == planned.file and sent.files[at].after == planned.after
      }
  }
}

spec fn state_after(before: State, calls: [Call], count: Int) -> State {
  if 1 <= count <= calls.size { calls[count - 1].state } else { before }
}

// Whether the calls succeeded one after another, with no other change between them.
spec fn succeed(calls: [Call], plan: Plan, before: State) -> Bool {
  calls.size == plan.steps.size and every number, call in calls {
    reissue.records_step(
      state_after(before, calls, number),
      call.state,
      call.id,
      plan.steps[number].release,
      call.sent,
    )
  }
}

pub proof fn recording_strands_just_the_unrescued(
  before: State,
  credential_id: Text,
  cutoff: Moment,
  at: Moment,
  signing: Signing,
  skipped: Set<Text>,
  suffix: Text,
  plan: Plan,
  calls: [Call],
) {
  spec question = Question { credential: credential_id, at }
  spec after = state_after(before, calls, calls.size)

  require before.is_whole()
  require rescue.plan(before, credential_id, cutoff, at, signing, skipped) returns found
    and identical(found, plan)
  require sends(calls, plan, signing, suffix), succeed(calls, plan, before)

  claim every model: Text, system: Text {
    meaning.is_stranded(after, model, system, question, cutoff)
      == any row in plan.unrescued { row.model == model and row.system == system }
  }

  earlier_steps_stay(before, plan, calls, calls.size)
  just_the_unrescued(Rescue { before, after, question, signing, skipped, suffix, plan, calls })
}

// Whether `after` has the first `count` steps, and no other new release.
spec fn has_steps(before: State, after: State, plan: Plan, calls: [Call], count: Int) -> Bool {
  count <= calls.size
    and calls.size == plan.steps.size
    and keeps_records(before, after)
    and (every n in 0..count {
      is_reissue(after, calls[n].id, plan.steps[n].release, calls[n].sent)
        and every signed in calls[n].sent.files { has_copy(after, signed, calls[n].sent) }
    })
    and every id: Text {
      identical(after.releases.row(id), before.releases.row(id))
        or any n in 0..count { calls[n].id == id }
    }
}

proof fn earlier_steps_stay(before: State, plan: Plan, calls: [Call], count: Size) {
  require succeed(calls, plan, before), count <= calls.size
  claim has_steps(before, state_after(before, calls, count), plan, calls, count)
  decreases count

  if count > 0 { earlier_steps_stay(before, plan, calls, count - 1) }
}

// A file that was already recorded installs just where it did.
proof fn old_files_are_unaffected(
  before: State,
  after: State,
  system_id: Text,
  file_id: Text,
  question: Question,
  cutoff: Moment,
) {
  require before.is_whole(), keeps_records(before, after), before.files.row(file_id) is not none
  claim installs(after, system_id, file_id, question, cutoff)
    == installs(before, system_id, file_id, question, cutoff)
  decreases before.files.row(file_id)?.level else 0

  meaning.installs_by_steps(before, system_id, file_id, question, cutoff)
  meaning.installs_by_steps(after, system_id, file_id, question, cutoff)
  prove every id in meaning.inner_files(before, file_id) {
    installs(after, system_id, id, question, cutoff)
      == installs(before, system_id, id, question, cutoff)
  } by {
    old_files_are_unaffected(before, after, system_id, id, question, cutoff)
  }
}

spec data Rescue {
  before: State,
  after: State,
  question: Question,
  signing: Signing,
  skipped: Set<Text>,
  suffix: Text,
  plan: Plan,
  calls: List<Call>,
}

// Whether the plan is right for `before`, and `after` has all of its steps.
spec fn Rescue.is_done(self) -> Bool {
  @before.is_whole()
    and rescue.covers_stranded(@plan, @before, @question)
    and rescue.chooses_rightly(@plan, @before, @question, @signing, @skipped)
    and rescue.signs_rightly(@plan.steps, @before, @question, @plan.cutoff)
    and sends(@calls, @plan, @signing, @suffix)
    and has_steps(@before, @after, @plan, @calls, @calls.size)
}

spec fn Rescue.signs(self, file_id: Text) -> Bool {
  signing_order.is_signed(rescue.files_by_step(@plan.steps), file_id)
}

// Whether the file's copy has the new signing, and the copies of the plan's files inside it.
spec fn Rescue.is_copy(self, copy_id: Text, file_id: Text) -> Bool {
  @after.files.row(copy_id) is some(file)
    and file.signings == [@signing]
    and every id in file.contains {
      any was in meaning.inner_files(@before, file_id) {
        if @signs(was) { is_suffixed(id, was, @suffix) } else { id == was }
      }
    }
}

proof fn copy_follows_after(done: Rescue, signed: SignedFile, sent: SentStep, copy_id: Text) {
  spec inner = meaning.inner_files(done.before, signed.file)

  require has_copy(done.after, signed, sent),
    sent.signing == done.signing,
    sent.suffix == done.suffix
  require is_suffixed(copy_id, signed.file, done.suffix)
  require identical(done.after.files.row(signed.file), done.before.files.row(signed.file))
  require every id in inner { names(signed.after, id) == done.signs(id) }

  claim done.is_copy(copy_id, signed.file)
}

proof fn signed_files_have_copies(done: Rescue, file_id: Text, copy_id: Text) {
  require done.is_done(), done.signs(file_id), is_suffixed(copy_id, file_id, done.suffix)
  require done.before.files.row(file_id) is not none
  claim done.is_copy(copy_id, file_id)

  prove every number, step in done.plan.steps {
    every at, planned in step.files {
      if planned.file == file_id { done.is_copy(copy_id, file_id) }
    }
  } by {
    prove identical(rescue.files_by_step(done.plan.steps)[number], step.files)
    prove has_copy(done.after, done.calls[number].sent.files[at], done.calls[number].sent)
    prove every id in meaning.inner_files(done.before, file_id) {
      planned.after.has(id) == done.signs(id)
    }

    if planned.file == file_id {
      sent = done.calls[number].sent
      copy_follows_after(done, sent.files[at], sent, copy_id)
    }
  }
}

// Inside a step's package, each copy installs on the step's systems, and so does each file that's
// left as it was.
proof fn copies_install(done: Rescue, step: Step, system_id: Text, file_id: Text, copy_id: Text) {
  spec cutoff = done.plan.cutoff

  require done.is_done(), done.plan.steps.has(step), step.systems.has(system_id)
  require done.before.releases.row(step.release) is some(release)
    and meaning.is_within(done.before, file_id, release.package)
  require done.before.files.row(file_id) is not none
  require if done.signs(file_id) {
    is_suffixed(copy_id, file_id, done.suffix)
  } else {
    copy_id == file_id
  }

  claim installs(done.after, system_id, copy_id, done.question, cutoff)

  decreases done.before.files.row(file_id)?.level else 0

  if not done.signs(file_id) {
    prove not step.needs(file_id, done.before, done.question, cutoff)
    old_files_are_unaffected(done.before, done.after, system_id, file_id, done.question, cutoff)
    return
  }

  signed_files_have_copies(done, file_id, copy_id)
  meaning.inner_files_are_within(done.before, file_id)
  meaning.installs_by_steps(done.after, system_id, copy_id, done.question, cutoff)
  prove meaning.would_accept(done.before, system_id, done.signing, done.question, cutoff)
  prove meaning.is_accepted(done.after, system_id, copy_id, done.question, cutoff)
  prove every id in meaning.inner_files(done.after, copy_id) {
    every was in meaning.inner_files(done.before, file_id) {
      if (if done.signs(was) { is_suffixed(id, was, done.suffix) } else { id == was }) {
        installs(done.after, system_id, id, done.question, cutoff)
      }
    }
  } by {
    copies_install(done, step, system_id, was, id)
  }
}

proof fn rescued_pairs_have_drivers(done: Rescue, number: Size, need: Need) {
  require done.is_done(), number < done.plan.steps.size, done.plan.steps[number].rescues.has(need)
  claim meaning.has_driver(done.after, need.model, need.system, done.question, done.plan.cutoff)

  step = done.plan.steps[number]
  prove meaning.is_offered_for(done.before, step.release, need.model, need.system)
  prove meaning.is_stranded(done.before, need.model, need.system, done.question, done.plan.cutoff)
  original = done.before.releases.row(step.release) else return
  release = done.after.releases.row(done.calls[number].id) else return
  prove step.systems.has(need.system)

  // The pair was stranded, so the package doesn't install there, and the plan has to sign it.
  prove step.needs(original.package, done.before, done.question, done.plan.cutoff)
  copies_install(done, step, need.system, original.package, release.package)
}

// A new release is only for its original's models, on its step's systems, which accept the signing.
proof fn new_releases_skip_the_unrescued(done: Rescue, number: Size, model: Text, system: Text) {
  require done.is_done(), number < done.plan.steps.size
  require meaning.is_offered_for(done.after, done.calls[number].id, model, system)
  claim every row in done.plan.unrescued { row.model != model or row.system != system }

  step = done.plan.steps[number]
  prove is_reissue(done.after, done.calls[number].id, step.release, done.calls[number].sent)
  prove step.systems.has(system)
  prove meaning.would_accept(done.before, system, done.signing, done.question, done.plan.cutoff)
  prove meaning.is_offered_for(done.before, step.release, model, system)
}

proof fn just_the_unrescued(done: Rescue) {
  spec cutoff = done.plan.cutoff

  require done.is_done()

  claim every model: Text, system: Text {
    meaning.is_stranded(done.after, model, system, done.question, cutoff)
      == any row in done.plan.unrescued { row.model == model and row.system == system }
  } by {
    one_pair(done, model, system)
  }
}

proof fn one_pair(done: Rescue, model: Text, system: Text) {
  spec cutoff = done.plan.cutoff

  require done.is_done()

  claim meaning.is_stranded(done.after, model, system, done.question, cutoff)
    == any row in done.plan.unrescued { row.model == model and row.system == system }

  need = Need { model, system }
  prove every id: Text {
    if done.before.releases.row(id) is some(release) {
      installs(done.after, system, release.package, done.question, cutoff)
        == installs(done.before, system, release.package, done.question, cutoff)
    }
  } by {
    if done.before.releases.row(id) is some(release) {
      old_files_are_unaffected(
        done.before, done.after, system, release.package, done.question, cutoff,
      )
    }
  }

  prove every number, step in done.plan.steps {
    if step.rescues.has(need) {
      meaning.has_driver(done.after, model, system, done.question, cutoff)
    }
  } by {
    rescued_pairs_have_drivers(done, number, need)
  }

  prove every number, call in done.calls {
    if meaning.is_offered_for(done.after, call.id, model, system) {
      every row in done.plan.unrescued { row.model != model or row.system != system }
    }
  } by {
    new_releases_skip_the_unrescued(done, number, model, system)
  }
}

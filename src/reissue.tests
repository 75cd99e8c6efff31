import random
import time
import ./forecast { Need }
import ./impact
import ./random_records { random_signing, random_skip, random_state }
import ./records { Id }
import ./rescue { Step }
import ./samples { day }

fn as_sent(step: Step, signing: Signing) -> SentStep {
  SentStep {
    suffix: "-r1",
    signing,
    systems: step.systems.map(id => Id(id)),
    files: step.files.map(planned => SignedFile {
      file: planned.file,
      after: planned.after.map(id => Id(id)),
    }),
  }
}

test "once a plan is recorded, just its unrescued pairs are stranded, and no record has changed" (
  seed: u64,
) {
  set_time_limit(120s)
  before = random_state(seed)
  authorities = before.systems.all().values().flat_map(system => system.timestamp_authorities)
  var rng = random.new(~seed)
  may_skip = each(false, true)
  for cutoff in 0..=8 {
    signing = random_signing(edit rng)
    if before.credentials.get(signing.credential)?.revoked_from is not none { continue }
    if before.incidents.count_by(it => it.credential, signing.credential) > 0 { continue }
    if signing.timestamp is some(stamp) and not authorities.has(stamp.authority) { continue }
    skipped = if may_skip { random_skip(edit rng) } else { Set<Text>() }
    plan = rescue.plan(before, "old", day(cutoff), day(8), signing, skipped)

    var state = copy before
    for is_first_time in [true, false] {
      for step in plan.steps {
        expect record(edit state, step.release, as_sent(step, signing), day(8)).is_new
          == is_first_time
      }
    }

    stranded = impact.assess(state, "old", day(cutoff), day(8), day(5)).stranded_models
    expect Set.of(stranded.map(row => Need { model: row.model, system: row.system }))
      == Set.of(plan.unrescued.map(row => Need { model: row.model, system: row.system }))

    expect before.files.all().to_list().all(((id, file)) => state.files.get(id) == file)
    expect before.releases.all().to_list().all(((id, release)) => state.releases.get(id) == release)
    expect state.files.size() == before.files.size() + plan.steps.sum(step => step.files.size)
    expect state.releases.size() == before.releases.size() + plan.steps.size
  }
}

fn expected_date(state: State, release_id: Str) -> Moment? {
  release = try state.releases.get(release_id)
  var date = try time.parse("0000-01-01T00:00:00Z")
  for signing in (try state.files.get(release.package)).signings {
    if signing.timestamp is some(stamp) { date = max(date, stamp.time) }
  }

  release.released_at else date
}

test "however often a release is signed again, it keeps its date" (seed: u64) {
  var state = random_state(seed), rng = random.new(~seed)
  for first_id in state.releases.all().keys() {
    date = expected_date(state, first_id)
    var id = copy first_id
    for _ in 0..3 {
      original = state.releases.get(id) else panic("no such release")
      step = SentStep {
        suffix: "-{first_id}",
        signing: random_signing(edit rng),
        systems: original.systems,
        files: [SignedFile { file: original.package, after: [] }],
      }

      id = record(edit state, id, step, day(8)).id
      expect state.releases.get(id)?.released_at == date
    }
  }
}

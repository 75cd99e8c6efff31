// Compares the impact and the timeline with a slow model, which is written from the rules in
// NOTES.md and calls none of the code that it checks. The worlds are small, so that times often
// tie.
import random
import ./records { Accepted, Credential, Digest, Id, Model, Release, Signing, System, Timestamp }
import ./samples { add_file, day }
import ./timeline
import ./meaning { Question }

const credential_ids: List<Id> = ["old", "new"]
const system_ids: List<Id> = ["s1", "s2"]
const model_ids: List<Id> = ["m1", "m2", "m3"]

// A file can contain those before it here, so the ids' own order is no guide.
const file_ids: List<Id> = ["d", "f", "a", "e", "b", "c"]

fn some_of(edit rng: random.Rng, ids: [Id], percent: Int) -> List<Id> {
  ids.filter(_ => rng.below(100) < percent)
}

fn rare_day(edit rng: random.Rng) -> Moment? {
  if rng.below(5) == 0 { day(rng.below(8)) } else { none }
}

fn random_signing(edit rng: random.Rng) -> Signing {
  stamp = Timestamp {
    authority: if rng.below(8) == 0 { "T2" } else { "T1" },
    time: day(rng.below(8)),
  }

  Signing {
    credential: credential_ids[rng.below(2)],
    digest: if rng.below(6) == 0 { :sha1 } else { :sha256 },
    timestamp: if rng.below(5) == 0 { none } else { stamp },
  }
}

fn random_state(seed: u64) -> State {
  var rng = random.new(seed), state = State {}
  for id in credential_ids {
    state.credentials.put(id, Credential {
      issuer: id,
      valid_from: day(rng.below(2)),
      expires_at: day(6 + rng.below(6)),
      revoked_from: rare_day(edit rng),
    })
  }

  for id in system_ids {
    var accepts = List<Accepted>()
    for issuer in credential_ids {
      for digest in [Digest.sha1, :sha256] {
        if rng.below(8) > 0 {
          accepts.push(Accepted { issuer, digest, signed_before: rare_day(edit rng) })
        }
      }
    }

    state.systems.put(id, System {
      accepts,
      timestamp_authorities: if rng.below(2) == 0 { ["T1"] } else { ["T1", "T2"] },
    })
  }

  for at, id in file_ids {
    count = if rng.below(20) == 0 { 0 } else { 1 + rng.below(3) }
    signings = List.filled_by(count, _ => random_signing(edit rng))
    add_file(edit state, id, signings, some_of(edit rng, file_ids[..at], 30))
  }

  for id in model_ids {
    state.models.put(id, Model { name: id, systems: some_of(edit rng, system_ids, 80) })
  }

  for number in 0..rng.below(6) {
    state.releases.put("r{number}", Release {
      package: file_ids[rng.below(file_ids.size)],
      models: some_of(edit rng, model_ids, 60),
      systems: some_of(edit rng, system_ids, 70),
    })
  }

  state
}

// The records at the time `at`, with "old" revoked from `cutoff`.
type World { state: State, cutoff: Moment?, at: Moment }

fn World.accepts(self, system_id: Str, signing: Signing) -> Bool {
  system = @state.systems.get(system_id) else panic("no such system")
  credential = @state.credentials.get(signing.credential) else panic("no such credential")
  var time = @at
  if signing.timestamp is some(stamp) and system.timestamp_authorities.has(stamp.authority) {
    time = stamp.time
  }

  ends = [
    some(credential.expires_at),
    credential.revoked_from,
    if signing.credential == "old" { @cutoff } else { none },
  ]
  is_listed = system.accepts.any(row => {
    (row.issuer, row.digest) == (credential.issuer, signing.digest)
      and time < (row.signed_before else day(999))
  })

  is_listed and credential.valid_from <= time and ends.all(end => time < (end else day(999)))
}

// The file and all that's inside it.
fn World.whole(self, id: Str) -> List<Text> {
  var found: List<Text> = [id]
  for inner in (@state.files.get(id) else panic("no such file")).contains {
    found.append(@whole(inner))
  }

  found
}

fn World.installs(self, system_id: Str, package: Str) -> Bool {
  @whole(package).all(id => {
    (@state.files.get(id) else panic("no such file")).signings.any(
      signing => @accepts(system_id, signing)
    )
  })
}

fn World.releases_on(self, system_id: Id) -> List<(Text, Release)> {
  @state.releases.all().to_list().filter(((_, release)) => release.systems.has(system_id))
}

fn World.stranded(self) -> List<Need> {
  var found = List<Need>()
  for system in system_ids {
    for (id, model) in @state.models.all().to_list() {
      has_driver = @releases_on(system).any(((_, release)) => {
        release.models.has(Id(id)) and @installs(system, release.package)
      })

      if model.systems.has(system) and not has_driver { found.push(Need { model: id, system }) }
    }
  }

  found
}

fn World.broken(self) -> List<Offer> {
  var found = List<Offer>()
  for system in system_ids {
    for (id, release) in @releases_on(system) {
      if not @installs(system, release.package) { found.push(Offer { release: id, system }) }
    }
  }

  found
}

// The systems on which a release needs the file, and it doesn't install.
fn World.fails_on(self, id: Text) -> List<Text> {
  system_ids.filter(system => {
    @releases_on(system).any(((_, release)) => @whole(release.package).has(id))
      and not @installs(system, id)
  })
}

fn expect_impact_matches(state: State, cutoff: Moment, at: Moment) {
  world = World { state: copy state, cutoff, at }
  today = World { state: copy state, cutoff: none, at: day(5) }
  impact = assess(state, Question { credential: "old", at }, cutoff, day(5))
  expect impact.stranded_models == world.stranded().map(need => StrandedModel {
    model: need.model,
    system: need.system,
    has_driver_today: not today.stranded().has(need),
  })

  expect impact.broken_releases == world.broken().map(offer => BrokenRelease {
    release: offer.release,
    system: offer.system,
    installs_today: not today.broken().has(offer),
  })

  order = impact.repairs.map(repair => repair.file)
  expect order.sorted() == state.files.all().keys().filter(id => not world.fails_on(id).is_empty())
  for position, repair in impact.repairs {
    expect repair.fails_on == world.fails_on(repair.file)
    expect not order[position + 1..].any(later => world.whole(repair.file).has(later))
    inner: List<Text> = (state.files.get(repair.file) else panic("no such file")).contains
    expect repair.after == inner.filter(id => order.has(id))
  }
}

test "the impact of each cutoff agrees with the model" (seed: u64) {
  set_time_limit(120s)
  state = random_state(seed)
  for cutoff in 0..=8 { expect_impact_matches(state, day(cutoff), day(8)) }
}

test "the timeline agrees with the model at each cutoff" (seed: u64) {
  set_time_limit(120s)
  state = random_state(seed)
  credential = state.credentials.get("old") else panic("no such credential")
  found = timeline.build(state, credential, Question { credential: "old", at: day(8) })
  expect every at in 1..found.steps.size { found.steps[at].cutoff < found.steps[at - 1].cutoff }
  for cutoff in 0..=8 {
    world = World { state: copy state, cutoff: day(cutoff), at: day(8) }
    var losses = found.steps.filter(step => step.cutoff >= day(cutoff)).map(step => step.loses)
    losses.push(found.regardless)
    expect losses.flat_map(it => it.stranded_models).sorted_by(need => "{need.system} {need.model}")
      == world.stranded()
    expect losses
        .flat_map(it => it.broken_releases)
        .sorted_by(offer => "{offer.system} {offer.release}")
      == world.broken()
  }
}

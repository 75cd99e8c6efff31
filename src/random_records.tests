// Generates a group's records. There are only a few of each kind, so that times often tie.
import random
import ./records {
  Accepted, Credential, Digest, Evidence, Id, Incident, Model, Release, Signing, SuspectedTheft,
  System, Timestamp, UnauthorizedSigning,
}
import ./samples { add_file, day, timestamp }
import ./state { State }

pub const credential_ids: List<Id> = ["old", "new", "another"]
pub const system_ids: List<Id> = ["s1", "s2"]
const model_ids: List<Id> = ["m1", "m2", "m3"]

// A file can contain those before it here, so the ids' own order is no guide.
pub const file_ids: List<Id> = ["d", "f", "a", "e", "b", "c"]

fn some_of(edit rng: random.Rng, ids: [Id], percent: Int) -> List<Id> {
  ids.filter(_ => rng.below(100) < percent)
}

fn rare_day(edit rng: random.Rng) -> Moment? {
  if rng.below(5) == 0 { day(rng.below(8)) } else { none }
}

// A plan's signing is by one of the first two credentials, which seldom have an incident.
pub fn random_signing(edit rng: random.Rng, signers: [Id] = credential_ids[..2]) -> Signing {
  stamp = Timestamp {
    authority: if rng.below(8) == 0 { "T2" } else { "T1" },
    time: day(rng.below(8)),
  }

  Signing {
    credential: signers[rng.below(signers.size)],
    digest: if rng.below(6) == 0 { :sha1 } else { :sha256 },
    timestamp: if rng.below(5) == 0 { none } else { stamp },
  }
}

pub fn random_skip(edit rng: random.Rng) -> Set<Text> {
  Set.of(some_of(edit rng, model_ids, 40).map(id => Text(id)))
}

fn random_evidence(edit rng: random.Rng) -> Evidence {
  match rng.below(3) {
    0 => :suspected_theft(SuspectedTheft { since: day(rng.below(10)) })
    1 => :unauthorized_signing(UnauthorizedSigning { timestamp: timestamp(rng.below(10)) })
    else => :unauthorized_signing(UnauthorizedSigning {})
  }
}

pub fn random_state(seed: u64) -> State {
  var rng = random.new(seed +% 1), state = random_state_without_incidents(seed)
  for number in 0..rng.below(4) {
    state.incidents.put("i{number}", Incident {
      credential: credential_ids[min(rng.below(8), 2)],
      evidence: random_evidence(edit rng),
      note: "",
      reported_at: day(rng.below(10)),
    })
  }

  state
}

pub fn random_state_without_incidents(seed: u64) -> State {
  var rng = random.new(seed), state = State {}
  for id in credential_ids {
    state.credentials.put(id, Credential {
      issuer: id,
      valid_from: day(rng.below(2)),
      expires_at: day(6 + rng.below(6)),
      revoked_from: rare_day(edit rng),
    })
  }

  for id in system_ids {
    var accepts = List<Accepted>()
    for issuer in credential_ids {
      for digest in [Digest.sha1, :sha256] {
        if rng.below(8) > 0 {
          accepts.push(Accepted { issuer, digest, signed_before: rare_day(edit rng) })
        }
      }
    }

    state.systems.put(id, System {
      accepts,
      timestamp_authorities: if rng.below(2) == 0 { ["T1"] } else { ["T1", "T2"] },
    })
  }

  for at, id in file_ids {
    count = if rng.below(20) == 0 { 0 } else { 1 + rng.below(3) }
    signings = List.filled_by(count, _ => random_signing(edit rng, credential_ids))
    add_file(edit state, id, signings, some_of(edit rng, file_ids[..at], 30))
  }

  for id in model_ids {
    state.models.put(id, Model { name: id, systems: some_of(edit rng, system_ids, 80) })
  }

  for number in 0..rng.below(6) {
    state.releases.put("r{number}", Release {
      package: file_ids[rng.below(file_ids.size)],
      models: some_of(edit rng, model_ids, 60),
      systems: some_of(edit rng, system_ids, 70),
      released_at: rare_day(edit rng),
    })
  }

  state
}

// Small records for the tests of the rules. Day 5 is 2027-03-01, when a test's clock starts.
import ./records {
  Accepted, Credential, Evidence, File, Id, Incident, Model, Release, Signing, System, Timestamp,
  UnauthorizedSigning,
}
import ./state { State }

pub fn day(number: Int) -> Moment { Moment.from_seconds(1_803_427_200 + number * 86_400) }

pub fn credential() -> Credential {
  Credential { issuer: "Root CA", valid_from: day(10), expires_at: day(100) }
}

pub fn system() -> System {
  System {
    accepts: [Accepted { issuer: "Root CA", digest: :sha256 }],
    timestamp_authorities: ["Clock Co"],
  }
}

pub fn timestamp(on_day: Int) -> Timestamp {
  Timestamp { authority: "Clock Co", time: day(on_day) }
}

pub fn signing(by: Id, on_day: Int?) -> Signing {
  Signing { credential: by, digest: :sha256, timestamp: on_day.map(number => timestamp(number)) }
}

// Has the credentials "old" and "new", and the system "win".
pub fn base_state() -> State {
  var state = State {}
  for id in ["old", "new"] { state.credentials.put(id, credential()) }
  state.systems.put("win", system())
  state
}

pub fn add_file(
  edit state: State,
  id: Str,
  take signings: List<Signing>,
  take contains: List<Id> = [],
) {
  levels = contains.map(inner => (state.files.get(inner) else panic("add it first")).level + 1)
  state.files.insert(id, File { signings, contains, level: levels.max() else 0 })
}

// Releases the package for one model on one system, and adds the model if it's new.
pub fn add_release(edit state: State, package: Id, model: Id, system_id: Id = "win") {
  if not state.models.has(model) {
    state.models.put(model, Model { name: model, systems: ["win"] })
  }

  release = Release { package, models: [model], systems: [system_id] }
  state.releases.insert("{package}-{model}-{system_id}", release)
}

pub fn unauthorized(on_day: Int?) -> Evidence {
  :unauthorized_signing(UnauthorizedSigning { timestamp: on_day.map(number => timestamp(number)) })
}

// Each incident is reported on day 80, and its id is its position.
pub fn state_with(incidents: [(Id, Evidence)]) -> State {
  var state = State {}
  for at, (id, evidence) in incidents {
    state.incidents.put("{at}", Incident {
      credential: id,
      evidence,
      note: "",
      reported_at: day(80),
    })
  }

  state
}

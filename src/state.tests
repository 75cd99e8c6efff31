// These tests break each rule in `State.rules` on purpose. The routes never do, so nothing else
// would notice if a rule were weakened or removed.
import ./records { Id, Signing, SuspectedTheft, Timestamp }

fn signed_file(credential: Id, take contains: List<Id>, level: Size) -> File {
  File { signings: [Signing { credential, digest: :sha256 }], contains, level }
}

fn sample_release() -> Release {
  Release { package: "released", models: ["used"], systems: ["of_release"] }
}

fn theft_of(credential: Id) -> Incident {
  evidence = SuspectedTheft { since: Moment.epoch() }
  Incident {
    credential,
    evidence: :suspected_theft(evidence),
    note: "",
    reported_at: Moment.epoch(),
  }
}

fn revoke(edit state: State, id: Str, cutoff: Moment?) {
  expect state.credentials.update(id, credential => credential.revoked_from = cutoff)
}

fn sample_state() -> State {
  var state = State {}
  for id in ["used", "stolen", "spare"] {
    state.credentials.put(id, Credential {
      issuer: "CA",
      valid_from: Moment.epoch(),
      expires_at: Moment.epoch() + 1h,
    })
  }

  revoke(edit state, "stolen", Moment.epoch())
  state.files.put("driver", signed_file("used", [], 0))
  state.files.put("package", signed_file("used", ["driver"], 1))
  state.files.put("released", signed_file("used", [], 0))
  state.files.put("ahead", stamped_file(Moment.epoch() + 999h))
  for id in ["of_model", "of_release", "spare"] {
    state.systems.put(id, System { accepts: [], timestamp_authorities: [] })
  }

  for id in ["used", "spare"] {
    state.models.put(id, Model { name: id, systems: ["of_model"] })
  }

  state.releases.put("1.0", sample_release())
  state.incidents.put("theft", theft_of("stolen"))
  state
}

// Returns whether the rules allow this edit of the sample.
fn is_allowed(make_edit: fn(edit State)) -> Bool {
  before = sample_state()
  var after = copy before, tx = saved_state.fake_tx("ann", Moment.epoch())
  make_edit(edit after)
  saved_state.run_rules(before, after, edit tx)
  tx.broken_rule is none
}

test "a file never changes" {
  expect not is_allowed(state => state.files.put("driver", signed_file("spare", [], 0)))
}

test "a new file refers to what's recorded, and is above all that it contains" {
  expect is_allowed(state => state.files.put("new", signed_file("used", ["package"], 2)))
  expect not is_allowed(state => state.files.put("new", signed_file("used", ["package"], 1)))
  expect not is_allowed(state => state.files.put("new", signed_file("used", ["new"], 2)))
  expect not is_allowed(state => state.files.put("new", signed_file("used", ["unknown"], 2)))
  expect not is_allowed(state => state.files.put("new", signed_file("unknown", [], 0)))
}

fn stamped_file(time: Moment) -> File {
  plain = Signing { credential: "used", digest: :sha256 }
  stamped = Signing { ..plain, timestamp: Timestamp { authority: "Nobody", time } }
  File { signings: [plain, stamped], contains: [], level: 0 }
}

test "a new file's timestamps are at most a day ahead, and an older file's may be any" {
  expect is_allowed(state => state.files.put("new", stamped_file(Moment.epoch() + 24h)))
  expect not is_allowed(state => state.files.put("new", stamped_file(Moment.epoch() + 24h + 1us)))
  expect is_allowed(state => state.files.put("new", signed_file("used", ["ahead"], 1)))
  expect is_allowed(state => state.files.remove("ahead"))
}

test "nothing that a file refers to is removed" {
  expect is_allowed(state => state.credentials.remove("spare"))
  expect not is_allowed(state => state.credentials.remove("used"))
  expect is_allowed(state => state.files.remove("package"))
  expect not is_allowed(state => state.files.remove("driver"))
}

test "a model or a release refers to what's recorded" {
  expect not is_allowed(state => state.models.put("new", Model { name: "N", systems: ["unknown"] }))
  good = sample_release()
  expect is_allowed(state => state.releases.put("2.0", good))
  expect not is_allowed(state => state.releases.put("2.0", Release { ..good, package: "unknown" }))
  expect not is_allowed(state => state.releases.put("1.0", Release { ..good, models: ["unknown"] }))
  expect not is_allowed(state => state.releases.put("1.0", Release {
    ..good,
    systems: ["unknown"],
  }))
}

test "nothing that a model or a release refers to is removed" {
  expect is_allowed(state => state.systems.remove("spare"))
  expect not is_allowed(state => state.systems.remove(each("of_model", "of_release")))
  expect is_allowed(state => state.models.remove("spare"))
  expect not is_allowed(state => state.models.remove("used"))
  expect not is_allowed(state => state.files.remove("released"))
}

test "an incident never changes, and keeps its credential" {
  expect is_allowed(state => state.incidents.put("another", theft_of("spare")))
  expect not is_allowed(state => state.incidents.put("theft", theft_of("spare")))
  expect not is_allowed(state => state.incidents.put("another", theft_of("unknown")))
  expect not is_allowed(state => state.credentials.remove("stolen"))
}

test "a revocation can be recorded, moved earlier or deleted, but not moved later" {
  expect is_allowed(state => revoke(edit state, "spare", Moment.epoch() + 1h))
  expect is_allowed(state => revoke(edit state, "stolen", Moment.epoch() - 1us))
  expect is_allowed(state => revoke(edit state, "stolen", none))
  expect not is_allowed(state => revoke(edit state, "stolen", Moment.epoch() + 1us))
}

test "each table can be filled to its quota, and no further" {
  extra = each(0, 1)
  sample = sample_state()
  credential = sample.credentials.get("spare") else panic("the sample has it")
  system = System { accepts: [], timestamp_authorities: [] }
  allowed = [
    is_allowed(
      state => for i in state.credentials.size()..1000 + extra {
        state.credentials.put("{i}", credential)
      }
    ),
    is_allowed(
      state => for i in state.systems.size()..50 + extra { state.systems.put("{i}", system) }
    ),
    is_allowed(
      state => for i in state.files.size()..100_000 + extra {
        state.files.put("{i}", signed_file("used", [], 0))
      }
    ),
    is_allowed(
      state => for i in state.models.size()..5000 + extra {
        state.models.put("{i}", Model { name: "M", systems: [] })
      }
    ),
    is_allowed(
      state => for i in state.releases.size()..10_000 + extra {
        state.releases.put("{i}", sample_release())
      }
    ),
    is_allowed(
      state => for i in state.incidents.size()..10_000 + extra {
        state.incidents.put("{i}", theft_of("stolen"))
      }
    ),
    is_allowed(state => state.link_count = 1_000_000 + extra),
  ]

  expect allowed.all(is_ok => is_ok == (extra == 0))
}

test "links are counted as files and releases come and go" {
  var before = State {}, after = sample_state()
  after.count_links(before)
  expect after.link_count == 2

  before = copy after
  after.releases.remove("1.0")
  after.count_links(before)
  expect after.link_count == 1
}

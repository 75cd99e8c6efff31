import ./records { Evidence, Id, SuspectedTheft, UnauthorizedSigning }
import ./samples { credential, day, timestamp }

fn signed(on_day: Int?) -> Evidence {
  :unauthorized_signing(UnauthorizedSigning { timestamp: on_day.map(number => timestamp(number)) })
}

// Each incident is reported on day 80, and its id is its position.
fn state_with(incidents: [(Id, Evidence)]) -> State {
  var state = State {}
  for at, (id, evidence) in incidents {
    state.incidents.put("{at}", Incident {
      credential: id,
      evidence,
      note: "",
      reported_at: day(80),
    })
  }

  state
}

fn cutoff_after(evidence: Evidence) -> Moment {
  recommend(state_with([("old", evidence)]), "old", credential()).cutoff
}

test "with no incident, a credential lasts until it expires or is revoked" {
  state = state_with([("another", signed(20))])
  expect recommend(state, "old", credential())
    == Recommendation { cutoff: day(100), basis: :expiry, revocation_misses: [] }
  expect recommend(state, "old", Credential { ..credential(), revoked_from: day(50) })
    == Recommendation { cutoff: day(50), basis: :revocation, revocation_misses: [] }
}

test "the earliest incident sets the cutoff, even if a later revocation is recorded" {
  state = state_with([("old", signed(60)), ("old", signed(40)), ("old", signed(50))])
  expect recommend(state, "old", Credential { ..credential(), revoked_from: day(45) })
    == Recommendation { cutoff: day(40), basis: :incident, incident: "1", revocation_misses: ["1"] }
}

// A signing with no timestamp, or with one in the future, is shut out from when it was reported.
expect cutoff_after(signed(none)) == day(80)
expect cutoff_after(signed(90)) == day(80)

expect cutoff_after(signed(5)) == day(5)  // before the credential's life began
expect cutoff_after(:suspected_theft(SuspectedTheft { since: day(30) })) == day(30)

test "a cutoff covers the incidents from its own moment on" {
  var state = state_with([("old", signed(40)), ("old", signed(50)), ("another", signed(20))])
  expect incidents_not_covered(state, "old", day(40)).is_empty()
  expect incidents_not_covered(state, "old", day(40) + 1us) == ["0"]
  expect incidents_not_covered(state, "old", day(60)) == ["0", "1"]

  state.credentials.put("old", Credential { ..credential(), revoked_from: day(45) })
  expect incidents_not_covered(state, "old", day(60)) == ["0"]
}

import ./records { Evidence, SuspectedTheft }
import ./samples { credential, day, state_with, unauthorized }

fn cutoff_after(evidence: Evidence) -> Moment {
  recommend(state_with([("old", evidence)]), "old", credential()).cutoff
}

test "with no incident, a credential lasts until it expires or is revoked" {
  state = state_with([("another", unauthorized(20))])
  expect recommend(state, "old", credential())
    == Recommendation { cutoff: day(100), basis: :expiry, revocation_misses: [] }
  expect recommend(state, "old", Credential { ..credential(), revoked_from: day(50) })
    == Recommendation { cutoff: day(50), basis: :revocation, revocation_misses: [] }
}

test "the earliest incident sets the cutoff, even if a later revocation is recorded" {
  state =
    state_with([("old", unauthorized(60)), ("old", unauthorized(40)), ("old", unauthorized(50))])
  expect recommend(state, "old", Credential { ..credential(), revoked_from: day(45) })
    == Recommendation { cutoff: day(40), basis: :incident, incident: "1", revocation_misses: ["1"] }
}

// A signing with no timestamp, or with one in the future, is shut out from when it was reported.
expect cutoff_after(unauthorized(none)) == day(80)
expect cutoff_after(unauthorized(90)) == day(80)

expect cutoff_after(unauthorized(5)) == day(5)  // before the credential's life began
expect cutoff_after(:suspected_theft(SuspectedTheft { since: day(30) })) == day(30)

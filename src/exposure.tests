import ./samples { credential, day, state_with, unauthorized }

test "a cutoff covers the incidents from its own moment on" {
  var state = state_with([
    ("old", unauthorized(40)),
    ("old", unauthorized(50)),
    ("another", unauthorized(20)),
  ])
  expect incidents_not_covered(state, "old", day(40)).is_empty()
  expect incidents_not_covered(state, "old", day(40) + 1us) == ["0"]
  expect incidents_not_covered(state, "old", day(60)) == ["0", "1"]

  state.credentials.put("old", Credential { ..credential(), revoked_from: day(45) })
  expect incidents_not_covered(state, "old", day(60)) == ["0"]
}

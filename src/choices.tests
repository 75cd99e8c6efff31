import time
import ./catalog { Catalog }
import ./meaning { Question }
import ./records { Id, Model, Release, System, Timestamp }
import ./samples { add_file, add_release, base_state, day, signing, system }
import ./state { State }

// Describes each choice, for a cutoff of "old" on day 30.
fn choices_for(
  state: State,
  new_signing: Signing = signing("new", 50),
  skipped: List<Text> = [],
) -> List<Text> {
  catalog = Catalog.of(state)
  forecast = Forecast(catalog, Question { credential: "old", at: day(60) })
  decide(forecast, day(30), new_signing, Set.of(skipped)).map(((need, choice)) => match choice {
    :rescued_by(at) =>
      "{need.model} {need.system}: {catalog.files[catalog.releases[at].package].id}"
    :unrescued(reason) => "{need.model} {need.system}: {reason.name}"
  })
}

// Records a package, and releases it for the laser.
fn add_package(
  edit state: State,
  id: Id,
  take signings: List<Signing>,
  take contains: List<Id> = [],
) {
  add_file(edit state, id, signings, contains)
  add_release(edit state, id, "laser")
}

test "the newest release has the latest of its package's own timestamps, from any authority" {
  var state = base_state()
  add_package(edit state, "unstamped", [signing("old", none)])
  add_package(edit state, "m", [signing("old", -30_000)])
  expect choices_for(state) == ["laser win: m"]

  add_file(edit state, "late.sys", [signing("old", 59)])
  add_package(edit state, "z", [signing("old", 40)], ["late.sys"])
  add_package(edit state, "k", [signing("old", 35), signing("old", 45), signing("old", none)])
  expect choices_for(state) == ["laser win: k"]

  unlisted = Timestamp { authority: "Nobody", time: day(46) }
  add_package(edit state, "a", [Signing { ..signing("old", none), timestamp: unlisted }])
  expect choices_for(state) == ["laser win: a"]
}

test "a release's own date comes before its timestamps, and one with neither is from the year 0" {
  var state = base_state()
  add_package(edit state, "a", [signing("old", 40)])
  add_package(edit state, "m", [signing("old", none)])
  add_package(edit state, "z", [signing("old", 50)])
  year_0 = time.parse("0000-01-01T00:00:00Z") else panic("a typo")
  for (of_a, of_z, newest) in [
    (day(35), day(34), "a"),
    (year_0, year_0, "z"),
    (year_0 + 1us, year_0, "a"),
  ] {
    expect state.releases.update("a-laser-win", release => release.released_at = of_a)
    expect state.releases.update("z-laser-win", release => release.released_at = of_z)
    expect choices_for(state) == ["laser win: {newest}"]
  }
}

test "a tie goes to the id that sorts last" {
  var state = base_state()
  stamped = each(none, some(40))
  for id in ["v10", "v9", "V99"] { add_package(edit state, id, [signing("old", stamped)]) }
  expect choices_for(state) == ["laser win: v9"]
}

test "a pair with no release says so, even if its system wouldn't accept the signing" {
  var state = base_state()
  state.systems.put("closed", System { ..system(), accepts: [] })
  for id in ["laser", "inkjet"] {
    state.models.put(id, Model { name: id, systems: ["win", "closed"] })
  }

  add_package(edit state, "a", [signing("old", 40)])
  add_release(edit state, "a", "laser", "closed")
  expect choices_for(state) == [
    "inkjet closed: no_release",
    "inkjet win: no_release",
    "laser closed: not_accepted",
    "laser win: a",
  ]

  expect choices_for(state, skipped: ["inkjet", "laser"]) == [
    "inkjet closed: no_release",
    "inkjet win: no_release",
    "laser closed: not_accepted",
    "laser win: skipped",
  ]
}

test "the cutoff applies to a new signing by the same credential" {
  var state = base_state()
  add_package(edit state, "a", [signing("old", 40)])
  expect choices_for(state, signing("old", 29)) == ["laser win: a"]
  expect choices_for(state, signing("old", 30)) == ["laser win: not_accepted"]
}

test "a skipped model gets the newest release that's kept for another model on its system" {
  var state = base_state()
  state.systems.put("mac", system())
  state.models.put("laser", Model { name: "laser", systems: ["win", "mac"] })
  add_package(edit state, "own", [signing("old", 50)])
  for (package, on_day, other) in [("v1", 40, Id("copier")), ("v2", 45, Id("inkjet"))] {
    add_file(edit state, package, [signing("old", on_day)])
    state.models.put(other, Model { name: other, systems: ["win"] })
    state.releases.put(package, Release {
      package: Id(package),
      models: ["laser", other],
      systems: ["win", "mac"],
    })
  }

  expect choices_for(state)[2..] == ["laser mac: v2", "laser win: own"]
  expect choices_for(state, skipped: ["laser"])
    == ["copier win: v1", "inkjet win: v2", "laser mac: skipped", "laser win: v2"]
  expect choices_for(state, skipped: ["laser", "inkjet"])
    == ["copier win: v1", "inkjet win: skipped", "laser mac: skipped", "laser win: v1"]
  expect choices_for(state, skipped: ["laser", "inkjet", "copier"])[3] == "laser win: skipped"
}

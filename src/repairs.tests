import ./catalog { Catalog }
import ./meaning { Question }
import ./records { System }
import ./samples { add_file, add_release, base_state, day, signing, system }
import ./state { State }

// For a cutoff of "old" on day 30.
fn repairs_for(state: State) -> List<Repair> {
  catalog = Catalog.of(state)
  list(Forecast(catalog, Question { credential: "old", at: day(60) }), day(30))
}

test "a broken file is signed once, and then each package around it" {
  var state = base_state()
  add_file(edit state, "z.sys", [signing("old", 40)])
  add_file(edit state, "fine.dll", [signing("old", 20)])
  add_file(edit state, "unreleased.sys", [signing("old", 40)])
  add_file(edit state, "m.cab", [signing("new", 50)], ["fine.dll", "z.sys"])
  add_file(edit state, "a.exe", [signing("new", 50)], ["m.cab", "z.sys"])
  add_release(edit state, "a.exe", "laser")
  expect repairs_for(state) == [
    Repair { file: "z.sys", fails_on: ["win"], after: [] },
    Repair { file: "m.cab", fails_on: ["win"], after: ["z.sys"] },
    Repair { file: "a.exe", fails_on: ["win"], after: ["m.cab", "z.sys"] },
  ]
}

test "a file is repaired only for the systems that it's released for" {
  var state = base_state()
  state.systems.put("wary", System { ..system(), timestamp_authorities: [] })
  add_file(edit state, "a.exe", [signing("old", 20)])
  add_release(edit state, "a.exe", "laser")
  expect repairs_for(state).is_empty()

  add_release(edit state, "a.exe", "laser", "wary")
  expect repairs_for(state) == [Repair { file: "a.exe", fails_on: ["wary"], after: [] }]
}

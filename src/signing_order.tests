import ./meaning { Question }
import ./records { System }
import ./samples { add_file, base_state, day, signing, system }
import ./state { State }

// "wary" takes no timestamps, so after the cutoff it accepts nothing that "old" signed.
fn two_systems() -> State {
  var state = base_state()
  state.systems.put("wary", System { ..system(), timestamp_authorities: [] })
  state
}

// Describes each step's files, for a cutoff of "old" on day 30. A goal is a package and a system.
fn steps_for(state: State, wanted: List<(Str, Str)>) -> List<Text> {
  catalog = Catalog.of(state)
  goals = wanted.map(((package, system_id)) => Goal {
    package: catalog.files.find_where(file => file.id == package) else panic("no such file"),
    systems: [system_id],
  })

  steps = list(Forecast(catalog, Question { credential: "old", at: day(60) }), day(30), goals)
  steps.map(files => files.map(it => "{it.file}({it.after.join(" ")})").join(" "))
}

test "a shared file is signed once, in the first step that needs it" {
  var state = base_state()
  add_file(edit state, "core", [signing("old", 40)])
  add_file(edit state, "font", [signing("old", 20)])
  add_file(edit state, "unwanted", [signing("old", 40)])
  add_file(edit state, "a", [signing("new", 40)], ["font", "core"])
  add_file(edit state, "b", [signing("old", 40)], ["core"])
  expect steps_for(state, [("b", "win"), ("a", "win")]) == ["core() b(core)", "a(core)"]
}

test "a step has no files if its package is in an earlier one" {
  var state = base_state()
  add_file(edit state, "inner", [signing("old", 40)])
  add_file(edit state, "outer", [signing("old", 40)], ["inner"])
  expect steps_for(state, [("outer", "win"), ("inner", "win"), ("outer", "win")])
    == ["inner() outer(inner)", "", ""]
}

test "a file that only a later step needs moves up if an earlier one's `after` reaches it" {
  var state = two_systems()
  add_file(edit state, "font", [signing("old", 20)])
  add_file(edit state, "a", [signing("old", 40)], ["font"])
  add_file(edit state, "b", [signing("old", 40)], ["font"])
  expect steps_for(state, [("a", "win"), ("b", "wary")]) == ["font() a(font)", "b(font)"]
}

test "it stays in the later step if the earlier one has it inside a file that isn't signed" {
  var state = two_systems()
  add_file(edit state, "font", [signing("old", 20)])
  add_file(edit state, "cab", [signing("old", 20)], ["font"])
  add_file(edit state, "a", [signing("old", 40)], ["cab"])
  add_file(edit state, "b", [signing("old", 40)], ["font"])
  expect steps_for(state, [("a", "win"), ("b", "wary")]) == ["a()", "font() b(font)"]
}

import ./meaning { Question }
import ./samples { add_file, base_state, day, signing }
import ./state { State }

// On day 60, with "old" as the credential in question.
fn survival_of(state: State, id: Str) -> Survival {
  catalog = Catalog.of(state)
  at = catalog.files.find_where(file => file.id == id) else panic("no such file")
  of_files(catalog, "win", Question { credential: "old", at: day(60) })[at]
}

test "a file lasts as long as its best signing" {
  var state = base_state()
  add_file(edit state, "twice", [signing("old", 30), signing("old", 20), signing("old", 5)])
  add_file(edit state, "dual", [signing("old", 30), signing("new", 40)])
  add_file(edit state, "unstamped", [signing("old", none)])
  add_file(edit state, "unsigned", [])
  expect survival_of(state, "twice") == :if_cutoff_after(day(20))
  expect survival_of(state, "dual") == :always
  expect survival_of(state, "unstamped") == :if_cutoff_after(day(60))
  expect survival_of(state, "unsigned") == :not_at_all
}

test "a package lasts as long as the worst file at any depth, whatever order the ids are in" {
  var state = base_state()
  add_file(edit state, "z", [signing("old", 40)])
  add_file(edit state, "y", [signing("old", 20)])
  add_file(edit state, "b", [signing("new", 50)], ["y", "z"])
  add_file(edit state, "a", [signing("old", 30)], ["b"])
  add_file(edit state, "wrapper", [], ["a"])
  expect survival_of(state, "a") == :if_cutoff_after(day(40))
  expect survival_of(state, "wrapper") == :not_at_all
}

expect not Survival.if_cutoff_after(day(20)).under(day(20))
expect Survival.if_cutoff_after(day(20)).under(day(20) + 1us)

import ./meaning { Question }
import ./samples { add_file, add_release, base_state, day, signing, system }

test "a model lasts as long as its best release for that system" {
  var state = base_state()
  state.systems.put("mac", system())
  add_file(edit state, "v1", [signing("old", 20)])
  add_file(edit state, "v2", [signing("old", 40)])
  add_file(edit state, "v3", [signing("new", 50)])
  for package in ["v2", "v1"] { add_release(edit state, package, "laser") }
  add_release(edit state, "v3", "laser", "mac")
  add_release(edit state, "v3", "inkjet", "mac")

  catalog = Catalog.of(state)
  forecast = Forecast(catalog, Question { credential: "old", at: day(60) })
  expect forecast.models_on("win").of_model("laser") == :if_cutoff_after(day(20))
  expect forecast.models_on("mac").of_model("laser") == :always
  expect forecast.models_on("win").of_model("inkjet") == :not_at_all
}

// Plans that leave some models for later.
import json
import server/scenarios { Reply }
import ./client {
  PlanQuery, StepBody, expect_created, files_of_first_step, get_impact, get_plan, is_refused,
  put_file, put_model, put_release, rows_of, send_step, with_server,
}
import ./stolen_credential {
  a_not_accepted, d_no_release, plan_of, record_drivers, record_theft, step_a, step_b,
}

with scenarios

// The theft strands p1 and p2, which share the release p-1, and q, whose q-1 shares a file with it.
// It strands a too, on win7, where "new" isn't accepted. c keeps its driver, and d never had one.
fn record_models_to_skip() {
  record_theft()
  expect_created(put_file("ui.dll", "old", "2024-07-01"))
  for id in ["p.exe", "q.exe"] {
    expect_created(put_file(id, "old", "2024-07-01", ["ui.dll"]))
  }

  for id in ["p1", "p2", "q"] { expect_created(put_model(id, ["win11"])) }
  expect_created(put_release("p-1", "p.exe", ["p1", "p2"], ["win11"]))
  expect_created(put_release("q-1", "q.exe", ["q"], ["win11"]))

  expect_created(put_file("core.dll", "old", "2024-02-01"))
  expect_created(put_file("a1.exe", "old", "2024-03-01", ["core.dll"]))
  expect_created(put_file("c0.exe", "old", "2023-06-01"))
  expect_created(put_model("a", ["win7"]))
  for id in ["c", "d"] { expect_created(put_model(id, ["win11"])) }
  expect_created(put_release("a-1", "a1.exe", ["a"], ["win7"]))
  expect_created(put_release("c-0", "c0.exe", ["c"], ["win11"]))
}

const step_p =
  `{"release":"p-1","rescues":[{"model":"p1","system":"win11"},{"model":"p2","system":"win11"}],`
    + `"systems":["win11"],"files":[{"file":"ui.dll","after":[]},{"file":"p.exe","after":["ui.dll"]}]}`

const step_q = `{"release":"q-1","rescues":[{"model":"q","system":"win11"}],`
  + `"systems":["win11"],"files":[{"file":"q.exe","after":["ui.dll"]}]}`

const step_q_alone = `{"release":"q-1","rescues":[{"model":"q","system":"win11"}],`
  + `"systems":["win11"],"files":[{"file":"ui.dll","after":[]},{"file":"q.exe","after":["ui.dll"]}]}`

fn skipped_on(system_id: Str, model: Str) -> Text {
  json.object().put("model", model).put("system", system_id).put("reason", "skipped").finish()
}

fn plan_skipping(ids: Text) -> Reply { get_plan("old", PlanQuery { skip: ids }) }

test "a skipped model gets no step, and a file that's still needed moves to the next one" {
  with_server(() => {
    record_models_to_skip()
    whole = plan_of([step_p, step_q], [a_not_accepted, d_no_release])
    expect get_plan("old").body == whole

    left: List<Text> = [
      a_not_accepted,
      d_no_release,
      skipped_on("win11", "p1"),
      skipped_on("win11", "p2"),
    ]
    for ids in ["p1,p2", "p2,p1", "p1%2Cp2"] {
      expect plan_skipping(ids).body == plan_of([step_q_alone], left)
    }

    expect plan_skipping("p1,p2,q").body == plan_of([], left + [skipped_on("win11", "q")])
    expect plan_skipping("a,c,d").body == whole
    expect get_plan("old").body == whole
  })
}

test "a file that only a skipped model needs isn't signed" {
  with_server(() => {
    record_models_to_skip()
    query = PlanQuery { replacement: "legacy" }
    older = `{"release":"a-1","rescues":[{"model":"a","system":"win7"}],"systems":["win7"],`
      + `"files":[{"file":"core.dll","after":[]},{"file":"a1.exe","after":["core.dll"]}]}`
    expect get_plan("old", query).body == plan_of([step_p, older, step_q], [d_no_release])
    expect get_plan("old", PlanQuery { ..query, skip: "a" }).body
      == plan_of([step_p, step_q], [skipped_on("win7", "a"), d_no_release])
  })
}

test "a skipped model that shares another's step is rescued by it" {
  with_server(() => {
    record_models_to_skip()
    plan = plan_skipping("p1,q")
    expect plan.body == plan_of([step_p], [a_not_accepted, d_no_release, skipped_on("win11", "q")])

    expect_created(send_step("p-1", StepBody { files: files_of_first_step(plan) }))
    expect get_plan("old").body == plan_of([step_q_alone], [a_not_accepted, d_no_release])
  })
}

test "once an older release serves a skipped model, no plan offers it the newer one" {
  with_server(() => {
    record_theft()
    for id in ["j", "k"] { expect_created(put_model(id, ["win11"])) }
    expect_created(put_file("j1.exe", "old", "2024-07-01"))
    expect_created(put_file("j2.exe", "old", "2025-07-01"))
    expect_created(put_release("j-1", "j1.exe", ["j", "k"], ["win11"]))
    expect_created(put_release("j-2", "j2.exe", ["j"], ["win11"]))
    whole = get_plan("old")
    expect rows_of(whole, "steps", ["release"]) == ["j-1", "j-2"]
    expect rows_of(whole, "steps.0.rescues", ["model"]) == ["k"]
    expect rows_of(whole, "steps.1.rescues", ["model"]) == ["j"]

    plan = plan_skipping("j")
    expect rows_of(plan, "steps", ["release"]) == ["j-1"]
    expect rows_of(plan, "steps.0.rescues", ["model"]) == ["j", "k"]
    expect_created(send_step("j-1", StepBody { suffix: "-r6", files: files_of_first_step(plan) }))
    expect get_plan("old").body == plan_of([], [])
  })
}

test "a plan that skips models can be recorded, and they can be rescued later" {
  with_server(() => {
    record_models_to_skip()
    files = files_of_first_step(plan_skipping("p1,p2"))
    reply = send_step("q-1", StepBody { files })
    expect reply.status() == 201 and reply.text_at("id") == "q-1-r1"
    expect get_plan("old").body == plan_of([step_p], [a_not_accepted, d_no_release])
  })
}

test "skip has to be 1 to 200 different models that are recorded" {
  with_server(() => {
    record_theft()
    for id in ["p1", "p2"] { expect_created(put_model(id, ["win11"])) }
    most = List.filled_by(200, number => "m{number}").join(",")
    for (ids, status) in [
      ("p1,nobody", 422),
      ("P1", 422),
      (most, 422),
      ("{most},p1", 400),
      ("", 400),
      ("%20", 400),
      ("p1,,p2", 400),
      ("p1,", 400),
      ("p1,%20p2", 400),
      ("x".repeat(101), 400),
      ("p1,p1", 400),
      ("nobody,nobody", 400),
      ("p1&skip=p2", 400),
    ] {
      expect is_refused(plan_skipping(ids), status, "skip")
    }

    expect get_impact("old", "skip=p1").status() == 400
    expect get_plan("nobody", PlanQuery { skip: "nobody" }).status() == 404
    expect is_refused(
      get_plan("old", PlanQuery { replacement: "old", skip: "nobody" }),
      422,
      "skip",
    )
  })
}

test "200 models with the longest ids can be skipped" {
  with_server(() => {
    record_theft()
    record_drivers()
    ids = List.filled_by(200, number => number.zero_pad(100))
    for id in ids { expect_created(put_model(id, ["win11"])) }
    expect_created(put_release("long", "c1.exe", ids, ["win11"]))
    expect plan_skipping(ids.join("%2C")).body == plan_of(
      [step_b, step_a],
      ids.map(id => skipped_on("win11", id)) + [a_not_accepted, d_no_release],
    )
  })
}

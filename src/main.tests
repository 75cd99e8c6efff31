// These tests run the real server on a simulated network, disk and clock, which starts at
// 2027-03-01.
import json { Json }
import tasks
import time
import server/access_test { Customer }
import server/request_search
import server/scenarios {
  Reply, TestClient, anonymous, as_user, kill, move_clock, power_loss, start, wait,
}

with scenarios

fn with_server(scene: fn()) {
  tokens = [
    "EDITOR_TOKENS=ann:ann-0123456789abcdef,bo:bo-0123456789abcdef",
    "READER_TOKENS=rae:rae-0123456789abcdef",
  ]

  scenarios.run(main, settings: tokens, scene)
}

fn signed_in(name: Str) -> TestClient {
  as_user(name).with_header("authorization", "Bearer {name}-0123456789abcdef")
}

fn editor() -> TestClient { signed_in("ann") }
fn reader() -> TestClient { signed_in("rae") }

const credential =
  `{"issuer":"Root CA","valid_from":"2020-01-01T00:00:00Z","expires_at":"2030-01-01T00:00:00Z"}`

fn put_revocation(id: Str, day: Str) -> Reply {
  editor().put("/credentials/{id}/revocation", `{"cutoff":"` + day + `T00:00:00Z"}`)
}

fn revoke(id: Str, day: Str) -> Int { put_revocation(id, day).status() }

const system_table =
  `{"accepts":[{"issuer":"Root CA","digest":"sha256"}],"timestamp_authorities":["Clock Co"]}`

fn timestamp_on(day: Str) -> Text { `{"authority":"Clock Co","time":"` + day + `T00:00:00Z"}` }

// Records a file with one signing, which has a timestamp unless `day` is none.
fn put_file(id: Str, signer: Str, day: Str?, contains: List<Text> = []) -> Reply {
  timestamp = if day is some(stamped) { timestamp_on(stamped) } else { "null" }
  signing = `{"credential":"` + signer + `","digest":"sha256","timestamp":` + timestamp + "}"
  editor()
    .put("/files/{id}", `{"signings":[` + signing + `],"contains":` + json.encode(contains) + "}")
}

fn put_model(id: Str, systems: List<Text>) -> Reply {
  editor().put("/models/{id}", json.object().put("name", id).put("systems", systems).finish())
}

fn put_release(id: Str, package: Str, models: List<Text>, systems: List<Text>) -> Reply {
  body = json.object().put("package", package).put("models", models).put("systems", systems)
  editor().put("/releases/{id}", body.finish())
}

// The body that reports an unauthorized signing, which has a timestamp unless `day` is none.
fn unauthorized(signer: Str, day: Str?) -> Text {
  timestamp = if day is some(stamped) { timestamp_on(stamped) } else { "null" }
  evidence = `{"kind":"unauthorized_signing","timestamp":` + timestamp + "}"
  `{"credential":"` + signer + `","evidence":` + evidence + "}"
}

fn put_new(path: Str, body: Str) { expect editor().put(path, body).status() == 201 }

// "old" was stolen in 2024. Only win11 accepts "new", and both systems accept "legacy".
fn record_theft() {
  for (id, issuer, year) in [("old", "CA", 2020), ("legacy", "CA", 2025), ("new", "New CA", 2025)] {
    life = json.object()
      .put("valid_from", "{year}-01-01T00:00:00Z")
      .put("expires_at", "2090-01-01T00:00:00Z")
    put_new("/credentials/{id}", life.put("issuer", issuer).finish())
  }

  win7 = system_table.replace("Root CA", "CA")
  put_new("/systems/win7", win7)
  put_new("/systems/win11", win7.replace("}]", `},{"issuer":"New CA","digest":"sha256"}]`))
  put_new(
    "/incidents/theft",
    `{"credential":"old","evidence":{"kind":"suspected_theft","since":"2024-01-01T00:00:00Z"}}`,
  )

  _ = put_file("font.dll", "old", "2023-01-01")
  _ = put_file("core.dll", "old", "2024-02-01")
  _ = put_file("b.sys", "old", "2024-04-01")
  _ = put_file("a1.exe", "old", "2024-03-01", ["core.dll"])
  _ = put_file("a2.exe", "old", "2024-06-01", ["core.dll", "font.dll"])
  _ = put_file("b1.exe", "old", "2024-04-01", ["b.sys", "core.dll"])
  _ = put_file("c0.exe", "old", "2023-06-01")
  _ = put_file("c1.exe", "old", "2024-05-01")

  _ = put_model("a", ["win7", "win11"])
  for id in ["b", "bx", "c", "d"] { _ = put_model(id, ["win11"]) }
  _ = put_release("a-1", "a1.exe", ["a"], ["win7", "win11"])
  _ = put_release("a-2", "a2.exe", ["a"], ["win11"])
  _ = put_release("b-1", "b1.exe", ["b", "bx"], ["win11"])
  _ = put_release("c-0", "c0.exe", ["c"], ["win11"])
  expect put_release("c-1", "c1.exe", ["c"], ["win11"]).status() == 201
}

const rescue_query =
  "with=new&digest=sha256&authority=Clock%20Co&signed_at=2026-01-01&at=2027-01-01"

fn plan_for(query: Str) -> Reply { reader().get("/credentials/old/rescue?{query}") }

fn record_unstamped_driver() {
  _ = put_file("e.exe", "legacy", none)
  _ = put_model("e", ["win11"])
  expect put_release("e-1", "e.exe", ["e"], ["win11"]).status() == 201
}

const files_a = `[{"file":"a2.exe","after":["core.dll"]}]`
const files_b = `[{"file":"b.sys","after":[]},{"file":"core.dll","after":[]},{"file":"b1.exe","after":["b.sys","core.dll"]}]`

// A step for win11, which "new" signed on 2026-01-01.
fn step_body(suffix: Str, signed_files: Str) -> Text {
  signing = `{"credential":"new","digest":"sha256","timestamp":` + timestamp_on("2026-01-01") + "}"
  `{"suffix":"`
    + suffix
    + `","signing":`
    + signing
    + `,"systems":["win11"],"files":`
    + signed_files
    + "}"
}

fn send_step(release: Str, body: Str) -> Reply {
  editor().post("/releases/{release}/reissue", body)
}

fn files_and_releases() -> Text { reader().get("/files").body + reader().get("/releases").body }

// Goes on from a recorded rescue. p-1 and q-1 share a file, and p-1 is for two models.
fn record_models_to_skip() {
  record_theft()
  expect send_step("b-1", step_body("-r1", files_b)).status() == 201
  expect send_step("a-2", step_body("-r1", files_a)).status() == 201

  _ = put_file("ui.dll", "old", "2024-07-01")
  for id in ["p.exe", "q.exe"] { _ = put_file(id, "old", "2024-07-01", ["ui.dll"]) }
  for id in ["p1", "p2", "q"] { _ = put_model(id, ["win11"]) }
  _ = put_release("p-1", "p.exe", ["p1", "p2"], ["win11"])
  expect put_release("q-1", "q.exe", ["q"], ["win11"]).status() == 201
}

fn plan_skipping(ids: Str) -> Reply { plan_for("{rescue_query}&skip={ids}") }

fn suspect_theft(id: Str, stolen: Str, since: Str) {
  evidence = json.object().put("kind", "suspected_theft").put("since", "{since}T00:00:00Z")
  report = json.object().put("credential", stolen).object("evidence", evidence)
  put_new("/incidents/{id}", report.finish())
}

fn signing_on(day: Str, signer: Str) -> Text {
  `{"credential":"` + signer + `","digest":"sha256","timestamp":` + timestamp_on(day) + "}"
}

// Goes on from a plan that skipped p1 and p2. Both "x" and "y" signed m's only driver, and "x" was
// stolen before that.
fn record_twice_signed_driver() {
  record_models_to_skip()
  expect send_step("q-1", step_body("-r3", plan_skipping("p1,p2").json_at("steps.0.files")))
      .status()
    == 201
  record_unstamped_driver()

  for id in ["x", "y", "spare"] {
    put_new("/credentials/{id}", credential.replace("Root CA", "CA").replace("2030", "2090"))
  }

  both = ["x", "y"].map(signer => signing_on("2025-01-01", signer))
  put_new("/files/m.exe", `{"signings":[` + both.join(",") + "]}")
  _ = put_model("m", ["win11"])
  _ = put_release("m-1", "m.exe", ["m"], ["win11"])
  suspect_theft("x-theft", "x", "2024-06-01")
}

fn report_on(id: Str, report: Str) -> Reply {
  query = if report == "rescue" { rescue_query } else { "at=2027-01-01" }
  reader().get("/credentials/{id}/{report}?{query}")
}

// Returns some fields of each item in one of the reply's lists, with spaces between.
fn rows_of(reply: Reply, list: Str, fields: List<Text>) -> List<Text> {
  List.filled_by(reply.int_at("{list}.size"), at => {
    fields.map(field => reply.json_at("{list}.{at}.{field}").replace(`"`, "")).join(" ")
  })
}

// Reissues a release whose package has nothing inside, as signed on 2026-01-01.
fn reissue_by(signer: Str, release: Str, package: Str) -> Reply {
  body = step_body("-r4", `[{"file":"` + package + `","after":[]}]`)
  send_step(release, body.replace(`"new"`, json.quote(signer)))
}

// u-1, from 2024, is for g and h, and g-9, from 2025, is for g. "spare" signs both again on one
// day, and is then stolen too.
fn record_stolen_reissues() {
  record_twice_signed_driver()
  suspect_theft("y-theft", "y", "2024-09-01")
  expect reissue_by("y", "m-1", "m.exe").status() == 201
  expect revoke("x", "2024-06-01") == 201
  suspect_theft("x-earlier", "x", "2024-02-01")

  for id in ["g", "h"] { _ = put_model(id, ["win11"]) }
  _ = put_file("u.exe", "old", "2024-07-01")
  _ = put_file("g9.exe", "old", "2025-07-01")
  _ = put_release("u-1", "u.exe", ["g", "h"], ["win11"])
  _ = put_release("g-9", "g9.exe", ["g"], ["win11"])
  for status in [201, 200] {
    expect reissue_by("spare", "u-1", "u.exe").status() == status
    expect reissue_by("spare", "g-9", "g9.exe").status() == status
  }

  suspect_theft("spare-theft", "spare", "2025-12-01")
}

fn released_at(id: Str) -> Text { reader().get("/releases/{id}").text_at("released_at") }

test "signing an old release again doesn't make it the newest" {
  with_server(() => {
    record_stolen_reissues()
    kill()
    start([])
    plan = report_on("spare", "rescue")
    expect rows_of(plan, "steps", ["release"]) == ["p-1", "g-9-r4", "m-1-r4", "u-1-r4"]
    expect rows_of(plan, "steps.1.rescues", ["model"]) == ["g"]
    expect rows_of(plan, "steps.3.rescues", ["model"]) == ["h"]
    expect released_at("u-1-r4") == "2024-07-01T00:00:00.000Z"
    expect released_at("g-9-r4") == "2025-07-01T00:00:00.000Z"
    expect not reader().get("/releases/u-1").contains("released_at")
  })
}

test "a PUT sets, changes or drops a release's date" {
  with_server(() => {
    record_stolen_reissues()
    undated = report_on("spare", "rescue")
    dated = `{"package":"u.exe","models":["g","h"],"systems":["win11"],"released_at":"$"}`
    for day in ["2080-01-01", "2025-08-01"] {
      expect editor().put("/releases/u-1", dated.replace("$", "{day}T00:00:00Z")).status() == 200
      expect released_at("u-1") == "{day}T00:00:00.000Z"
    }

    plan = report_on("spare", "rescue")
    expect rows_of(plan, "steps", ["release"]) == ["p-1", "u-1", "m-1-r4"]
    expect rows_of(plan, "steps.1.rescues", ["model"]) == ["g", "h"]
    expect reissue_by("spare", "u-1", "u.exe").status() == 409  // u-1-r4 has the earlier date.
    expect editor().put("/releases/u-1", dated.replace("$", "soon")).status() == 400

    expect not put_release("u-1", "u.exe", ["g", "h"], ["win11"]).contains("released_at")
    expect report_on("spare", "rescue").body == undated.body
    expect reissue_by("new", "e-1", "e.exe").text_at("released_at") == first_time
  })
}

test "a step whose release has no date can be repeated, but can't add anything" {
  with_server(() => {
    record_theft()
    shallow = step_body("-r1", `[{"file":"b1.exe","after":[]}]`)
    expect send_step("b-1", shallow).status() == 201
    undated = put_release("b-1-r1", "b1.exe-r1", ["b", "bx"], ["win11"])
    before = files_and_releases()

    again = send_step("b-1", shallow)
    expect again.status() == 200 and again.body == undated.body
    expect send_step("b-1", shallow.replace("}]", `},{"file":"b.sys","after":[]}]`)).status() == 409
    expect files_and_releases() == before
  })
}

fn is_in_the_future(reply: Reply, field: Str) -> Bool {
  reply.status() == 422
    and reply.text_at("error") == "in_the_future"
    and reply.text_at("field") == field
}

// A file that "new" signed on 2026-01-01, and again at `second`.
fn signed_again_at(second: Moment) -> Text {
  first = signing_on("2026-01-01", "new")
  `{"signings":[` + first + "," + first.replace("2026-01-01T00:00:00Z", "{second}") + "]}"
}

test "a new file can't have a timestamp that's over a day from now" {
  with_server(() => {
    record_theft()
    far = time.parse("2080-01-01T00:00:00Z") else panic("a typo")
    field = "signings[1].timestamp.time"
    for second in [far, Clock.now() + 25h, Clock.now() + 24h + 1s] {
      expect is_in_the_future(editor().put("/files/f.exe", signed_again_at(second)), field)
    }

    expect editor().put("/files/f.exe", signed_again_at(Clock.now() + 23h)).status() == 201
    expect editor().put("/files/g.exe", signed_again_at(Clock.now() + 24h - 1ms)).status() == 201

    // This comes after the other 422s, and before a 409.
    expect put_file("h.exe", "nobody", "2080-01-01").text_at("field") == "signings[0].credential"
    expect put_file("h.exe", "new", "2080-01-01", ["nothing"]).text_at("field") == "contains[0]"
    expect is_in_the_future(editor().put("/files/f.exe", signed_again_at(far)), field)
  })
}

test "a stored file that's stamped in the future stays, and can be sent again" {
  with_server(() => {
    record_theft()
    move_clock(240h)
    body = signed_again_at(Clock.now())
    put_new("/files/f.exe", body)
    kill()
    move_clock(-240h)
    start([])

    expect editor().put("/files/g.exe", body).text_at("error") == "in_the_future"
    expect editor().put("/files/f.exe", body).status() == 200
    expect put_file("f.cab", "new", "2026-01-01", ["f.exe"]).status() == 201
  })
}

test "a plan may suppose a signing in the future, but its step isn't recorded" {
  with_server(() => {
    record_models_to_skip()
    plan = plan_for(rescue_query.replace("2026", "2080"))
    expect plan.text_at("steps.0.release") == "p-1"
    before = files_and_releases()
    body = step_body("-r5", plan.json_at("steps.0.files")).replace("2026", "2080")
    field = "signing.timestamp.time"
    expect is_in_the_future(send_step("p-1", body), field)

    // This comes after the other 422s and before a 409, even if the step has no files.
    expect send_step("p-1", body.replace("win11", "win7")).text_at("field") == "systems[0]"
    expect send_step("p-1", step_body("-r5", "[]").replace("2026", "2080")).text_at("field")
      == "files"
    for signed in [files_b, "[]"] {
      expect is_in_the_future(
        send_step("b-1", step_body("-r1", signed).replace("2026", "2080")),
        field,
      )
    }

    expect files_and_releases() == before
  })
}

const first_time = "0000-01-01T00:00:00.000Z"

// Sends each kind of record, for the two tests below to copy and vary. They find each route by
// themselves, including any that's added later.
fn set_up_group(name: Str) -> Customer {
  for id in [name, "{name}-spare"] {
    _ = editor().put("/credentials/{id}", credential)
    _ = revoke(id, "2026-01-01")
    _ = editor().put("/systems/{id}", system_table)
    _ = put_model(id, [name])
    _ = put_file("{id}.sys", name, "2024-05-01")
    _ = put_file("{id}.exe", name, none, ["{name}.sys"])
    _ = put_release(id, "{name}.exe", [name], [name])
  }

  // The access test tries each kind of evidence under the id of the first incident that's sent. An
  // incident never changes, so that id has to be free again, or the other kind only ever gets 409.
  _ = editor().put("/incidents/{name}-false-alarm", unauthorized(name, none))
  expect editor().delete("/incidents/{name}-false-alarm").status() == 204
  for id in [name, "{name}-spare"] {
    _ = editor().put("/incidents/{id}", unauthorized(name, "2023-06-01"))
  }

  _ = put_file("{name}.cab", name, none, ["{name}.sys", "{name}.exe"])
  for digest in ["sha1", "sha384", "sha512"] {
    signing = json.object().put("credential", name).put("digest", digest).finish()
    _ = editor().put("/files/{name}.{digest}", `{"signings":[` + signing + "]}")
  }

  _ = editor().put("/incidents/{name}-unstamped", unauthorized(name, none))
  theft = json.object().put("kind", "suspected_theft").put("since", "2023-01-01T00:00:00Z")
  report = json.object().put("credential", name).put("note", name).object("evidence", theft)
  expect editor().put("/incidents/{name}-theft", report.finish()).status() == 201

  _ = put_release("{name}-cab", "{name}.cab", [name], [name, "{name}-spare"])
  signed = `[{"file":"$.sys","after":[]},{"file":"$.exe","after":["$.sys"]},{"file":"$.cab","after":["$.sys","$.exe"]}]`
  for digest in ["sha1", "sha256", "sha384", "sha512"] {
    step = step_body("-{digest}", signed).replace(`"sha256"`, json.quote(digest))
    own = step.replace("new", "$").replace(`"win11"`, `"$","$-spare"`).replace("$", name)
    expect send_step("{name}-cab", own).status() == 201
  }

  Customer { people: [editor(), reader()], refused: [(reader(), "POST PUT PATCH DELETE /*")] }
}

test "a stranger sees nothing, and a reader changes nothing" {
  set_time_limit(5m)
  access_test.run(with_server, set_up_group, [:shared("/*")])
}

test "no sequence of requests breaks a rule, panics or gets a 500" (seed: request_search.Seed) {
  set_time_limit(5m)
  request_search.run(with_server, seed, set_up_group)
}

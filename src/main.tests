// These tests run the real server on a simulated network, disk and clock, which starts at
// 2027-03-01.
import json { Json }
import tasks
import time
import server/access_test { Customer }
import server/request_search
import server/scenarios {
  Reply, TestClient, anonymous, as_user, kill, move_clock, power_loss, start, wait,
}

with scenarios

fn with_server(scene: fn()) {
  tokens = [
    "EDITOR_TOKENS=ann:ann-0123456789abcdef,bo:bo-0123456789abcdef",
    "READER_TOKENS=rae:rae-0123456789abcdef",
  ]

  scenarios.run(main, settings: tokens, scene)
}

fn signed_in(name: Str) -> TestClient {
  as_user(name).with_header("authorization", "Bearer {name}-0123456789abcdef")
}

fn editor() -> TestClient { signed_in("ann") }
fn reader() -> TestClient { signed_in("rae") }

const credential =
  `{"issuer":"Root CA","valid_from":"2020-01-01T00:00:00Z","expires_at":"2030-01-01T00:00:00Z"}`

fn put_revocation(id: Str, day: Str) -> Reply {
  editor().put("/credentials/{id}/revocation", `{"cutoff":"` + day + `T00:00:00Z"}`)
}

fn revoke(id: Str, day: Str) -> Int { put_revocation(id, day).status() }

const system_table =
  `{"accepts":[{"issuer":"Root CA","digest":"sha256"}],"timestamp_authorities":["Clock Co"]}`

fn timestamp_on(day: Str) -> Text { `{"authority":"Clock Co","time":"` + day + `T00:00:00Z"}` }

// Records a file with one signing, which has a timestamp unless `day` is none.
fn put_file(id: Str, signer: Str, day: Str?, contains: List<Text> = []) -> Reply {
  timestamp = if day is some(stamped) { timestamp_on(stamped) } else { "null" }
  signing = `{"credential":"` + signer + `","digest":"sha256","timestamp":` + timestamp + "}"
  editor()
    .put("/files/{id}", `{"signings":[` + signing + `],"contains":` + json.encode(contains) + "}")
}

fn put_model(id: Str, systems: List<Text>) -> Reply {
  editor().put("/models/{id}", json.object().put("name", id).put("systems", systems).finish())
}

fn put_release(id: Str, package: Str, models: List<Text>, systems: List<Text>) -> Reply {
  body = json.object().put("package", package).put("models", models).put("systems", systems)
  editor().put("/releases/{id}", body.finish())
}

// The body that reports an unauthorized signing, which has a timestamp unless `day` is none.
fn unauthorized(signer: Str, day: Str?) -> Text {
  timestamp = if day is some(stamped) { timestamp_on(stamped) } else { "null" }
  evidence = `{"kind":"unauthorized_signing","timestamp":` + timestamp + "}"
  `{"credential":"` + signer + `","evidence":` + evidence + "}"
}

fn impact_of(query: Str) -> Reply { reader().get("/credentials/old/impact?{query}") }

fn put_new(path: Str, body: Str) { expect editor().put(path, body).status() == 201 }

// "old" was stolen in 2024. Only win11 accepts "new", and both systems accept "legacy".
fn record_theft() {
  for (id, issuer, year) in [("old", "CA", 2020), ("legacy", "CA", 2025), ("new", "New CA", 2025)] {
    life = json.object()
      .put("valid_from", "{year}-01-01T00:00:00Z")
      .put("expires_at", "2090-01-01T00:00:00Z")
    put_new("/credentials/{id}", life.put("issuer", issuer).finish())
  }

  win7 = system_table.replace("Root CA", "CA")
  put_new("/systems/win7", win7)
  put_new("/systems/win11", win7.replace("}]", `},{"issuer":"New CA","digest":"sha256"}]`))
  put_new(
    "/incidents/theft",
    `{"credential":"old","evidence":{"kind":"suspected_theft","since":"2024-01-01T00:00:00Z"}}`,
  )

  _ = put_file("font.dll", "old", "2023-01-01")
  _ = put_file("core.dll", "old", "2024-02-01")
  _ = put_file("b.sys", "old", "2024-04-01")
  _ = put_file("a1.exe", "old", "2024-03-01", ["core.dll"])
  _ = put_file("a2.exe", "old", "2024-06-01", ["core.dll", "font.dll"])
  _ = put_file("b1.exe", "old", "2024-04-01", ["b.sys", "core.dll"])
  _ = put_file("c0.exe", "old", "2023-06-01")
  _ = put_file("c1.exe", "old", "2024-05-01")

  _ = put_model("a", ["win7", "win11"])
  for id in ["b", "bx", "c", "d"] { _ = put_model(id, ["win11"]) }
  _ = put_release("a-1", "a1.exe", ["a"], ["win7", "win11"])
  _ = put_release("a-2", "a2.exe", ["a"], ["win11"])
  _ = put_release("b-1", "b1.exe", ["b", "bx"], ["win11"])
  _ = put_release("c-0", "c0.exe", ["c"], ["win11"])
  expect put_release("c-1", "c1.exe", ["c"], ["win11"]).status() == 201
}

const rescue_query =
  "with=new&digest=sha256&authority=Clock%20Co&signed_at=2026-01-01&at=2027-01-01"

fn plan_for(query: Str) -> Reply { reader().get("/credentials/old/rescue?{query}") }

const step_b =
  `{"release":"b-1","rescues":[{"model":"b","system":"win11"},{"model":"bx","system":"win11"}],`
    + `"systems":["win11"],"files":[{"file":"b.sys","after":[]},{"file":"core.dll","after":[]},`
    + `{"file":"b1.exe","after":["b.sys","core.dll"]}]}`

const step_a = `{"release":"a-2","rescues":[{"model":"a","system":"win11"}],`
  + `"systems":["win11"],"files":[{"file":"a2.exe","after":["core.dll"]}]}`

const left_stranded = `[{"model":"a","system":"win7","reason":"not_accepted"},{"model":"d","system":"win11","reason":"no_release"}]`

test "a rescue signs just what gives each stranded model a driver" {
  with_server(() => {
    record_theft()
    expect plan_for(rescue_query).body
      == `{"cutoff":"2024-01-01T00:00:00.000Z","at":"2027-01-01T00:00:00.000Z","incidents_not_covered":[],`
        + `"other_cutoffs":[],"steps":[`
        + step_b
        + ","
        + step_a
        + `],"unrescued":`
        + left_stranded
        + "}"

    late = plan_for("{rescue_query}&cutoff=2024-01-02")
    expect late.json_at("incidents_not_covered") == `["theft"]`
  })
}

test "a replacement that more systems accept rescues more" {
  with_server(() => {
    record_theft()
    reply = plan_for(rescue_query.replace("new", "legacy"))
    older = `{"release":"a-1","rescues":[{"model":"a","system":"win7"}],`
      + `"systems":["win7"],"files":[{"file":"a1.exe","after":["core.dll"]}]}`
    expect reply.json_at("steps") == "[{step_b},{older},{step_a}]"
    expect reply.json_at("unrescued") == `[{"model":"d","system":"win11","reason":"no_release"}]`
  })
}

test "a signing from before the replacement is valid rescues nothing" {
  with_server(() => {
    record_theft()
    reply = plan_for(rescue_query.replace("2026-01-01", "2024-12-31"))
    expect reply.json_at("steps") == "[]" and reply.int_at("unrescued.size") == 5
    for at, expected in [
      "a win11 not_accepted",
      "a win7 not_accepted",
      "b win11 not_accepted",
      "bx win11 not_accepted",
      "d win11 no_release",
    ] {
      fields = ["model", "system", "reason"].map(field => reply.text_at("unrescued.{at}.{field}"))
      expect fields.join(" ") == expected
    }
  })
}

test "the new signing is made now, unless a time is given" {
  with_server(() => {
    record_theft()
    _ = editor().put(
      "/credentials/new",
      credential.replace("Root", "New").replace("2020-01-01", "2027-03-02"),
    )
    query = rescue_query.replace("&signed_at=2026-01-01", "")
    expect plan_for(query).int_at("steps.size") == 0
    wait(24h)
    expect plan_for(query).int_at("steps.size") == 2
  })
}

test "a replacement has to be recorded, with no incident and no revocation" {
  with_server(() => {
    expect plan_for(rescue_query).status() == 404
    record_theft()
    stolen = plan_for(rescue_query.replace("new", "old"))
    expect stolen.status() == 409 and stolen.text_at("error") == "unsafe_replacement"
    unknown = plan_for(rescue_query.replace("new", "nobody"))
    expect unknown.status() == 422 and unknown.text_at("field") == "with"

    _ = revoke("new", "2089-01-01")
    expect plan_for(rescue_query).text_at("error") == "unsafe_replacement"
    _ = editor().put("/incidents/other", unauthorized("legacy", none))
    expect plan_for(rescue_query.replace("new", "legacy")).text_at("error") == "unsafe_replacement"
  })
}

test "a rescue refuses a parameter that's missing, blank, malformed or unknown" {
  with_server(() => {
    record_theft()
    for (good, bad, field) in [
      ("with=new&", "", "with"),
      ("with=new", "with=", "with"),
      ("with=new", "with=a%20b", "with"),
      ("digest=sha256&", "", "digest"),
      ("sha256", "SHA-2", "digest"),
      ("authority=Clock%20Co&", "", "authority"),
      ("Clock%20Co", "%20", "authority"),
      ("2026-01-01", "", "signed_at"),
      ("2026-01-01", "2026-02-30", "signed_at"),
      ("signed_at", "signed", "signed"),
      ("with=new", "with=new&cutoff=", "cutoff"),
      ("2027-01-01", "2023-12-31", "at"),
    ] {
      reply = plan_for(rescue_query.replace(good, bad))
      expect reply.status() == 400 and reply.text_at("field") == field
    }
  })
}

fn record_unstamped_driver() {
  _ = put_file("e.exe", "legacy", none)
  _ = put_model("e", ["win11"])
  expect put_release("e-1", "e.exe", ["e"], ["win11"]).status() == 201
}

test "a credential can rescue its own files, by a signing from before its cutoff" {
  with_server(() => {
    record_theft()
    record_unstamped_driver()
    path = "/credentials/legacy/rescue?with=legacy&digest=sha256&authority=Clock%20Co&signed_at=2026-01-01"
    expiry = reader().get(path)
    for field in ["cutoff", "at"] { expect expiry.text_at(field) == "2090-01-01T00:00:00.000Z" }
    expect rows_of(expiry, "steps", ["release"]) == ["b-1", "a-1", "a-2", "e-1"]
    expect expiry.json_at("steps.3.files") == `[{"file":"e.exe","after":[]}]`

    too_late = reader().get("{path}&cutoff=2026-01-01&at=2027-01-01")
    expect too_late.json_at("steps") == "[]"
    expect too_late.json_at("unrescued.5")
      == `{"model":"e","system":"win11","reason":"not_accepted"}`
  })
}

const files_a = `[{"file":"a2.exe","after":["core.dll"]}]`
const files_b = `[{"file":"b.sys","after":[]},{"file":"core.dll","after":[]},{"file":"b1.exe","after":["b.sys","core.dll"]}]`

// A step for win11, which "new" signed on 2026-01-01.
fn step_body(suffix: Str, signed_files: Str) -> Text {
  signing = `{"credential":"new","digest":"sha256","timestamp":` + timestamp_on("2026-01-01") + "}"
  `{"suffix":"`
    + suffix
    + `","signing":`
    + signing
    + `,"systems":["win11"],"files":`
    + signed_files
    + "}"
}

fn send_step(release: Str, body: Str) -> Reply {
  editor().post("/releases/{release}/reissue", body)
}

fn files_and_releases() -> Text { reader().get("/files").body + reader().get("/releases").body }

test "recording a plan's steps leaves just its unrescued models stranded" {
  with_server(() => {
    record_theft()
    body = step_body("-r1", files_b)
    first = send_step("b-1", body)
    expect first.status() == 201
    expect first.body
      == `{"id":"b-1-r1","package":"b1.exe-r1","models":["b","bx"],"systems":["win11"],"released_at":"2024-04-01T00:00:00.000Z"}`
    again = send_step("b-1", body)
    expect again.status() == 200 and again.body == first.body
    expect send_step("b-1", body.replace("2026-01-01", "2026-01-02")).status() == 409
    expect send_step("a-2", step_body("-r1", files_a)).status() == 201

    kill()
    start([])
    expect reader().get("/files/a2.exe-r1").body
      == `{"id":"a2.exe-r1","signings":[{"credential":"new","digest":"sha256","timestamp":`
        + `{"authority":"Clock Co","time":"2026-01-01T00:00:00.000Z"}}],"contains":["core.dll-r1","font.dll"],"level":1}`
    expect reader().get("/releases/a-2").text_at("package") == "a2.exe"
    expect impact_of("at=2027-01-01").json_at("stranded_models")
      == `[{"model":"d","system":"win11","has_driver_today":false},{"model":"a","system":"win7","has_driver_today":true}]`
    left = plan_for(rescue_query)
    expect left.json_at("steps") == "[]" and left.json_at("unrescued") == left_stranded
  })
}

test "a step that's refused records nothing" {
  with_server(() => {
    record_theft()
    put_new("/files/b1.exe-r2", `{"signings":[]}`)
    _ = put_release("b-1-r3", "b1.exe", ["b", "bx"], ["win11"])
    before = files_and_releases()

    too_early = step_body("-r1", files_a)
    expect send_step("a-2", too_early).status() == 422
    expect reader().post("/releases/a-2/reissue", too_early).status() == 403
    expect send_step("a-9", too_early).status() == 404

    taken_file = send_step("b-1", step_body("-r2", files_b))
    expect taken_file.status() == 409 and taken_file.text_at("field") == "files[2].file"
    expect send_step("b-1", step_body("-r3", files_b)).status() == 409
    expect files_and_releases() == before
  })
}

test "a step that doesn't fit its release is told which field is wrong" {
  with_server(() => {
    record_theft()
    put_new("/files/b.sys-r1", `{"signings":[]}`)  // Each of these refusals comes before its 409.
    core = `{"file":"core.dll","after":[]}`
    package = `{"file":"b1.exe","after":["b.sys","core.dll"]}`
    for (good, bad, status, field) in [
      (`"new"`, `"nobody"`, 422, "signing.credential"),
      (`"win11"`, `"win11","win7"`, 422, "systems[1]"),
      (`"win11"`, `"win12"`, 422, "systems[0]"),
      (core, core.replace("core", "font"), 422, "files[1].file"),
      (core, core.replace("core", "unknown"), 422, "files[1].file"),
      (core, core.replace("[]", `["b.sys"]`), 422, "files[1].after[0]"),
      ("{core},{package}", "{package},{core}", 422, "files[1].after[1]"),
      (",{package}", "", 422, "files"),
      ("-r1", "", 400, "suffix"),
      ("-r1", "/r1", 400, "suffix"),
      ("-r1", "x".repeat(93), 400, "suffix"),
      (core, "{core},{core}", 400, "files"),
      ("2026-01-01T00:00:00Z", "9999-12-31T23:00:00-08:00", 400, "signing.timestamp.time"),
    ] {
      reply = send_step("b-1", step_body("-r1", files_b).replace(good, bad))
      expect reply.status() == status and reply.text_at("field") == field
    }

    expect send_step("b-1", step_body("x".repeat(92), files_b)).status() == 201
    expect send_step("x".repeat(98), step_body("-r1", files_b)).status() == 400
  })
}

test "a step is taken even if it won't install, and is new if any of its records is" {
  with_server(() => {
    record_theft()
    shallow = step_body("-r1", `[{"file":"b1.exe","after":[]}]`).replace(`"new"`, `"old"`)
    expect send_step("b-1", shallow).status() == 201
    expect reader().get("/files/b1.exe-r1").json_at("contains") == `["b.sys","core.dll"]`
    expect send_step("b-1", shallow.replace("}]", `},{"file":"b.sys","after":[]}]`)).status() == 201

    expect editor().delete("/releases/b-1-r1").status() == 204
    expect send_step("b-1", step_body("-r1", "[]")).status() == 201
    expect send_step("b-1", shallow).status() == 200
  })
}

test "a package that has both a file and its copy gets that copy once" {
  with_server(() => {
    record_theft()
    _ = send_step("b-1", step_body("-r1", files_b))
    _ = put_file("a2.cab", "old", none, ["core.dll", "font.dll", "core.dll-r1"])
    _ = put_release("a-3", "a2.cab", ["a"], ["win11"])
    expect send_step("a-3", step_body("-r1", files_a.replace("exe", "cab"))).status() == 201
    expect reader().get("/files/a2.cab-r1").json_at("contains") == `["core.dll-r1","font.dll"]`
  })
}

const records_of_b = [
  "/files/b.sys-r1", "/files/core.dll-r1", "/files/b1.exe-r1", "/releases/b-1-r1",
]

// This runs many times, each with another fault.
test "whatever fails, a step is recorded whole or not at all" {
  set_time_limit(120s)
  with_server(() => {
    record_theft()
    body = step_body("-r1", files_b)
    reply = simulate(() => send_step("b-1", body))
    found = records_of_b.count(path => reader().get(path).status() == 200)
    expect found == 4 or (found == 0 and reply.end is not :status(201))
    expect send_step("b-1", body).status() == if found == 0 { 201 } else { 200 }
  })
}

// Just the release b-1, since a shorter scene is tried in more orders.
fn record_release_b() {
  put_new("/credentials/new", credential)
  put_new("/systems/win11", system_table)
  for id in ["b.sys", "core.dll"] { _ = put_file(id, "new", none) }
  _ = put_file("b1.exe", "new", none, ["b.sys", "core.dll"])
  expect put_release("b-1", "b1.exe", [], ["win11"]).status() == 201
}

test "when editors record a step at once, one signing gets all of its copies" {
  with_server(() => {
    record_release_b()
    days = ["2026-01-01", "2026-01-01", "2026-01-02"]
    statuses = simulate(only: [], () => tasks.map_index(3, i => {
      body = step_body("-r1", files_b).replace("2026-01-01", days[i])
      signed_in(if i == 0 { "ann" } else { "bo" }).post("/releases/b-1/reissue", body).status()
    }))

    expect statuses == [201, 200, 409] or statuses == [200, 201, 409] or statuses == [409, 409, 201]
    winner = days[statuses.find(201) else panic("nobody won")]
    for path in records_of_b[..3] {
      expect reader().get(path).text_at("signings.0.timestamp.time").starts_with(winner)
    }
  })
}

test "when a copy is deleted just as a step needs it, only one of the two happens" {
  with_server(() => {
    record_release_b()
    _ = put_file("core.dll-r1", "new", "2025-06-01")
    statuses = simulate(only: [], () => tasks.map_index(2, i => {
      if i == 0 { return signed_in("bo").delete("/files/core.dll-r1").status() }
      send_step("b-1", step_body("-r1", `[{"file":"b1.exe","after":["core.dll"]}]`)).status()
    }))

    expect statuses == [204, 422] or statuses == [409, 201]
  })
}

// Goes on from a recorded rescue. p-1 and q-1 share a file, and p-1 is for two models.
fn record_models_to_skip() {
  record_theft()
  expect send_step("b-1", step_body("-r1", files_b)).status() == 201
  expect send_step("a-2", step_body("-r1", files_a)).status() == 201

  _ = put_file("ui.dll", "old", "2024-07-01")
  for id in ["p.exe", "q.exe"] { _ = put_file(id, "old", "2024-07-01", ["ui.dll"]) }
  for id in ["p1", "p2", "q"] { _ = put_model(id, ["win11"]) }
  _ = put_release("p-1", "p.exe", ["p1", "p2"], ["win11"])
  expect put_release("q-1", "q.exe", ["q"], ["win11"]).status() == 201
}

fn plan_skipping(ids: Str) -> Reply { plan_for("{rescue_query}&skip={ids}") }

// The reply to `rescue_query` that has these steps, and these rows in `unrescued`.
fn plan_of(steps: List<Text>, unrescued: List<Text>) -> Text {
  `{"cutoff":"2024-01-01T00:00:00.000Z","at":"2027-01-01T00:00:00.000Z","incidents_not_covered":[],`
    + `"other_cutoffs":[],"steps":[`
    + steps.join(",")
    + `],"unrescued":[`
    + unrescued.join(",")
    + "]}"
}

fn skipped_on(system_id: Str, model: Str) -> Text {
  json.object().put("model", model).put("system", system_id).put("reason", "skipped").finish()
}

const a_not_accepted = `{"model":"a","system":"win7","reason":"not_accepted"}`
const d_no_release = `{"model":"d","system":"win11","reason":"no_release"}`

const step_p =
  `{"release":"p-1","rescues":[{"model":"p1","system":"win11"},{"model":"p2","system":"win11"}],`
    + `"systems":["win11"],"files":[{"file":"ui.dll","after":[]},{"file":"p.exe","after":["ui.dll"]}]}`

const step_q = `{"release":"q-1","rescues":[{"model":"q","system":"win11"}],`
  + `"systems":["win11"],"files":[{"file":"q.exe","after":["ui.dll"]}]}`

const step_q_alone = `{"release":"q-1","rescues":[{"model":"q","system":"win11"}],`
  + `"systems":["win11"],"files":[{"file":"ui.dll","after":[]},{"file":"q.exe","after":["ui.dll"]}]}`

test "a skipped model gets no step, and a file that's still needed moves to the next one" {
  with_server(() => {
    record_models_to_skip()
    whole = plan_of([step_p, step_q], [a_not_accepted, d_no_release])
    expect plan_for(rescue_query).body == whole

    left: List<Text> = [
      a_not_accepted,
      d_no_release,
      skipped_on("win11", "p1"),
      skipped_on("win11", "p2"),
    ]
    for ids in ["p1,p2", "p2,p1", "p1%2Cp2"] {
      expect plan_skipping(ids).body == plan_of([step_q_alone], left)
    }

    expect plan_skipping("p1,p2,q").body == plan_of([], left + [skipped_on("win11", "q")])
    expect plan_skipping("a,c,d").body == whole
    expect plan_for(rescue_query).body == whole
  })
}

test "a file that only a skipped model needs isn't signed" {
  with_server(() => {
    record_models_to_skip()
    query = rescue_query.replace("new", "legacy")
    older = `{"release":"a-1","rescues":[{"model":"a","system":"win7"}],"systems":["win7"],`
      + `"files":[{"file":"core.dll","after":[]},{"file":"a1.exe","after":["core.dll"]}]}`
    expect plan_for(query).body == plan_of([step_p, older, step_q], [d_no_release])
    expect plan_for("{query}&skip=a").body
      == plan_of([step_p, step_q], [skipped_on("win7", "a"), d_no_release])
  })
}

test "a skipped model that shares another's step is rescued by it" {
  with_server(() => {
    record_models_to_skip()
    plan = plan_skipping("p1,q")
    expect plan.body == plan_of([step_p], [a_not_accepted, d_no_release, skipped_on("win11", "q")])

    expect send_step("p-1", step_body("-r3", plan.json_at("steps.0.files"))).status() == 201
    expect plan_for(rescue_query).body == plan_of([step_q_alone], [a_not_accepted, d_no_release])
  })
}

test "a plan that skips models can be recorded, and they can be rescued later" {
  with_server(() => {
    record_models_to_skip()
    reply = send_step("q-1", step_body("-r3", plan_skipping("p1,p2").json_at("steps.0.files")))
    expect reply.status() == 201 and reply.text_at("id") == "q-1-r3"
    expect plan_for(rescue_query).body == plan_of([step_p], [a_not_accepted, d_no_release])
  })
}

test "skip has to be 1 to 200 different models that are recorded" {
  with_server(() => {
    record_models_to_skip()
    most = List.filled_by(200, number => "m{number}").join(",")
    for (ids, status) in [
      ("p1,nobody", 422),
      ("P1", 422),
      (most, 422),
      ("{most},p1", 400),
      ("", 400),
      ("%20", 400),
      ("p1,,p2", 400),
      ("p1,", 400),
      ("p1,%20p2", 400),
      ("x".repeat(101), 400),
      ("p1,p1", 400),
      ("nobody,nobody", 400),
      ("p1&skip=p2", 400),
    ] {
      reply = plan_skipping(ids)
      expect reply.status() == status and reply.text_at("field") == "skip"
    }

    expect impact_of("skip=p1").status() == 400
    expect reader().get("/credentials/nobody/rescue?{rescue_query}&skip=nobody").status() == 404
    expect plan_for("{rescue_query.replace("new", "old")}&skip=nobody").status() == 422
  })
}

test "200 models with the longest ids can be skipped" {
  with_server(() => {
    record_theft()
    ids = List.filled_by(200, number => number.zero_pad(100))
    for id in ids { _ = put_model(id, ["win11"]) }
    expect put_release("long", "c1.exe", ids, ["win11"]).status() == 201
    expect plan_skipping(ids.join("%2C")).body == plan_of(
      [step_b, step_a],
      ids.map(id => skipped_on("win11", id)) + [a_not_accepted, d_no_release],
    )
  })
}

fn suspect_theft(id: Str, stolen: Str, since: Str) {
  evidence = json.object().put("kind", "suspected_theft").put("since", "{since}T00:00:00Z")
  report = json.object().put("credential", stolen).object("evidence", evidence)
  put_new("/incidents/{id}", report.finish())
}

fn signing_on(day: Str, signer: Str) -> Text {
  `{"credential":"` + signer + `","digest":"sha256","timestamp":` + timestamp_on(day) + "}"
}

// Goes on from a plan that skipped p1 and p2. Both "x" and "y" signed m's only driver, and "x" was
// stolen before that.
fn record_twice_signed_driver() {
  record_models_to_skip()
  expect send_step("q-1", step_body("-r3", plan_skipping("p1,p2").json_at("steps.0.files")))
      .status()
    == 201
  record_unstamped_driver()

  for id in ["x", "y", "spare"] {
    put_new("/credentials/{id}", credential.replace("Root CA", "CA").replace("2030", "2090"))
  }

  both = ["x", "y"].map(signer => signing_on("2025-01-01", signer))
  put_new("/files/m.exe", `{"signings":[` + both.join(",") + "]}")
  _ = put_model("m", ["win11"])
  _ = put_release("m-1", "m.exe", ["m"], ["win11"])
  suspect_theft("x-theft", "x", "2024-06-01")
}

fn report_on(id: Str, report: Str) -> Reply {
  query = if report == "rescue" { rescue_query } else { "at=2027-01-01" }
  reader().get("/credentials/{id}/{report}?{query}")
}

// Returns some fields of each item in one of the reply's lists, with spaces between.
fn rows_of(reply: Reply, list: Str, fields: List<Text>) -> List<Text> {
  List.filled_by(reply.int_at("{list}.size"), at => {
    fields.map(field => reply.json_at("{list}.{at}.{field}").replace(`"`, "")).join(" ")
  })
}

// Reissues a release whose package has nothing inside, as signed on 2026-01-01.
fn reissue_by(signer: Str, release: Str, package: Str) -> Reply {
  body = step_body("-r4", `[{"file":"` + package + `","after":[]}]`)
  send_step(release, body.replace(`"new"`, json.quote(signer)))
}

const old_cutoff = `{"credential":"old","cutoff":"2024-01-01T00:00:00.000Z"}`
const y_cutoff = `{"credential":"y","cutoff":"2024-09-01T00:00:00.000Z"}`

test "with both of a driver's credentials stolen, each impact strands its model" {
  with_server(() => {
    record_twice_signed_driver()
    one_theft = report_on("x", "impact")
    expect not rows_of(one_theft, "stranded_models", ["model"]).has("m")

    suspect_theft("y-theft", "y", "2024-09-01")
    for id in ["x", "y"] {
      reply = report_on(id, "impact")
      expect rows_of(reply, "stranded_models", ["model", "system", "has_driver_today"])
        == ["d win11 false", "m win11 true", "p1 win11 true", "p2 win11 true", "a win7 true"]
      expect rows_of(reply, "repairs", ["file"]).has("m.exe")
      expect reply.json_at("incidents_not_covered") == "[]"
    }

    expect one_theft.json_at("other_cutoffs") == "[{old_cutoff}]"
    expect report_on("x", "impact").json_at("other_cutoffs") == "[{old_cutoff},{y_cutoff}]"
    expect rows_of(report_on("y", "impact"), "other_cutoffs", ["credential"]) == ["old", "x"]
  })
}

test "a plan for a credential that expires also rescues what another's theft strands" {
  with_server(() => {
    record_theft()
    expect send_step("b-1", step_body("-r1", files_b)).status() == 201
    expect send_step("a-2", step_body("-r1", files_a)).status() == 201
    record_unstamped_driver()
    query = "with=legacy&digest=sha256&authority=Clock%20Co&signed_at=2026-01-01"
    expiry = reader().get("/credentials/legacy/rescue?{query}")
    expect rows_of(expiry, "steps", ["release"]) == ["a-1", "e-1"]
    expect rows_of(expiry, "steps.0.files", ["file"]) == ["core.dll", "a1.exe"]

    too_late = reader().get("/credentials/legacy/rescue?{query}&cutoff=2026-01-01&at=2027-01-01")
    expect rows_of(too_late, "unrescued", ["model", "system", "reason"])
      == ["a win7 not_accepted", "d win11 no_release", "e win11 not_accepted"]
  })
}

test "a timeline and a plan count the other thefts too, even after a step by a stolen credential" {
  with_server(() => {
    record_twice_signed_driver()
    suspect_theft("y-theft", "y", "2024-09-01")
    losses = report_on("x", "timeline")
    expect rows_of(losses, "regardless.stranded_models", ["model"]) == ["d", "p1", "p2", "a"]
    expect rows_of(losses, "steps", ["cutoff"]) == ["2025-01-01T00:00:00.000Z"]
    expect rows_of(losses, "steps.0.loses.stranded_models", ["model"]) == ["m"]
    expect rows_of(losses, "steps.0.loses.broken_releases", ["release"]) == ["m-1"]

    plan = report_on("x", "rescue")
    expect rows_of(plan, "steps", ["release"]) == ["p-1", "m-1"]
    for reply in [losses, plan] {
      expect reply.json_at("other_cutoffs") == "[{old_cutoff},{y_cutoff}]"
    }

    expect reissue_by("y", "m-1", "m.exe").status() == 201
    expect rows_of(report_on("x", "impact"), "stranded_models", ["model"]).has("m")
  })
}

// u-1, from 2024, is for g and h, and g-9, from 2025, is for g. "spare" signs both again on one
// day, and is then stolen too.
fn record_stolen_reissues() {
  record_twice_signed_driver()
  suspect_theft("y-theft", "y", "2024-09-01")
  expect reissue_by("y", "m-1", "m.exe").status() == 201
  expect revoke("x", "2024-06-01") == 201
  suspect_theft("x-earlier", "x", "2024-02-01")

  for id in ["g", "h"] { _ = put_model(id, ["win11"]) }
  _ = put_file("u.exe", "old", "2024-07-01")
  _ = put_file("g9.exe", "old", "2025-07-01")
  _ = put_release("u-1", "u.exe", ["g", "h"], ["win11"])
  _ = put_release("g-9", "g9.exe", ["g"], ["win11"])
  for status in [201, 200] {
    expect reissue_by("spare", "u-1", "u.exe").status() == status
    expect reissue_by("spare", "g-9", "g9.exe").status() == status
  }

  suspect_theft("spare-theft", "spare", "2025-12-01")
}

fn released_at(id: Str) -> Text { reader().get("/releases/{id}").text_at("released_at") }

test "signing an old release again doesn't make it the newest" {
  with_server(() => {
    record_stolen_reissues()
    kill()
    start([])
    plan = report_on("spare", "rescue")
    expect rows_of(plan, "steps", ["release"]) == ["p-1", "g-9-r4", "m-1-r4", "u-1-r4"]
    expect rows_of(plan, "steps.1.rescues", ["model"]) == ["g"]
    expect rows_of(plan, "steps.3.rescues", ["model"]) == ["h"]
    expect released_at("u-1-r4") == "2024-07-01T00:00:00.000Z"
    expect released_at("g-9-r4") == "2025-07-01T00:00:00.000Z"
    expect not reader().get("/releases/u-1").contains("released_at")
  })
}

test "a PUT sets, changes or drops a release's date" {
  with_server(() => {
    record_stolen_reissues()
    undated = report_on("spare", "rescue")
    dated = `{"package":"u.exe","models":["g","h"],"systems":["win11"],"released_at":"$"}`
    for day in ["2080-01-01", "2025-08-01"] {
      expect editor().put("/releases/u-1", dated.replace("$", "{day}T00:00:00Z")).status() == 200
      expect released_at("u-1") == "{day}T00:00:00.000Z"
    }

    plan = report_on("spare", "rescue")
    expect rows_of(plan, "steps", ["release"]) == ["p-1", "u-1", "m-1-r4"]
    expect rows_of(plan, "steps.1.rescues", ["model"]) == ["g", "h"]
    expect reissue_by("spare", "u-1", "u.exe").status() == 409  // u-1-r4 has the earlier date.
    expect editor().put("/releases/u-1", dated.replace("$", "soon")).status() == 400

    expect not put_release("u-1", "u.exe", ["g", "h"], ["win11"]).contains("released_at")
    expect report_on("spare", "rescue").body == undated.body
    expect reissue_by("new", "e-1", "e.exe").text_at("released_at") == first_time
  })
}

test "a step whose release has no date can be repeated, but can't add anything" {
  with_server(() => {
    record_theft()
    shallow = step_body("-r1", `[{"file":"b1.exe","after":[]}]`)
    expect send_step("b-1", shallow).status() == 201
    undated = put_release("b-1-r1", "b1.exe-r1", ["b", "bx"], ["win11"])
    before = files_and_releases()

    again = send_step("b-1", shallow)
    expect again.status() == 200 and again.body == undated.body
    expect send_step("b-1", shallow.replace("}]", `},{"file":"b.sys","after":[]}]`)).status() == 409
    expect files_and_releases() == before
  })
}

test "a plan's authority has to be one that a system lists, and every other refusal comes first" {
  with_server(() => {
    record_theft()
    mistyped = rescue_query.replace("Clock", "clock")
    reply = plan_for(mistyped)
    expect reply.status() == 422
    expect reply.text_at("error") == "unknown_authority" and reply.text_at("field") == "authority"

    stolen = plan_for(mistyped.replace("new", "old"))
    expect stolen.status() == 409 and stolen.text_at("error") == "unsafe_replacement"
    expect plan_for(mistyped.replace("new", "nobody")).text_at("field") == "with"
    expect plan_for("{mistyped}&skip=nobody").text_at("field") == "skip"
    expect plan_for("{mistyped}&cutoff=2028-01-01").text_at("field") == "at"
    expect reader().get("/credentials/nobody/rescue?{mistyped}").status() == 404

    put_new("/systems/lab", `{"accepts":[],"timestamp_authorities":["Lab Clock"]}`)
    expect plan_for(rescue_query.replace("Clock%20Co", "Lab%20Clock")).status() == 200
    expect send_step("b-1", step_body("-r1", files_b).replace("Clock", "clock")).status() == 201
  })
}

fn is_in_the_future(reply: Reply, field: Str) -> Bool {
  reply.status() == 422
    and reply.text_at("error") == "in_the_future"
    and reply.text_at("field") == field
}

// A file that "new" signed on 2026-01-01, and again at `second`.
fn signed_again_at(second: Moment) -> Text {
  first = signing_on("2026-01-01", "new")
  `{"signings":[` + first + "," + first.replace("2026-01-01T00:00:00Z", "{second}") + "]}"
}

test "a new file can't have a timestamp that's over a day from now" {
  with_server(() => {
    record_theft()
    far = time.parse("2080-01-01T00:00:00Z") else panic("a typo")
    field = "signings[1].timestamp.time"
    for second in [far, Clock.now() + 25h, Clock.now() + 24h + 1s] {
      expect is_in_the_future(editor().put("/files/f.exe", signed_again_at(second)), field)
    }

    expect editor().put("/files/f.exe", signed_again_at(Clock.now() + 23h)).status() == 201
    expect editor().put("/files/g.exe", signed_again_at(Clock.now() + 24h - 1ms)).status() == 201

    // This comes after the other 422s, and before a 409.
    expect put_file("h.exe", "nobody", "2080-01-01").text_at("field") == "signings[0].credential"
    expect put_file("h.exe", "new", "2080-01-01", ["nothing"]).text_at("field") == "contains[0]"
    expect is_in_the_future(editor().put("/files/f.exe", signed_again_at(far)), field)
  })
}

test "a stored file that's stamped in the future stays, and can be sent again" {
  with_server(() => {
    record_theft()
    move_clock(240h)
    body = signed_again_at(Clock.now())
    put_new("/files/f.exe", body)
    kill()
    move_clock(-240h)
    start([])

    expect editor().put("/files/g.exe", body).text_at("error") == "in_the_future"
    expect editor().put("/files/f.exe", body).status() == 200
    expect put_file("f.cab", "new", "2026-01-01", ["f.exe"]).status() == 201
  })
}

test "a plan may suppose a signing in the future, but its step isn't recorded" {
  with_server(() => {
    record_models_to_skip()
    plan = plan_for(rescue_query.replace("2026", "2080"))
    expect plan.text_at("steps.0.release") == "p-1"
    before = files_and_releases()
    body = step_body("-r5", plan.json_at("steps.0.files")).replace("2026", "2080")
    field = "signing.timestamp.time"
    expect is_in_the_future(send_step("p-1", body), field)

    // This comes after the other 422s and before a 409, even if the step has no files.
    expect send_step("p-1", body.replace("win11", "win7")).text_at("field") == "systems[0]"
    expect send_step("p-1", step_body("-r5", "[]").replace("2026", "2080")).text_at("field")
      == "files"
    for signed in [files_b, "[]"] {
      expect is_in_the_future(
        send_step("b-1", step_body("-r1", signed).replace("2026", "2080")),
        field,
      )
    }

    expect files_and_releases() == before
  })
}

const first_time = "0000-01-01T00:00:00.000Z"

// Sends each kind of record, for the two tests below to copy and vary. They find each route by
// themselves, including any that's added later.
fn set_up_group(name: Str) -> Customer {
  for id in [name, "{name}-spare"] {
    _ = editor().put("/credentials/{id}", credential)
    _ = revoke(id, "2026-01-01")
    _ = editor().put("/systems/{id}", system_table)
    _ = put_model(id, [name])
    _ = put_file("{id}.sys", name, "2024-05-01")
    _ = put_file("{id}.exe", name, none, ["{name}.sys"])
    _ = put_release(id, "{name}.exe", [name], [name])
  }

  // The access test tries each kind of evidence under the id of the first incident that's sent. An
  // incident never changes, so that id has to be free again, or the other kind only ever gets 409.
  _ = editor().put("/incidents/{name}-false-alarm", unauthorized(name, none))
  expect editor().delete("/incidents/{name}-false-alarm").status() == 204
  for id in [name, "{name}-spare"] {
    _ = editor().put("/incidents/{id}", unauthorized(name, "2023-06-01"))
  }

  _ = put_file("{name}.cab", name, none, ["{name}.sys", "{name}.exe"])
  for digest in ["sha1", "sha384", "sha512"] {
    signing = json.object().put("credential", name).put("digest", digest).finish()
    _ = editor().put("/files/{name}.{digest}", `{"signings":[` + signing + "]}")
  }

  _ = editor().put("/incidents/{name}-unstamped", unauthorized(name, none))
  theft = json.object().put("kind", "suspected_theft").put("since", "2023-01-01T00:00:00Z")
  report = json.object().put("credential", name).put("note", name).object("evidence", theft)
  expect editor().put("/incidents/{name}-theft", report.finish()).status() == 201

  _ = put_release("{name}-cab", "{name}.cab", [name], [name, "{name}-spare"])
  signed = `[{"file":"$.sys","after":[]},{"file":"$.exe","after":["$.sys"]},{"file":"$.cab","after":["$.sys","$.exe"]}]`
  for digest in ["sha1", "sha256", "sha384", "sha512"] {
    step = step_body("-{digest}", signed).replace(`"sha256"`, json.quote(digest))
    own = step.replace("new", "$").replace(`"win11"`, `"$","$-spare"`).replace("$", name)
    expect send_step("{name}-cab", own).status() == 201
  }

  Customer { people: [editor(), reader()], refused: [(reader(), "POST PUT PATCH DELETE /*")] }
}

test "a stranger sees nothing, and a reader changes nothing" {
  set_time_limit(5m)
  access_test.run(with_server, set_up_group, [:shared("/*")])
}

test "no sequence of requests breaks a rule, panics or gets a 500" (seed: request_search.Seed) {
  set_time_limit(5m)
  request_search.run(with_server, seed, set_up_group)
}

// Recording the steps of a rescue.
import tasks
import server/scenarios { kill, start }
import ./client {
  SigningBody, Stamp, StepBody, StepFile, editor, expect_created, files_and_releases, get_impact,
  get_plan, is_refused, other_editor, put_credential, put_file, put_release, put_signed_file,
  put_system, reader, send_step, signing, with_server,
}
import ./stolen_credential {
  a_not_accepted, d_no_release, plan_of, record_drivers, record_theft, sent_a, sent_b,
}

with scenarios

// ## Steps that are recorded

test "recording a plan's steps leaves just its unrescued models stranded" {
  with_server(() => {
    record_theft()
    record_drivers()
    first = send_step("b-1", sent_b())
    expect_created(first)
    expect first.body
      == `{"id":"b-1-r1","package":"b1.exe-r1","models":["b","bx"],"systems":["win11"],"released_at":"2024-04-01T00:00:00.000Z"}`
    again = send_step("b-1", sent_b())
    expect again.status() == 200 and again.body == first.body
    signed_later = StepBody { ..sent_b(), signing: signing("new", "2026-01-02") }
    expect send_step("b-1", signed_later).status() == 409
    expect_created(send_step("a-2", sent_a()))

    kill()
    start([])
    expect reader().get("/files/a2.exe-r1").body
      == `{"id":"a2.exe-r1","signings":[{"credential":"new","digest":"sha256","timestamp":`
        + `{"authority":"Clock Co","time":"2026-01-01T00:00:00.000Z"}}],"contains":["core.dll-r1","font.dll"],"level":1}`
    expect reader().get("/releases/a-2").text_at("package") == "a2.exe"
    expect get_impact("old").json_at("stranded_models")
      == `[{"model":"d","system":"win11","has_driver_today":false},{"model":"a","system":"win7","has_driver_today":true}]`
    expect get_plan("old").body == plan_of([], [a_not_accepted, d_no_release])
  })
}

test "a step is taken even if it won't install, and is new if any of its records is" {
  with_server(() => {
    record_theft()
    record_drivers()
    shallow = StepBody {
      signing: signing("old", "2026-01-01"),
      files: [StepFile { file: "b1.exe" }],
    }

    expect_created(send_step("b-1", shallow))
    expect reader().get("/files/b1.exe-r1").json_at("contains") == `["b.sys","core.dll"]`
    one_more = StepBody { ..shallow, files: shallow.files + [StepFile { file: "b.sys" }] }
    expect_created(send_step("b-1", one_more))

    expect editor().delete("/releases/b-1-r1").status() == 204
    expect_created(send_step("b-1", StepBody { files: [] }))
    expect send_step("b-1", shallow).status() == 200
  })
}

test "a package that has both a file and its copy gets that copy once" {
  with_server(() => {
    record_theft()
    record_drivers()
    expect_created(send_step("b-1", sent_b()))
    expect_created(put_file("a2.cab", "old", none, ["core.dll", "font.dll", "core.dll-r1"]))
    expect_created(put_release("a-3", "a2.cab", ["a"], ["win11"]))
    expect_created(send_step("a-3", StepBody {
      files: [StepFile { file: "a2.cab", after: ["core.dll"] }],
    }))

    expect reader().get("/files/a2.cab-r1").json_at("contains") == `["core.dll-r1","font.dll"]`
  })
}

// ## Refusals

test "a step that's refused records nothing" {
  with_server(() => {
    record_theft()
    record_drivers()
    expect_created(put_signed_file("b1.exe-r2", []))
    expect_created(put_release("b-1-r3", "b1.exe", ["b", "bx"], ["win11"]))
    before = files_and_releases()

    expect send_step("a-2", sent_a()).status() == 422  // It needs the copy that b-1's step makes.
    expect send_step("a-2", sent_a(), reader()).status() == 403
    expect send_step("a-9", sent_a()).status() == 404

    expect is_refused(
      send_step("b-1", StepBody { ..sent_b(), suffix: "-r2" }),
      409,
      "files[2].file",
    )
    expect send_step("b-1", StepBody { ..sent_b(), suffix: "-r3" }).status() == 409
    expect files_and_releases() == before
  })
}

test "a step that doesn't fit its release is told which field is wrong" {
  with_server(() => {
    record_theft()
    record_drivers()
    expect_created(put_signed_file("b.sys-r1", []))  // Each of these refusals comes before its 409.
    good = sent_b()
    [driver, core, package] = good.files else panic("it has three files")
    in_year_10000 = SigningBody {
      credential: "new",
      timestamp: Stamp { time: "9999-12-31T23:00:00-08:00" },
    }

    core_after_driver = StepFile { ..core, after: ["b.sys"] }
    for (step, status, field) in [
      (StepBody { ..good, signing: signing("nobody", "2026-01-01") }, 422, "signing.credential"),
      (StepBody { ..good, systems: ["win11", "win7"] }, 422, "systems[1]"),
      (StepBody { ..good, systems: ["win12"] }, 422, "systems[0]"),
      (StepBody { files: [driver, StepFile { file: "font.dll" }, package] }, 422, "files[1].file"),
      (StepBody { files: [driver, StepFile { file: "none.dll" }, package] }, 422, "files[1].file"),
      (StepBody { files: [driver, core_after_driver, package] }, 422, "files[1].after[0]"),
      (StepBody { files: [driver, package, core] }, 422, "files[1].after[1]"),
      (StepBody { files: [driver, core] }, 422, "files"),
      (StepBody { ..good, suffix: "" }, 400, "suffix"),
      (StepBody { ..good, suffix: "/r1" }, 400, "suffix"),
      (StepBody { ..good, suffix: "x".repeat(93) }, 400, "suffix"),
      (StepBody { files: [driver, core, core, package] }, 400, "files"),
      (StepBody { ..good, signing: in_year_10000 }, 400, "signing.timestamp.time"),
    ] {
      expect is_refused(send_step("b-1", step), status, field)
    }

    expect_created(send_step("b-1", StepBody { ..good, suffix: "x".repeat(92) }))
    expect send_step("x".repeat(98), good).status() == 400
  })
}

test "an id that's too long gets 400 before a 404, but a copy that's only needed gets 422" {
  with_server(() => {
    record_theft()
    long = "x".repeat(100)
    expect_created(put_file(long, "old", none))
    expect_created(put_file("outer", "old", none, [long]))
    expect_created(put_release("bare", long, [], ["win11"]))
    expect_created(put_release("packed", "outer", [], ["win11"]))

    expect is_refused(
      send_step("unknown", StepBody { files: [StepFile { file: long }] }),
      400,
      "suffix",
    )
    expect is_refused(send_step("bare", StepBody { files: [] }), 422, "files")
    outer = StepFile { file: "outer", after: [long] }
    expect is_refused(send_step("packed", StepBody { files: [outer] }), 422, "files[0].after[0]")
  })
}

// ## Faults and races

const records_of_b = [
  "/files/b.sys-r1", "/files/core.dll-r1", "/files/b1.exe-r1", "/releases/b-1-r1",
]

// This runs many times, each with another fault.
test "whatever fails, a step is recorded whole or not at all" {
  set_time_limit(120s)
  with_server(() => {
    record_theft()
    record_drivers()
    reply = simulate(() => send_step("b-1", sent_b()))
    found = records_of_b.count(path => reader().get(path).status() == 200)
    expect found == 4 or (found == 0 and reply.end is not :status(201))
    expect send_step("b-1", sent_b()).status() == if found == 0 { 201 } else { 200 }
  })
}

// Just the release b-1, since a shorter scene is tried in more orders.
fn record_release_b() {
  expect_created(put_credential("new"))
  expect_created(put_system("win11"))
  for id in ["b.sys", "core.dll"] { expect_created(put_file(id, "new", none)) }
  expect_created(put_file("b1.exe", "new", none, ["b.sys", "core.dll"]))
  expect_created(put_release("b-1", "b1.exe", [], ["win11"]))
}

test "when editors record a step at once, one signing gets all of its copies" {
  with_server(() => {
    record_release_b()
    days = ["2026-01-01", "2026-01-01", "2026-01-02"]
    statuses = simulate(only: [], () => tasks.map_index(3, i => {
      step = StepBody { ..sent_b(), signing: signing("new", days[i]) }
      send_step("b-1", step, if i == 0 { editor() } else { other_editor() }).status()
    }))

    expect statuses == [201, 200, 409] or statuses == [200, 201, 409] or statuses == [409, 409, 201]
    winner = days[statuses.find(201) else panic("nobody won")]
    for path in records_of_b[..3] {
      expect reader().get(path).text_at("signings.0.timestamp.time").starts_with(winner)
    }
  })
}

test "when a copy is deleted just as a step needs it, only one of the two happens" {
  with_server(() => {
    record_release_b()
    expect_created(put_file("core.dll-r1", "new", "2025-06-01"))
    step = StepBody { files: [StepFile { file: "b1.exe", after: ["core.dll"] }] }
    statuses = simulate(only: [], () => tasks.map_index(2, i => {
      if i == 0 { return other_editor().delete("/files/core.dll-r1").status() }
      send_step("b-1", step).status()
    }))

    expect statuses == [204, 422] or statuses == [409, 201]
  })
}

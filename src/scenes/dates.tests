// A release's date, and timestamps that are in the future.
import time
import server/scenarios { Reply, kill, move_clock, start }
import ./client {
  PlanQuery, SigningBody, Stamp, StepBody, StepFile, expect_created, files_and_releases,
  files_of_first_step, get_plan, is_in_the_future, is_refused, put_credential, put_file,
  put_incident, put_model, put_release, put_signed_file, reader, rows_of, send_step, signing,
  start_of, theft, with_server,
}
import ./stolen_credential { record_drivers, record_theft, sent_b }

with scenarios

// ## A release's date

// Reissues a release whose package has nothing inside, as signed on 2026-01-01.
fn reissue_by(signer: Str, release: Str, package: Str) -> Reply {
  send_step(release, StepBody {
    signing: signing(signer, "2026-01-01"),
    files: [StepFile { file: package }],
  })
}

// u-1, from 2024, is for g and h, and g-9, from 2025, is for g. The theft of "old" breaks both.
// "spare" signs them again on one day, and is then stolen too.
fn record_stolen_reissues() {
  record_theft()
  for id in ["g", "h"] { expect_created(put_model(id, ["win11"])) }
  expect_created(put_file("u.exe", "old", "2024-07-01"))
  expect_created(put_file("g9.exe", "old", "2025-07-01"))
  expect_created(put_release("u-1", "u.exe", ["g", "h"], ["win11"]))
  expect_created(put_release("g-9", "g9.exe", ["g"], ["win11"]))

  expect_created(put_credential("spare"))
  for status in [201, 200] {
    expect reissue_by("spare", "u-1", "u.exe").status() == status
    expect reissue_by("spare", "g-9", "g9.exe").status() == status
  }

  expect_created(put_incident("spare-theft", theft("spare", "2025-12-01")))
}

fn released_at(id: Str) -> Text { reader().get("/releases/{id}").text_at("released_at") }

test "signing an old release again doesn't make it the newest" {
  with_server(() => {
    record_stolen_reissues()
    kill()
    start([])
    plan = get_plan("spare")
    expect rows_of(plan, "steps", ["release"]) == ["g-9-r1", "u-1-r1"]
    expect rows_of(plan, "steps.0.rescues", ["model"]) == ["g"]
    expect rows_of(plan, "steps.1.rescues", ["model"]) == ["h"]
    expect released_at("u-1-r1") == "2024-07-01T00:00:00.000Z"
    expect released_at("g-9-r1") == "2025-07-01T00:00:00.000Z"
    expect not reader().get("/releases/u-1").contains("released_at")
  })
}

fn put_u_1(date: Str?) -> Reply { put_release("u-1", "u.exe", ["g", "h"], ["win11"], date) }

test "a PUT sets, changes or drops a release's date" {
  with_server(() => {
    record_stolen_reissues()
    undated = get_plan("spare")
    for day in ["2080-01-01", "2025-08-01"] {
      expect put_u_1(start_of(day)).status() == 200
      expect released_at("u-1") == "{day}T00:00:00.000Z"
    }

    plan = get_plan("spare")
    expect rows_of(plan, "steps", ["release"]) == ["u-1"]
    expect rows_of(plan, "steps.0.rescues", ["model"]) == ["g", "h"]
    expect reissue_by("spare", "u-1", "u.exe").status() == 409  // u-1-r1 has the earlier date.
    expect put_u_1("soon").status() == 400

    expect not put_u_1(none).contains("released_at")
    expect get_plan("spare").body == undated.body
  })
}

test "the reissue of a release with no date and no timestamp is from the year 0" {
  with_server(() => {
    record_theft()
    expect_created(put_file("e.exe", "legacy", none))
    expect_created(put_release("e-1", "e.exe", [], ["win11"]))
    expect reissue_by("new", "e-1", "e.exe").text_at("released_at") == "0000-01-01T00:00:00.000Z"
  })
}

test "a step whose release has no date can be repeated, but can't add anything" {
  with_server(() => {
    record_theft()
    record_drivers()
    expect_created(reissue_by("new", "b-1", "b1.exe"))
    undated = put_release("b-1-r1", "b1.exe-r1", ["b", "bx"], ["win11"])
    before = files_and_releases()

    again = reissue_by("new", "b-1", "b1.exe")
    expect again.status() == 200 and again.body == undated.body
    one_more = StepBody { files: [StepFile { file: "b1.exe" }, StepFile { file: "b.sys" }] }
    expect send_step("b-1", one_more).status() == 409
    expect files_and_releases() == before
  })
}

// ## Timestamps in the future

// Records a file that "new" signed on 2026-01-01, and again at `second`.
fn put_signed_again(id: Str, second: Moment) -> Reply {
  again = SigningBody { credential: "new", timestamp: Stamp { time: "{second}" } }
  put_signed_file(id, [signing("new", "2026-01-01"), again])
}

test "a new file can't have a timestamp that's over a day from now" {
  with_server(() => {
    expect_created(put_credential("new"))
    far = time.parse("2080-01-01T00:00:00Z") else panic("a typo")
    field = "signings[1].timestamp.time"
    for second in [far, Clock.now() + 25h, Clock.now() + 24h + 1s] {
      expect is_in_the_future(put_signed_again("f.exe", second), field)
    }

    expect_created(put_signed_again("f.exe", Clock.now() + 23h))
    expect_created(put_signed_again("g.exe", Clock.now() + 24h - 1ms))

    // This comes after the other 422s, and before a 409.
    expect is_refused(put_file("h.exe", "nobody", "2080-01-01"), 422, "signings[0].credential")
    expect is_refused(put_file("h.exe", "new", "2080-01-01", ["nothing"]), 422, "contains[0]")
    expect is_in_the_future(put_signed_again("f.exe", far), field)
  })
}

test "a stored file that's stamped in the future stays, and can be sent again" {
  with_server(() => {
    expect_created(put_credential("new"))
    move_clock(240h)
    ahead = Clock.now()
    expect_created(put_signed_again("f.exe", ahead))
    kill()
    move_clock(-240h)
    start([])

    expect put_signed_again("g.exe", ahead).text_at("error") == "in_the_future"
    expect put_signed_again("f.exe", ahead).status() == 200
    expect_created(put_file("f.cab", "new", "2026-01-01", ["f.exe"]))
  })
}

test "a plan may suppose a signing in the future, but its step isn't recorded" {
  with_server(() => {
    record_theft()
    record_drivers()
    plan = get_plan("old", PlanQuery { signed_at: "2080-01-01" })
    expect plan.text_at("steps.0.release") == "b-1"
    expect_created(send_step("b-1", StepBody { ..sent_b(), suffix: "-taken" }))
    before = files_and_releases()

    step = StepBody { signing: signing("new", "2080-01-01"), files: files_of_first_step(plan) }
    field = "signing.timestamp.time"
    expect is_in_the_future(send_step("b-1", step), field)

    // This comes after the other 422s and before a 409, even if the step has no files.
    expect is_refused(send_step("b-1", StepBody { ..step, systems: ["win7"] }), 422, "systems[0]")
    expect is_refused(send_step("b-1", StepBody { ..step, files: [] }), 422, "files")
    for files in [step.files, []] {
      expect is_in_the_future(send_step("b-1", StepBody { ..step, suffix: "-taken", files }), field)
    }

    expect files_and_releases() == before
  })
}

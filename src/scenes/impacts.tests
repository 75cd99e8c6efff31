// What a cutoff would break, as an impact, a timeline and a credential's coverage show it.
import server/scenarios { Reply }
import ./client {
  CredentialBody, expect_created, get_impact, get_recommendation, get_timeline, is_refused,
  put_credential, put_file, put_incident, put_model, put_release, put_revocation, put_system,
  reader, rows_of, start_of, theft, unauthorized, with_server,
}

with scenarios

// The laser's only release has a driver from 2024, inside a package that another credential signed.
// The inkjet has a release from 2021, and one from 2022 that has no timestamp.
fn record_releases() {
  until_2030 = CredentialBody { expires_at: start_of("2030-01-01") }
  for id in ["old", "new"] { expect_created(put_credential(id, until_2030)) }
  expect_created(put_system("win10"))
  for id in ["laser", "inkjet"] { expect_created(put_model(id, ["win10"])) }
  expect_created(put_file("laser.sys", "old", "2024-05-01"))
  expect_created(put_file("laser.exe", "new", "2024-05-02", ["laser.sys"]))
  expect_created(put_file("inkjet1.exe", "old", "2021-01-01"))
  expect_created(put_file("inkjet2.exe", "old", none))
  expect_created(put_release("laser-1", "laser.exe", ["laser"], ["win10"]))
  expect_created(put_release("inkjet-1", "inkjet1.exe", ["inkjet"], ["win10"]))
  expect_created(put_release("inkjet-2", "inkjet2.exe", ["inkjet"], ["win10"]))
}

test "a cutoff strands the models that have no other release" {
  with_server(() => {
    record_releases()
    reply = get_impact("old", "cutoff=2024-05-01")
    expect reply.json_at("stranded_models")
      == `[{"model":"laser","system":"win10","has_driver_today":true}]`
    expect reply.int_at("broken_releases.size") == 2
    expect reply.json_at("broken_releases.0")
      == `{"release":"inkjet-2","system":"win10","installs_today":true}`

    expect get_impact("old", "cutoff=2024-05-01T00:00:01Z").int_at("stranded_models.size") == 0
    expect get_impact("old", "cutoff=2021-01-01").int_at("stranded_models.size") == 2
    expect not reader().get("/credentials/old").contains("revoked_from")
  })
}

test "with no cutoff given, the impact is that of the recommended one" {
  with_server(() => {
    record_releases()
    expiry = get_impact("old", "")
    expect expiry.text_at("at") == "2030-01-01T00:00:00.000Z"
    expect expiry.json_at("broken_releases")
      == `[{"release":"inkjet-2","system":"win10","installs_today":true}]`

    expect_created(put_incident("malware", unauthorized("old", "2023-06-01")))
    after_theft = get_impact("old", "")
    expect after_theft.text_at("cutoff") == "2023-06-01T00:00:00.000Z"
    expect after_theft.text_at("at").starts_with("2027-03-01")
    expect after_theft.json_at("incidents_not_covered") == "[]"
    expect get_impact("old", "cutoff=2023-06-02").json_at("incidents_not_covered") == `["malware"]`
  })
}

test "what's already broken is reported, and marked" {
  with_server(() => {
    record_releases()
    expect_created(put_revocation("new", "2024-01-01"))
    expect get_impact("old", "cutoff=2026-01-01").json_at("stranded_models")
      == `[{"model":"laser","system":"win10","has_driver_today":false}]`
  })
}

// The model n has one driver, which the credential "n" signed on 2025-01-01.
fn record_one_driver() {
  expect_created(put_credential("n"))
  expect_created(put_system("win11"))
  expect_created(put_file("n.exe", "n", "2025-01-01"))
  expect_created(put_model("n", ["win11"]))
  expect_created(put_release("n-1", "n.exe", ["n"], ["win11"]))
}

fn stranded_in(impact: Reply) -> List<Text> {
  rows_of(impact, "stranded_models", ["model", "has_driver_today"])
}

test "a renewal under the same id breaks what the old certificate signed" {
  with_server(() => {
    record_one_driver()
    query = "cutoff=2026-06-01&at=2027-01-01"
    expect stranded_in(get_impact("n", query)).is_empty()

    expect put_credential("n", CredentialBody { valid_from: start_of("2026-01-01") }).status()
      == 200
    expect stranded_in(get_impact("n", query)) == ["n false"]

    expect put_credential("n").status() == 200
    expect stranded_in(get_impact("n", query)).is_empty()
  })
}

test "an unauthorized signing with no timestamp spares earlier signings, and a theft doesn't" {
  with_server(() => {
    record_one_driver()
    malware = put_incident("n-malware", unauthorized("n", none))
    expect get_recommendation("n").text_at("cutoff") == malware.text_at("reported_at")
    expect stranded_in(get_impact("n", "")).is_empty()

    expect_created(put_incident("n-theft", theft("n", "2024-01-01")))
    impact = get_impact("n", "")
    expect impact.text_at("cutoff") == "2024-01-01T00:00:00.000Z"
    expect stranded_in(impact) == ["n true"]
  })
}

test "an impact needs a credential, real times, and a time that isn't before the cutoff" {
  with_server(() => {
    expect get_impact("old", "").status() == 404
    record_releases()
    expect get_impact("old", "cutoff=2024-02-30").text_at("field") == "cutoff"
    expect get_impact("old", "cutoff=2024-02-02&at=2024-02-01").text_at("field") == "at"
    expect get_impact("old", "cutoff=2024-02-02&at=2024-02-02").status() == 200
    expect get_impact("old", "cutoff=9999-12-31").status() == 200
  })
}

test "a cutoff that's misspelled, empty or in the body isn't taken for the recommended one" {
  with_server(() => {
    record_releases()
    expect_created(put_incident("malware", unauthorized("old", "2023-06-01")))
    expect get_impact("old", "cutoff=2025-01-01").json_at("incidents_not_covered") == `["malware"]`

    expect is_refused(get_impact("old", "cutof=2025-01-01"), 400, "cutof")
    expect is_refused(get_impact("old", "cutoff="), 400, "cutoff")
    in_body = reader().call("GET", "/credentials/old/impact", `{"cutoff":"2025-01-01T00:00:00Z"}`)
    expect in_body.status() == 400
  })
}

test "following the repair list leaves nothing broken" {
  with_server(() => {
    record_releases()
    reply = get_impact("old", "cutoff=2023-01-01")
    expect reply.int_at("repairs.size") == 3
    expect reply.text_at("repairs.0.file") == "inkjet2.exe"
    expect reply.text_at("repairs.1.file") == "laser.sys"
    expect reply.json_at("repairs.2")
      == `{"file":"laser.exe","fails_on":["win10"],"after":["laser.sys"]}`

    // Signing the inner file again does nothing for the package that has already shipped.
    expect_created(put_file("laser-b.sys", "new", "2027-03-01"))
    expect get_impact("old", "cutoff=2023-01-01").int_at("stranded_models.size") == 1

    expect_created(put_file("laser-b.exe", "new", "2027-03-01", ["laser-b.sys"]))
    expect_created(put_file("inkjet2-b.exe", "new", "2027-03-01"))
    expect put_release("laser-1", "laser-b.exe", ["laser"], ["win10"]).status() == 200
    expect put_release("inkjet-2", "inkjet2-b.exe", ["inkjet"], ["win10"]).status() == 200
    repaired = get_impact("old", "cutoff=2023-01-01")
    for list in ["stranded_models", "broken_releases", "repairs"] {
      expect repaired.json_at(list) == "[]"
    }
  })
}

test "the timeline has each cutoff at which something more is lost" {
  with_server(() => {
    expect get_timeline("old", "").status() == 404
    record_releases()
    reply = get_timeline("old", "at=2027-04-01")
    expect reply.json_at("regardless") == `{"stranded_models":[],"broken_releases":[]}`
    expect reply.int_at("steps.size") == 3
    for at, (day, release) in [
      ("2027-04-01", "inkjet-2"),
      ("2024-05-01", "laser-1"),
      ("2021-01-01", "inkjet-1"),
    ] {
      expect reply.text_at("steps.{at}.cutoff") == "{day}T00:00:00.000Z"
      expect reply.text_at("steps.{at}.loses.broken_releases.0.release") == release
    }

    expect reply.json_at("steps.0.loses.stranded_models") == "[]"
    expect reply.json_at("steps.2.loses.stranded_models") == `[{"model":"inkjet","system":"win10"}]`

    expired = get_timeline("old", "at=2031-01-01")
    expect expired.text_at("regardless.broken_releases.0.release") == "inkjet-2"
  })
}

test "a credential vouches for each release that has one of its files inside" {
  with_server(() => {
    expect reader().get("/credentials/old/coverage").status() == 404
    record_releases()
    expect reader().get("/credentials/new/coverage").body
      == `{"files":["laser.exe"],"releases":["laser-1"],"models":["laser"]}`

    reply = reader().get("/credentials/old/coverage")
    expect reply.json_at("files") == `["inkjet1.exe","inkjet2.exe","laser.sys"]`
    expect reply.json_at("releases") == `["inkjet-1","inkjet-2","laser-1"]`
    expect reply.json_at("models") == `["inkjet","laser"]`
  })
}

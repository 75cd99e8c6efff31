// Recording, showing and deleting each kind of record.
import tasks
import server/scenarios { kill, start, wait }
import ./client {
  CredentialBody, SigningBody, editor, expect_created, is_refused, other_editor, put_credential,
  put_file, put_incident, put_model, put_release, put_revocation, put_signed_file, put_system,
  reader, rows_of, start_of, unauthorized, with_server,
}

with scenarios

// ## Credentials

test "a credential survives a crash" {
  with_server(() => {
    expect_created(put_credential("old"))
    kill()
    start([])
    expect put_credential("old").status() == 200
  })
}

test "a credential has to be valid before it expires" {
  with_server(() => {
    lifeless = CredentialBody {
      valid_from: start_of("2020-01-01"),
      expires_at: start_of("2020-01-01"),
    }

    expect put_credential("old", lifeless).status() == 400
  })
}

test "an expiry that falls in the year 10000 in UTC is refused" {
  with_server(() => {
    endless = CredentialBody { expires_at: "9999-12-31T23:59:59.9999999-08:00" }
    expect is_refused(put_credential("old", endless), 400, "expires_at")
  })
}

test "credentials are shown, listed in pages and deleted" {
  with_server(() => {
    for id in ["c", "a", "b"] { expect_created(put_credential(id)) }
    expect reader().get("/credentials/a").body
      == `{"id":"a","issuer":"CA","valid_from":"2020-01-01T00:00:00.000Z","expires_at":"2090-01-01T00:00:00.000Z"}`

    first = reader().get("/credentials?limit=2")
    expect first.int_at("items.size") == 2 and first.text_at("items.1.id") == "b"
    second = reader().get("/credentials?limit=2&from={first.text_at("next")}")
    expect second.text_at("items.0.id") == "c" and second.json_at("next") == "null"

    expect editor().delete("/credentials/a").status() == 204
    expect editor().delete("/credentials/a").status() == 404
    expect reader().get("/credentials/a").status() == 404
  })
}

test "a revocation outlasts a correction, and only moves earlier" {
  with_server(() => {
    expect put_revocation("old", "2025-01-01").status() == 404
    expect_created(put_credential("old"))
    expect_created(put_revocation("old", "2025-01-01"))
    expect put_revocation("old", "2025-01-01").status() == 200
    expect put_revocation("old", "2025-01-02").status() == 409
    expect put_revocation("old", "2024-01-01").status() == 200

    corrected = put_credential("old", CredentialBody { expires_at: start_of("2031-01-01") })
    expect corrected.text_at("revoked_from") == "2024-01-01T00:00:00.000Z"

    expect editor().delete("/credentials/old/revocation").status() == 204
    expect not reader().get("/credentials/old").contains("revoked_from")
    expect editor().delete("/credentials/old/revocation").status() == 404
  })
}

// ## Systems

test "a system's table is recorded, replaced and deleted" {
  with_server(() => {
    expect_created(put_system("win10"))
    expect put_system("win10", digest: "sha384").status() == 200
    expect put_system("win10", digest: "SHA-2").status() == 400
    expect reader().get("/systems/win10").text_at("accepts.0.digest") == "sha384"
    expect reader().get("/systems").int_at("items.size") == 1
    expect editor().delete("/systems/win10").status() == 204
    expect reader().get("/systems/win10").status() == 404
  })
}

test "a list has 1 to 1,000 records a page, and starts over unless `from` is a page's `next`" {
  with_server(() => {
    for id in ["win7", "win11", "lab"] { expect_created(put_system(id)) }
    first = reader().get("/systems?limit=2")
    expect rows_of(first, "items", ["id"]) == ["lab", "win11"]
    second = reader().get("/systems?limit=2&from={first.text_at("next")}")
    expect rows_of(second, "items", ["id"]) == ["win7"] and second.json_at("next") == "null"
    expect reader().get("/systems?limit=2&from=win7").body == first.body

    for (limit, status) in [(1000, 200), (0, 400), (1001, 400)] {
      expect reader().get("/systems?limit={limit}").status() == status
    }
  })
}

// ## Files

test "a file can only refer to what's recorded, so none contains itself" {
  with_server(() => {
    expect is_refused(put_file("driver", "old", none), 422, "signings[0].credential")

    expect_created(put_credential("old"))
    expect put_file("driver", "old", none).int_at("level") == 0
    expect is_refused(put_file("package", "old", none, ["driver", "package"]), 422, "contains[1]")
    expect put_file("package", "old", none, ["driver", "driver"]).status() == 400
    expect put_file("package", "old", none, ["driver"]).int_at("level") == 1
    expect put_file("setup", "old", none, ["package", "driver"]).int_at("level") == 2
    expect put_file("driver", "old", none, ["setup"]).status() == 409
  })
}

test "a file can be sent twice, but can't change" {
  with_server(() => {
    expect_created(put_credential("old"))
    expect_created(put_file("driver", "old", "2021-01-01"))
    expect put_file("driver", "old", "2021-01-01").status() == 200
    expect put_file("driver", "old", "2020-06-01").text_at("error") == "unchangeable"
    expect reader().get("/files/driver").text_at("signings.0.timestamp.time").starts_with("2021")
  })
}

test "a file may be signed twice by one credential" {
  with_server(() => {
    expect_created(put_credential("old"))
    both = ["sha1", "sha256"].map(digest => SigningBody { credential: "old", digest })
    expect_created(put_signed_file("driver", both))
    expect editor().delete("/files/driver").status() == 204
    expect editor().delete("/credentials/old").status() == 204
  })
}

test "what a file refers to can't be deleted" {
  with_server(() => {
    expect_created(put_credential("old"))
    expect_created(put_file("driver", "old", none))
    expect_created(put_file("package", "old", none, ["driver"]))
    expect editor().delete("/credentials/old").text_at("error") == "in_use"
    expect editor().delete("/files/driver").text_at("error") == "in_use"
    for path in ["/files/package", "/files/driver", "/credentials/old"] {
      expect editor().delete(path).status() == 204
    }
  })
}

test "when a file is deleted just as it's put in a package, only one of the two happens" {
  with_server(() => {
    expect_created(put_credential("old"))
    expect_created(put_file("driver", "old", none))
    statuses = simulate(only: [], () => tasks.map_index(2, i => {
      if i == 0 { return other_editor().delete("/files/driver").status() }
      put_file("package", "old", none, ["driver"]).status()
    }))

    expect statuses == [204, 422] or statuses == [409, 201]
  })
}

// ## Models, releases and incidents

test "a release needs its package, models and systems, and keeps them from being deleted" {
  with_server(() => {
    expect_created(put_credential("old"))
    expect is_refused(put_model("laser", ["win10"]), 422, "systems[0]")
    for id in ["win10", "win11"] { expect_created(put_system(id)) }
    expect_created(put_model("laser", ["win10"]))

    expect is_refused(put_release("1.0", "setup", ["laser"], ["win11"]), 422, "package")
    expect_created(put_file("setup", "old", none))
    expect is_refused(put_release("1.0", "setup", ["laser", "inkjet"], ["win11"]), 422, "models[1]")
    expect is_refused(put_release("1.0", "setup", ["laser"], ["win12"]), 422, "systems[0]")
    expect_created(put_release("1.0", "setup", ["laser"], ["win11"]))
    expect reader().get("/releases/1.0").text_at("package") == "setup"
    expect reader().get("/models").text_at("items.0.id") == "laser"

    used = ["/files/setup", "/models/laser", "/systems/win10", "/systems/win11"]
    for path in used { expect editor().delete(path).status() == 409 }
    expect editor().delete("/releases/1.0").status() == 204
    for path in used { expect editor().delete(path).status() == 204 }
  })
}

test "an incident keeps its evidence and the time of its first report" {
  with_server(() => {
    malware = unauthorized("old", "2025-06-01")
    expect is_refused(put_incident("malware", malware), 422, "credential")
    expect_created(put_credential("old"))
    first = put_incident("malware", malware)
    expect first.status() == 201 and first.text_at("reported_at").starts_with("2027-03-01")

    wait(48h)
    again = put_incident("malware", malware)
    expect again.status() == 200 and again.body == first.body
    expect put_incident("malware", unauthorized("old", "2026-06-01")).status() == 409
    expect reader().get("/incidents/malware").body == first.body

    expect editor().delete("/credentials/old").status() == 409
    expect editor().delete("/incidents/malware").status() == 204
    expect reader().get("/incidents").int_at("items.size") == 0
  })
}

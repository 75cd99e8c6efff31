// What an answer about one credential supposes of the others that have an incident.
import server/scenarios
import ./client {
  CredentialBody, StepBody, StepFile, editor, expect_created, get_impact, get_plan,
  get_recommendation, get_timeline, put_credential, put_incident, put_model, put_release,
  put_revocation, put_signed_file, rows_of, send_step, signing, start_of, theft, with_server,
}
import ./stolen_credential { record_drivers, record_theft }

with scenarios

// Both "x" and "y" signed m's only driver, and "x" was stolen before that.
fn record_twice_signed_driver() {
  for id in ["x", "y"] { expect_created(put_credential(id)) }
  expect_created(put_signed_file("m.exe", [signing("x", "2025-01-01"), signing("y", "2025-01-01")]))
  expect_created(put_model("m", ["win11"]))
  expect_created(put_release("m-1", "m.exe", ["m"], ["win11"]))
  expect_created(put_incident("x-theft", theft("x", "2024-06-01")))
}

const old_cutoff = `{"credential":"old","cutoff":"2024-01-01T00:00:00.000Z"}`
const y_cutoff = `{"credential":"y","cutoff":"2024-09-01T00:00:00.000Z"}`

test "with both of a driver's credentials stolen, each impact strands its model" {
  with_server(() => {
    record_theft()
    record_drivers()
    record_twice_signed_driver()
    one_theft = get_impact("x")
    expect not rows_of(one_theft, "stranded_models", ["model"]).has("m")
    expect one_theft.json_at("other_cutoffs") == "[{old_cutoff}]"

    expect_created(put_incident("y-theft", theft("y", "2024-09-01")))
    for id in ["x", "y"] {
      reply = get_impact(id)
      expect rows_of(reply, "stranded_models", ["model", "system", "has_driver_today"]) == [
        "a win11 true", "b win11 true", "bx win11 true", "d win11 false", "m win11 true",
        "a win7 true",
      ]
      expect rows_of(reply, "repairs", ["file"]).has("m.exe")
      expect reply.json_at("incidents_not_covered") == "[]"
    }

    expect get_impact("x").json_at("other_cutoffs") == "[{old_cutoff},{y_cutoff}]"
    expect rows_of(get_impact("y"), "other_cutoffs", ["credential"]) == ["old", "x"]
  })
}

test "a timeline and a plan count the other thefts too, even after a step by a stolen credential" {
  with_server(() => {
    record_theft()
    record_drivers()
    record_twice_signed_driver()
    expect_created(put_incident("y-theft", theft("y", "2024-09-01")))
    losses = get_timeline("x")
    expect rows_of(losses, "regardless.stranded_models", ["model"]) == ["a", "b", "bx", "d", "a"]
    expect rows_of(losses, "steps", ["cutoff"]) == ["2025-01-01T00:00:00.000Z"]
    expect rows_of(losses, "steps.0.loses.stranded_models", ["model"]) == ["m"]
    expect rows_of(losses, "steps.0.loses.broken_releases", ["release"]) == ["m-1"]

    plan = get_plan("x")
    expect rows_of(plan, "steps", ["release"]) == ["b-1", "a-2", "m-1"]
    for reply in [losses, plan] {
      expect reply.json_at("other_cutoffs") == "[{old_cutoff},{y_cutoff}]"
    }

    by_y = StepBody { signing: signing("y", "2026-01-01"), files: [StepFile { file: "m.exe" }] }
    expect_created(send_step("m-1", by_y))
    expect rows_of(get_impact("x"), "stranded_models", ["model"]).has("m")

    // That reissue ties with its original, and its id sorts last.
    expect rows_of(get_plan("x"), "steps", ["release"]) == ["b-1", "a-2", "m-1-r1"]
  })
}

test "a credential that expired before its theft is supposed to be revoked from its expiry" {
  with_server(() => {
    for id in ["y", "x", "t", "spare", "old"] {
      expect_created(put_credential(id))
      expect_created(put_incident("{id}-theft", theft(id, "2024-03-01")))
    }

    expect_created(put_credential("gone", CredentialBody { expires_at: start_of("2022-01-01") }))
    expect_created(put_incident("gone-theft", theft("gone", "2023-01-01")))
    expect get_impact("x").json_at("other_cutoffs.0")
      == `{"credential":"gone","cutoff":"2022-01-01T00:00:00.000Z"}`

    // A later revocation still counts as missing the theft.
    revoked = put_revocation("gone", "2023-06-01")
    expect revoked.status() == 201 and revoked.json_at("revocation_misses") == `["gone-theft"]`
    expect get_recommendation("gone").body
      == `{"cutoff":"2022-01-01T00:00:00.000Z","basis":"expiry","revocation_misses":["gone-theft"]}`

    expect editor().delete("/incidents/gone-theft").status() == 204
    expect rows_of(get_impact("x"), "other_cutoffs", ["credential"]) == ["old", "spare", "t", "y"]
  })
}

// Planning a rescue. Unless a scene says otherwise, "new" signs on 2026-01-01.
import server/scenarios { wait }
import ./client {
  CredentialBody, PlanQuery, SigningBody, Stamp, StepBody, editor, expect_created, get_plan,
  is_refused, put_credential, put_file, put_incident, put_model, put_release, put_revocation,
  reader, rows_of, send_step, start_of, unauthorized, with_server,
}
import ./stolen_credential {
  a_not_accepted, d_no_release, plan_of, record_drivers, record_theft, sent_a, sent_b, step_a,
  step_b,
}

with scenarios

// ## What a plan rescues

test "a rescue signs just what gives each stranded model a driver" {
  with_server(() => {
    record_theft()
    record_drivers()
    expect get_plan("old").body == plan_of([step_b, step_a], [a_not_accepted, d_no_release])

    late = get_plan("old", PlanQuery { cutoff: "2024-01-02" })
    expect late.json_at("incidents_not_covered") == `["theft"]`
  })
}

test "a replacement that more systems accept rescues more" {
  with_server(() => {
    record_theft()
    record_drivers()
    older = `{"release":"a-1","rescues":[{"model":"a","system":"win7"}],`
      + `"systems":["win7"],"files":[{"file":"a1.exe","after":["core.dll"]}]}`
    expect get_plan("old", PlanQuery { replacement: "legacy" }).body
      == plan_of([step_b, older, step_a], [d_no_release])
  })
}

test "a signing from before the replacement is valid rescues nothing" {
  with_server(() => {
    record_theft()
    record_drivers()
    plan = get_plan("old", PlanQuery { signed_at: "2024-12-31" })
    expect plan.json_at("steps") == "[]"
    expect rows_of(plan, "unrescued", ["model", "system", "reason"]) == [
      "a win11 not_accepted",
      "a win7 not_accepted",
      "b win11 not_accepted",
      "bx win11 not_accepted",
      "d win11 no_release",
    ]
  })
}

test "the new signing is made now, unless a time is given" {
  with_server(() => {
    record_theft()
    record_drivers()
    from_tomorrow = CredentialBody { issuer: "New CA", valid_from: start_of("2027-03-02") }
    expect put_credential("new", from_tomorrow).status() == 200
    expect get_plan("old", PlanQuery { signed_at: none }).int_at("steps.size") == 0
    wait(24h)
    expect get_plan("old", PlanQuery { signed_at: none }).int_at("steps.size") == 2
  })
}

test "a credential that expires can rescue its own files, and what another's theft strands" {
  with_server(() => {
    record_theft()
    record_drivers()
    expect_created(put_file("e.exe", "legacy", none))
    expect_created(put_model("e", ["win11"]))
    expect_created(put_release("e-1", "e.exe", ["e"], ["win11"]))

    by_itself = PlanQuery { replacement: "legacy", at: none }
    expiry = get_plan("legacy", by_itself)
    for field in ["cutoff", "at"] { expect expiry.text_at(field) == "2090-01-01T00:00:00.000Z" }
    expect rows_of(expiry, "steps", ["release"]) == ["b-1", "a-1", "a-2", "e-1"]
    expect expiry.json_at("steps.3.files") == `[{"file":"e.exe","after":[]}]`

    // The new signing has to come before its own credential's cutoff.
    too_late = PlanQuery { replacement: "legacy", cutoff: "2026-01-01" }
    refused = get_plan("legacy", too_late)
    expect refused.json_at("steps") == "[]"
    expect refused.json_at("unrescued.5")
      == `{"model":"e","system":"win11","reason":"not_accepted"}`

    // What "new" has rescued from the theft drops out of both plans.
    expect_created(send_step("b-1", sent_b()))
    expect_created(send_step("a-2", sent_a()))
    rest = get_plan("legacy", by_itself)
    expect rows_of(rest, "steps", ["release"]) == ["a-1", "e-1"]
    expect rows_of(rest, "steps.0.files", ["file"]) == ["core.dll", "a1.exe"]
    expect rows_of(get_plan("legacy", too_late), "unrescued", ["model", "system", "reason"])
      == ["a win7 not_accepted", "d win11 no_release", "e win11 not_accepted"]
  })
}

// ## Refusals

fn is_unsafe(query: PlanQuery) -> Bool {
  reply = get_plan("old", query)
  reply.status() == 409 and reply.text_at("error") == "unsafe_replacement"
}

test "a replacement has to be recorded, with no incident and no revocation" {
  with_server(() => {
    expect get_plan("old").status() == 404
    record_theft()
    expect is_unsafe(PlanQuery { replacement: "old" })
    expect is_refused(get_plan("old", PlanQuery { replacement: "nobody" }), 422, "with")

    expect_created(put_revocation("new", "2089-01-01"))
    expect is_unsafe(PlanQuery { replacement: "new" })
    expect_created(put_incident("other", unauthorized("legacy", none)))
    expect is_unsafe(PlanQuery { replacement: "legacy" })
  })
}

test "deleting a credential forgets its revocation, so a plan can use it again" {
  with_server(() => {
    record_theft()
    expect_created(put_credential("gone", CredentialBody { expires_at: start_of("2022-01-01") }))
    expect_created(put_revocation("gone", "2023-06-01"))
    query = PlanQuery { replacement: "gone" }
    expect is_unsafe(query)

    expect editor().delete("/credentials/gone").status() == 204
    expect is_refused(get_plan("old", query), 422, "with")

    again = put_credential("gone")
    expect again.status() == 201 and not again.contains("revoked_from")
    expect get_plan("old", query).status() == 200
  })
}

test "a rescue refuses a parameter that's missing, blank, malformed or unknown" {
  with_server(() => {
    record_theft()
    for (query, field) in [
      (PlanQuery { replacement: none }, "with"),
      (PlanQuery { replacement: "" }, "with"),
      (PlanQuery { replacement: "a%20b" }, "with"),
      (PlanQuery { digest: none }, "digest"),
      (PlanQuery { digest: "SHA-2" }, "digest"),
      (PlanQuery { authority: none }, "authority"),
      (PlanQuery { authority: "%20" }, "authority"),
      (PlanQuery { signed_at: "" }, "signed_at"),
      (PlanQuery { signed_at: "2026-02-30" }, "signed_at"),
      (PlanQuery { cutoff: "" }, "cutoff"),
      (PlanQuery { at: "2023-12-31" }, "at"),
    ] {
      expect is_refused(get_plan("old", query), 400, field)
    }

    misspelled = PlanQuery { signed_at: none }.text() + "&signed=2026-01-01"
    expect is_refused(reader().get("/credentials/old/rescue?{misspelled}"), 400, "signed")
  })
}

test "a plan's authority has to be one that a system lists, and every other refusal comes first" {
  with_server(() => {
    record_theft()
    record_drivers()
    mistyped = PlanQuery { authority: "clock%20Co" }
    reply = get_plan("old", mistyped)
    expect is_refused(reply, 422, "authority") and reply.text_at("error") == "unknown_authority"

    expect is_unsafe(PlanQuery { ..mistyped, replacement: "old" })
    expect is_refused(get_plan("old", PlanQuery { ..mistyped, replacement: "nobody" }), 422, "with")
    expect is_refused(get_plan("old", PlanQuery { ..mistyped, skip: "nobody" }), 422, "skip")
    expect is_refused(get_plan("old", PlanQuery { ..mistyped, cutoff: "2028-01-01" }), 400, "at")
    expect get_plan("nobody", mistyped).status() == 404

    expect_created(
      editor().put("/systems/lab", `{"accepts":[],"timestamp_authorities":["Lab Clock"]}`)
    )
    expect get_plan("old", PlanQuery { authority: "Lab%20Clock" }).status() == 200

    // A step may name any authority.
    unlisted = Stamp { authority: "clock Co", time: start_of("2026-01-01") }
    signing = SigningBody { credential: "new", timestamp: unlisted }
    expect_created(send_step("b-1", StepBody { ..sent_b(), signing }))
  })
}

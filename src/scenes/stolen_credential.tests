// The records that the scenes of rescues start from, and the plan that they call for.
import json
import ./client {
  CredentialBody, StepBody, StepFile, expect_created, put_credential, put_file, put_incident,
  put_model, put_release, put_system, start_of, theft,
}

// "old" was stolen on 2024-01-01. Of its replacements, which are valid from 2025, only win11
// accepts "new", and win7 accepts "legacy" too.
pub fn record_theft() {
  from_2025 = CredentialBody { valid_from: start_of("2025-01-01") }
  expect_created(put_credential("old"))
  expect_created(put_credential("legacy", from_2025))
  expect_created(put_credential("new", CredentialBody { ..from_2025, issuer: "New CA" }))
  expect_created(put_system("win7"))
  expect_created(put_system("win11", ["CA", "New CA"]))
  expect_created(put_incident("theft", theft("old", "2024-01-01")))
}

// The theft strands a, on both systems, and b and bx, whose packages all have core.dll inside.
// c has a release from before the theft, and d has none at all.
pub fn record_drivers() {
  expect_created(put_file("font.dll", "old", "2023-01-01"))
  expect_created(put_file("core.dll", "old", "2024-02-01"))
  expect_created(put_file("b.sys", "old", "2024-04-01"))
  expect_created(put_file("a1.exe", "old", "2024-03-01", ["core.dll"]))
  expect_created(put_file("a2.exe", "old", "2024-06-01", ["core.dll", "font.dll"]))
  expect_created(put_file("b1.exe", "old", "2024-04-01", ["b.sys", "core.dll"]))
  expect_created(put_file("c0.exe", "old", "2023-06-01"))
  expect_created(put_file("c1.exe", "old", "2024-05-01"))

  expect_created(put_model("a", ["win7", "win11"]))
  for id in ["b", "bx", "c", "d"] { expect_created(put_model(id, ["win11"])) }
  expect_created(put_release("a-1", "a1.exe", ["a"], ["win7", "win11"]))
  expect_created(put_release("a-2", "a2.exe", ["a"], ["win11"]))
  expect_created(put_release("b-1", "b1.exe", ["b", "bx"], ["win11"]))
  expect_created(put_release("c-0", "c0.exe", ["c"], ["win11"]))
  expect_created(put_release("c-1", "c1.exe", ["c"], ["win11"]))
}

// ## The plan for those drivers, as it's shown

pub const step_b =
  `{"release":"b-1","rescues":[{"model":"b","system":"win11"},{"model":"bx","system":"win11"}],`
    + `"systems":["win11"],"files":[{"file":"b.sys","after":[]},{"file":"core.dll","after":[]},`
    + `{"file":"b1.exe","after":["b.sys","core.dll"]}]}`

pub const step_a = `{"release":"a-2","rescues":[{"model":"a","system":"win11"}],`
  + `"systems":["win11"],"files":[{"file":"a2.exe","after":["core.dll"]}]}`

pub const a_not_accepted = `{"model":"a","system":"win7","reason":"not_accepted"}`
pub const d_no_release = `{"model":"d","system":"win11","reason":"no_release"}`

// The whole body of a plan for "old" at the usual times, with these steps and unrescued pairs.
pub fn plan_of(steps: List<Text>, unrescued: List<Text>) -> Text {
  json.object()
    .put("cutoff", "2024-01-01T00:00:00.000Z")
    .put("at", "2027-01-01T00:00:00.000Z")
    .raw_list("incidents_not_covered", [])
    .raw_list("other_cutoffs", [])
    .raw_list("steps", steps)
    .raw_list("unrescued", unrescued)
    .finish()
}

// ## Its two steps, as they're sent

pub fn sent_b() -> StepBody {
  StepBody {
    files: [
      StepFile { file: "b.sys" },
      StepFile { file: "core.dll" },
      StepFile { file: "b1.exe", after: ["b.sys", "core.dll"] },
    ],
  }
}

pub fn sent_a() -> StepBody {
  StepBody { files: [StepFile { file: "a2.exe", after: ["core.dll"] }] }
}

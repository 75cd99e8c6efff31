// The two tests that find each route by themselves, including any that's added later. The scenes
// that are written by hand are in src/scenes.
import server/access_test { Customer }
import server/request_search
import server/scenarios
import ./scenes/client {
  CredentialBody, SigningBody, StepBody, StepFile, editor, expect_created, put_credential, put_file,
  put_incident, put_model, put_release, put_revocation, put_signed_file, put_system, reader,
  send_step, signing, start_of, theft, unauthorized, with_server,
}

with scenarios

// Sends each kind of record, for the tests to copy and vary.
fn set_up_group(name: Str) -> Customer {
  for id in [name, "{name}-spare"] {
    expect_created(put_credential(id, CredentialBody { expires_at: start_of("2030-01-01") }))
    expect_created(put_revocation(id, "2026-01-01"))
    expect_created(put_system(id))
    expect_created(put_model(id, [name]))
    expect_created(put_file("{id}.sys", name, "2024-05-01"))
    expect_created(put_file("{id}.exe", name, none, ["{name}.sys"]))
    expect_created(put_release(id, "{name}.exe", [name], [name]))
  }

  set_up_incidents(name)
  for digest in ["sha1", "sha384", "sha512"] {
    expect_created(put_signed_file("{name}.{digest}", [SigningBody { credential: name, digest }]))
  }

  set_up_steps(name)
  Customer { people: [editor(), reader()], refused: [(reader(), "POST PUT PATCH DELETE /*")] }
}

fn set_up_incidents(name: Str) {
  // The access test tries each kind of evidence under the id of the first incident that's sent. An
  // incident never changes, so that id has to be free again, or the other kind only ever gets 409.
  expect_created(put_incident("{name}-false-alarm", unauthorized(name, none)))
  expect editor().delete("/incidents/{name}-false-alarm").status() == 204

  for id in [name, "{name}-spare"] {
    expect_created(put_incident(id, unauthorized(name, "2023-06-01")))
  }

  expect_created(put_incident("{name}-unstamped", unauthorized(name, none)))
  expect_created(put_incident("{name}-theft", theft(name, "2023-01-01", name)))
}

fn set_up_steps(name: Str) {
  inner: List<Text> = ["{name}.sys", "{name}.exe"]
  systems: List<Text> = [name, "{name}-spare"]
  expect_created(put_file("{name}.cab", name, none, inner))
  expect_created(put_release("{name}-cab", "{name}.cab", [name], systems))
  for digest in ["sha1", "sha256", "sha384", "sha512"] {
    expect_created(send_step("{name}-cab", StepBody {
      suffix: "-{digest}",
      signing: SigningBody { ..signing(name, "2026-01-01"), digest },
      systems,
      files: [
        StepFile { file: "{name}.sys" },
        StepFile { file: "{name}.exe", after: ["{name}.sys"] },
        StepFile { file: "{name}.cab", after: inner },
      ],
    }))
  }
}

test "a stranger sees nothing, and a reader changes nothing" {
  set_time_limit(5m)
  access_test.run(with_server, set_up_group, [:shared("/*")])
}

test "no sequence of requests breaks a rule, panics or gets a 500" (seed: request_search.Seed) {
  set_time_limit(5m)
  request_search.run(with_server, seed, set_up_group)
}

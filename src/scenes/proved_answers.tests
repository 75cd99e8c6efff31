// Compares each report over HTTP with the answer of the function that's proved.
import json { Json }
import server/scenarios { wait }
import ../catalog { Catalog }
import ../coverage
import ../cutoffs
import ../impact
import ../random_records { credential_ids, file_ids, random_state_without_incidents }
import ../records {
  Credential, Evidence, Id, Ids, Incident, Signing, Signings, Timestamp, UnauthorizedSigning,
}
import ../rescue
import ../samples
import ../state { State }
import ../timeline
import ./client { editor, expect_created, moment_at, put_incident, reader, with_server }

with scenarios

data FileBody is Json { signings: Signings, contains: Ids }

fn put_new(path: Str, body: Str) { expect_created(editor().put(path, body)) }

fn send_records(state: State) {
  for (id, record) in state.credentials.all().to_list() {
    put_new("/credentials/{id}", json.encode(Credential { ..record, revoked_from: none }))
    if record.revoked_from is some(cutoff) {
      put_new("/credentials/{id}/revocation", json.object().put("cutoff", "{cutoff}").finish())
    }
  }

  for (id, record) in state.systems.all().to_list() {
    put_new("/systems/{id}", json.encode(record))
  }

  for id in file_ids {
    file = state.files.get(id) else panic("no such file")
    put_new("/files/{id}", json.encode(FileBody {
      signings: file.signings,
      contains: file.contains,
    }))
  }

  for (id, record) in state.models.all().to_list() { put_new("/models/{id}", json.encode(record)) }
  for (id, record) in state.releases.all().to_list() {
    put_new("/releases/{id}", json.encode(record))
  }
}

// Reports an unauthorized signing, and adds it to `state` with the time that the server gave it.
fn report_signing(edit state: State, id: Str, signer: Id, on_day: Int) {
  evidence =
    Evidence.unauthorized_signing(UnauthorizedSigning { timestamp: samples.timestamp(on_day) })
  sent_at = Clock.now().round_down(1ms)
  body = json.object().put("credential", signer).put("evidence", evidence).finish()
  reported_at = moment_at(put_incident(id, body), "reported_at")
  expect sent_at <= reported_at <= Clock.now()
  state.incidents.put(id, Incident { credential: signer, evidence, note: "", reported_at })
}

type Day = Int where 0 <= it <= 8

// The proofs stop at the functions that are called here. This checks that each route gives them the
// records and the question that were sent, and replies with their answer.
test "each report over HTTP is the proved answer" (
  seed: u64,
  cutoff_day: Day,
  signed_days: [Day; 3],
) {
  set_time_limit(120s)
  with_server(() => {
    var state = random_state_without_incidents(seed)
    spare = Credential { issuer: "new", valid_from: samples.day(1), expires_at: samples.day(8) }
    state.credentials.put("spare", spare)
    wait(24h)  // The latest timestamp is on day 7, which is then less than a day ahead.
    send_records(state)
    for i, id in credential_ids {
      report_signing(edit state, "against-{id}", id, signed_days[i])
    }

    for id in credential_ids {
      record = state.credentials.get(id) else panic("no such credential")
      path = "/credentials/{id}"
      recommended = cutoffs.recommend(state, id, record)
      expect reader().get("{path}/recommendation").body == json.encode(recommended)
      expect reader().get("{path}/coverage").body
        == json.encode(coverage.of_credential(Catalog.of(state), id))

      now = Clock.now()
      at = samples.day(9) - 1us
      cutoff = samples.day(cutoff_day) + 1us
      expect reader().get("{path}/impact?cutoff={cutoff}&at={at}").body
        == json.encode(impact.assess(state, id, cutoff, at, now))
      expect reader().get("{path}/impact?at={at}").body
        == json.encode(impact.assess(state, id, recommended.cutoff, at, now))
      expect reader().get("{path}/timeline?at={at}").body
        == json.encode(timeline.build(state, id, record, at))

      signing = Signing {
        credential: "spare",
        digest: :sha256,
        timestamp: Timestamp { authority: "T1", time: samples.day(signed_days[0]) },
      }

      plan = "rescue?with=spare&digest=sha256&authority=T1&signed_at={samples.day(signed_days[0])}"
      expect reader().get("{path}/{plan}&cutoff={cutoff}&at={at}").body
        == json.encode(rescue.plan(state, id, cutoff, at, signing, Set()))
      expect reader().get("{path}/{plan}&at={at}").body
        == json.encode(rescue.plan(state, id, recommended.cutoff, at, signing, Set()))
      expect reader().get("{path}/{plan}&cutoff={cutoff}&at={at}&skip=m3,m1").body
        == json.encode(rescue.plan(state, id, cutoff, at, signing, Set.of(["m1", "m3"])))

      for report in ["impact", "timeline", plan] {
        expect now <= moment_at(reader().get("{path}/{report}"), "at") <= Clock.now()
      }
    }
  })
}

const first_time = "0000-01-01T00:00:00.000Z"

// How a scene starts the server, sends it requests and reads its replies. Each scene runs the real
// server on a simulated network, disk and clock, which starts at 2027-03-01.
//
// A `day` is written as 2024-05-01, and means its start in UTC.
import json { Json }
import time
import server/scenarios { Reply, TestClient, as_user }
import ../main

// ## The server and its callers

pub fn with_server(scene: fn()) {
  tokens = [
    "EDITOR_TOKENS=ann:ann-0123456789abcdef,bo:bo-0123456789abcdef",
    "READER_TOKENS=rae:rae-0123456789abcdef",
  ]

  scenarios.run(main.main, settings: tokens, scene)
}

pub fn signed_in(name: Str) -> TestClient {
  as_user(name).with_header("authorization", "Bearer {name}-0123456789abcdef")
}

pub fn editor() -> TestClient { signed_in("ann") }
pub fn other_editor() -> TestClient { signed_in("bo") }
pub fn reader() -> TestClient { signed_in("rae") }

// ## Bodies
// These types have plain text where the server's have limits, so that a scene can break them.

pub fn start_of(day: Str) -> Text { "{day}T00:00:00Z" }

pub data CredentialBody is Json {
  issuer: Text = "CA",
  valid_from: Text = "2020-01-01T00:00:00Z",
  expires_at: Text = "2090-01-01T00:00:00Z",
}

pub data Stamp is Json { authority: Text = "Clock Co", time: Text }

pub data SigningBody { credential: Text, digest: Text = "sha256", timestamp: Stamp? = none }
pub SigningBody is Json { writes_null = true }

fn stamp_on(day: Str?) -> Stamp? { Stamp { time: start_of(try day) } }

// It has a timestamp unless `day` is none.
pub fn signing(signer: Str, day: Str?) -> SigningBody {
  SigningBody { credential: signer, timestamp: stamp_on(day) }
}

// The report of an unauthorized signing, which has a timestamp unless `day` is none.
pub fn unauthorized(signer: Str, day: Str?) -> Text {
  evidence = json.object().put("kind", "unauthorized_signing").put("timestamp", stamp_on(day))
  json.object().put("credential", signer).object("evidence", evidence).finish()
}

// The report of a suspected theft.
pub fn theft(stolen: Str, since_day: Str, note: Str = "") -> Text {
  evidence = json.object().put("kind", "suspected_theft").put("since", start_of(since_day))
  json.object().put("credential", stolen).put("note", note).object("evidence", evidence).finish()
}

pub data StepFile is Json { file: Text, after: List<Text> = [] }

pub data StepBody is Json {
  suffix: Text = "-r1",
  signing: SigningBody = signing("new", "2026-01-01"),
  systems: List<Text> = ["win11"],
  files: List<StepFile>,
}

// ## Writing records

pub fn put_credential(id: Str, body: CredentialBody = CredentialBody {}) -> Reply {
  editor().put("/credentials/{id}", json.encode(body))
}

pub fn put_revocation(id: Str, day: Str) -> Reply {
  editor().put("/credentials/{id}/revocation", json.object().put("cutoff", start_of(day)).finish())
}

pub fn put_system(id: Str, issuers: List<Text> = ["CA"], digest: Str = "sha256") -> Reply {
  rows = issuers.map(issuer => json.object().put("issuer", issuer).put("digest", digest).finish())
  body = json.object().raw_list("accepts", rows).texts("timestamp_authorities", ["Clock Co"])
  editor().put("/systems/{id}", body.finish())
}

pub fn put_signed_file(id: Str, signings: List<SigningBody>, contains: List<Text> = []) -> Reply {
  body = json.object().put("signings", signings).put("contains", contains)
  editor().put("/files/{id}", body.finish())
}

// Records a file with one signing.
pub fn put_file(id: Str, signer: Str, day: Str?, contains: List<Text> = []) -> Reply {
  put_signed_file(id, [signing(signer, day)], contains)
}

pub fn put_model(id: Str, systems: List<Text>) -> Reply {
  editor().put("/models/{id}", json.object().put("name", id).put("systems", systems).finish())
}

pub fn put_release(
  id: Str,
  package: Str,
  models: List<Text>,
  systems: List<Text>,
  released_at: Str? = none,
) -> Reply {
  var body = json.object().put("package", package).put("models", models).put("systems", systems)
  if released_at is some(date) { body = body.put("released_at", date) }
  editor().put("/releases/{id}", body.finish())
}

pub fn put_incident(id: Str, report: Str) -> Reply { editor().put("/incidents/{id}", report) }

pub fn send_step(release: Str, step: StepBody, sender: TestClient = editor()) -> Reply {
  sender.post("/releases/{release}/reissue", json.encode(step))
}

// ## Asking questions

pub fn get_recommendation(id: Str) -> Reply { reader().get("/credentials/{id}/recommendation") }

pub fn get_impact(id: Str, query: Str = "at=2027-01-01") -> Reply {
  reader().get("/credentials/{id}/impact?{query}")
}

pub fn get_timeline(id: Str, query: Str = "at=2027-01-01") -> Reply {
  reader().get("/credentials/{id}/timeline?{query}")
}

// Each value is as it's written in the URL, and one that's none is left out.
pub data PlanQuery {
  replacement: Text? = "new",
  digest: Text? = "sha256",
  authority: Text? = "Clock%20Co",
  signed_at: Text? = "2026-01-01",
  cutoff: Text? = none,
  at: Text? = "2027-01-01",
  skip: Text? = none,
}

pub fn PlanQuery.text(self) -> Text {
  params: List<(Text, Text?)> = [
    ("with", @replacement),
    ("digest", @digest),
    ("authority", @authority),
    ("signed_at", @signed_at),
    ("cutoff", @cutoff),
    ("at", @at),
    ("skip", @skip),
  ]

  params.filter_map(((name, value)) => value.map(given => "{name}={given}")).join("&")
}

pub fn get_plan(id: Str, query: PlanQuery = PlanQuery {}) -> Reply {
  reader().get("/credentials/{id}/rescue?{query.text()}")
}

// ## Reading replies

pub fn expect_created(reply: Reply) { expect reply.status() == 201 }

pub fn is_refused(reply: Reply, status: Int, field: Str) -> Bool {
  reply.status() == status and reply.text_at("field") == field
}

pub fn is_in_the_future(reply: Reply, field: Str) -> Bool {
  is_refused(reply, 422, field) and reply.text_at("error") == "in_the_future"
}

pub fn moment_at(reply: Reply, field: Str) -> Moment {
  time.parse(reply.text_at(field)) else panic("it isn't a time")
}

// Returns some fields of each item in one of the reply's lists, with spaces between.
pub fn rows_of(reply: Reply, list: Str, fields: List<Text>) -> List<Text> {
  List.filled_by(reply.int_at("{list}.size"), at => {
    fields.map(field => reply.json_at("{list}.{at}.{field}").replace(`"`, "")).join(" ")
  })
}

pub fn files_of_first_step(plan: Reply) -> List<StepFile> {
  json.try_decode<List<StepFile>>(plan.json_at("steps.0.files")) else panic("they aren't files")
}

// Everything that a step could change, to compare before and after one.
pub fn files_and_releases() -> Text { reader().get("/files").body + reader().get("/releases").body }

// The routes that answer questions about a credential. None of them changes anything.
import error
import time
import server/http { Request, Response, SignedIn }
import server/verbs { Verbs }
import ./catalog { Catalog }
import ./coverage
import ./cutoffs { Recommendation }
import ./impact { Impact }
import ./meaning
import ./records { Digest, Id, Label, Signing, Timestamp }
import ./rescue { Plan }
import ./state { database, State }
import ./timeline

// These limits leave room for the largest records that the quotas allow. Each of these routes
// writes its JSON inside `database.read`, where long work doesn't hold up other requests.
const whole_catalog = http.Options { time_limit: 300s, cpu: 10s, memory: 4 << 30 }

pub fn add_routes(edit router: http.Router<Text>) {
  router.read("GET /credentials/:id/recommendation", show_recommendation)
  router.with(whole_catalog, group => {
    group.read("GET /credentials/:id/coverage", show_coverage)
    group.read("GET /credentials/:id/impact", show_impact)
    group.read("GET /credentials/:id/rescue", show_rescue)
    group.read("GET /credentials/:id/timeline", show_timeline)
  })
}

fn show_coverage(_: SignedIn<Text>, request: Request, id: Id) -> Response {
  database.read(request, state => {
    _ = error.found(state.credentials.get(id))
    http.json_of(200, coverage.of_credential(Catalog.of(state), id))
  })
}

fn show_recommendation(_: SignedIn<Text>, request: Request, id: Id) -> Recommendation {
  database.read(
    request,
    state => cutoffs.recommend(state, id, error.found(state.credentials.get(id))),
  )
}

// A blank time is refused, and not taken for one that's left out.
data Proposal { cutoff: Text? = none, at: Text? = none }
Proposal is http.Query { null_is_none = false }

fn show_impact(_: SignedIn<Text>, request: Request, id: Id, proposal: Proposal) -> Response {
  now = Clock.now()
  given_cutoff = read_time("cutoff", proposal.cutoff)
  given_at = read_time("at", proposal.at)
  database.read(
    request,
    state => http.json_of(200, impact_of(state, id, given_cutoff, given_at, now)),
  )
}

fn impact_of(
  state: State,
  id: Id,
  given_cutoff: Moment?,
  given_at: Moment?,
  now: Moment,
) -> Impact {
  claim if state.credentials.row(id) is some(credential) {
    cutoff = given_cutoff else cutoffs.recommend(state, id, credential).cutoff
    at = given_at else max(now, cutoff)
    succeeds == (at >= cutoff)
      and if succeeds { result == impact.assess(state, id, cutoff, at, now) }
  } else {
    fails
  }

  // The recommended cutoff never comes too late for an incident.
  claim if succeeds and given_cutoff is none {
    every incident_id: Text { not result.incidents_not_covered.has(incident_id) }
  }

  (cutoff, at) = fill_in_times(state, id, given_cutoff, given_at, now)
  impact.assess(state, id, cutoff, at, now)
}

// Returns the cutoff, and the time of installing.
fn fill_in_times(
  state: State,
  id: Id,
  given_cutoff: Moment?,
  given_at: Moment?,
  now: Moment,
) -> (Moment, Moment) {
  credential = error.found(state.credentials.get(id))
  cutoff = given_cutoff else cutoffs.recommend(state, id, credential).cutoff
  at = given_at else max(now, cutoff)

  // Before its cutoff, a revocation would look harmless.
  if at < cutoff {
    fail error.with_field(error.bad_request("can't be before the cutoff"), "at")
  }

  (cutoff, at)
}

data RescueProposal {
  replacement: Id,
  digest: Digest,
  authority: Label,
  signed_at: Text? = none,
  cutoff: Text? = none,
  at: Text? = none,
  skip: Text? = none,
}

RescueProposal is http.Query {
  null_is_none = false
  replacement as "with"
}

fn show_rescue(_: SignedIn<Text>, request: Request, id: Id, proposal: RescueProposal) -> Response {
  now = Clock.now()
  given_cutoff = read_time("cutoff", proposal.cutoff)
  given_at = read_time("at", proposal.at)
  signed_at = read_time("signed_at", proposal.signed_at) else now
  skipped = read_skipped(proposal.skip)
  signing = Signing {
    credential: proposal.replacement,
    digest: proposal.digest,
    timestamp: Timestamp { authority: proposal.authority, time: signed_at },
  }

  database.read(
    request,
    state => http.json_of(200, rescue_of(state, id, given_cutoff, given_at, now, signing, skipped)),
  )
}

const max_skipped = 200

// Reads the optional `skip`, which is model ids with commas between.
fn read_skipped(given: Str?) -> Set<Text> {
  text = given else return Set()
  ids = text.split(',').map(id => Text(id))
  skipped = Set.of(ids)
  if ids.size > max_skipped or skipped.size < ids.size or ids.any(id => Id.of(id) is none) {
    fail error.with_field(
      error.bad_request("must be 1 to {max_skipped} model ids, with commas between and no repeats"),
      "skip",
    )
  }

  skipped
}

fn rescue_of(
  state: State,
  id: Id,
  given_cutoff: Moment?,
  given_at: Moment?,
  now: Moment,
  signing: Signing,
  skipped: Set<Text>,
) -> Plan {
  // It answers for the same times as an impact, and is otherwise refused only for its replacement,
  // its authority or a skipped model that isn't recorded.
  claim if state.credentials.row(id) is some(credential) {
    cutoff = given_cutoff else cutoffs.recommend(state, id, credential).cutoff
    at = given_at else max(now, cutoff)
    succeeds
        == (at >= cutoff
          and meaning.are_models(state, skipped)
          and meaning.is_safe_replacement(state, signing.credential)
          and meaning.has_known_authority(state, signing))
      and if succeeds {
        result == rescue.plan(state, id, cutoff, at, signing, skipped)
      }
  } else {
    fails
  }

  (cutoff, at) = fill_in_times(state, id, given_cutoff, given_at, now)
  rescue.plan(state, id, cutoff, at, signing, skipped)
}

data Viewpoint { at: Text? = none }
Viewpoint is http.Query { null_is_none = false }

fn show_timeline(_: SignedIn<Text>, request: Request, id: Id, viewpoint: Viewpoint) -> Response {
  at = read_time("at", viewpoint.at) else Clock.now()
  database.read(request, state => {
    credential = error.found(state.credentials.get(id))
    http.json_of(200, timeline.build(state, id, credential, at))
  })
}

// Reads an optional query parameter. A date stands for its start in UTC.
fn read_time(name: Str, given: Str?) -> Moment? {
  text = try given
  moment = time.parse(text) else time.Date.parse(text)?.start_of_day()
  error.check_field(name, moment, "must be a date or an RFC 3339 time")
}

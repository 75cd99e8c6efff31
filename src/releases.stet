// The routes for releases, which say what each package is a driver for.
import error
import server/http { Request, Response, SignedIn, Staff }
import server/verbs { Verbs }
import ./records { Id, Release }
import ./reissue { SentStep }
import ./replies { Entry, Page, Paging }
import ./state { database }

// Copies count toward the quotas, so a step has at most 50,000 files and 500,000 ids in `after`.
// These limits leave room for that.
const whole_step = http.Options { max_body: 64 << 20, time_limit: 300s, cpu: 60s, memory: 4 << 30 }

// allow(mass-assignment): an editor sets every field of a release.
pub fn add_routes(edit router: http.Router<Text>) {
  router.read("GET /releases", list)
  router.read("GET /releases/:id", show)
  router.write("PUT /releases/:id", put)
  router.write("DELETE /releases/:id", delete)
  router.with(whole_step, group => group.write("POST /releases/:id/reissue", record_step))
}

fn list(_: SignedIn<Text>, request: Request, paging: Paging) -> Page<Release> {
  database.read(request, state => replies.page(state.releases, paging))
}

fn show(_: SignedIn<Text>, request: Request, id: Id) -> Entry<Release> {
  database.read(request, state => replies.entry(id, error.found(state.releases.get(id))))
}

fn put(editor: Staff<Text>, request: Request, id: Id, release: Release) -> Response {
  replies.check_time("released_at", release.released_at)
  database.write(request, editor, (state, _) => {
    if not state.files.has(release.package) { fail replies.not_recorded("package") }
    replies.check_recorded("models", release.models, state.models)
    replies.check_recorded("systems", release.systems, state.systems)
    is_new = not state.releases.has(id)
    state.releases.put(id, release)
    replies.saved(id, release, is_new)
  })
}

fn delete(editor: Staff<Text>, request: Request, id: Id) -> Response {
  database.write(request, editor, (state, _) => {
    _ = error.found(state.releases.get(id))
    state.releases.remove(id)
    http.empty(204)
  })
}

fn record_step(editor: Staff<Text>, request: Request, id: Id, step: SentStep) -> Response {
  replies.check_time("signing.timestamp.time", step.signing.timestamp?.time)
  database.write(request, editor, (state, tx) => {
    reissued = reissue.record(edit state, id, step, tx.now)
    replies.saved(reissued.id, reissued.release, reissued.is_new)
  })
}

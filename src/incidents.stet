// The routes for incidents, which are what's known of a credential's misuse.
import error
import json { Json }
import server/http { Request, Response, SignedIn, Staff }
import server/verbs { Verbs }
import ./records { Evidence, Id, Incident, Note }
import ./replies { Entry, Page, Paging }
import ./state { database }

pub fn add_routes(edit router: http.Router<Text>) {
  router.read("GET /incidents", list)
  router.read("GET /incidents/:id", show)
  router.write("PUT /incidents/:id", put)
  router.write("DELETE /incidents/:id", delete)
}

fn list(_: SignedIn<Text>, request: Request, paging: Paging) -> Page<Incident> {
  database.read(request, state => replies.page(state.incidents, paging))
}

fn show(_: SignedIn<Text>, request: Request, id: Id) -> Entry<Incident> {
  database.read(request, state => replies.entry(id, error.found(state.incidents.get(id))))
}

data SentIncident is Json { credential: Id, evidence: Evidence, note: Note = "" }

// An incident never changes, so two people who choose the same id can't erase each other's
// evidence.
fn put(editor: Staff<Text>, request: Request, id: Id, sent: SentIncident) -> Response {
  match sent.evidence {
    :unauthorized_signing(known) =>
      replies.check_time("evidence.timestamp.time", known.timestamp?.time)
    :suspected_theft(theft) => replies.check_time("evidence.since", theft.since)
  }

  database.write(request, editor, (state, tx) => {
    if not state.credentials.has(sent.credential) { fail replies.not_recorded("credential") }
    incident = Incident {
      credential: sent.credential,
      evidence: sent.evidence,
      note: sent.note,
      reported_at: tx.now,
    }

    if state.incidents.get(id) is some(recorded) {
      is_repeat = recorded == Incident { ..incident, reported_at: recorded.reported_at }
      if not is_repeat { fail replies.unchangeable() }
      return replies.saved(id, recorded, false)
    }

    state.incidents.insert(id, incident)
    replies.saved(id, incident, true)
  })
}

// This is for a false alarm.
fn delete(editor: Staff<Text>, request: Request, id: Id) -> Response {
  database.write(request, editor, (state, _) => {
    _ = error.found(state.incidents.get(id))
    state.incidents.remove(id)
    http.empty(204)
  })
}

// The routes for signing credentials.
import error
import format { Flat }
import json { Json }
import server/http { Request, Response, SignedIn, Staff }
import server/verbs { Verbs }
import ./exposure
import ./records { Credential, Id, Label }
import ./replies { Entry, Page, Paging }
import ./state { database }

pub fn add_routes(edit router: http.Router<Text>) {
  router.read("GET /credentials", list)
  router.read("GET /credentials/:id", show)
  router.write("PUT /credentials/:id", put)
  router.write("DELETE /credentials/:id", delete)
  router.write("PUT /credentials/:id/revocation", put_revocation)
  router.write("DELETE /credentials/:id/revocation", delete_revocation)
}

fn list(_: SignedIn<Text>, request: Request, paging: Paging) -> Page<Credential> {
  database.read(request, state => replies.page(state.credentials, paging))
}

fn show(_: SignedIn<Text>, request: Request, id: Id) -> Entry<Credential> {
  database.read(request, state => replies.entry(id, error.found(state.credentials.get(id))))
}

data SentCredential is Json { issuer: Label, valid_from: Moment, expires_at: Moment }
  where valid_from < expires_at, "must be valid before it expires"

// Correcting a credential keeps its revocation, which only the routes below can change.
fn put(editor: Staff<Text>, request: Request, id: Id, sent: SentCredential) -> Response {
  replies.check_time("valid_from", sent.valid_from)
  replies.check_time("expires_at", sent.expires_at)
  database.write(request, editor, (state, _) => {
    previous = state.credentials.get(id)
    credential = Credential {
      issuer: sent.issuer,
      valid_from: sent.valid_from,
      expires_at: sent.expires_at,
      revoked_from: previous?.revoked_from,
    }

    state.credentials.put(id, credential)
    replies.saved(id, credential, previous is none)
  })
}

fn delete(editor: Staff<Text>, request: Request, id: Id) -> Response {
  database.write(request, editor, (state, _) => {
    _ = error.found(state.credentials.get(id))
    if state.is_credential_in_use(id) { fail replies.in_use() }
    state.credentials.remove(id)
    http.empty(204)
  })
}

data Revocation is Json { cutoff: Moment }
data Revoked is Json { credential: Flat<Credential>, revocation_misses: List<Text> }

// This is a record of what the issuer did, so one that's too late only gets a warning.
fn put_revocation(editor: Staff<Text>, request: Request, id: Id, sent: Revocation) -> Response {
  replies.check_time("cutoff", sent.cutoff)
  database.write(request, editor, (state, _) => {
    var credential = error.found(state.credentials.get(id))
    if credential.revoked_from is some(recorded) and sent.cutoff > recorded {
      fail error.conflict("A revocation can only move earlier.", code: "already_revoked")
    }

    is_new = credential.revoked_from is none
    credential.revoked_from = sent.cutoff
    state.credentials.put(id, credential)
    revocation_misses = exposure.revocation_misses(state, id, credential)
    replies.saved(id, Revoked { credential: Flat(credential), revocation_misses }, is_new)
  })
}

// An issuer never takes a revocation back, so this is for one that was recorded by mistake.
fn delete_revocation(editor: Staff<Text>, request: Request, id: Id) -> Response {
  database.write(request, editor, (state, _) => {
    var credential = error.found(state.credentials.get(id))
    _ = error.found(credential.revoked_from)
    credential.revoked_from = none
    state.credentials.put(id, credential)
    http.empty(204)
  })
}

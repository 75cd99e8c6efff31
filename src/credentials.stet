// The routes for signing credentials.
import error
import server/http { Request, Response, SignedIn, Staff }
import server/verbs { Verbs }
import ./records { Credential, Id }
import ./replies { Entry, Page, Paging }
import ./state { database }

pub fn add_routes(edit router: http.Router<Text>) {
  router.read("GET /credentials", list)
  router.read("GET /credentials/:id", show)

  // allow(mass-assignment): an editor sets every field of a credential.
  router.write("PUT /credentials/:id", put)
  router.write("DELETE /credentials/:id", delete)
}

fn list(_: SignedIn<Text>, request: Request, paging: Paging) -> Page<Credential> {
  database.read(request, state => replies.page(state.credentials, paging))
}

fn show(_: SignedIn<Text>, request: Request, id: Id) -> Entry<Credential> {
  database.read(request, state => replies.entry(id, error.found(state.credentials.get(id))))
}

fn put(editor: Staff<Text>, request: Request, id: Id, credential: Credential) -> Response {
  database.write(request, editor, (state, _) => {
    is_new = not state.credentials.has(id)
    state.credentials.put(id, credential)
    replies.saved(id, credential, is_new)
  })
}

fn delete(editor: Staff<Text>, request: Request, id: Id) -> Response {
  database.write(request, editor, (state, _) => {
    _ = error.found(state.credentials.get(id))
    state.credentials.remove(id)
    http.empty(204)
  })
}

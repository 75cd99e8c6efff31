// The routes for printer models.
import error
import server/http { Request, Response, SignedIn, Staff }
import server/verbs { Verbs }
import ./records { Id, Model }
import ./replies { Entry, Page, Paging }
import ./state { database }

// allow(mass-assignment): an editor sets every field of a model.
pub fn add_routes(edit router: http.Router<Text>) {
  router.read("GET /models", list)
  router.read("GET /models/:id", show)
  router.write("PUT /models/:id", put)
  router.write("DELETE /models/:id", delete)
}

fn list(_: SignedIn<Text>, request: Request, paging: Paging) -> Page<Model> {
  database.read(request, state => replies.page(state.models, paging))
}

fn show(_: SignedIn<Text>, request: Request, id: Id) -> Entry<Model> {
  database.read(request, state => replies.entry(id, error.found(state.models.get(id))))
}

fn put(editor: Staff<Text>, request: Request, id: Id, model: Model) -> Response {
  database.write(request, editor, (state, _) => {
    replies.check_recorded("systems", model.systems, state.systems)
    is_new = not state.models.has(id)
    state.models.put(id, model)
    replies.saved(id, model, is_new)
  })
}

fn delete(editor: Staff<Text>, request: Request, id: Id) -> Response {
  database.write(request, editor, (state, _) => {
    _ = error.found(state.models.get(id))
    if state.is_model_in_use(id) { fail replies.in_use() }
    state.models.remove(id)
    http.empty(204)
  })
}

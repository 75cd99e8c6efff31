// The routes for operating systems, each with its table of what it accepts.
import error
import server/http { Request, Response, SignedIn, Staff }
import server/verbs { Verbs }
import ./records { Id, System }
import ./replies { Entry, Page, Paging }
import ./state { database }

// allow(mass-assignment): an editor sets every field of a system.
pub fn add_routes(edit router: http.Router<Text>) {
  router.read("GET /systems", list)
  router.read("GET /systems/:id", show)
  router.write("PUT /systems/:id", put)
  router.write("DELETE /systems/:id", delete)
}

fn list(_: SignedIn<Text>, request: Request, paging: Paging) -> Page<System> {
  database.read(request, state => replies.page(state.systems, paging))
}

fn show(_: SignedIn<Text>, request: Request, id: Id) -> Entry<System> {
  database.read(request, state => replies.entry(id, error.found(state.systems.get(id))))
}

fn put(editor: Staff<Text>, request: Request, id: Id, system: System) -> Response {
  for at, row in system.accepts {
    replies.check_time("accepts[{at}].signed_before", row.signed_before)
  }

  database.write(request, editor, (state, _) => {
    is_new = not state.systems.has(id)
    state.systems.put(id, system)
    replies.saved(id, system, is_new)
  })
}

fn delete(editor: Staff<Text>, request: Request, id: Id) -> Response {
  database.write(request, editor, (state, _) => {
    _ = error.found(state.systems.get(id))
    if state.is_system_in_use(id) { fail replies.in_use() }
    state.systems.remove(id)
    http.empty(204)
  })
}

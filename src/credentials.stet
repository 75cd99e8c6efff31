// The routes for signing credentials.
import server/http { Request, Response, Staff }
import server/verbs { Verbs }
import ./records { Credential, Id }
import ./state { database }

// allow(mass-assignment): an editor sets every field of a credential.
pub fn add_routes(edit router: http.Router<Text>) { router.write("PUT /credentials/:id", put) }

fn put(editor: Staff<Text>, request: Request, id: Id, credential: Credential) -> Response {
  database.write(request, editor, (state, _) => {
    is_new = not state.credentials.has(id)
    state.credentials.put(id, credential)
    http.json_of(if is_new { 201 } else { 200 }, credential)
  })
}

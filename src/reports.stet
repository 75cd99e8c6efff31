// The routes that answer questions about a credential. None of them changes anything.
import error
import server/http { Request, SignedIn }
import server/verbs { Verbs }
import ./cutoffs { Recommendation }
import ./records { Id }
import ./state { database }

pub fn add_routes(edit router: http.Router<Text>) {
  router.read("GET /credentials/:id/recommendation", show_recommendation)
}

fn show_recommendation(_: SignedIn<Text>, request: Request, id: Id) -> Recommendation {
  database.read(
    request,
    state => cutoffs.recommend(state, id, error.found(state.credentials.get(id))),
  )
}

// The routes for signed files. A package is a file that contains others.
import error
import json { Json }
import server/http { Request, Response, SignedIn, Staff }
import server/verbs { Verbs }
import ./records { File, Id, Ids, Signings }
import ./replies { Entry, Page, Paging }
import ./state { database, State }

pub fn add_routes(edit router: http.Router<Text>) {
  router.read("GET /files", list)
  router.read("GET /files/:id", show)
  router.write("PUT /files/:id", put)
  router.write("DELETE /files/:id", delete)
}

fn list(_: SignedIn<Text>, request: Request, paging: Paging) -> Page<File> {
  database.read(request, state => replies.page(state.files, paging))
}

fn show(_: SignedIn<Text>, request: Request, id: Id) -> Entry<File> {
  database.read(request, state => replies.entry(id, error.found(state.files.get(id))))
}

pub data SentFile is Json { signings: Signings, contains: Ids = [] }

// Signing a file again changes its bytes, and the packages that have shipped still hold the old
// ones. So a file's record never changes, and the new bytes get a new id.
fn put(editor: Staff<Text>, request: Request, id: Id, sent: SentFile) -> Response {
  for at, signing in sent.signings {
    replies.check_time("signings[{at}].timestamp.time", signing.timestamp?.time)
  }

  database.write(request, editor, (state, tx) => {
    file = resolve(state, sent)
    recorded = state.files.get(id)
    if recorded == file { return replies.saved(id, file, false) }

    now = tx.now
    if file.signings.find_where(signing => signing.is_in_the_future(now)) is some(at) {
      fail replies.in_the_future("signings[{at}].timestamp.time")
    }

    if recorded is not none { fail replies.unchangeable() }
    state.files.insert(id, file)
    replies.saved(id, file, true)
  })
}

// Fails unless all that the file refers to has been recorded, so no file can come to contain
// itself.
pub fn resolve(state: State, sent: SentFile) -> File {
  claim succeeds
    == ((every signing in sent.signings { state.credentials.row(signing.credential) is not none })
      and every inner_id in sent.contains { state.files.row(inner_id) is not none })
  claim if succeeds {
    result.signings == sent.signings
      and result.contains == sent.contains
      and every inner_id in sent.contains {
        state.files.row(inner_id) is some(inner) and inner.level < result.level
      }
  }

  for at, signing in sent.signings {
    if not state.credentials.has(signing.credential) {
      fail replies.not_recorded("signings[{at}].credential")
    }
  }

  var level = 0
  for at, inner_id in sent.contains {
    inner = state.files.get(inner_id) else fail replies.not_recorded("contains[{at}]")
    level = max(level, inner.level + 1)
  }

  File { signings: sent.signings, contains: sent.contains, level }
}

fn delete(editor: Staff<Text>, request: Request, id: Id) -> Response {
  database.write(request, editor, (state, _) => {
    _ = error.found(state.files.get(id))
    if state.is_file_in_use(id) { fail replies.in_use() }
    state.files.remove(id)
    http.empty(204)
  })
}

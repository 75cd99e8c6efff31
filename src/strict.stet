// Refuses a request that says something which its route wouldn't read. Left to itself, the server
// skips that part, and so would answer `?cutof=…` for the recommended cutoff.
import error
import url
import server/http

pub data NothingIgnored {}

pub NothingIgnored is http.Order<Text> {
  fn answer(self, edit arrived: http.Arrived<Text>, steps: http.OrderSteps<Text>) -> http.Response {
    arrived.require_path()
    route = arrived.require_route()
    if route.needs_caller { arrived.require_caller() }

    request = arrived.request()
    check_query(request.target(), query_names(arrived.pattern(route)))
    if not route.writes and request.has_body() {
      fail error.bad_request("A GET can't have a body.")
    }

    arrived.run(steps, route)
  }
}

// The fields of each route's `http.Query` record.
fn query_names(pattern: Str) -> List<Text> {
  match pattern {
    "/credentials/:id/impact" => ["cutoff", "at"]
    "/credentials/:id/rescue" => [
      "with", "digest", "authority", "signed_at", "cutoff", "at", "skip",
    ]
    "/credentials/:id/timeline" => ["at"]
    "/credentials" | "/systems" | "/files" | "/models" | "/releases" | "/incidents" => [
      "from", "limit",
    ]
    else => []
  }
}

fn check_query(target: Str, known: [Text]) {
  query = target.cut('?').1 else return
  if url.parse_query(query).first_where(param => not known.has(param.name)) is some(unknown) {
    fail error.with_field(
      error.bad_request("isn't a known field", code: "unknown_name"),
      unknown.name,
    )
  }
}

// What every route does with the times in a body and the names in a query.
import time
import server/scenarios
import ./client {
  editor, expect_created, is_in_the_future, moment_at, put_credential, put_file, reader,
  with_server,
}
import ./storage { Kind, body_of, path_of }

with scenarios

// ## Times

const first_time = "0000-01-01T00:00:00.000Z"
const last_time = "9999-12-31T23:59:59.999999Z"

// A place where a body has a time, which $ stands for. `shown_as` is the reply's field.
data TimeField { path: Text, body: Text, shown_as: Text }

fn every_time_field() -> List<TimeField> {
  stamp = `"timestamp":{"authority":"a","time":"$"}`
  [
    TimeField {
      path: "/credentials/b",
      body: `{"issuer":"a","valid_from":"$","expires_at":"` + last_time + `"}`,
      shown_as: "valid_from",
    },
    TimeField {
      path: "/credentials/b",
      body: `{"issuer":"a","valid_from":"` + first_time + `","expires_at":"$"}`,
      shown_as: "expires_at",
    },
    TimeField {
      path: "/credentials/a/revocation",
      body: `{"cutoff":"$"}`,
      shown_as: "revoked_from",
    },
    TimeField {
      path: "/systems/b",
      body: `{"accepts":[{"issuer":"a","digest":"md5","signed_before":"$"}],"timestamp_authorities":[]}`,
      shown_as: "accepts.0.signed_before",
    },
    TimeField {
      path: "/files/b",
      body: `{"signings":[{"credential":"a","digest":"md5",` + stamp + "}]}",
      shown_as: "signings.0.timestamp.time",
    },
    TimeField {
      path: "/releases/b",
      body: `{"package":"a","models":[],"systems":[],"released_at":"$"}`,
      shown_as: "released_at",
    },
    TimeField {
      path: "/incidents/b",
      body: `{"credential":"a","evidence":{"kind":"unauthorized_signing",` + stamp + "}}",
      shown_as: "evidence.timestamp.time",
    },
    TimeField {
      path: "/incidents/b",
      body: `{"credential":"a","evidence":{"kind":"suspected_theft","since":"$"}}`,
      shown_as: "evidence.since",
    },
  ]
}

test "a record takes just the times that a question does, and shows them as RFC 3339" (
  drawn: Moment,
) {
  set_time_limit(120s)
  [first, last] = [first_time, last_time].filter_map(text => time.parse(text)) else panic("a typo")
  with_server(() => {
    expect_created(put_credential("a"))
    expect_created(put_file("a", "a", none))
    for moment in [drawn, first - 1us, first, last, last + 1us] {
      text = "{moment}"
      can_ask = reader().get("/credentials/a/impact?cutoff={text.percent_encode()}").status() == 200
      expect can_ask == (first <= moment <= last)
      for field in every_time_field() {
        reply = editor().put(field.path, field.body.replace("$", text))
        has_no_life = field.body.contains(text)  // It would expire just as it became valid.
        if can_ask and field.path == "/files/b" and moment > Clock.now() + 24h {
          expect is_in_the_future(reply, "signings[0].timestamp.time")
          expect editor().delete(field.path).status() == 404
        } else if can_ask and not has_no_life {
          expect reply.status() == 201 and moment_at(reply, field.shown_as) == moment
          expect editor().delete(field.path).status() == 204
        } else {
          expect reply.status() == 400 and editor().delete(field.path).status() == 404
        }
      }
    }
  })
}

// ## Queries

type ParamName = cutoff | at | signed_at | skip | from | limit | other(Text)
data Param { name: ParamName, is_blank: Bool }
type Params = List<Param> where it.size <= 3

// Each value is one that a route which reads the name would accept.
fn Param.pair(self) -> (Text, Text) {
  (name, value) = match @name {
    :cutoff => ("cutoff", "2024-01-01T00:00:00.000Z")
    :at => ("at", "2031-01-01T00:00:00.000Z")
    :signed_at => ("signed_at", "2023-01-01")
    :skip => ("skip", "a")
    :from => ("from", "")
    :limit => ("limit", "1")
    :other(text) => ("x{text.percent_encode()}", "1")
  }

  (name, if @is_blank { "" } else { value })
}

// `names` are those that README.md gives the route, and `status` is its reply to a good request.
data Route { method: Text, path: Text, body: Text = "", names: List<Text> = [], status: Int = 200 }

fn every_route() -> List<Route> {
  revocation = "/credentials/a/revocation"
  var routes: List<Route> = [
    Route { method: "GET", path: "/credentials/a/coverage" },
    Route { method: "GET", path: "/credentials/a/recommendation" },
    Route { method: "GET", path: "/credentials/a/impact", names: ["cutoff", "at"] },
    Route {
      method: "GET",
      path: "/credentials/a/rescue?with=spare&digest=md5&authority=a",
      names: ["cutoff", "at", "signed_at", "skip"],
    },
    Route { method: "GET", path: "/credentials/a/timeline", names: ["at"] },
    Route {
      method: "PUT",
      path: revocation,
      body: `{"cutoff":"2026-01-01T00:00:00Z"}`,
      status: 201,
    },
    Route { method: "DELETE", path: revocation, status: 204 },
    Route {
      method: "POST",
      path: "/releases/a/reissue",
      body: `{"suffix":"2","signing":{"credential":"a","digest":"md5"},"systems":[],"files":[{"file":"a","after":[]}]}`,
      status: 201,
    },
  ]

  for kind in Kind.all {
    routes.append([
      Route { method: "GET", path: "/{kind.name}", names: ["from", "limit"] },
      Route { method: "GET", path: path_of(kind, :a) },
      Route { method: "PUT", path: path_of(kind, :b), body: body_of(kind), status: 201 },
      Route { method: "DELETE", path: path_of(kind, :b), status: 204 },
    ])
  }

  routes
}

test "a route either uses all that it's asked, or refuses" (params: Params) {
  set_time_limit(120s)
  pairs = params.map(param => param.pair())
  query = pairs.map(((name, value)) => "{name}={value}").join("&")
  has_repeats = Set.of(pairs.map(pair => pair.0)).size < pairs.size
  with_server(() => {
    for kind in Kind.all {
      expect_created(editor().put(path_of(kind, :a), body_of(kind)))
    }

    expect_created(put_credential("spare"))

    for route in every_route() {
      target = "{route.path}{if route.path.has('?') { "&" } else { "?" }}{query}"
      reply = editor().call(route.method, target, route.body)
      is_usable = not has_repeats and pairs.all(((name, value)) => {
        route.names.has(name) and (value != "" or name == "from")
      })

      expect reply.status() == if is_usable { route.status } else { 400 }
      for (name, value) in pairs {
        if is_usable and name is "cutoff" | "at" { expect reply.text_at(name) == value }
      }

      if route.method == "GET" { expect editor().call("GET", target, "\{}").status() == 400 }
    }
  })
}

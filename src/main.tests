// These tests run the real server on a simulated network, disk and clock, which starts at
// 2027-03-01.
import server/scenarios { TestClient, anonymous, as_user, kill, start }

with scenarios

fn with_server(scene: fn()) {
  tokens = [
    "EDITOR_TOKENS=ann:ann-0123456789abcdef,bo:bo-0123456789abcdef",
    "READER_TOKENS=rae:rae-0123456789abcdef",
  ]

  scenarios.run(main, settings: tokens, scene)
}

fn signed_in(name: Str) -> TestClient {
  as_user(name).with_header("authorization", "Bearer {name}-0123456789abcdef")
}

fn editor() -> TestClient { signed_in("ann") }
fn reader() -> TestClient { signed_in("rae") }

const credential =
  `{"issuer":"Root CA","valid_from":"2020-01-01T00:00:00Z","expires_at":"2030-01-01T00:00:00Z"}`

test "a credential survives a crash" {
  with_server(() => {
    expect editor().put("/credentials/old", credential).status() == 201
    kill()
    start([])
    expect editor().put("/credentials/old", credential).status() == 200
  })
}

test "only an editor may record a credential" {
  with_server(() => {
    expect anonymous().put("/credentials/old", credential).status() == 401
    expect signed_in("eve").put("/credentials/old", credential).status() == 401
    expect reader().put("/credentials/old", credential).status() == 403
  })
}

test "a credential has to be valid before it expires" {
  with_server(() => {
    expect editor().put("/credentials/old", credential.replace("2030", "2020")).status() == 400
  })
}

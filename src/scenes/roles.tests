// Which token gives which role. main.tests tries every route as each of them.
import json
import server/scenarios { anonymous }
import ../main
import ./client {
  CredentialBody, editor, expect_created, put_credential, reader, signed_in, with_server,
}

with scenarios

test "only an editor may record a credential" {
  with_server(() => {
    body = json.encode(CredentialBody {})
    expect anonymous().put("/credentials/old", body).status() == 401
    expect signed_in("eve").put("/credentials/old", body).status() == 401
    expect reader().put("/credentials/old", body).status() == 403
  })
}

test "a reader who has an editor's name is still a reader" {
  tokens = ["EDITOR_TOKENS=ann:ann-0123456789abcdef", "READER_TOKENS=ann:rae-0123456789abcdef"]
  scenarios.run(main.main, settings: tokens, () => {
    expect_created(put_credential("old"))
    expect reader().get("/credentials/old").status() == 200
    expect reader().delete("/credentials/old").status() == 403
  })
}

test "with no readers listed, only an editor can read" {
  scenarios.run(main.main, settings: ["EDITOR_TOKENS=ann:ann-0123456789abcdef"], () => {
    expect editor().get("/credentials").status() == 200
    expect reader().get("/credentials").status() == 401
    expect anonymous().with_header("authorization", "Bearer ").get("/credentials").status() == 401
  })
}

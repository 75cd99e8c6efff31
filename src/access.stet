// Who may do what. Everyone who signs in belongs to the one driver group and may read every record.
// A route that changes records takes a `Staff` caller, which only an editor is.
import settings
import server/auth
import server/config
import server/http

pub const editor_role = 1

pub type Tokens { editors: config.Tokens, readers: config.Tokens }

pub fn tokens_from_env() -> Tokens {
  editors = config.tokens_from_env("EDITOR_TOKENS")
  readers = if settings.has("READER_TOKENS") {
    config.tokens_from_env("READER_TOKENS")
  } else {
    config.empty_tokens()
  }

  Tokens { editors, readers }
}

pub fn sign_in(tokens: Tokens, request: http.SignInRequest) -> auth.SignIn<Text> {
  if auth.verify_token(request.bearer(), tokens.editors) is some(proof) {
    return auth.by_proof(proof, editor_role)
  }

  auth.by_token(request.bearer(), tokens.readers)
}

// The records that the service holds. Each is stored, and sent as JSON, in the same shape.
import json { Json }

const id_characters = ascii_set_where(c => c is 'a'..='z' | 'A'..='Z' | '0'..='9' | '.' | '_' | '-')

// The caller chooses each record's id, such as a thumbprint or a file's name and version.
pub type Id = Text
  where 1 <= it.size <= 100 and it.bytes.all(c => id_characters.has(c)),
    "must be 1 to 100 letters, digits, dots, underscores or hyphens"

pub type Label = Text where not it.is_blank() and it.size <= 200, "must be 1 to 200 bytes of text"

// A code signing certificate. It covers signings from `valid_from` up to, but not at, `expires_at`.
// `revoked_from` is the cutoff of a revocation that its issuer has published.
pub data Credential {
  issuer: Label,
  valid_from: Moment,
  expires_at: Moment,
  revoked_from: Moment? = none,
} where valid_from < expires_at

pub Credential is Json

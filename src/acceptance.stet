// Whether an operating system accepts one signing.
import ./records { Credential, Signing, System }

// The time that the system takes a signing to have been made. Without a timestamp that it trusts,
// all that it knows is that the signing exists at `at`, the time of installing.
pub fn signing_time(system: System, signing: Signing, at: Moment) -> Moment {
  claim if signing.timestamp is some(stamp) and system.timestamp_authorities.has(stamp.authority) {
    result == stamp.time
  } else {
    result == at
  }

  stamp = signing.timestamp else return at
  if system.timestamp_authorities.has(stamp.authority) { stamp.time } else { at }
}

// `credential` is the one that made the signing.
pub fn accepts(system: System, credential: Credential, signing: Signing, at: Moment) -> Bool {
  spec time = signing_time(system, signing, at)

  // Nothing is accepted from outside the credential's life, or from its revocation on.
  claim if result { credential.valid_from <= time < credential.expires_at }
  claim if result and credential.revoked_from is some(cutoff) { time < cutoff }

  signed = signing_time(system, signing, at)
  if signed < credential.valid_from or signed >= credential.expires_at { return false }
  if credential.revoked_from is some(cutoff) and signed >= cutoff { return false }
  system.accepts.any(row => {
    row.digest == signing.digest
      and row.issuer == credential.issuer
      and not (row.signed_before is some(retired) and signed >= retired)
  })
}

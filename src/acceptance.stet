// Whether an operating system accepts one signing.
import ./records { Credential, Signing, System }

// The time that the system takes a signing to have been made. Without a timestamp that it trusts,
// all that it knows is that the signing exists at `at`, the time of installing.
pub fn signing_time(system: System, signing: Signing, at: Moment) -> Moment {
  claim if signing.timestamp is some(stamp) and system.timestamp_authorities.has(stamp.authority) {
    result == stamp.time
  } else {
    result == at
  }

  stamp = signing.timestamp else return at
  if system.timestamp_authorities.has(stamp.authority) { stamp.time } else { at }
}

// `credential` is the one that made the signing.
pub fn accepts(system: System, credential: Credential, signing: Signing, at: Moment) -> Bool {
  spec time = signing_time(system, signing, at)

  // Nothing is accepted from outside the credential's life, or from its revocation on.
  claim if result { credential.valid_from <= time < credential.expires_at }
  claim if result and credential.revoked_from is some(cutoff) { time < cutoff }

  // Otherwise the system's table decides, and one row has to allow the whole signing.
  spec is_in_force = credential.valid_from <= time < credential.expires_at
    and if credential.revoked_from is some(cutoff) { time < cutoff }
  claim if is_in_force {
    result == any row in system.accepts {
      row.issuer == credential.issuer
        and row.digest == signing.digest
        and if row.signed_before is some(retired) { time < retired }
    }
  }

  signed = signing_time(system, signing, at)
  if signed < credential.valid_from or signed >= credential.expires_at { return false }
  if credential.revoked_from is some(cutoff) and signed >= cutoff { return false }
  system.accepts.any(row => {
    row.digest == signing.digest
      and row.issuer == credential.issuer
      and not (row.signed_before is some(retired) and signed >= retired)
  })
}

// The credential as it would be if it were revoked from `cutoff`, or as it is if that's none.
pub spec fn after_revoking(credential: Credential, cutoff: Moment?) -> Credential {
  proposed = cutoff else return credential
  if credential.revoked_from is some(recorded) and recorded < proposed { return credential }
  Credential { ..credential, revoked_from: proposed }
}

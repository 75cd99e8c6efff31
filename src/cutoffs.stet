// Which cutoff to recommend for a credential.
import json { Json }
import ./exposure { latest_safe_cutoff, revocation_misses, shuts_out }
import ./records { Credential }
import ./state { State }

// What sets a recommended cutoff.
pub type Basis = expiry | revocation | incident

pub data Recommendation is Json {
  cutoff: Moment,
  basis: Basis,
  incident: Text? = none,
  revocation_misses: List<Text>,
}

// Returns the latest cutoff that's safe, since an earlier one can only break more.
pub fn recommend(state: State, credential_id: Str, credential: Credential) -> Recommendation {
  // It leaves no known unauthorized signing valid, whatever a system accepts.
  claim every id: Text {
    if state.incidents.row(id) is some(incident) and incident.credential == credential_id {
      result.cutoff <= latest_safe_cutoff(incident)
        and shuts_out(result.cutoff, credential, incident)
    }
  }

  // It's no later than the credential's own end, and no earlier than its basis calls for.
  claim result.cutoff <= credential.expires_at
  claim if credential.revoked_from is some(revoked) { result.cutoff <= revoked }
  claim match result.basis {
    :expiry => result.cutoff == credential.expires_at
    :revocation => credential.revoked_from == result.cutoff
    :incident => result.incident is some(id)
      and state.incidents.row(id) is some(incident)
      and incident.credential == credential_id
      and result.cutoff == latest_safe_cutoff(incident)
  }

  claim exposure.names_misses(result.revocation_misses, state, credential_id, credential)

  var best = Recommendation {
    cutoff: credential.expires_at,
    basis: :expiry,
    revocation_misses: revocation_misses(state, credential_id, credential),
  }

  if credential.revoked_from is some(cutoff) and cutoff < best.cutoff {
    best = Recommendation { ..best, cutoff, basis: :revocation }
  }

  incidents = state.incidents.all_with_key(it => it.credential, credential_id).to_list()
  if incidents.min_by(((_, incident)) => latest_safe_cutoff(incident)) is some((id, earliest)) {
    cutoff = latest_safe_cutoff(earliest)
    if cutoff < best.cutoff {
      return Recommendation { ..best, cutoff, basis: :incident, incident: id }
    }
  }

  best
}

// Since when each incident has exposed a credential, and which incidents a cutoff is too late for.
import ./acceptance { after_revoking }
import ./records { Credential, Incident, Signing, System }
import ./state { State }

// The latest cutoff that shuts out whoever is behind an incident. They had the key by the time that
// it was reported, whatever its timestamp says, and could sign again from then on.
pub fn latest_safe_cutoff(incident: Incident) -> Moment {
  claim match incident.evidence {
    :unauthorized_signing(known) => if known.timestamp is some(stamp) {
      result == min(stamp.time, incident.reported_at)
    } else {
      result == incident.reported_at
    }
    :suspected_theft(theft) => result == min(theft.since, incident.reported_at)
  }

  earliest_sign = match incident.evidence {
    :unauthorized_signing(signing) => signing.timestamp?.time else incident.reported_at
    :suspected_theft(theft) => theft.since
  }

  min(earliest_sign, incident.reported_at)
}

// Whether, with the credential revoked from `cutoff`, no system accepts the incident's signing at
// any time after it was reported. This is worded without looking at how a cutoff is chosen.
pub spec fn shuts_out(cutoff: Moment, credential: Credential, incident: Incident) -> Bool {
  :unauthorized_signing(known) = incident.evidence else return true
  revoked = after_revoking(credential, cutoff)
  every system: System, signing: Signing, at: Moment {
    if signing.timestamp == known.timestamp and at >= incident.reported_at {
      not acceptance.accepts(system, revoked, signing, at)
    }
  }
}

// Whether `missed` has just the credential's incidents that its revocation comes too late for.
pub spec fn names_misses(
  missed: [Text],
  state: State,
  credential_id: Str,
  credential: Credential,
) -> Bool {
  cutoff = credential.revoked_from else return missed.size == 0
  is_exact = every id: Text {
    missed.has(id)
      == (state.incidents.row(id) is some(incident)
        and incident.credential == credential_id
        and latest_safe_cutoff(incident) < cutoff)
  }

  // The revocation never leaves an unauthorized signing valid without a warning.
  is_exact and every id: Text {
    if state.incidents.row(id) is some(incident) and incident.credential == credential_id {
      missed.has(id) or shuts_out(cutoff, credential, incident)
    }
  }
}

// The same, for the stored credential as it would be if it were revoked from `proposed`.
pub spec fn warns_rightly(
  warned: [Text],
  state: State,
  credential_id: Str,
  proposed: Moment,
) -> Bool {
  credential = state.credentials.row(credential_id) else return true
  names_misses(warned, state, credential_id, after_revoking(credential, proposed))
}

// Returns the ids of the incidents that a proposed cutoff comes too late for. A recorded revocation
// that's earlier than the proposal stays in force.
pub fn incidents_not_covered(state: State, credential_id: Str, proposed: Moment) -> List<Text> {
  claim warns_rightly(result, state, credential_id, proposed)

  cutoff = min(proposed, state.credentials.get(credential_id)?.revoked_from else proposed)
  incidents_before(state, credential_id, cutoff)
}

// Returns the ids of the incidents that the credential's recorded revocation comes too late for.
pub fn revocation_misses(state: State, credential_id: Str, credential: Credential) -> List<Text> {
  claim names_misses(result, state, credential_id, credential)

  incidents_before(state, credential_id, credential.revoked_from else return [])
}

// The ids are in order, as the index has them.
fn incidents_before(state: State, credential_id: Str, cutoff: Moment) -> List<Text> {
  claim every id: Text {
    result.has(id)
      == (state.incidents.row(id) is some(incident)
        and incident.credential == credential_id
        and latest_safe_cutoff(incident) < cutoff)
  }

  incidents = state.incidents.all_with_key(it => it.credential, credential_id).to_list()
  incidents.filter(((_, incident)) => latest_safe_cutoff(incident) < cutoff).map(((id, _)) => id)
}

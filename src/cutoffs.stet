// Which cutoff to recommend for a credential.
import json { Json }
import ./acceptance { after_revoking }
import ./records { Credential, Incident, Signing, System }
import ./state { State }

// The latest cutoff that shuts out whoever is behind an incident. They had the key by the time that
// it was reported, whatever its timestamp says, and could sign again from then on.
pub fn latest_safe_cutoff(incident: Incident) -> Moment {
  claim match incident.evidence {
    :unauthorized_signing(known) => if known.timestamp is some(stamp) {
      result == min(stamp.time, incident.reported_at)
    } else {
      result == incident.reported_at
    }
    :suspected_theft(theft) => result == min(theft.since, incident.reported_at)
  }

  earliest_sign = match incident.evidence {
    :unauthorized_signing(signing) => signing.timestamp?.time else incident.reported_at
    :suspected_theft(theft) => theft.since
  }

  min(earliest_sign, incident.reported_at)
}

// What sets a recommended cutoff.
pub type Basis = expiry | revocation | incident

pub data Recommendation is Json {
  cutoff: Moment,
  basis: Basis,
  incident: Text? = none,
  revocation_misses: List<Text>,
}

// Returns the latest cutoff that's safe, since an earlier one can only break more.
pub fn recommend(state: State, credential_id: Str, credential: Credential) -> Recommendation {
  // It leaves no known unauthorized signing valid, whatever a system accepts.
  claim every id: Text {
    if state.incidents.row(id) is some(incident) and incident.credential == credential_id {
      result.cutoff <= latest_safe_cutoff(incident)
        and shuts_out(result.cutoff, credential, incident)
    }
  }

  // It's no later than the credential's own end, and no earlier than its basis calls for.
  claim result.cutoff <= credential.expires_at
  claim if credential.revoked_from is some(revoked) { result.cutoff <= revoked }
  claim match result.basis {
    :expiry => result.cutoff == credential.expires_at
    :revocation => credential.revoked_from == result.cutoff
    :incident => result.incident is some(id)
      and state.incidents.row(id) is some(incident)
      and incident.credential == credential_id
      and result.cutoff == latest_safe_cutoff(incident)
  }

  claim names_misses(result.revocation_misses, state, credential_id, credential)

  var best = Recommendation {
    cutoff: credential.expires_at,
    basis: :expiry,
    revocation_misses: revocation_misses(state, credential_id, credential),
  }

  if credential.revoked_from is some(cutoff) and cutoff < best.cutoff {
    best = Recommendation { ..best, cutoff, basis: :revocation }
  }

  incidents = state.incidents.all_with_key(it => it.credential, credential_id).to_list()
  if incidents.min_by(((_, incident)) => latest_safe_cutoff(incident)) is some((id, earliest)) {
    cutoff = latest_safe_cutoff(earliest)
    if cutoff < best.cutoff {
      return Recommendation { ..best, cutoff, basis: :incident, incident: id }
    }
  }

  best
}

// Whether the credential has an incident, and this is its recommended cutoff.
pub spec fn is_theft_cutoff(state: State, credential_id: Text, cutoff: Moment) -> Bool {
  opaque
  credential = state.credentials.row(credential_id) else return false
  is_safe = cutoff <= credential.expires_at
    and (if credential.revoked_from is some(revoked) { cutoff <= revoked })
    and every id: Text {
      if state.incidents.row(id) is some(incident) and incident.credential == credential_id {
        cutoff <= latest_safe_cutoff(incident)
      }
    }

  is_safe and any id: Text {
    state.incidents.row(id) is some(incident)
      and incident.credential == credential_id
      and (cutoff == latest_safe_cutoff(incident)
        or cutoff == credential.expires_at
        or credential.revoked_from == cutoff)
  }
}

// Returns the recommended cutoff of each credential that has an incident.
pub fn theft_cutoffs(state: State) -> Map<Text, Moment> {
  claim has_theft_cutoffs(result, state)

  credentials = state.credentials.all().to_list()
  var found = Map<Text, Moment>()
  for done, (id, credential) in credentials {
    invariant every key, cutoff in found { is_theft_cutoff(state, key, cutoff) }
    invariant every i in 0..done {
      every cutoff: Moment {
        if is_theft_cutoff(state, credentials[i].0, cutoff) {
          found.get(credentials[i].0) == cutoff
        }
      }
    }

    if theft_cutoff(state, id, credential) is some(cutoff) { found[id] = cutoff }
  }

  found
}

fn theft_cutoff(state: State, credential_id: Text, credential: Credential) -> Moment? {
  proved require state.credentials.row(credential_id) == credential
  claim every cutoff: Moment {
    (result == cutoff) == is_theft_cutoff(state, credential_id, cutoff)
  }

  if state.incidents.count_by(it => it.credential, credential_id) == 0 { return none }
  recommend(state, credential_id, credential).cutoff
}

pub spec fn has_theft_cutoffs(found: Map<Text, Moment>, state: State) -> Bool {
  every id: Text, cutoff: Moment {
    (found.get(id) == cutoff) == is_theft_cutoff(state, id, cutoff)
  }
}

// A revocation that an answer supposes, besides that of the credential in question.
pub data OtherCutoff is Json { credential: Text, cutoff: Moment }

pub fn other_cutoffs(state: State, credential_id: Text) -> List<OtherCutoff> {
  claim lists_others(result, state, credential_id)

  found = theft_cutoffs(state)
  var others = found.map((credential, cutoff) => OtherCutoff { credential, cutoff })
  prove every other: OtherCutoff {
    others.has(other) == (found.get(other.credential) == other.cutoff)
  }

  others.retain(other => other.credential != credential_id)
  others.sort_by(other => other.credential[..])
  others
}

// Whether `listed` has just the other credentials that have an incident, in order of id.
pub spec fn lists_others(listed: [OtherCutoff], state: State, credential_id: Text) -> Bool {
  is_exact = every other: OtherCutoff {
    listed.has(other)
      == (other.credential != credential_id
        and is_theft_cutoff(state, other.credential, other.cutoff))
  }

  is_exact and every later in 0..listed.size {
    every earlier in 0..later { listed[earlier].credential < listed[later].credential }
  }
}

// Returns the ids of the incidents that a proposed cutoff comes too late for. A recorded revocation
// that's earlier than the proposal stays in force.
pub fn incidents_not_covered(state: State, credential_id: Str, proposed: Moment) -> List<Text> {
  claim warns_rightly(result, state, credential_id, proposed)

  cutoff = min(proposed, state.credentials.get(credential_id)?.revoked_from else proposed)
  incidents_before(state, credential_id, cutoff)
}

// Returns the ids of the incidents that the credential's recorded revocation comes too late for.
pub fn revocation_misses(state: State, credential_id: Str, credential: Credential) -> List<Text> {
  claim names_misses(result, state, credential_id, credential)

  incidents_before(state, credential_id, credential.revoked_from else return [])
}

// The ids are in order, as the index has them.
fn incidents_before(state: State, credential_id: Str, cutoff: Moment) -> List<Text> {
  claim every id: Text {
    result.has(id)
      == (state.incidents.row(id) is some(incident)
        and incident.credential == credential_id
        and latest_safe_cutoff(incident) < cutoff)
  }

  incidents = state.incidents.all_with_key(it => it.credential, credential_id).to_list()
  incidents.filter(((_, incident)) => latest_safe_cutoff(incident) < cutoff).map(((id, _)) => id)
}

// Whether `warned` has just the credential's incidents that `proposed` comes too late for.
pub spec fn warns_rightly(
  warned: [Text],
  state: State,
  credential_id: Str,
  proposed: Moment,
) -> Bool {
  credential = state.credentials.row(credential_id) else return true
  cutoff = after_revoking(credential, proposed).revoked_from else return false
  is_exact = every id: Text {
    warned.has(id)
      == (state.incidents.row(id) is some(incident)
        and incident.credential == credential_id
        and latest_safe_cutoff(incident) < cutoff)
  }

  // An unauthorized signing never stays valid without a warning.
  is_exact and every id: Text {
    if state.incidents.row(id) is some(incident) and incident.credential == credential_id {
      warned.has(id) or shuts_out(proposed, credential, incident)
    }
  }
}

// Whether `missed` has just the credential's incidents that its revocation comes too late for.
spec fn names_misses(
  missed: [Text],
  state: State,
  credential_id: Str,
  credential: Credential,
) -> Bool {
  cutoff = credential.revoked_from else return missed.size == 0
  is_exact = every id: Text {
    missed.has(id)
      == (state.incidents.row(id) is some(incident)
        and incident.credential == credential_id
        and latest_safe_cutoff(incident) < cutoff)
  }

  // The revocation never leaves an unauthorized signing valid without a warning.
  is_exact and every id: Text {
    if state.incidents.row(id) is some(incident) and incident.credential == credential_id {
      missed.has(id) or shuts_out(cutoff, credential, incident)
    }
  }
}

// Whether, with the credential revoked from `cutoff`, no system accepts the incident's signing at
// any time after it was reported. This is worded without looking at how a cutoff is chosen.
spec fn shuts_out(cutoff: Moment, credential: Credential, incident: Incident) -> Bool {
  :unauthorized_signing(known) = incident.evidence else return true
  revoked = after_revoking(credential, cutoff)
  every system: System, signing: Signing, at: Moment {
    if signing.timestamp == known.timestamp and at >= incident.reported_at {
      not acceptance.accepts(system, revoked, signing, at)
    }
  }
}

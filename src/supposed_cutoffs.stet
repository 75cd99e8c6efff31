// The revocations that an answer supposes of the other credentials. Each one that has an incident
// is taken to be revoked from its recommended cutoff, even if its expiry or revocation sets that.
import json { Json }
import ./cutoffs
import ./exposure { latest_safe_cutoff }
import ./records { Credential }
import ./state { State }

pub data SupposedCutoff is Json { credential: Text, cutoff: Moment }

// Whether the credential has an incident, and this is its recommended cutoff.
pub spec fn is_supposed(state: State, credential_id: Text, cutoff: Moment) -> Bool {
  opaque
  credential = state.credentials.row(credential_id) else return false
  is_safe = cutoff <= credential.expires_at
    and (if credential.revoked_from is some(revoked) { cutoff <= revoked })
    and every id: Text {
      if state.incidents.row(id) is some(incident) and incident.credential == credential_id {
        cutoff <= latest_safe_cutoff(incident)
      }
    }

  is_safe and any id: Text {
    state.incidents.row(id) is some(incident)
      and incident.credential == credential_id
      and (cutoff == latest_safe_cutoff(incident)
        or cutoff == credential.expires_at
        or credential.revoked_from == cutoff)
  }
}

pub fn by_credential(state: State) -> Map<Text, Moment> {
  claim has_all(result, state)

  credentials = state.credentials.all().to_list()
  var found = Map<Text, Moment>()
  for done, (id, credential) in credentials {
    invariant every key, cutoff in found { is_supposed(state, key, cutoff) }
    invariant every i in 0..done {
      every cutoff: Moment {
        if is_supposed(state, credentials[i].0, cutoff) { found.get(credentials[i].0) == cutoff }
      }
    }

    if of_credential(state, id, credential) is some(cutoff) { found[id] = cutoff }
  }

  found
}

fn of_credential(state: State, credential_id: Text, credential: Credential) -> Moment? {
  proved require state.credentials.row(credential_id) == credential
  claim every cutoff: Moment {
    (result == cutoff) == is_supposed(state, credential_id, cutoff)
  }

  if state.incidents.count_by(it => it.credential, credential_id) == 0 { return none }
  cutoffs.recommend(state, credential_id, credential).cutoff
}

pub spec fn has_all(found: Map<Text, Moment>, state: State) -> Bool {
  every id: Text, cutoff: Moment { (found.get(id) == cutoff) == is_supposed(state, id, cutoff) }
}

// Returns a reply's `other_cutoffs`. The credential in question has the question's cutoff instead.
pub fn of_others(state: State, credential_id: Text) -> List<SupposedCutoff> {
  claim lists_others(result, state, credential_id)

  found = by_credential(state)
  var others = found.map((credential, cutoff) => SupposedCutoff { credential, cutoff })
  prove every other: SupposedCutoff {
    others.has(other) == (found.get(other.credential) == other.cutoff)
  }

  others.retain(other => other.credential != credential_id)
  others.sort_by(other => other.credential[..])
  others
}

// Whether `listed` has just the other credentials that have an incident, in order of id.
pub spec fn lists_others(listed: [SupposedCutoff], state: State, credential_id: Text) -> Bool {
  is_exact = every other: SupposedCutoff {
    listed.has(other)
      == (other.credential != credential_id and is_supposed(state, other.credential, other.cutoff))
  }

  is_exact and every later in 0..listed.size {
    every earlier in 0..later { listed[earlier].credential < listed[later].credential }
  }
}

// What the answers have to mean. These terms are worded on the stored records and their ids, and
// know nothing of the catalog or of how an answer is worked out.
import ./acceptance { after_revoking }
import ./records { Signing, System, names, release_date }
import ./state { State }
import ./supposed_cutoffs { is_supposed }

part proofs/meaning

// What installs at the time `at`, if this credential is revoked and the others have their supposed
// cutoffs? A question about no credential supposes nothing, and goes by the recorded revocations.
pub data Question { credential: Text?, at: Moment }

// ## Files inside packages

// The ids of the files that are directly inside this one.
pub spec fn inner_files(state: State, file_id: Text) -> [Text] {
  file = state.files.row(file_id) else return []
  file.contains
}

spec fn contains_within(state: State, outer_id: Text, file_id: Text, levels: Int) -> Bool {
  decreases max(levels, 0)

  levels > 0 and any inner_id in inner_files(state, outer_id) {
    inner_id == file_id or contains_within(state, inner_id, file_id, levels - 1)
  }
}

spec data Depth { levels: Int }

// Whether the first file has the second inside it, at any depth.
pub spec fn contains(state: State, outer_id: Text, file_id: Text) -> Bool {
  opaque
  any depth: Depth { contains_within(state, outer_id, file_id, depth.levels) }
}

// Whether the file is the package, or is inside it.
pub spec fn is_within(state: State, file_id: Text, package_id: Text) -> Bool {
  file_id == package_id or contains(state, package_id, file_id)
}

// ## What installs

// `cutoff` applies to the credential in question. It's none in a question about no credential.
pub spec fn is_valid(
  state: State,
  system: System,
  signing: Signing,
  question: Question,
  cutoff: Moment?,
) -> Bool {
  credential = state.credentials.row(signing.credential) else return false
  applied = if signing.credential == question.credential { cutoff } else { none }
  acceptance.accepts(system, after_revoking(credential, applied), signing, question.at)
    and if question.credential is not none and signing.credential != question.credential {
      every supposed: Moment {
        if is_supposed(state, signing.credential, supposed) {
          acceptance.accepts(system, after_revoking(credential, supposed), signing, question.at)
        }
      }
    }
}

// A file is accepted if any one of its signings is.
pub spec fn is_accepted(
  state: State,
  system_id: Text,
  file_id: Text,
  question: Question,
  cutoff: Moment?,
) -> Bool {
  system = state.systems.row(system_id) else return false
  file = state.files.row(file_id) else return false
  any signing in file.signings { is_valid(state, system, signing, question, cutoff) }
}

// A file installs only if it's accepted, and so is all that it requires, at any depth.
pub spec fn installs(
  state: State,
  system_id: Text,
  file_id: Text,
  question: Question,
  cutoff: Moment?,
) -> Bool {
  opaque
  is_accepted(state, system_id, file_id, question, cutoff) and every inner_id: Text {
    if contains(state, file_id, inner_id) {
      is_accepted(state, system_id, inner_id, question, cutoff)
    }
  }
}

// ## Models and releases

pub spec fn needs_driver(state: State, model_id: Text, system_id: Text) -> Bool {
  state.systems.row(system_id) is not none
    and state.models.row(model_id) is some(model)
    and names(model.systems, system_id)
}

pub spec fn has_driver(
  state: State,
  model_id: Text,
  system_id: Text,
  question: Question,
  cutoff: Moment?,
) -> Bool {
  any release_id: Text {
    state.releases.row(release_id) is some(release)
      and names(release.models, model_id)
      and names(release.systems, system_id)
      and installs(state, system_id, release.package, question, cutoff)
  }
}

pub spec fn is_stranded(
  state: State,
  model_id: Text,
  system_id: Text,
  question: Question,
  cutoff: Moment?,
) -> Bool {
  needs_driver(state, model_id, system_id)
    and not has_driver(state, model_id, system_id, question, cutoff)
}

pub spec fn is_offered(state: State, release_id: Text, system_id: Text) -> Bool {
  state.systems.row(system_id) is not none
    and state.releases.row(release_id) is some(release)
    and names(release.systems, system_id)
}

pub spec fn release_installs(
  state: State,
  release_id: Text,
  system_id: Text,
  question: Question,
  cutoff: Moment?,
) -> Bool {
  state.releases.row(release_id) is some(release)
    and installs(state, system_id, release.package, question, cutoff)
}

pub spec fn is_broken(
  state: State,
  release_id: Text,
  system_id: Text,
  question: Question,
  cutoff: Moment?,
) -> Bool {
  is_offered(state, release_id, system_id)
    and not release_installs(state, release_id, system_id, question, cutoff)
}

// ## Today

pub spec fn has_driver_today(state: State, model_id: Text, system_id: Text, now: Moment) -> Bool {
  has_driver(state, model_id, system_id, Question { credential: none, at: now }, none)
}

pub spec fn installs_today(state: State, release_id: Text, system_id: Text, now: Moment) -> Bool {
  release_installs(state, release_id, system_id, Question { credential: none, at: now }, none)
}

// ## Repairs

// Whether the file is, or is inside, the package of a release that's offered on the system.
pub spec fn is_released(state: State, file_id: Text, system_id: Text) -> Bool {
  any release_id: Text {
    is_offered(state, release_id, system_id)
      and state.releases.row(release_id) is some(release)
      and (release.package == file_id or contains(state, release.package, file_id))
  }
}

pub spec fn needs_repair(
  state: State,
  file_id: Text,
  system_id: Text,
  question: Question,
  cutoff: Moment?,
) -> Bool {
  is_released(state, file_id, system_id)
    and not installs(state, system_id, file_id, question, cutoff)
}

// ## Rescues

// Whether the credential is recorded, and has neither an incident nor a revocation.
pub spec fn is_safe_replacement(state: State, credential_id: Text) -> Bool {
  state.credentials.row(credential_id) is some(credential)
    and credential.revoked_from is none
    and every id: Text { state.incidents.row(id)?.credential != credential_id }
}

// Whether some system lists the authority of the signing's timestamp, if it has one.
pub spec fn has_known_authority(state: State, signing: Signing) -> Bool {
  stamp = signing.timestamp else return true
  any id: Text {
    state.systems.row(id) is some(system) and system.timestamp_authorities.has(stamp.authority)
  }
}

pub spec fn are_models(state: State, ids: Set<Text>) -> Bool {
  every id in ids { state.models.row(id) is not none }
}

pub spec fn would_accept(
  state: State,
  system_id: Text,
  signing: Signing,
  question: Question,
  cutoff: Moment,
) -> Bool {
  state.systems.row(system_id) is some(system)
    and is_valid(state, system, signing, question, cutoff)
}

pub spec fn is_offered_for(
  state: State,
  release_id: Text,
  model_id: Text,
  system_id: Text,
) -> Bool {
  state.releases.row(release_id) is some(release)
    and names(release.models, model_id)
    and names(release.systems, system_id)
}

pub spec fn date_of(state: State, release_id: Text) -> Moment? {
  release = try state.releases.row(release_id)
  package = try state.files.row(release.package)
  release_date(release.released_at, package.signings)
}

pub spec fn is_as_new(state: State, release_id: Text, other_id: Text) -> Bool {
  opaque
  mine = date_of(state, release_id) else return false
  theirs = date_of(state, other_id) else return false
  mine > theirs or (mine == theirs and release_id >= other_id)
}

pub spec fn is_newest_for(state: State, release_id: Text, model_id: Text, system_id: Text) -> Bool {
  is_offered_for(state, release_id, model_id, system_id) and every other_id: Text {
    if is_offered_for(state, other_id, model_id, system_id) {
      is_as_new(state, release_id, other_id)
    }
  }
}

pub spec fn has_no_release(state: State, model_id: Text, system_id: Text) -> Bool {
  every release_id: Text { not is_offered_for(state, release_id, model_id, system_id) }
}

// ## Coverage

pub spec fn is_signed_by(state: State, file_id: Text, credential_id: Str) -> Bool {
  file = state.files.row(file_id) else return false
  any signing in file.signings { signing.credential == credential_id }
}

// Whether the credential has signed the file, or any that's inside it.
pub spec fn involves(state: State, file_id: Text, credential_id: Str) -> Bool {
  opaque
  is_signed_by(state, file_id, credential_id) or any inner_id: Text {
    contains(state, file_id, inner_id) and is_signed_by(state, inner_id, credential_id)
  }
}

pub spec fn vouches_for(state: State, credential_id: Str, release_id: Text) -> Bool {
  state.releases.row(release_id) is some(release)
    and involves(state, release.package, credential_id)
}

pub spec fn is_release_for(state: State, release_id: Text, model_id: Text) -> Bool {
  state.releases.row(release_id) is some(release) and names(release.models, model_id)
}

// Which cutoffs of one credential each file survives. An earlier cutoff never saves anything that a
// later one breaks, so one pass over the files answers for every cutoff at once.
import ./acceptance { after_revoking }
import ./catalog { Catalog, ListedFile }
import ./records { Signing, System }

// What installs at the time `at`, if this credential is revoked?
pub data Question { credential: Text, at: Moment }

// ## What the answers have to mean

spec fn is_valid(
  catalog: Catalog,
  system: System,
  signing: Signing,
  question: Question,
  cutoff: Moment?,
) -> Bool {
  credential = catalog.credentials.get(signing.credential) else return false
  applied = if signing.credential == question.credential { cutoff } else { none }
  acceptance.accepts(system, after_revoking(credential, applied), signing, question.at)
}

// A file is accepted if any one of its signings is.
spec fn is_accepted(
  catalog: Catalog,
  system: System,
  file: ListedFile,
  question: Question,
  cutoff: Moment?,
) -> Bool {
  any signing in file.signings { is_valid(catalog, system, signing, question, cutoff) }
}

// A file installs only if it's accepted, and so is all that it requires, at any depth.
pub spec fn installs(
  catalog: Catalog,
  system: System,
  position: Int,
  question: Question,
  cutoff: Moment?,
) -> Bool {
  decreases max(position, 0)

  if not 0 <= position < catalog.files.size { return false }
  file = catalog.files[position]
  if not is_accepted(catalog, system, file, question, cutoff) { return false }
  every inner in file.inner {
    inner < position and installs(catalog, system, inner, question, cutoff)
  }
}

// ## Working them out

pub type Survival = always | if_cutoff_after(Moment) | not_at_all

// `cutoff` is none if the credential is left as it is.
pub fn Survival.under(self, cutoff: Moment?) -> Bool {
  match self {
    :always => true
    :if_cutoff_after(signed) => not (cutoff is some(proposed) and proposed <= signed)
    :not_at_all => false
  }
}

fn Survival.is_safer_than(self, other: Survival) -> Bool {
  match (self, other) {
    (:always, _) | (_, :not_at_all) => true
    (:if_cutoff_after(mine), :if_cutoff_after(theirs)) => mine < theirs
    (_, :always) | (:not_at_all, _) => false
  }
}

pub fn either(a: Survival, b: Survival) -> Survival {
  claim every cutoff: Moment? { result.under(cutoff) == (a.under(cutoff) or b.under(cutoff)) }

  if a.is_safer_than(b) { a } else { b }
}

fn both(a: Survival, b: Survival) -> Survival {
  claim every cutoff: Moment? {
    result.under(cutoff) == (a.under(cutoff) and b.under(cutoff))
  }

  if a.is_safer_than(b) { b } else { a }
}

fn of_signing(catalog: Catalog, system: System, signing: Signing, question: Question) -> Survival {
  claim every cutoff: Moment? {
    result.under(cutoff) == is_valid(catalog, system, signing, question, cutoff)
  }

  credential = catalog.credentials.get(signing.credential)
    else panic("State.rules keeps each credential that's in use")
  if not acceptance.accepts(system, credential, signing, question.at) { return :not_at_all }
  if signing.credential != question.credential { return :always }
  :if_cutoff_after(acceptance.signing_time(system, signing, question.at))
}

// Leaves out what the file contains.
fn of_own_signings(
  catalog: Catalog,
  system: System,
  file: ListedFile,
  question: Question,
) -> Survival {
  claim every cutoff: Moment? {
    result.under(cutoff) == is_accepted(catalog, system, file, question, cutoff)
  }

  var best = Survival.not_at_all
  for signing in file.signings {
    best = either(best, of_signing(catalog, system, signing, question))
  }

  best
}

// The survival of something that needs its own signing and each of the files at `inner`.
fn with_inner(own: Survival, inner: [Size], files: [Survival]) -> Survival {
  require every at in inner { at < files.size }
  claim every cutoff: Moment? {
    result.under(cutoff) == (own.under(cutoff) and every at in inner { files[at].under(cutoff) })
  }

  var worst = own
  for at in inner { worst = both(worst, files[at]) }

  worst
}

// Returns the survival of each of the catalog's files on one system.
pub fn of_files(catalog: Catalog, system: System, question: Question) -> List<Survival> {
  claim result.size == catalog.files.size
  claim every at in 0..result.size {
    every cutoff: Moment? {
      result[at].under(cutoff) == installs(catalog, system, at, question, cutoff)
    }
  }

  var files = List<Survival>()
  for done, file in catalog.files {
    invariant files.size == done

    files.push(with_inner(of_own_signings(catalog, system, file, question), file.inner, files))
  }

  files
}

// Which cutoffs of one credential each file survives. An earlier cutoff never saves anything that a
// later one breaks, so one pass over the files answers for every cutoff at once.
import ./acceptance
import ./catalog { Catalog, ListedFile }
import ./meaning { Question, installs, is_valid }
import ./records { Signing, System }

pub type Survival = always | if_cutoff_after(Moment) | not_at_all

// `cutoff` is none if the credential is left as it is.
pub fn Survival.under(self, cutoff: Moment?) -> Bool {
  match self {
    :always => true
    :if_cutoff_after(signed) => not (cutoff is some(proposed) and proposed <= signed)
    :not_at_all => false
  }
}

fn Survival.is_safer_than(self, other: Survival) -> Bool {
  match (self, other) {
    (:always, _) | (_, :not_at_all) => true
    (:if_cutoff_after(mine), :if_cutoff_after(theirs)) => mine < theirs
    (_, :always) | (:not_at_all, _) => false
  }
}

pub fn either(a: Survival, b: Survival) -> Survival {
  claim every cutoff: Moment? { result.under(cutoff) == (a.under(cutoff) or b.under(cutoff)) }

  if a.is_safer_than(b) { a } else { b }
}

fn both(a: Survival, b: Survival) -> Survival {
  claim every cutoff: Moment? {
    result.under(cutoff) == (a.under(cutoff) and b.under(cutoff))
  }

  if a.is_safer_than(b) { b } else { a }
}

pub fn of_signing(
  catalog: Catalog,
  system: System,
  signing: Signing,
  question: Question,
) -> Survival {
  claim every cutoff: Moment? {
    result.under(cutoff) == is_valid(catalog.state, system, signing, question, cutoff)
  }

  credential = catalog.credentials.get(signing.credential)
    else panic("State.rules keeps each credential that's in use")
  if not acceptance.accepts(system, credential, signing, question.at) { return :not_at_all }
  if signing.credential == question.credential {
    return :if_cutoff_after(acceptance.signing_time(system, signing, question.at))
  }

  is_shut_out = question.credential is not none
    and catalog.supposed_cutoffs.get(signing.credential) is some(supposed)
    and supposed <= acceptance.signing_time(system, signing, question.at)
  if is_shut_out { :not_at_all } else { :always }
}

// Leaves out what the file contains.
fn of_own_signings(
  catalog: Catalog,
  system: System,
  file: ListedFile,
  question: Question,
) -> Survival {
  claim every cutoff: Moment? {
    result.under(cutoff)
      == any signing in file.signings { is_valid(catalog.state, system, signing, question, cutoff) }
  }

  var best = Survival.not_at_all
  for signing in file.signings {
    best = either(best, of_signing(catalog, system, signing, question))
  }

  best
}

// The survival of something that needs its own signing and each of the files at `inner`.
fn with_inner(own: Survival, inner: [Size], files: [Survival]) -> Survival {
  require every at in inner { at < files.size }
  claim every cutoff: Moment? {
    result.under(cutoff) == (own.under(cutoff) and every at in inner { files[at].under(cutoff) })
  }

  var worst = own
  for at in inner { worst = both(worst, files[at]) }

  worst
}

// Returns the survival of each of the catalog's files on one system.
pub fn of_files(catalog: Catalog, system_id: Text, question: Question) -> List<Survival> {
  require catalog.systems.has(system_id)
  claim result.size == catalog.files.size
  claim every at in 0..result.size {
    every cutoff: Moment? {
      result[at].under(cutoff)
        == installs(catalog.state, system_id, catalog.files[at].id, question, cutoff)
    }
  }

  system = catalog.systems[system_id]
  var files = List<Survival>()
  for done, file in catalog.files {
    invariant files.size == done
    invariant every at in 0..done {
      every cutoff: Moment? {
        files[at].under(cutoff)
          == installs(catalog.state, system_id, catalog.files[at].id, question, cutoff)
      }
    }

    whole = with_inner(of_own_signings(catalog, system, file, question), file.inner, files)
    prove every cutoff: Moment? {
      whole.under(cutoff) == installs(catalog.state, system_id, file.id, question, cutoff)
    } by {
      meaning.installs_by_steps(catalog.state, system_id, file.id, question, cutoff)
    }

    files.push(whole)
  }

  files
}

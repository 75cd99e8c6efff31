// Records a step of a rescue, as copies of the files that were signed again and a new release.
import error
import json { Json }
import ./files { SentFile }
import ./meaning
import ./records { File, Id, Ids, Release, Signing, names, release_date }
import ./replies
import ./state { State }

// The copy of `file` contains the copies of the files in `after`.
pub data SignedFile { file: Id, after: Ids }

pub type SignedFiles = List<SignedFile>
  where Set.of(it.map(signed => signed.file)).size == it.size, "can't have a file twice"

pub data SentStep is Json { suffix: Id, signing: Signing, systems: Ids, files: SignedFiles }

// `is_new` is false if the release and all the copies were already recorded.
pub data Reissued { id: Text, release: Release, is_new: Bool }

// Whether every record is still there, as it was, and only files and releases were added.
pub spec fn keeps_records(before: State, after: State) -> Bool {
  identical(after, State { ..before, files: after.files, releases: after.releases })
    and (every id: Text {
      before.files.row(id) is none or identical(after.files.row(id), before.files.row(id))
    })
    and every id: Text {
      before.releases.row(id) is none or identical(after.releases.row(id), before.releases.row(id))
    }
}

// Whether `id` is `original_id` plus the suffix.
pub spec fn is_suffixed(id: Text, original_id: Text, suffix: Text) -> Bool {
  id == original_id + suffix
}

// Whether `inner` is the original's inner files, with the copies of those in `after` in their
// place.
pub spec fn swaps_in_copies(inner: [Text], original: [Text], after: [Text], suffix: Text) -> Bool {
  every id: Text {
    inner.has(id) == any was in original {
      if after.has(was) { is_suffixed(id, was, suffix) } else { id == was }
    }
  }
}

// Whether the file's copy is recorded, with the step's signing alone.
pub spec fn has_copy(state: State, signed: SignedFile, step: SentStep) -> Bool {
  state.files.row(signed.file) is some(original) and any id: Text {
    is_suffixed(id, signed.file, step.suffix)
      and state.files.row(id) is some(file)
      and file.signings == [step.signing]
      and swaps_in_copies(file.contains, original.contains, signed.after, step.suffix)
  }
}

// Whether the record `id` is the step's copy of the release.
pub spec fn is_reissue(state: State, id: Text, release_id: Text, step: SentStep) -> Bool {
  is_suffixed(id, release_id, step.suffix)
    and state.releases.row(release_id) is some(original)
    and state.releases.row(id) is some(release)
    and is_suffixed(release.package, original.package, step.suffix)
    and release.models == original.models
    and release.systems == step.systems
}

// Whether `after` has all that `before` had, the step's copies, its release `id`, and nothing else.
pub spec fn records_step(
  before: State,
  after: State,
  id: Text,
  release_id: Text,
  step: SentStep,
) -> Bool {
  keeps_records(before, after)
    and is_reissue(after, id, release_id, step)
    and (every other: Text {
      other == id or identical(after.releases.row(other), before.releases.row(other))
    })
    and (every signed in step.files { has_copy(after, signed, step) })
    and adds_no_other_file(before, after, step)
}

spec fn adds_no_other_file(before: State, after: State, step: SentStep) -> Bool {
  every id: Text {
    if before.files.row(id) is none and after.files.row(id) is not none {
      any signed in step.files { is_suffixed(id, signed.file, step.suffix) }
    }
  }
}

// This can fail after it has added some records, so call it in a change, which then saves nothing.
pub fn record(edit state: State, release_id: Id, step: SentStep, now: Moment) -> Reissued {
  claim keeps_records(old state, state)
  claim if succeeds { records_step(old state, state, result.id, release_id, step) }
  claim if step.signing.is_in_the_future(now) { fails }

  // Signing a release again makes it neither newer nor older.
  claim if succeeds and result.is_new {
    meaning.date_of(state, result.id) == meaning.date_of(old state, release_id)
  }

  claim if succeeds and not result.is_new { identical(state, old state) }

  // A step that's wrong in several ways gets the first refusal, so the order of these lines is part
  // of the API: 400, 404, the two kinds of 422, and then the 409 for an id that's taken.
  check_new_ids(release_id, step)
  original = find_release(state, release_id)
  check_fit(state, original, step)
  if step.signing.is_in_the_future(now) { fail replies.in_the_future("signing.timestamp.time") }

  release = copy_of_release(state, original, step)
  adds_files = add_copies(edit state, step)
  add_release(edit state, copy_id(release_id, step.suffix), release, adds_files)
}

// The id of a file's or a release's copy. It's none if that would be too long.
fn possible_copy_id(id: Id, suffix: Id) -> Id? { Id.of("{id}{suffix}") }

// This is for a copy that the checks have found to be recorded, or to have a valid id.
fn copy_id(id: Id, suffix: Id) -> Id {
  claim is_suffixed(result, id, suffix)

  possible_copy_id(id, suffix) else panic("the step has been checked")
}

fn recorded_file(state: State, id: Text) -> File {
  claim state.files.row(id) is some(file) and identical(result, file)

  state.files.get(id) else panic("State.rules keeps each file that's in use")
}

// ## Checking a step

// Fails with 400 unless each record that the step would add has a valid id.
fn check_new_ids(release_id: Id, step: SentStep) {
  if possible_copy_id(release_id, step.suffix) is none
      or step.files.any(signed => possible_copy_id(signed.file, step.suffix) is none) {
    fail error.with_field(error.bad_request("makes an id longer than 100 characters"), "suffix")
  }
}

// Fails with 404 unless it's recorded. The proof of `State.rules` starts from any rows at all, so
// it has to be told that the models and systems which the new release takes over exist.
fn find_release(state: State, id: Id) -> Release {
  release = error.found(state.releases.get(id))
  is_whole = release.models.all(model_id => state.models.has(model_id))
    and release.systems.all(system_id => state.systems.has(system_id))
  if not is_whole {
    panic("State.rules keeps each model and system that's in use")
  }

  release
}

// Fails with 422 unless the step fits the release, and has every copy by the time that it's needed.
fn check_fit(state: State, release: Release, step: SentStep) {
  claim if succeeds {
    (every id in step.systems { release.systems.has(id) })
      and (is_copy_recorded(state, release.package, step.suffix)
        or any signed in step.files { signed.file == release.package })
  }

  if not state.credentials.has(step.signing.credential) {
    fail replies.not_recorded("signing.credential")
  }

  if step.systems.find_where(id => not release.systems.has(id)) is some(at) {
    fail misfit("systems[{at}]", "The release isn't offered on it.")
  }

  within = files_within(state, release.package)
  var copied = Set<Text>()
  for at, signed in step.files {
    invariant every id in copied {
      any earlier in step.files { earlier.file == id }
    }

    if not within.has(signed.file) {
      fail misfit("files[{at}].file", "It's neither the release's package nor inside it.")
    }

    inner = Set.of(recorded_file(state, signed.file).contains)
    for i, id in signed.after {
      if not inner.has(id) {
        fail misfit("files[{at}].after[{i}]", "It isn't directly inside its file.")
      }

      if not copied.has(id) and not is_copy_recorded(state, id, step.suffix) {
        fail no_copy("files[{at}].after[{i}]")
      }
    }

    copied.add(signed.file)
  }

  if not copied.has(release.package) and not is_copy_recorded(state, release.package, step.suffix) {
    fail no_copy("files")
  }
}

fn is_copy_recorded(state: State, file_id: Id, suffix: Id) -> Bool {
  possible_copy_id(file_id, suffix) is some(id) and state.files.has(id)
}

fn misfit(field: Str, why: error.Sentence) -> error.Error {
  error.with_field(error.new(422, why, code: "not_in_release"), field)
}

fn no_copy(field: Str) -> error.Error {
  why: error.Sentence = "It needs a copy that's neither recorded nor earlier in the files."
  error.with_field(error.new(422, why, code: "not_recorded"), field)
}

// Returns the package and all that's inside it, at any depth.
fn files_within(state: State, package: Id) -> Set<Id> {
  var found = Set.of([package]), unopened: List<Id> = [package]
  while unopened.pop() is some(outer) {
    for id in recorded_file(state, outer).contains {
      if found.has(id) { continue }
      found.add(id)
      unopened.push(id)
    }
  }

  found
}

// ## Adding its records

// Returns false if all of them were already recorded.
fn add_copies(edit state: State, step: SentStep) -> Bool {
  claim only_adds_files(old state, state) and adds_no_other_file(old state, state, step)
  claim if succeeds {
    every signed in step.files { has_copy(state, signed, step) }
  }

  claim if succeeds and not result { identical(state, old state) }

  var is_new = false
  for at, signed in step.files {
    invariant every i in 0..at { has_copy(state, step.files[i], step) }

    file = files.resolve(state, copy_of_file(state, signed, step))
    id = copy_id(signed.file, step.suffix)
    if state.files.get(id) is some(recorded) {
      if recorded != file { fail error.with_field(id_is_taken(), "files[{at}].file") }
    } else {
      state.files.insert(id, file)
      is_new = true
    }
  }

  is_new
}

// Whether the only change is new files, each of which refers to what's recorded.
spec fn only_adds_files(before: State, after: State) -> Bool {
  identical(after, State { ..before, files: after.files }) and every id: Text {
    if before.files.row(id) is not none {
      identical(after.files.row(id), before.files.row(id))
    } else if after.files.row(id) is some(file) {
      (every signing in file.signings { after.credentials.row(signing.credential) is not none })
        and every inner_id in file.contains {
          after.files.row(inner_id) is some(inner) and inner.level < file.level
        }
    }
  }
}

fn copy_of_file(state: State, signed: SignedFile, step: SentStep) -> SentFile {
  claim if succeeds {
    result.signings == [step.signing]
      and state.files.row(signed.file) is some(original)
      and swaps_in_copies(result.contains, original.contains, signed.after, step.suffix)
  }

  after = Set.of(signed.after)
  original = recorded_file(state, signed.file).contains
  inner = original.map(id => if after.has(id) { copy_id(id, step.suffix) } else { id })
  prove every at, was in original {
    if names(signed.after, was) {
      is_suffixed(inner[at], was, step.suffix)
    } else {
      inner[at] == was
    }
  }

  prove swaps_in_copies(inner, original, signed.after, step.suffix)

  // The original may already have a copy beside the file that it replaces.
  SentFile { signings: [step.signing], contains: without_repeats(inner) }
}

fn without_repeats(take ids: List<Id>) -> List<Id> {
  claim every id: Text { names(result, id) == names(old ids, id) }

  var distinct = Set<Id>()
  for id in take ids { distinct.add(id) }
  distinct.keys()
}

fn copy_of_release(state: State, original: Release, step: SentStep) -> Release {
  signings = recorded_file(state, original.package).signings
  Release {
    package: copy_id(original.package, step.suffix),
    models: original.models,
    systems: step.systems,
    released_at: release_date(original.released_at, signings),
  }
}

// `adds_files` is whether the step has added any copies.
fn add_release(edit state: State, id: Text, take release: Release, adds_files: Bool) -> Reissued {
  if state.releases.get(id) is some(recorded) {
    if not can_stand_for(recorded, release, adds_files) { fail id_is_taken() }
    return Reissued { id, release: recorded, is_new: adds_files }
  }

  state.releases.insert(id, release)
  Reissued { id, release, is_new: true }
}

// Whether the release that already has the new id will do for the step's. One that was recorded
// before releases had dates will, but only in a mere repeat, since a step that adds anything
// promises a release with its original's date.
fn can_stand_for(recorded: Release, release: Release, adds_files: Bool) -> Bool {
  recorded == release or (not adds_files and recorded == Release { ..release, released_at: none })
}

fn id_is_taken() -> error.Error {
  error.conflict("A different record has the new id. Use another suffix.", code: "unchangeable")
}

import random
import ./random_records { random_signing, random_skip, random_state }
import ./samples { day }
import ./slow_model { World }

test "the rescue for each cutoff agrees with the model" (seed: u64) {
  set_time_limit(120s)
  state = random_state(seed)
  var rng = random.new(~seed)
  may_skip = each(false, true)
  for cutoff in 0..=8 {
    signing = random_signing(edit rng)
    skipped = if may_skip { random_skip(edit rng) } else { Set<Text>() }
    world = World { state: copy state, cutoff: day(cutoff), at: day(8) }
    if state.credentials.get(signing.credential)?.revoked_from is not none
        or world.supposed_cutoff(signing.credential) is not none {
      expect plan(state, "old", day(cutoff), day(8), signing, skipped) fails error.Error {
        status: 409,
        ..,
      }

      continue
    }

    authorities = state.systems.all().values().flat_map(system => system.timestamp_authorities)
    if signing.timestamp is some(stamp) and not authorities.has(stamp.authority) {
      expect plan(state, "old", day(cutoff), day(8), signing, skipped) fails error.Error {
        status: 422,
        ..,
      }

      continue
    }

    var found = plan(state, "old", day(cutoff), day(8), signing, skipped)
    files = found.steps.flat_map(step => step.files)
    for at, planned in files {
      expect planned.after.all(id => files[..at].any(earlier => earlier.file == id))
    }

    for edit step in found.steps { step.files.sort_by(planned => planned.file[..]) }
    expect found.other_cutoffs == world.other_cutoffs()
    expect (found.steps, found.unrescued) == world.rescue(signing, skipped)
  }
}

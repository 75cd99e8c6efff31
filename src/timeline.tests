import ./random_records { random_state }
import ./samples { day }
import ./slow_model { World }

test "the timeline agrees with the model at each cutoff" (seed: u64) {
  set_time_limit(120s)
  state = random_state(seed)
  credential = state.credentials.get("old") else panic("no such credential")
  found = build(state, "old", credential, day(8))
  expect every at in 1..found.steps.size { found.steps[at].cutoff < found.steps[at - 1].cutoff }
  for cutoff in 0..=8 {
    world = World { state: copy state, cutoff: day(cutoff), at: day(8) }
    expect found.other_cutoffs == world.other_cutoffs()
    var losses = found.steps.filter(step => step.cutoff >= day(cutoff)).map(step => step.loses)
    losses.push(found.regardless)
    expect losses.flat_map(it => it.stranded_models).sorted_by(need => "{need.system} {need.model}")
      == world.stranded()
    expect losses
        .flat_map(it => it.broken_releases)
        .sorted_by(offer => "{offer.system} {offer.release}")
      == world.broken()
  }
}

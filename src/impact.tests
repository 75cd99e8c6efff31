import ./random_records { random_state }
import ./samples { day }
import ./slow_model { World }

fn expect_impact_matches(state: State, cutoff: Moment, at: Moment) {
  world = World { state: copy state, cutoff, at }
  today = World { state: copy state, cutoff: none, at: day(5) }
  impact = assess(state, "old", cutoff, at, day(5))
  expect impact.other_cutoffs == world.other_cutoffs()
  expect impact.stranded_models == world.stranded().map(need => StrandedModel {
    model: need.model,
    system: need.system,
    has_driver_today: not today.stranded().has(need),
  })

  expect impact.broken_releases == world.broken().map(offer => BrokenRelease {
    release: offer.release,
    system: offer.system,
    installs_today: not today.broken().has(offer),
  })

  order = impact.repairs.map(repair => repair.file)
  expect order.sorted() == state.files.all().keys().filter(id => not world.fails_on(id).is_empty())
  for position, repair in impact.repairs {
    expect repair.fails_on == world.fails_on(repair.file)
    expect not order[position + 1..].any(later => world.whole(repair.file).has(later))
    inner: List<Text> = world.file(repair.file).contains
    expect repair.after == inner.filter(id => order.has(id))
  }
}

test "the impact of each cutoff agrees with the model" (seed: u64) {
  set_time_limit(120s)
  state = random_state(seed)
  for cutoff in 0..=8 { expect_impact_matches(state, day(cutoff), day(8)) }
}

// Compares the impact, the timeline and the rescue with a slow model, which is written from the
// rules in NOTES.md and README.md, and calls none of the code that it checks.
import error
import random
import ./random_records { random_signing, random_skip, random_state, system_ids }
import ./records { File, Id, Release, Signing }
import ./rescue { Step, Unrescued }
import ./signing_order { PlannedFile }
import ./samples { day }
import ./timeline

// The records at the time `at`, with "old" revoked from `cutoff`, and each other credential that
// has an incident from its recommended cutoff. With no `cutoff`, just the recorded revocations
// count.
type World { state: State, cutoff: Moment?, at: Moment }

// The credential's recommended cutoff, if it has an incident.
fn World.supposed_cutoff(self, id: Str) -> Moment? {
  var times = List<Moment>()
  for incident in @state.incidents.all().values() {
    if incident.credential != id { continue }
    times.push(incident.reported_at)
    match incident.evidence {
      :suspected_theft(theft) => times.push(theft.since)
      :unauthorized_signing(known) => if known.timestamp is some(stamp) { times.push(stamp.time) }
    }
  }

  credential = @state.credentials.get(id) else panic("no such credential")
  [try times.min(), credential.expires_at, credential.revoked_from else day(999)].min()
}

fn World.other_cutoffs(self) -> List<SupposedCutoff> {
  ["another", "new"].filter_map(id => SupposedCutoff {
    credential: id,
    cutoff: try @supposed_cutoff(id),
  })
}

fn World.accepts(self, system_id: Str, signing: Signing) -> Bool {
  system = @state.systems.get(system_id) else panic("no such system")
  credential = @state.credentials.get(signing.credential) else panic("no such credential")
  var time = @at
  if signing.timestamp is some(stamp) and system.timestamp_authorities.has(stamp.authority) {
    time = stamp.time
  }

  ends = [
    some(credential.expires_at),
    credential.revoked_from,
    if signing.credential == "old" or @cutoff is none {
      @cutoff
    } else {
      @supposed_cutoff(signing.credential)
    },
  ]
  is_listed = system.accepts.any(row => {
    (row.issuer, row.digest) == (credential.issuer, signing.digest)
      and time < (row.signed_before else day(999))
  })

  is_listed and credential.valid_from <= time and ends.all(end => time < (end else day(999)))
}

// The file and all that's inside it.
fn World.whole(self, id: Str) -> List<Text> {
  var found: List<Text> = [id]
  for inner in (@state.files.get(id) else panic("no such file")).contains {
    found.append(@whole(inner))
  }

  found
}

fn World.installs(self, system_id: Str, package: Str) -> Bool {
  @whole(package).all(id => {
    (@state.files.get(id) else panic("no such file")).signings.any(
      signing => @accepts(system_id, signing)
    )
  })
}

fn World.releases_on(self, system_id: Id) -> List<(Text, Release)> {
  @state.releases.all().to_list().filter(((_, release)) => release.systems.has(system_id))
}

fn World.stranded(self) -> List<Need> {
  var found = List<Need>()
  for system in system_ids {
    for (id, model) in @state.models.all().to_list() {
      has_driver = @releases_on(system).any(((_, release)) => {
        release.models.has(Id(id)) and @installs(system, release.package)
      })

      if model.systems.has(system) and not has_driver { found.push(Need { model: id, system }) }
    }
  }

  found
}

fn World.broken(self) -> List<Offer> {
  var found = List<Offer>()
  for system in system_ids {
    for (id, release) in @releases_on(system) {
      if not @installs(system, release.package) { found.push(Offer { release: id, system }) }
    }
  }

  found
}

// The systems on which a release needs the file, and it doesn't install.
fn World.fails_on(self, id: Text) -> List<Text> {
  system_ids.filter(system => {
    @releases_on(system).any(((_, release)) => @whole(release.package).has(id))
      and not @installs(system, id)
  })
}

fn expect_impact_matches(state: State, cutoff: Moment, at: Moment) {
  world = World { state: copy state, cutoff, at }
  today = World { state: copy state, cutoff: none, at: day(5) }
  impact = assess(state, "old", cutoff, at, day(5))
  expect impact.other_cutoffs == world.other_cutoffs()
  expect impact.stranded_models == world.stranded().map(need => StrandedModel {
    model: need.model,
    system: need.system,
    has_driver_today: not today.stranded().has(need),
  })

  expect impact.broken_releases == world.broken().map(offer => BrokenRelease {
    release: offer.release,
    system: offer.system,
    installs_today: not today.broken().has(offer),
  })

  order = impact.repairs.map(repair => repair.file)
  expect order.sorted() == state.files.all().keys().filter(id => not world.fails_on(id).is_empty())
  for position, repair in impact.repairs {
    expect repair.fails_on == world.fails_on(repair.file)
    expect not order[position + 1..].any(later => world.whole(repair.file).has(later))
    inner: List<Text> = (state.files.get(repair.file) else panic("no such file")).contains
    expect repair.after == inner.filter(id => order.has(id))
  }
}

test "the impact of each cutoff agrees with the model" (seed: u64) {
  set_time_limit(120s)
  state = random_state(seed)
  for cutoff in 0..=8 { expect_impact_matches(state, day(cutoff), day(8)) }
}

test "the timeline agrees with the model at each cutoff" (seed: u64) {
  set_time_limit(120s)
  state = random_state(seed)
  credential = state.credentials.get("old") else panic("no such credential")
  found = timeline.build(state, "old", credential, day(8))
  expect every at in 1..found.steps.size { found.steps[at].cutoff < found.steps[at - 1].cutoff }
  for cutoff in 0..=8 {
    world = World { state: copy state, cutoff: day(cutoff), at: day(8) }
    expect found.other_cutoffs == world.other_cutoffs()
    var losses = found.steps.filter(step => step.cutoff >= day(cutoff)).map(step => step.loses)
    losses.push(found.regardless)
    expect losses.flat_map(it => it.stranded_models).sorted_by(need => "{need.system} {need.model}")
      == world.stranded()
    expect losses
        .flat_map(it => it.broken_releases)
        .sorted_by(offer => "{offer.system} {offer.release}")
      == world.broken()
  }
}

fn World.file(self, id: Str) -> File { @state.files.get(id) else panic("no such file") }

fn World.package(self, release_id: Str) -> Text {
  (@state.releases.get(release_id) else panic("no such release")).package
}

fn World.newest_for(self, need: Need, is_candidate: fn(Text) -> Bool) -> Text? {
  var ranked = List<(Moment, Text)>()
  for (id, release) in @releases_on(Id(need.system)) {
    if not release.models.has(Id(need.model)) or not is_candidate(id) { continue }
    ranked.push((release.released_at else day(-999), id))
    if release.released_at is not none { continue }
    for signing in @file(release.package).signings {
      if signing.timestamp is some(stamp) { ranked.push((stamp.time, id)) }
    }
  }

  ranked.max()?.1
}

// The file, and the `signed` ones that it reaches through `signed` ones alone.
fn World.reached(self, id: Text, signed: [Text]) -> List<Text> {
  var found: List<Text> = [id]
  for inner in @file(id).contains {
    if signed.has(inner) { found.append(@reached(inner, signed)) }
  }

  found
}

// Each step's files are in order of id, since the ticket leaves part of their order open.
fn World.rescue(self, signing: Signing, skipped: Set<Text>) -> (List<Step>, List<Unrescued>) {
  wanted = @stranded().filter(need => not skipped.has(need.model))
  var rescued = List<(Text, Need)>(), unrescued = List<Unrescued>()
  for need in @stranded().sorted_by(need => "{need.model} {need.system}") {
    Need { model, system } = need
    reissued = @newest_for(need, id => {
      wanted.any(other => other.system == system and @newest_for(other, _ => true) == id)
    })

    if @newest_for(need, _ => true) is none {
      unrescued.push(Unrescued { model, system, reason: :no_release })
    } else if not @accepts(system, signing) {
      unrescued.push(Unrescued { model, system, reason: :not_accepted })
    } else if reissued is some(id) {
      rescued.push((id, need))
    } else {
      unrescued.push(Unrescued { model, system, reason: :skipped })
    }
  }

  var steps = rescued.group_by(pair => pair.0).map((release, pairs) => Step {
    release,
    rescues: pairs.map(pair => pair.1),
    systems: Set.of(pairs.map(pair => pair.1.system)).keys().sorted(),
    files: [],
  })

  steps.sort_by(step => "{9 - step.rescues.size} {step.release}")
  signed = @state.files.all().keys().filter(id => steps.any(step => {
    @whole(@package(step.release)).has(id) and step.systems.any(system => not @installs(system, id))
  }))

  for id in signed {
    first = steps.find_where(step => @reached(@package(step.release), signed).has(id))
      else panic("no step reaches it")
    inner: List<Text> = @file(id).contains
    steps[first].files.push(PlannedFile {
      file: id,
      after: inner.filter(other => signed.has(other)),
    })
  }

  (steps, unrescued)
}

test "the rescue for each cutoff agrees with the model" (seed: u64) {
  set_time_limit(120s)
  state = random_state(seed)
  var rng = random.new(~seed)
  may_skip = each(false, true)
  for cutoff in 0..=8 {
    signing = random_signing(edit rng)
    skipped = if may_skip { random_skip(edit rng) } else { Set<Text>() }
    world = World { state: copy state, cutoff: day(cutoff), at: day(8) }
    if state.credentials.get(signing.credential)?.revoked_from is not none
        or world.supposed_cutoff(signing.credential) is not none {
      expect rescue.plan(state, "old", day(cutoff), day(8), signing, skipped) fails error.Error {
        status: 409,
        ..,
      }

      continue
    }

    authorities = state.systems.all().values().flat_map(system => system.timestamp_authorities)
    if signing.timestamp is some(stamp) and not authorities.has(stamp.authority) {
      expect rescue.plan(state, "old", day(cutoff), day(8), signing, skipped) fails error.Error {
        status: 422,
        ..,
      }

      continue
    }

    var plan = rescue.plan(state, "old", day(cutoff), day(8), signing, skipped)
    files = plan.steps.flat_map(step => step.files)
    for at, planned in files {
      expect planned.after.all(id => files[..at].any(earlier => earlier.file == id))
    }

    for edit step in plan.steps { step.files.sort_by(planned => planned.file[..]) }
    expect plan.other_cutoffs == world.other_cutoffs()
    expect (plan.steps, plan.unrescued) == world.rescue(signing, skipped)
  }
}

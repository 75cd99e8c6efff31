// A slow model of the impact, the timeline and the plan, for their tests to compare with. It's
// written from the rules in NOTES.md and README.md, and calls none of the code that it checks.
import time
import ./forecast { Need, Offer }
import ./random_records { system_ids }
import ./records { Credential, File, Id, Release, Signing }
import ./rescue { Step, Unrescued }
import ./signing_order { PlannedFile }
import ./state { State }
import ./supposed_cutoffs { SupposedCutoff }

// The records at the time `at`, with "old" revoked from `cutoff`, and each other credential that
// has an incident from its recommended cutoff. With no `cutoff`, just the recorded revocations
// count.
pub data World { state: State, cutoff: Moment?, at: Moment }

pub fn World.file(self, id: Str) -> File { @state.files.get(id) else panic("no such file") }

fn World.credential(self, id: Str) -> Credential {
  @state.credentials.get(id) else panic("no such credential")
}

fn World.package(self, release_id: Str) -> Text {
  (@state.releases.get(release_id) else panic("no such release")).package
}

fn World.releases_on(self, system_id: Id) -> List<(Text, Release)> {
  @state.releases.all().to_list().filter(((_, release)) => release.systems.has(system_id))
}

// ## What installs

// The credential's recommended cutoff, if it has an incident.
pub fn World.supposed_cutoff(self, id: Str) -> Moment? {
  var times = List<Moment>()
  for incident in @state.incidents.all().values() {
    if incident.credential != id { continue }
    times.push(incident.reported_at)
    match incident.evidence {
      :suspected_theft(theft) => times.push(theft.since)
      :unauthorized_signing(known) => if known.timestamp is some(stamp) { times.push(stamp.time) }
    }
  }

  if times.is_empty() { return none }
  times.push(@credential(id).expires_at)
  if @credential(id).revoked_from is some(revoked) { times.push(revoked) }
  times.min()
}

pub fn World.other_cutoffs(self) -> List<SupposedCutoff> {
  ["another", "new"].filter_map(id => SupposedCutoff {
    credential: id,
    cutoff: try @supposed_cutoff(id),
  })
}

// An end that's none never comes.
fn is_before(signed: Moment, end: Moment?) -> Bool { signed < (end else return true) }

fn World.accepts(self, system_id: Str, signing: Signing) -> Bool {
  system = @state.systems.get(system_id) else panic("no such system")
  credential = @credential(signing.credential)
  var signed = @at
  if signing.timestamp is some(stamp) and system.timestamp_authorities.has(stamp.authority) {
    signed = stamp.time
  }

  ends = [
    some(credential.expires_at),
    credential.revoked_from,
    if signing.credential == "old" or @cutoff is none {
      @cutoff
    } else {
      @supposed_cutoff(signing.credential)
    },
  ]
  is_listed = system.accepts.any(row => {
    (row.issuer, row.digest) == (credential.issuer, signing.digest)
      and is_before(signed, row.signed_before)
  })

  is_listed and credential.valid_from <= signed and ends.all(end => is_before(signed, end))
}

// The file and all that's inside it.
pub fn World.whole(self, id: Str) -> List<Text> {
  var found: List<Text> = [id]
  for inner in @file(id).contains { found.append(@whole(inner)) }

  found
}

fn World.installs(self, system_id: Str, package: Str) -> Bool {
  @whole(package).all(id => @file(id).signings.any(signing => @accepts(system_id, signing)))
}

// ## What's lost

pub fn World.stranded(self) -> List<Need> {
  var found = List<Need>()
  for system in system_ids {
    for (id, model) in @state.models.all().to_list() {
      has_driver = @releases_on(system).any(((_, release)) => {
        release.models.has(Id(id)) and @installs(system, release.package)
      })

      if model.systems.has(system) and not has_driver { found.push(Need { model: id, system }) }
    }
  }

  found
}

pub fn World.broken(self) -> List<Offer> {
  var found = List<Offer>()
  for system in system_ids {
    for (id, release) in @releases_on(system) {
      if not @installs(system, release.package) { found.push(Offer { release: id, system }) }
    }
  }

  found
}

// The systems on which a release needs the file, and it doesn't install.
pub fn World.fails_on(self, id: Text) -> List<Text> {
  system_ids.filter(system => {
    @releases_on(system).any(((_, release)) => @whole(release.package).has(id))
      and not @installs(system, id)
  })
}

// ## Rescues

fn World.newest_for(self, need: Need, is_candidate: fn(Text) -> Bool) -> Text? {
  year_0 = time.parse("0000-01-01T00:00:00Z") else panic("a typo")
  var ranked = List<(Moment, Text)>()
  for (id, release) in @releases_on(Id(need.system)) {
    if not release.models.has(Id(need.model)) or not is_candidate(id) { continue }
    ranked.push((release.released_at else year_0, id))
    if release.released_at is not none { continue }
    for signing in @file(release.package).signings {
      if signing.timestamp is some(stamp) { ranked.push((stamp.time, id)) }
    }
  }

  ranked.max()?.1
}

// The file, and the `signed` ones that it reaches through `signed` ones alone.
fn World.reached(self, id: Text, signed: [Text]) -> List<Text> {
  var found: List<Text> = [id]
  for inner in @file(id).contains {
    if signed.has(inner) { found.append(@reached(inner, signed)) }
  }

  found
}

// Each step's files are in order of id, since the rules leave part of their order open.
pub fn World.rescue(self, signing: Signing, skipped: Set<Text>) -> (List<Step>, List<Unrescued>) {
  wanted = @stranded().filter(need => not skipped.has(need.model))
  var rescued = List<(Text, Need)>(), unrescued = List<Unrescued>()
  for need in @stranded().sorted_by(need => "{need.model} {need.system}") {
    Need { model, system } = need
    reissued = @newest_for(need, id => {
      wanted.any(other => other.system == system and @newest_for(other, _ => true) == id)
    })

    if @newest_for(need, _ => true) is none {
      unrescued.push(Unrescued { model, system, reason: :no_release })
    } else if not @accepts(system, signing) {
      unrescued.push(Unrescued { model, system, reason: :not_accepted })
    } else if reissued is some(id) {
      rescued.push((id, need))
    } else {
      unrescued.push(Unrescued { model, system, reason: :skipped })
    }
  }

  var steps = rescued.group_by(pair => pair.0).map((release, pairs) => Step {
    release,
    rescues: pairs.map(pair => pair.1),
    systems: Set.of(pairs.map(pair => pair.1.system)).keys().sorted(),
    files: [],
  })

  steps.sort_by(step => "{9 - step.rescues.size} {step.release}")
  signed = @state.files.all().keys().filter(id => steps.any(step => {
    @whole(@package(step.release)).has(id) and step.systems.any(system => not @installs(system, id))
  }))

  for id in signed {
    first = steps.find_where(step => @reached(@package(step.release), signed).has(id))
      else panic("no step reaches it")
    inner: List<Text> = @file(id).contains
    steps[first].files.push(PlannedFile {
      file: id,
      after: inner.filter(other => signed.has(other)),
    })
  }

  (steps, unrescued)
}

// Which files to sign again, and in what order. Signing a file changes its bytes, so each package
// around it has to be built and signed again afterward.
import json { Json }
import ./catalog { Catalog, inner_files_come_first, released_files_are_listed }
import ./forecast { Forecast }
import ./meaning { Question }
import ./state { State }
import ./survival { Survival }

part proofs/repairs

// `after` is the files directly inside this one that are signed again first.
pub data Repair is Json { file: Text, fails_on: List<Text>, after: List<Text> }

// No file is signed twice, or after a package that contains it.
pub spec fn is_in_order(repairs: [Repair], state: State) -> Bool {
  every later in 0..repairs.size {
    every earlier in 0..later {
      repairs[earlier].file != repairs[later].file
        and not meaning.contains(state, repairs[earlier].file, repairs[later].file)
    }
  }
}

// A file is listed, and fails on a system, exactly when a release needs it there and it doesn't
// install.
pub spec fn is_exact(repairs: [Repair], state: State, question: Question, cutoff: Moment) -> Bool {
  (every repair in repairs { repair.fails_on.size > 0 }) and every file_id: Text, system_id: Text {
    meaning.needs_repair(state, file_id, system_id, question, cutoff)
      == any repair in repairs { repair.file == file_id and repair.fails_on.has(system_id) }
  }
}

// Each `after` has just the listed files that are directly inside its own.
pub spec fn names_inner_repairs(repairs: [Repair], state: State) -> Bool {
  every repair in repairs {
    every file_id: Text {
      repair.after.has(file_id)
        == (meaning.inner_files(state, repair.file).has(file_id)
          and any other in repairs { other.file == file_id })
    }
  }
}

pub fn list(forecast: Forecast, cutoff: Moment) -> List<Repair> {
  spec state = forecast.catalog.state
  claim is_in_order(result, state)
  claim is_exact(result, state, forecast.question, cutoff)
  claim names_inner_repairs(result, state)

  steps = plan(forecast, cutoff)
  planned = Set.of(steps.map(step => step.position))
  files = forecast.catalog.files
  prove every outer in 0..files.size {
    every later in outer..files.size {
      not meaning.contains(state, files[outer].id, files[later].id)
    }
  } by {
    inner_files_come_first(forecast.catalog, outer, files[later].id)
  }

  repairs = steps.map(step => Repair {
    file: files[step.position].id,
    fails_on: step.fails_on,
    after: planned_inside(forecast.catalog, step.position, planned),
  })

  prove every file_id: Text, system_id: Text {
    if meaning.is_released(state, file_id, system_id) {
      any at in 0..files.size { files[at].id == file_id }
    }
  } by {
    released_files_are_listed(forecast.catalog, file_id, system_id)
  }

  prove every at in 0..files.size {
    every system_id: Text {
      is_planned(steps, at, system_id) == any repair in repairs {
        repair.file == files[at].id and repair.fails_on.has(system_id)
      }
    }
  }

  prove every at in 0..files.size {
    planned.has(at) == any other in repairs { other.file == files[at].id }
  }

  repairs
}

// Returns the ids of the `planned` files that are directly inside the one at `position`.
pub fn planned_inside(catalog: Catalog, position: Size, planned: Set<Size>) -> List<Text> {
  require position < catalog.files.size
  claim every file_id: Text {
    result.has(file_id)
      == (meaning.inner_files(catalog.state, catalog.files[position].id).has(file_id)
        and any at in 0..catalog.files.size { planned.has(at) and catalog.files[at].id == file_id })
  }

  claim every file_id: Text {
    result.has(file_id) == any at in catalog.files[position].inner {
      planned.has(at) and catalog.files[at].id == file_id
    }
  }

  catalog.files[position].inner.filter(at => planned.has(at)).map(at => catalog.files[at].id)
}

data Step { position: Size, fails_on: List<Text> }

spec fn is_planned(steps: [Step], position: Int, system_id: Text) -> Bool {
  any step in steps { step.position == position and step.fails_on.has(system_id) }
}

spec fn needs_repair(forecast: Forecast, position: Int, system_id: Text, cutoff: Moment) -> Bool {
  file = forecast.catalog.files.get(position) else return false
  meaning.needs_repair(forecast.catalog.state, file.id, system_id, forecast.question, cutoff)
}

fn plan(forecast: Forecast, cutoff: Moment) -> List<Step> {
  claim every step in result {
    step.position < forecast.catalog.files.size and step.fails_on.size > 0
  }

  claim every later in 0..result.size {
    every earlier in 0..later { result[earlier].position < result[later].position }
  }

  claim every position in 0..forecast.catalog.files.size {
    every system_id: Text {
      is_planned(result, position, system_id) == needs_repair(forecast, position, system_id, cutoff)
    }
  }

  system_ids = forecast.catalog.systems.keys()
  marks = system_ids.map(id => mark_broken(forecast, id, cutoff))

  // The catalog already has inner files before their packages.
  var steps = List<Step>()
  for position in 0..forecast.catalog.files.size {
    invariant every step in steps { step.position < position and step.fails_on.size > 0 }
    invariant every later in 0..steps.size {
      every earlier in 0..later { steps[earlier].position < steps[later].position }
    }

    invariant every step in steps {
      every id in step.fails_on {
        any i in 0..marks.size { system_ids[i] == id and marks[i][step.position] }
      }
    }

    invariant every i in 0..marks.size {
      every at in 0..position {
        if marks[i][at] { is_planned(steps, at, system_ids[i]) }
      }
    }

    fails_on = marked_systems(system_ids, marks, position)
    if not fails_on.is_empty() { steps.push(Step { position, fails_on }) }
  }

  steps
}

fn marked_systems(system_ids: [Text], marks: [List<Bool>], position: Size) -> List<Text> {
  proved require marks.size == system_ids.size and every found in marks { position < found.size }
  claim every i in 0..marks.size {
    if marks[i][position] { result.has(system_ids[i]) }
  }

  claim every id in result {
    any i in 0..marks.size { system_ids[i] == id and marks[i][position] }
  }

  var marked = List<Text>()
  for i, id in system_ids {
    if marks[i][position] { marked.push(id) }
  }

  marked
}

// Marks each file that a release needs on this system, and that wouldn't install there.
fn mark_broken(forecast: Forecast, system_id: Text, cutoff: Moment) -> List<Bool> {
  require forecast.catalog.systems.has(system_id)
  claim result.size == forecast.catalog.files.size
  claim every at in 0..result.size { result[at] == needs_repair(forecast, at, system_id, cutoff) }

  packages = forecast.catalog.releases.filter_map(release => {
    if release.systems.has(system_id) { release.package } else { none }
  })

  mark_broken_in(forecast, packages, system_id, cutoff)
}

// Whether the file at `position` is the one at `package`, or is inside it.
pub spec fn is_within(catalog: Catalog, position: Int, package: Int) -> Bool {
  file = catalog.files.get(position) else return false
  outer = catalog.files.get(package) else return false
  meaning.is_within(catalog.state, file.id, outer.id)
}

// Marks each file that is, or is inside, one of the packages, and wouldn't install on this system.
pub fn mark_broken_in(
  forecast: Forecast,
  packages: [Size],
  system_id: Text,
  cutoff: Moment,
) -> List<Bool> {
  require forecast.catalog.systems.has(system_id)
  require every package in packages { package < forecast.catalog.files.size }
  claim result.size == forecast.catalog.files.size
  claim every at in 0..result.size {
    result[at]
      == (not forecast.installs(system_id, at, cutoff)
        and any package in packages { is_within(forecast.catalog, at, package) })
  }

  catalog = forecast.catalog
  survivals = forecast.files_on(system_id)
  var marks = List.filled(catalog.files.size, false)
  mark(edit marks, packages, survivals, cutoff)
  for position in reverse 0..catalog.files.size {
    invariant every at in 0..marks.size { not (marks[at] and survivals[at].under(cutoff)) }
    invariant every at in 0..marks.size {
      if marks[at] {
        any package in packages { is_within(catalog, at, package) }
      }
    }

    invariant every at in packages { marks[at] or survivals[at].under(cutoff) }

    // Going from the outermost files inward, a file's mark is final by the time that it's reached.
    invariant every at in position..marks.size {
      if marks[at] {
        every inner in catalog.files[at].inner { marks[inner] or survivals[inner].under(cutoff) }
      }
    }

    if marks[position] {
      proof meaning.inner_files_are_within(catalog.state, catalog.files[position].id)
      mark(edit marks, catalog.files[position].inner, survivals, cutoff)
    }
  }

  prove are_marks_closed(marks, forecast, system_id, cutoff)
  prove every package in packages {
    every at in 0..marks.size {
      if meaning.contains(catalog.state, catalog.files[package].id, catalog.files[at].id) {
        marks[at] or forecast.installs(system_id, at, cutoff)
      }
    }
  } by {
    marks_reach_inside(marks, forecast, system_id, cutoff, package, at)
  }

  marks
}

// Marks those of the `needed` files that don't survive the cutoff.
fn mark(edit marks: List<Bool>, needed: [Size], survivals: [Survival], cutoff: Moment) {
  proved require marks.size == survivals.size and every at in needed { at < marks.size }
  claim marks.size == survivals.size
  claim every at in 0..marks.size {
    marks[at] == ((old marks)[at] or (needed.has(at) and not survivals[at].under(cutoff)))
  }

  for position in needed {
    if not survivals[position].under(cutoff) { marks[position] = true }
  }
}

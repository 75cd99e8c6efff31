// Which files to sign again, and in what order. Signing a file changes its bytes, so each package
// around it has to be built and signed again afterward.
import json { Json }
import ./breakage
import ./catalog { inner_files_come_first, released_files_are_listed }
import ./forecast { Forecast }
import ./meaning { Question }
import ./state { State }

// `after` is the files directly inside this one that are signed again first.
pub data Repair is Json { file: Text, fails_on: List<Text>, after: List<Text> }

// No file is signed twice, or after a package that contains it.
pub spec fn is_in_order(repairs: [Repair], state: State) -> Bool {
  every later in 0..repairs.size {
    every earlier in 0..later {
      repairs[earlier].file != repairs[later].file
        and not meaning.contains(state, repairs[earlier].file, repairs[later].file)
    }
  }
}

// A file is listed, and fails on a system, exactly when a release needs it there and it doesn't
// install.
pub spec fn is_exact(repairs: [Repair], state: State, question: Question, cutoff: Moment) -> Bool {
  (every repair in repairs { repair.fails_on.size > 0 }) and every file_id: Text, system_id: Text {
    meaning.needs_repair(state, file_id, system_id, question, cutoff)
      == any repair in repairs { repair.file == file_id and repair.fails_on.has(system_id) }
  }
}

// Each `after` has just the listed files that are directly inside its own.
pub spec fn names_inner_repairs(repairs: [Repair], state: State) -> Bool {
  every repair in repairs {
    every file_id: Text {
      repair.after.has(file_id)
        == (meaning.inner_files(state, repair.file).has(file_id)
          and any other in repairs { other.file == file_id })
    }
  }
}

pub fn list(forecast: Forecast, cutoff: Moment) -> List<Repair> {
  spec state = forecast.catalog.state
  claim is_in_order(result, state)
  claim is_exact(result, state, forecast.question, cutoff)
  claim names_inner_repairs(result, state)

  broken = broken_files(forecast, cutoff)
  positions = Set.of(broken.map(file => file.position))
  files = forecast.catalog.files
  prove every outer in 0..files.size {
    every later in outer..files.size {
      not meaning.contains(state, files[outer].id, files[later].id)
    }
  } by {
    inner_files_come_first(forecast.catalog, outer, files[later].id)
  }

  repairs = broken.map(file => Repair {
    file: files[file.position].id,
    fails_on: file.fails_on,
    after: forecast.catalog.inner_ids(file.position, positions),
  })

  prove every file_id: Text, system_id: Text {
    if meaning.is_released(state, file_id, system_id) {
      any at in 0..files.size { files[at].id == file_id }
    }
  } by {
    released_files_are_listed(forecast.catalog, file_id, system_id)
  }

  prove every at in 0..files.size {
    every system_id: Text {
      is_failing(broken, at, system_id) == any repair in repairs {
        repair.file == files[at].id and repair.fails_on.has(system_id)
      }
    }
  }

  prove every at in 0..files.size {
    positions.has(at) == any other in repairs { other.file == files[at].id }
  }

  repairs
}

// A file that needs repair, by its position in the catalog.
data BrokenFile { position: Size, fails_on: List<Text> }

spec fn is_failing(broken: [BrokenFile], position: Int, system_id: Text) -> Bool {
  any file in broken { file.position == position and file.fails_on.has(system_id) }
}

spec fn needs_repair(forecast: Forecast, position: Int, system_id: Text, cutoff: Moment) -> Bool {
  file = forecast.catalog.files.get(position) else return false
  meaning.needs_repair(forecast.catalog.state, file.id, system_id, forecast.question, cutoff)
}

// Returns the files that need repair, in the catalog's order.
fn broken_files(forecast: Forecast, cutoff: Moment) -> List<BrokenFile> {
  claim every file in result {
    file.position < forecast.catalog.files.size and file.fails_on.size > 0
  }

  claim every later in 0..result.size {
    every earlier in 0..later { result[earlier].position < result[later].position }
  }

  claim every position in 0..forecast.catalog.files.size {
    every system_id: Text {
      is_failing(result, position, system_id) == needs_repair(forecast, position, system_id, cutoff)
    }
  }

  system_ids = forecast.catalog.systems.keys()
  marks = system_ids.map(id => mark_broken(forecast, id, cutoff))

  // The catalog already has inner files before their packages.
  var broken = List<BrokenFile>()
  for position in 0..forecast.catalog.files.size {
    invariant every file in broken { file.position < position and file.fails_on.size > 0 }
    invariant every later in 0..broken.size {
      every earlier in 0..later { broken[earlier].position < broken[later].position }
    }

    invariant every file in broken {
      every id in file.fails_on {
        any i in 0..marks.size { system_ids[i] == id and marks[i][file.position] }
      }
    }

    invariant every i in 0..marks.size {
      every at in 0..position {
        if marks[i][at] { is_failing(broken, at, system_ids[i]) }
      }
    }

    fails_on = marked_systems(system_ids, marks, position)
    if not fails_on.is_empty() { broken.push(BrokenFile { position, fails_on }) }
  }

  broken
}

fn marked_systems(system_ids: [Text], marks: [List<Bool>], position: Size) -> List<Text> {
  proved require marks.size == system_ids.size and every found in marks { position < found.size }
  claim every i in 0..marks.size {
    if marks[i][position] { result.has(system_ids[i]) }
  }

  claim every id in result {
    any i in 0..marks.size { system_ids[i] == id and marks[i][position] }
  }

  var marked = List<Text>()
  for i, id in system_ids {
    if marks[i][position] { marked.push(id) }
  }

  marked
}

// Marks each file that a release needs on this system, and that wouldn't install there.
fn mark_broken(forecast: Forecast, system_id: Text, cutoff: Moment) -> List<Bool> {
  require forecast.catalog.systems.has(system_id)
  claim result.size == forecast.catalog.files.size
  claim every at in 0..result.size { result[at] == needs_repair(forecast, at, system_id, cutoff) }

  packages = forecast.catalog.releases.filter_map(release => {
    if release.systems.has(system_id) { release.package } else { none }
  })

  breakage.mark_within(forecast, packages, system_id, cutoff)
}

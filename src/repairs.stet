// Which files to sign again, and in what order. Signing a file changes its bytes, so each package
// around it has to be built and signed again afterward.
import json { Json }
import ./catalog { Catalog }
import ./forecast { Forecast }
import ./survival { Survival }

// `after` is the files directly inside this one that are signed again first.
pub data Repair is Json { file: Text, fails_on: List<Text>, after: List<Text> }

pub fn list(forecast: Forecast, cutoff: Moment) -> List<Repair> {
  steps = plan(forecast, cutoff)
  planned = Set.of(steps.map(step => step.position))
  files = forecast.catalog.files
  steps.map(step => Repair {
    file: files[step.position].id,
    fails_on: step.fails_on,
    after: files[step.position].inner.filter(at => planned.has(at)).map(at => files[at].id),
  })
}

data Step { position: Size, fails_on: List<Text> }

// Whether the file at `outer` has the one at `position` inside it, at any depth.
spec fn contains(catalog: Catalog, outer: Int, position: Int) -> Bool {
  claim if result { position < outer }
  decreases max(outer, 0)

  if not 0 <= outer < catalog.files.size { return false }
  any inner in catalog.files[outer].inner {
    inner < outer and (inner == position or contains(catalog, inner, position))
  }
}

spec fn is_planned(steps: [Step], position: Int, system_id: Text) -> Bool {
  any step in steps { step.position == position and step.fails_on.has(system_id) }
}

fn plan(forecast: Forecast, cutoff: Moment) -> List<Step> {
  spec catalog = forecast.catalog

  // No file is signed after a package that contains it, or twice.
  claim every later in 0..result.size {
    every earlier in 0..later {
      result[earlier].position != result[later].position
        and not contains(catalog, result[earlier].position, result[later].position)
    }
  }

  // It has the package of every broken release, and every broken file inside a file that it has.
  claim every system_id, _ in catalog.systems {
    every release in catalog.releases {
      if release.systems.has(system_id)
          and not forecast.installs(system_id, release.package, cutoff) {
        is_planned(result, release.package, system_id)
      }
    }
  }

  claim every step in result {
    step.position < catalog.files.size and every system_id in step.fails_on {
      every inner in catalog.files[step.position].inner {
        forecast.installs(system_id, inner, cutoff) or is_planned(result, inner, system_id)
      }
    }
  }

  // It has nothing that works as it is.
  claim every step in result {
    step.fails_on.size > 0 and every system_id in step.fails_on {
      not forecast.installs(system_id, step.position, cutoff)
    }
  }

  system_ids = forecast.catalog.systems.keys()
  marks = system_ids.map(id => mark_broken(forecast, id, cutoff))

  // The catalog already has inner files before their packages.
  var steps = List<Step>()
  for position in 0..forecast.catalog.files.size {
    invariant every step in steps { step.position < position and step.fails_on.size > 0 }
    invariant every later in 0..steps.size {
      every earlier in 0..later { steps[earlier].position < steps[later].position }
    }

    invariant every step in steps {
      every id in step.fails_on {
        any i in 0..marks.size { system_ids[i] == id and marks[i][step.position] }
      }
    }

    invariant every i in 0..marks.size {
      every at in 0..position {
        if marks[i][at] { is_planned(steps, at, system_ids[i]) }
      }
    }

    fails_on = marked_systems(system_ids, marks, position)
    if not fails_on.is_empty() { steps.push(Step { position, fails_on }) }
  }

  steps
}

fn marked_systems(system_ids: [Text], marks: [List<Bool>], position: Size) -> List<Text> {
  proved require marks.size == system_ids.size and every found in marks { position < found.size }
  claim every i in 0..marks.size {
    if marks[i][position] { result.has(system_ids[i]) }
  }

  claim every id in result {
    any i in 0..marks.size { system_ids[i] == id and marks[i][position] }
  }

  var marked = List<Text>()
  for i, id in system_ids {
    if marks[i][position] { marked.push(id) }
  }

  marked
}

spec fn are_marks_right(
  marks: [Bool],
  forecast: Forecast,
  system_id: Text,
  cutoff: Moment,
) -> Bool {
  catalog = forecast.catalog
  if marks.size != catalog.files.size { return false }
  has_packages = every release in catalog.releases {
    marks[release.package]
      or not release.systems.has(system_id)
      or forecast.installs(system_id, release.package, cutoff)
  }

  has_packages and every at in 0..marks.size {
    if marks[at] {
      not forecast.installs(system_id, at, cutoff) and every inner in catalog.files[at].inner {
        marks[inner] or forecast.installs(system_id, inner, cutoff)
      }
    }
  }
}

// Marks each file that a release needs on this system, and that wouldn't install there.
fn mark_broken(forecast: Forecast, system_id: Text, cutoff: Moment) -> List<Bool> {
  require forecast.catalog.systems.has(system_id)
  claim are_marks_right(result, forecast, system_id, cutoff)

  catalog = forecast.catalog
  survivals = forecast.files_on(system_id)
  packages = catalog.releases.filter_map(release => {
    if release.systems.has(system_id) { release.package } else { none }
  })

  var marks = List.filled(catalog.files.size, false)
  mark(edit marks, packages, survivals, cutoff)
  for position in reverse 0..catalog.files.size {
    invariant every at in 0..marks.size { not (marks[at] and survivals[at].under(cutoff)) }

    // Going from the outermost files inward, a file's mark is final by the time that it's reached.
    invariant every at in position..marks.size {
      if marks[at] {
        every inner in catalog.files[at].inner { marks[inner] or survivals[inner].under(cutoff) }
      }
    }

    if marks[position] {
      mark(edit marks, catalog.files[position].inner, survivals, cutoff)
    }
  }

  marks
}

// Marks those of the `needed` files that don't survive the cutoff.
fn mark(edit marks: List<Bool>, needed: [Size], survivals: [Survival], cutoff: Moment) {
  proved require marks.size == survivals.size and every at in needed { at < marks.size }
  claim marks.size == survivals.size
  claim every at in 0..marks.size {
    marks[at] == ((old marks)[at] or (needed.has(at) and not survivals[at].under(cutoff)))
  }

  for position in needed {
    if not survivals[position].under(cutoff) { marks[position] = true }
  }
}

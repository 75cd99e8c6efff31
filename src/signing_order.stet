// Which files a rescue signs again, and in which of its steps.
import json { Json }
import ./breakage
import ./catalog { Catalog }
import ./forecast { Forecast }
import ./meaning
import ./state { State }

part proofs/signing_order

// A step's package, by its position in the catalog, and the systems that it has to install on.
pub data Goal { package: Size, systems: List<Text> }

// `after` is the plan's files that are directly inside this one.
pub data PlannedFile is Json { file: Text, after: List<Text> }

pub spec fn signs(step: [PlannedFile], file_id: Text) -> Bool {
  any planned in step { planned.file == file_id }
}

pub spec fn is_signed(steps: [List<PlannedFile>], file_id: Text) -> Bool {
  any step in steps { signs(step, file_id) }
}

// Each `after` has just the plan's files that are directly inside its own.
pub spec fn names_inner_files(steps: [List<PlannedFile>], state: State) -> Bool {
  every step in steps {
    every planned in step {
      every id: Text {
        planned.after.has(id)
          == (meaning.inner_files(state, planned.file).has(id) and is_signed(steps, id))
      }
    }
  }
}

// No file comes twice, and each follows everything in its `after`.
pub spec fn is_in_order(steps: [List<PlannedFile>]) -> Bool {
  every number, step in steps {
    every at, planned in step {
      not comes_before(steps, planned.file, number, at)
        and every id in planned.after { comes_before(steps, id, number, at) }
    }
  }
}

// Whether the file is in a step before `number`, or in that one before `at`.
spec fn comes_before(steps: [List<PlannedFile>], file_id: Text, number: Int, at: Int) -> Bool {
  any n, step in steps {
    any i, planned in step {
      planned.file == file_id and (n < number or (n == number and i < at))
    }
  }
}

// The package is signed by the end of this step, which has no file that it doesn't reach through
// `after`. With `is_in_order`, that puts each file in the first step that reaches it.
pub spec fn builds(steps: [List<PlannedFile>], number: Int, package_id: Text) -> Bool {
  step = steps.get(number) else return false
  (if is_signed(steps, package_id) {
    any n in 0..=number { signs(steps[n], package_id) }
  })
    and every planned in step {
      planned.file == package_id or any outer in step { outer.after.has(planned.file) }
    }
}

// Whether some goal needs the file at `position`, and it fails on one of that goal's systems.
pub spec fn is_needed(forecast: Forecast, cutoff: Moment, goals: [Goal], position: Int) -> Bool {
  any system_id: Text {
    forecast.catalog.systems.has(system_id)
      and is_needed_on(forecast, cutoff, goals, position, system_id)
  }
}

spec fn is_needed_on(
  forecast: Forecast,
  cutoff: Moment,
  goals: [Goal],
  position: Int,
  system_id: Text,
) -> Bool {
  not forecast.installs(system_id, position, cutoff) and any goal in goals {
    goal.systems.has(system_id) and forecast.catalog.is_within(position, goal.package)
  }
}

// Returns the files of each goal's step.
pub fn list(forecast: Forecast, cutoff: Moment, goals: [Goal]) -> List<List<PlannedFile>> {
  spec files = forecast.catalog.files
  require every goal in goals { goal.package < forecast.catalog.files.size }
  claim result.size == goals.size
  claim every id: Text {
    is_signed(result, id) == any at in 0..files.size {
      files[at].id == id and is_needed(forecast, cutoff, goals, at)
    }
  }

  claim names_inner_files(result, forecast.catalog.state)
  claim is_in_order(result)
  claim every number, goal in goals { builds(result, number, files[goal.package].id) }

  catalog = forecast.catalog
  planned = broken_files(forecast, cutoff, goals)
  first = first_steps(catalog, goals, planned)
  positions = by_step(first, planned, goals.size)
  steps = positions.map(step => step.map(at => file_at(catalog, at, planned)))

  proof signs_what_is_planned(steps, positions, catalog, first, planned)
  proof inner_files_lead(steps, positions, catalog, goals, first, planned)
  proof each_step_builds_its_package(steps, positions, catalog, goals, first, planned)
  steps
}

fn file_at(catalog: Catalog, position: Size, planned: Set<Size>) -> PlannedFile {
  require position < catalog.files.size
  claim is_file_at(result, catalog, position, planned)

  PlannedFile { file: catalog.files[position].id, after: catalog.inner_ids(position, planned) }
}

fn broken_files(forecast: Forecast, cutoff: Moment, goals: [Goal]) -> Set<Size> {
  require every goal in goals { goal.package < forecast.catalog.files.size }
  claim every at in 0..forecast.catalog.files.size {
    result.has(at) == is_needed(forecast, cutoff, goals, at)
  }

  var broken = Set<Size>()
  for system_id, _ in forecast.catalog.systems {
    invariant every at in 0..forecast.catalog.files.size {
      broken.has(at) == any id, _ in forecast.catalog.systems {
        not _rest.has(id) and is_needed_on(forecast, cutoff, goals, at, id)
      }
    }

    packages =
      goals.filter_map(goal => if goal.systems.has(system_id) { goal.package } else { none })
    marks = breakage.mark_within(forecast, packages, system_id, cutoff)
    prove every at in 0..marks.size {
      marks[at] == is_needed_on(forecast, cutoff, goals, at, system_id)
    }

    add_marked(edit broken, marks)
  }

  broken
}

fn add_marked(edit positions: Set<Size>, marks: [Bool]) {
  claim every at in 0..marks.size { positions.has(at) == ((old positions).has(at) or marks[at]) }

  for at, is_marked in marks {
    if is_marked { positions.add(at) }
  }
}

// Returns, for each file, the first goal whose package is that file, or reaches it through
// `planned` files alone. If there is none, it's `goals.size`.
fn first_steps(catalog: Catalog, goals: [Goal], planned: Set<Size>) -> List<Int> {
  require every goal in goals { goal.package < catalog.files.size }
  claim are_first_steps(result, catalog, goals, planned)

  var first = List.filled(catalog.files.size, goals.size)
  for number, goal in goals {
    invariant every n in 0..number { first[goals[n].package] <= n }

    first[goal.package] = min(first[goal.package], number)
  }

  for position in reverse 0..catalog.files.size {
    // Going from the outermost files inward, a file's step is final by the time that it's reached.
    invariant every at in position..first.size {
      if planned.has(at) {
        every inner in catalog.files[at].inner { first[inner] <= first[at] }
      }
    }

    invariant every at in 0..first.size { is_reached(first, catalog, goals, planned, at, position) }

    if planned.has(position) {
      lower(edit first, catalog.files[position].inner, first[position])
    }
  }

  first
}

// Moves each of the files at `positions` up to step `number`, unless it's already earlier.
fn lower(edit first: List<Int>, positions: [Size], number: Int) {
  proved require every at in positions { at < first.size }
  claim first.size == (old first).size
  claim every at in 0..first.size {
    first[at] == if positions.has(at) { min((old first)[at], number) } else { (old first)[at] }
  }

  for at in positions { first[at] = min(first[at], number) }
}

// Returns the positions of each step's files. The catalog already has inner files before their
// packages, so they stay in its order.
fn by_step(first: [Int], planned: Set<Size>, step_count: Size) -> List<List<Size>> {
  claim result.size == step_count and is_grouped(result, first, planned, first.size)

  var steps = List.filled(step_count, List<Size>())
  for position, number in first {
    if planned.has(position) { steps[number].push(position) }
  }

  steps
}

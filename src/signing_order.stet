// Which files a rescue signs again, and in which of its steps.
import json { Json }
import ./catalog { Catalog }
import ./forecast { Forecast }
import ./repairs

// A step's package, by its position in the catalog, and the systems that it has to install on.
pub data Goal { package: Size, systems: List<Text> }

// `after` is the plan's files that are directly inside this one.
pub data PlannedFile is Json { file: Text, after: List<Text> }

// Returns the files of each goal's step.
pub fn list(forecast: Forecast, cutoff: Moment, goals: [Goal]) -> List<List<PlannedFile>> {
  catalog = forecast.catalog
  planned = broken_files(forecast, cutoff, goals)
  first = first_steps(catalog, goals, planned)

  // The catalog already has inner files before their packages.
  var steps = List.filled(goals.size, List<PlannedFile>())
  for position, file in catalog.files {
    if not planned.has(position) { continue }
    after = repairs.planned_inside(catalog, position, planned)
    steps[first[position]].push(PlannedFile { file: file.id, after })
  }

  steps
}

// Returns the position of each file that some goal needs, and that fails on one of its systems.
fn broken_files(forecast: Forecast, cutoff: Moment, goals: [Goal]) -> Set<Size> {
  var broken = Set<Size>()
  for system_id, _ in forecast.catalog.systems {
    packages =
      goals.filter_map(goal => if goal.systems.has(system_id) { goal.package } else { none })
    marks = repairs.mark_broken_in(forecast, packages, system_id, cutoff)
    for position, is_marked in marks {
      if is_marked { broken.add(position) }
    }
  }

  broken
}

// Returns, for each file, the first goal whose package is that file, or reaches it through
// `planned` files alone. If there is none, it's `goals.size`.
fn first_steps(catalog: Catalog, goals: [Goal], planned: Set<Size>) -> List<Int> {
  var first = List.filled(catalog.files.size, goals.size)
  for number, goal in goals { first[goal.package] = min(first[goal.package], number) }

  // Going from the outermost files inward, a file's step is final by the time that it's reached.
  for position in reverse 0..catalog.files.size {
    if not planned.has(position) { continue }
    for inner in catalog.files[position].inner { first[inner] = min(first[inner], first[position]) }
  }

  first
}

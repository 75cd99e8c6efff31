// Which files are broken inside some packages. An impact's repair list and a rescue's files are
// both made from this.
import ./forecast { Forecast }
import ./meaning
import ./survival { Survival }

part proofs/breakage

// Marks each file that is, or is inside, one of the packages, and wouldn't install on this system.
pub fn mark_within(
  forecast: Forecast,
  packages: [Size],
  system_id: Text,
  cutoff: Moment,
) -> List<Bool> {
  require forecast.catalog.systems.has(system_id)
  require every package in packages { package < forecast.catalog.files.size }
  claim result.size == forecast.catalog.files.size
  claim every at in 0..result.size {
    result[at]
      == (not forecast.installs(system_id, at, cutoff)
        and any package in packages { forecast.catalog.is_within(at, package) })
  }

  catalog = forecast.catalog
  survivals = forecast.files_on(system_id)
  var marks = List.filled(catalog.files.size, false)
  mark(edit marks, packages, survivals, cutoff)
  for position in reverse 0..catalog.files.size {
    invariant every at in 0..marks.size { not (marks[at] and survivals[at].under(cutoff)) }
    invariant every at in 0..marks.size {
      if marks[at] {
        any package in packages { catalog.is_within(at, package) }
      }
    }

    invariant every at in packages { marks[at] or survivals[at].under(cutoff) }

    // Going from the outermost files inward, a file's mark is final by the time that it's reached.
    invariant every at in position..marks.size {
      if marks[at] {
        every inner in catalog.files[at].inner { marks[inner] or survivals[inner].under(cutoff) }
      }
    }

    if marks[position] {
      proof meaning.inner_files_are_within(catalog.state, catalog.files[position].id)
      mark(edit marks, catalog.files[position].inner, survivals, cutoff)
    }
  }

  prove are_marks_closed(marks, forecast, system_id, cutoff)
  prove every package in packages {
    every at in 0..marks.size {
      if meaning.contains(catalog.state, catalog.files[package].id, catalog.files[at].id) {
        marks[at] or forecast.installs(system_id, at, cutoff)
      }
    }
  } by {
    marks_reach_inside(marks, forecast, system_id, cutoff, package, at)
  }

  marks
}

// Marks those of the `needed` files that don't survive the cutoff.
fn mark(edit marks: List<Bool>, needed: [Size], survivals: [Survival], cutoff: Moment) {
  proved require marks.size == survivals.size and every at in needed { at < marks.size }
  claim marks.size == survivals.size
  claim every at in 0..marks.size {
    marks[at] == ((old marks)[at] or (needed.has(at) and not survivals[at].under(cutoff)))
  }

  for position in needed {
    if not survivals[position].under(cutoff) { marks[position] = true }
  }
}

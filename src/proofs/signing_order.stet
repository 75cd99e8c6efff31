// Why grouping the catalog's files by their first step puts them in a workable order.
part of signing_order

// Whether the file at `at` owes its step to that step's goal, or to a planned file around it.
spec fn is_reached(
  first: [Int],
  catalog: Catalog,
  goals: [Goal],
  planned: Set<Size>,
  at: Size,
  from: Int,
) -> Bool {
  first.size == catalog.files.size
    and at < first.size
    and 0 <= first[at] <= goals.size
    and (first[at] == goals.size
      or goals[first[at]].package == at
      or any outer in max(from, 0)..first.size {
        planned.has(outer) and catalog.files[outer].inner.has(at) and first[outer] == first[at]
      })
}

spec fn are_first_steps(first: [Int], catalog: Catalog, goals: [Goal], planned: Set<Size>) -> Bool {
  first.size == catalog.files.size
    and (every number, goal in goals {
      goal.package < first.size and first[goal.package] <= number
    })
    and (every at in 0..first.size {
      if planned.has(at) {
        every inner in catalog.files[at].inner { first[inner] <= first[at] }
      }
    })
    and every at in 0..first.size { is_reached(first, catalog, goals, planned, at, 0) }
}

// Whether `steps` has just the planned files before `end`, each in its step and in order.
spec fn is_grouped(steps: [List<Size>], first: [Int], planned: Set<Size>, end: Int) -> Bool {
  end <= first.size
    and (every number, step in steps {
      every at in step { at < end and planned.has(at) and first[at] == number }
    })
    and (every step in steps {
      every later in 0..step.size {
        every earlier in 0..later { step[earlier] < step[later] }
      }
    })
    and every at in 0..end {
      if planned.has(at) { 0 <= first[at] < steps.size and steps[first[at]].has(at) }
    }
}

// Whether `steps` has the ids of the files at `positions`, each with its `after`.
spec fn spells_out(
  steps: [List<PlannedFile>],
  positions: [List<Size>],
  catalog: Catalog,
  planned: Set<Size>,
) -> Bool {
  steps.size == positions.size and every n, step in steps {
    step.size == positions[n].size and every i in 0..step.size {
      positions[n][i] < catalog.files.size
        and is_file_at(step[i], catalog, positions[n][i], planned)
    }
  }
}

spec fn is_file_at(file: PlannedFile, catalog: Catalog, at: Size, planned: Set<Size>) -> Bool {
  listed = catalog.files.get(at) else return false
  file.file == listed.id and every id: Text {
    file.after.has(id)
      == any inner in listed.inner { planned.has(inner) and catalog.files[inner].id == id }
  }
}

proof fn signs_what_is_planned(
  steps: [List<PlannedFile>],
  positions: [List<Size>],
  catalog: Catalog,
  first: [Int],
  planned: Set<Size>,
) {
  spec files = catalog.files

  require first.size == files.size, is_grouped(positions, first, planned, first.size)
  require spells_out(steps, positions, catalog, planned)

  claim every n, step in steps {
    every at in 0..files.size {
      signs(step, files[at].id) == (planned.has(at) and first[at] == n)
    }
  }

  claim every id: Text {
    is_signed(steps, id) == any at in 0..files.size { files[at].id == id and planned.has(at) }
  }
}

proof fn inner_files_lead(
  steps: [List<PlannedFile>],
  positions: [List<Size>],
  catalog: Catalog,
  goals: [Goal],
  first: [Int],
  planned: Set<Size>,
) {
  spec files = catalog.files

  require are_first_steps(first, catalog, goals, planned),
    is_grouped(positions, first, planned, first.size)
  require spells_out(steps, positions, catalog, planned)

  claim is_in_order(steps)

  prove every n, step in steps {
    every i in 0..step.size {
      every at in 0..files.size {
        comes_before(steps, files[at].id, n, i)
          == (planned.has(at) and (first[at] < n or (first[at] == n and at < positions[n][i])))
      }
    }
  }

  prove every n, step in steps {
    every i in 0..step.size {
      every inner in files[positions[n][i]].inner {
        if planned.has(inner) { comes_before(steps, files[inner].id, n, i) }
      }
    }
  }

  prove every n, step in steps {
    every i in 0..step.size {
      every id in step[i].after { comes_before(steps, id, n, i) }
    }
  } by {
    prove step[i].after.has(id)
    prove is_file_at(step[i], catalog, positions[n][i], planned)
  }
}

proof fn each_step_builds_its_package(
  steps: [List<PlannedFile>],
  positions: [List<Size>],
  catalog: Catalog,
  goals: [Goal],
  first: [Int],
  planned: Set<Size>,
) {
  spec files = catalog.files

  require are_first_steps(first, catalog, goals, planned),
    is_grouped(positions, first, planned, first.size)
  require spells_out(steps, positions, catalog, planned), steps.size == goals.size

  claim every number, goal in goals { builds(steps, number, files[goal.package].id) }

  prove every n, step in steps {
    every i in 0..step.size {
      step[i].file == files[goals[n].package].id
        or any outer in step { outer.after.has(step[i].file) }
    }
  } by {
    prove positions[n][i] == goals[n].package
      or any j in 0..step.size { files[positions[n][j]].inner.has(positions[n][i]) }
  }
}

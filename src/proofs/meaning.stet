// Lemmas that turn "at any depth" into one level at a time, which is how the code works.
part of meaning

proof fn contains_at(state: State, outer_id: Text, file_id: Text, depth: Depth) {
  claim if contains_within(state, outer_id, file_id, depth.levels) {
    contains(state, outer_id, file_id)
  }
}

pub proof fn contains_by_steps(state: State, outer_id: Text, file_id: Text) {
  claim contains(state, outer_id, file_id) == any inner_id in inner_files(state, outer_id) {
    inner_id == file_id or contains(state, inner_id, file_id)
  }

  prove every depth: Depth {
    if contains_within(state, outer_id, file_id, depth.levels) {
      any inner_id in inner_files(state, outer_id) {
        inner_id == file_id or contains(state, inner_id, file_id)
      }
    }
  } by {
    prove every inner_id in inner_files(state, outer_id) {
      if contains_within(state, inner_id, file_id, depth.levels - 1) {
        contains(state, inner_id, file_id)
      }
    } by {
      contains_at(state, inner_id, file_id, Depth { levels: depth.levels - 1 })
    }
  }

  prove every inner_id in inner_files(state, outer_id) {
    if inner_id == file_id { contains(state, outer_id, file_id) }
  } by {
    contains_at(state, outer_id, file_id, Depth { levels: 1 })
  }

  prove every inner_id in inner_files(state, outer_id) {
    every depth: Depth {
      if contains_within(state, inner_id, file_id, depth.levels) {
        contains(state, outer_id, file_id)
      }
    }
  } by {
    contains_at(state, outer_id, file_id, Depth { levels: depth.levels + 1 })
  }
}

proof fn contains_through(
  state: State,
  outer_id: Text,
  middle_id: Text,
  file_id: Text,
  levels: Int,
) {
  require contains_within(state, outer_id, middle_id, levels), contains(state, middle_id, file_id)
  claim contains(state, outer_id, file_id)
  decreases max(levels, 0)

  contains_by_steps(state, outer_id, file_id)
  prove every inner_id in inner_files(state, outer_id) {
    if contains_within(state, inner_id, middle_id, levels - 1) {
      contains(state, inner_id, file_id)
    }
  } by {
    contains_through(state, inner_id, middle_id, file_id, levels - 1)
  }
}

pub proof fn contains_is_transitive(state: State, outer_id: Text, middle_id: Text, file_id: Text) {
  claim if contains(state, outer_id, middle_id) and contains(state, middle_id, file_id) {
    contains(state, outer_id, file_id)
  }

  prove every depth: Depth {
    if contains_within(state, outer_id, middle_id, depth.levels)
        and contains(state, middle_id, file_id) {
      contains(state, outer_id, file_id)
    }
  } by {
    contains_through(state, outer_id, middle_id, file_id, depth.levels)
  }
}

pub proof fn installs_by_steps(
  state: State,
  system_id: Text,
  file_id: Text,
  question: Question,
  cutoff: Moment?,
) {
  claim installs(state, system_id, file_id, question, cutoff)
    == (is_accepted(state, system_id, file_id, question, cutoff)
      and every inner_id in inner_files(state, file_id) {
        installs(state, system_id, inner_id, question, cutoff)
      })

  prove every other_id: Text {
    contains(state, file_id, other_id) == any inner_id in inner_files(state, file_id) {
      inner_id == other_id or contains(state, inner_id, other_id)
    }
  } by {
    contains_by_steps(state, file_id, other_id)
  }
}

// A broken file breaks every package around it.
pub proof fn installs_inside(
  state: State,
  system_id: Text,
  outer_id: Text,
  file_id: Text,
  question: Question,
  cutoff: Moment?,
) {
  claim if contains(state, outer_id, file_id)
      and installs(state, system_id, outer_id, question, cutoff) {
    installs(state, system_id, file_id, question, cutoff)
  }

  prove every other_id: Text {
    if contains(state, outer_id, file_id) and contains(state, file_id, other_id) {
      contains(state, outer_id, other_id)
    }
  } by {
    contains_is_transitive(state, outer_id, file_id, other_id)
  }
}

pub proof fn inner_files_are_within(state: State, outer_id: Text) {
  claim every package: Text {
    if is_within(state, outer_id, package) {
      every file_id in inner_files(state, outer_id) { is_within(state, file_id, package) }
    }
  }

  prove every file_id in inner_files(state, outer_id) { contains(state, outer_id, file_id) } by {
    contains_by_steps(state, outer_id, file_id)
  }

  prove every file_id in inner_files(state, outer_id) {
    every package: Text {
      if contains(state, package, outer_id) { contains(state, package, file_id) }
    }
  } by {
    contains_is_transitive(state, package, outer_id, file_id)
  }
}

pub proof fn involves_by_steps(state: State, file_id: Text, credential_id: Str) {
  claim involves(state, file_id, credential_id)
    == (is_signed_by(state, file_id, credential_id)
      or any inner_id in inner_files(state, file_id) { involves(state, inner_id, credential_id) })

  prove every other_id: Text {
    contains(state, file_id, other_id) == any inner_id in inner_files(state, file_id) {
      inner_id == other_id or contains(state, inner_id, other_id)
    }
  } by {
    contains_by_steps(state, file_id, other_id)
  }
}

pub proof fn newest_is_unique(state: State) {
  claim every a: Text, b: Text {
    if is_as_new(state, a, b) and is_as_new(state, b, a) { a == b }
  }
}

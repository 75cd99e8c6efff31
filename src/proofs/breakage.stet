// Why marking one level at a time reaches every broken file.
part of breakage

// Whether each broken file that's directly inside a marked one is marked too.
spec fn are_marks_closed(
  marks: [Bool],
  forecast: Forecast,
  system_id: Text,
  cutoff: Moment,
) -> Bool {
  marks.size == forecast.catalog.files.size and every at in 0..marks.size {
    if marks[at] {
      every inner in forecast.catalog.files[at].inner {
        marks[inner] or forecast.installs(system_id, inner, cutoff)
      }
    }
  }
}

// Then so is each broken file at any depth.
proof fn marks_reach_inside(
  marks: [Bool],
  forecast: Forecast,
  system_id: Text,
  cutoff: Moment,
  outer: Size,
  position: Size,
) {
  spec files = forecast.catalog.files
  spec state = forecast.catalog.state

  require are_marks_closed(marks, forecast, system_id, cutoff)
  require outer < files.size, position < files.size
  require marks[outer] or forecast.installs(system_id, outer, cutoff)
  require meaning.contains(state, files[outer].id, files[position].id)

  claim marks[position] or forecast.installs(system_id, position, cutoff)

  decreases outer

  meaning.installs_inside(
    state,
    system_id,
    files[outer].id,
    files[position].id,
    forecast.question,
    cutoff,
  )

  // It's either directly inside, or inside a file that is.
  meaning.contains_by_steps(state, files[outer].id, files[position].id)
  prove every inner in files[outer].inner {
    if marks[outer] and meaning.contains(state, files[inner].id, files[position].id) {
      marks[position] or forecast.installs(system_id, position, cutoff)
    }
  } by {
    marks_reach_inside(marks, forecast, system_id, cutoff, inner, position)
  }
}

// Lemmas about where a file is in the catalog.
part of catalog

// All that's inside a file, at any depth, comes before it.
pub proof fn inner_files_come_first(catalog: Catalog, outer: Size, file_id: Text) {
  require outer < catalog.files.size
  claim if meaning.contains(catalog.state, catalog.files[outer].id, file_id) {
    any at in 0..outer { catalog.files[at].id == file_id }
  }

  decreases outer

  // It's either directly inside, or inside a file that is.
  meaning.contains_by_steps(catalog.state, catalog.files[outer].id, file_id)
  prove every inner in catalog.files[outer].inner {
    if meaning.contains(catalog.state, catalog.files[inner].id, file_id) {
      any at in 0..outer { catalog.files[at].id == file_id }
    }
  } by {
    inner_files_come_first(catalog, inner, file_id)
  }
}

pub proof fn released_files_are_listed(catalog: Catalog, file_id: Text, system_id: Text) {
  claim if meaning.is_released(catalog.state, file_id, system_id) {
    any at in 0..catalog.files.size { catalog.files[at].id == file_id }
  }

  prove every release in catalog.releases {
    if meaning.contains(catalog.state, catalog.files[release.package].id, file_id) {
      any at in 0..catalog.files.size { catalog.files[at].id == file_id }
    }
  } by {
    inner_files_come_first(catalog, release.package, file_id)
  }
}

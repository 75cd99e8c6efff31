// Which release a new signing would rescue each stranded model with, or why it wouldn't.
import ./catalog { Catalog, ListedFile }
import ./forecast { Forecast, Need }
import ./impact
import ./records { Signing }
import ./survival

pub type Reason = no_release | not_accepted

// A release is referred to by its position in the catalog.
pub type Choice = rescued_by(Size) | unrescued(Reason)

// Returns the choice for each stranded pair, in order of model and then of system.
pub fn for_stranded(forecast: Forecast, cutoff: Moment, signing: Signing) -> List<(Need, Choice)> {
  catalog = forecast.catalog
  ranked = oldest_first(catalog)
  var prospects = Map<Text, Prospect>()
  for system_id, system in catalog.systems {
    prospects[system_id] = Prospect {
      newest: newest_on(catalog, ranked, system_id),
      accepts_signing: survival.of_signing(catalog, system, signing, forecast.question)
        .under(cutoff),
    }
  }

  var needs = impact.stranded(forecast, cutoff)
  needs.sort_by(need => (need.model[..], need.system[..]))
  needs.map(need => (need, prospects[need.system].choose(need.model)))
}

// What one system has to offer its stranded models. `newest` is by model.
data Prospect { newest: Map<Text, Size>, accepts_signing: Bool }

fn Prospect.choose(self, model_id: Str) -> Choice {
  release = @newest.get(model_id) else return :unrescued(:no_release)
  if @accepts_signing { :rescued_by(release) } else { :unrescued(:not_accepted) }
}

// Returns the newest release that's offered for each model on this system.
fn newest_on(catalog: Catalog, ranked: [Size], system_id: Text) -> Map<Text, Size> {
  var newest = Map<Text, Size>()
  for position in ranked {
    release = catalog.releases[position]
    if not release.systems.has(system_id) { continue }
    for model_id in release.models { newest[model_id] = position }
  }

  newest
}

// Returns the positions of all the releases.
fn oldest_first(catalog: Catalog) -> List<Size> {
  releases = catalog.releases
  stamps = releases.map(release => latest_stamp(catalog.files[release.package]))
  List.filled_by(releases.size, at => Size(at)).sorted_by(at => (stamps[at], releases[at].id[..]))
}

// In microseconds. A file with no timestamp counts as older than any that has one.
fn latest_stamp(file: ListedFile) -> Int {
  file.signings.filter_map(signing => signing.timestamp?.time).max()?.micros() else Int.min_value()
}

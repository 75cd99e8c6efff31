// A plan that gives every stranded model a driver, where a new signing can.
import error
import json { Json }
import ./catalog { Catalog }
import ./choices { Choice, Reason }
import ./cutoffs
import ./forecast { Forecast, Need }
import ./meaning { Question }
import ./records { Signing }
import ./replies
import ./signing_order { Goal, PlannedFile }
import ./state { State }

pub data Plan is Json {
  cutoff: Moment,
  at: Moment,
  incidents_not_covered: List<Text>,
  steps: List<Step>,
  unrescued: List<Unrescued>,
}

pub data Step { release: Text, rescues: List<Need>, systems: List<Text>, files: List<PlannedFile> }
pub data Unrescued { model: Text, system: Text, reason: Reason }

// Supposes that each of the plan's files is given `signing`.
pub fn plan(state: State, question: Question, cutoff: Moment, signing: Signing) -> Plan {
  check_replacement(state, signing.credential)

  catalog = Catalog.of(state)
  forecast = Forecast(catalog, question)
  decided = choices.for_stranded(forecast, cutoff, signing)
  Plan {
    cutoff,
    at: question.at,
    incidents_not_covered: cutoffs.incidents_not_covered(state, question.credential, cutoff),
    steps: steps_for(forecast, cutoff, chosen_releases(catalog, decided)),
    unrescued: decided.filter_map(((need, choice)) => {
      :unrescued(reason) = choice else return none
      Unrescued { model: need.model, system: need.system, reason }
    }),
  }
}

fn check_replacement(state: State, credential_id: Str) {
  credential = state.credentials.get(credential_id) else fail replies.not_recorded("with")
  has_incident = state.incidents.count_by(it => it.credential, credential_id) > 0
  if has_incident or credential.revoked_from is not none {
    fail error.conflict(
      "The replacement has an incident or a revocation.",
      code: "unsafe_replacement",
    )
  }
}

data Chosen { release: Text, package: Size, rescues: List<Need> }

// Returns the releases that rescue something, in the order of their steps.
fn chosen_releases(catalog: Catalog, decided: [(Need, Choice)]) -> List<Chosen> {
  var chosen = catalog.releases.map(release => Chosen {
    release: release.id,
    package: release.package,
    rescues: [],
  })

  for (need, choice) in decided {
    if choice is :rescued_by(position) { chosen[position].rescues.push(need) }
  }

  chosen.retain(it => not it.rescues.is_empty())
  chosen.sort_by(it => (-it.rescues.size, it.release[..]))
  chosen
}

fn steps_for(forecast: Forecast, cutoff: Moment, chosen: [Chosen]) -> List<Step> {
  goals = chosen.map(it => Goal { package: it.package, systems: systems_of(it.rescues) })
  files = signing_order.list(forecast, cutoff, goals)
  List.filled_by(chosen.size, number => Step {
    release: chosen[number].release,
    rescues: chosen[number].rescues,
    systems: goals[number].systems,
    files: files[number],
  })
}

fn systems_of(needs: [Need]) -> List<Text> {
  var systems = needs.map(need => need.system).sorted()
  systems.dedup()
  systems
}

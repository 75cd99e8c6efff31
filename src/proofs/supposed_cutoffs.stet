// What an answer supposes of the other credentials that have an incident. Every report is proved
// against `meaning.is_valid`, and these say what that comes to. None of it runs.
import ../acceptance
import ../cutoffs
import ../exposure
import ../meaning { Question }
import ../records { Credential, Signing, System }
import ../state { State }
import ../supposed_cutoffs { is_supposed }

// The cutoffs in `other_cutoffs` are the recommended ones.
pub proof fn supposed_cutoffs_are_recommended(state: State, id: Text, credential: Credential) {
  require state.credentials.row(id) == credential

  claim every cutoff: Moment {
    is_supposed(state, id, cutoff)
      == (cutoff == cutoffs.recommend(state, id, credential).cutoff
        and any key: Text { state.incidents.row(key)?.credential == id })
  }
}

// No answer relies on a signing that such a cutoff would shut out, and so on none that's dated from
// when someone else may have had the key.
pub proof fn no_answer_relies_on_a_stolen_key(
  state: State,
  question: Question,
  cutoff: Moment,
  system: System,
  signing: Signing,
  credential: Credential,
  incident_id: Text,
) {
  require question.credential is not none, signing.credential != question.credential
  require state.credentials.row(signing.credential) == credential
  require meaning.is_valid(state, system, signing, question, cutoff)

  claim if state.incidents.row(incident_id) is some(incident)
      and incident.credential == signing.credential {
    recommended = cutoffs.recommend(state, signing.credential, credential).cutoff
    acceptance.accepts(
      system,
      acceptance.after_revoking(credential, recommended),
      signing,
      question.at,
    )
      and acceptance.signing_time(system, signing, question.at)
        < exposure.latest_safe_cutoff(incident)
  }

  supposed_cutoffs_are_recommended(state, signing.credential, credential)
}

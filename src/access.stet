// Who may do what. Handlers look inside rows only through these functions, and don't test the
// caller themselves.
//
// An analyst works with their own studies, and nobody else's. A panelist works with their own
// questionnaire and response, while their study is open.

import error
import server/http
import server/private_rows { Private, Reader }
import server/saved_state { Tx }
import ./analysis { Results }
import ./questionnaire { Questionnaire }
import ./response { Response }
import ./response_views { Sealed, Unsealed }
import ./split { SegmentCount, Split }
import ./state { PanelistKey, SplitOutcome, State, StudyKey }
import ./study { Study }

// The field is private, so that handlers can't read a row themselves.
pub check Analyst { reader: Reader }

pub fn analyst_reading(caller: http.SignedIn<Text>) -> Analyst {
  claim result.reader.owner == caller.id

  Analyst { reader: private_rows.read_as(caller.id) }
}

// The analyst whom a change is for, which a handler can't set.
pub fn analyst_writing(tx: Tx) -> Analyst {
  claim result.reader.owner == tx.user_id

  Analyst { reader: private_rows.read_as(tx.user_id) }
}

pub fn Analyst.id(self) -> Str { @reader.owner }

pub fn Analyst.key(self, study_id: Str) -> StudyKey { (@id(), study_id) }

// A row that's missing, or someone else's, gets 404.
pub fn Analyst.read<T: Copy>(self, stored: Private<T>?) -> T {
  claim if succeeds { stored?.owner == @reader.owner }

  row = error.found(stored)
  error.found(row.read(@reader))
}

pub fn Analyst.study(self, state: State, id: Str) -> Study { @read(state.studies.get(@key(id))) }

// Fails with 409 until the study has closed and been fitted.
pub fn Analyst.results(self, state: State, id: Str) -> (Study, Results) {
  study = @study(state, id)
  study.check_is(:closed)
  stored = state.results.get(@key(id))
    else fail error.conflict("the model is still being fitted, so try again soon", code: "fitting")
  (study, @read(some(stored)))
}

// Each of the study's responses, without its choices.
pub fn Analyst.sealed_responses(self, state: State, id: Str) -> List<Sealed> {
  claim result == state.panelists_who_started(@key(id)).map(key => saved_sealed(state, key))

  state.panelists_who_started(@key(id)).map(key => {
    response = state.responses.get(key)?.read(@reader) else panic("its key was just listed")
    invitation = state.invitations.get(key)?.read(@reader) else panic("a panelist was invited")
    Sealed {
      is_finished: response.choice_count() >= invitation.questionnaire.sets.size,
      time_taken: response.last_active_at - response.started_at,
    }
  })
}

// Returns none if that count hasn't been asked for. Fails with 409 until the study has closed.
pub fn Analyst.split_outcome(self, state: State, id: Str, count: SegmentCount) -> SplitOutcome? {
  @study(state, id).check_is(:closed)
  state.splits.get((@id(), id, count)).map(row => @read(some(row)))
}

// Fails with 409 unless the study has closed and been split into that many segments.
pub fn Analyst.split(self, state: State, id: Str, count: SegmentCount) -> Split {
  some(:found(found)) = @split_outcome(state, id, count) else fail error.conflict(
    "the study has no split into that many segments",
    code: "not_segmented",
  )
  found
}

// The reader is for the study's analyst, so each method below reads just one row by `key`.
pub check Panelist { pub readonly key: PanelistKey, reader: Reader } where reader.owner == key.0

pub fn panelist_reading(state: State, caller: http.SignedIn<Text>) -> Panelist {
  key = error.found(state.panelist_key(caller.id))
  Panelist { key, reader: private_rows.read_as(key.0) }
}

pub fn panelist_writing(state: State, tx: Tx) -> Panelist {
  key = error.found(state.panelist_key(tx.user_id))
  Panelist { key, reader: private_rows.read_as(key.0) }
}

// Fails with 409 once the study has closed.
pub fn Panelist.open_study(self, state: State) -> Study {
  claim if succeeds { result.status is :open }

  study = state.studies.get((@key.0, @key.1))?.read(@reader) else panic("a panelist has a study")
  study.check_is(:open)
  study
}

pub fn Panelist.questionnaire(self, state: State) -> Questionnaire {
  state.invitations.get(@key)?.read(@reader)?.questionnaire else panic("a panelist was invited")
}

// Returns none until they've started.
pub fn Panelist.response(self, state: State) -> Response? {
  state.responses.get(@key)?.read(@reader)
}

// `panelists` says whose each response is.
pub data ClosedStudy { study: Study, panelists: List<PanelistKey>, responses: List<Unsealed> }

// The only way to anyone's choices. Returns none unless there's such a study, and it has closed.
pub fn unseal(state: State, key: StudyKey) -> ClosedStudy? {
  claim if result is some(closed) { closed.study.status is :closed }
  claim (result is not none) == (saved(state.studies.row(key), key.0)?.status == :closed)

  // It has the saved study, and each of its responses once, as it was saved.
  claim if result is some(closed) {
    saved(state.studies.row(key), key.0) == closed.study
      and closed.panelists.all_distinct(panelist => panelist)
      and every panelist: PanelistKey {
        closed.panelists.has(panelist)
          == ((panelist.0, panelist.1) == key and state.responses.row(panelist) is not none)
      }
  }

  claim if result is some(closed) {
    closed.responses.size == closed.panelists.size and every at, panelist in closed.panelists {
      is_saved_as(state, panelist, closed.responses[at])
    }
  }

  reader = private_rows.read_as(key.0)
  study = try state.studies.get(key)?.read(reader)
  if study.status is not :closed { return none }

  panelists = state.panelists_who_started(key)
  responses = panelists.map(panelist => {
    response = state.responses.get(panelist)?.read(reader) else panic("its key was just listed")
    invitation = state.invitations.get(panelist)?.read(reader) else panic("a panelist was invited")
    Unsealed {
      questionnaire: invitation.questionnaire,
      choices: response.read_choices(),
      time_taken: response.last_active_at - response.started_at,
    }
  })

  ClosedStudy { study, panelists, responses }
}

spec fn saved<T: Copy>(row: Private<T>?, analyst: Text) -> T? {
  (try row).read(private_rows.read_as(analyst))
}

spec fn is_saved_as(state: State, panelist: PanelistKey, unsealed: Unsealed) -> Bool {
  saved(state.responses.row(panelist), panelist.0) is some(response)
    and unsealed.choices == response.read_choices()
    and unsealed.time_taken == response.last_active_at - response.started_at
    and saved(state.invitations.row(panelist), panelist.0)?.questionnaire == unsealed.questionnaire
}

// No response is without its rows, so any value would do for that case.
pub spec fn saved_sealed(state: State, panelist: PanelistKey) -> Sealed {
  if saved(state.responses.row(panelist), panelist.0) is some(response)
      and saved(state.invitations.row(panelist), panelist.0) is some(invitation) {
    Sealed {
      is_finished: response.choice_count() >= invitation.questionnaire.sets.size,
      time_taken: response.last_active_at - response.started_at,
    }
  } else {
    Sealed { is_finished: false, time_taken: 0s }
  }
}

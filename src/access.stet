// Who may do what. Handlers look inside rows only through these functions, and don't test the
// caller themselves.
//
// An analyst works with their own studies, and nobody else's.

import error
import server/http
import server/private_rows { Private, Reader }
import server/saved_state { Tx }
import ./state { State, StudyKey }
import ./study { Study }

// The field is private, so that handlers can't read a row themselves.
pub check Analyst { reader: Reader }

pub fn analyst_reading(caller: http.SignedIn<Text>) -> Analyst {
  claim result.reader.owner == caller.id

  Analyst { reader: private_rows.read_as(caller.id) }
}

// The analyst whom a change is for, which a handler can't set.
pub fn analyst_writing(tx: Tx) -> Analyst {
  claim result.reader.owner == tx.user_id

  Analyst { reader: private_rows.read_as(tx.user_id) }
}

pub fn Analyst.id(self) -> Str { @reader.owner }

pub fn Analyst.key(self, study_id: Str) -> StudyKey { (@id(), study_id) }

// A row that's missing, or someone else's, gets 404.
pub fn Analyst.read<T: Copy>(self, stored: Private<T>?) -> T {
  claim if succeeds { stored?.owner == @reader.owner }

  row = error.found(stored)
  error.found(row.read(@reader))
}

pub fn Analyst.study(self, state: State, id: Str) -> Study { @read(state.studies.get(@key(id))) }

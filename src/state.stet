// The stored data, and the rules that every change to it has to follow.
import server/private_rows { Private }
import server/saved_state { Tx }
import server/store
import ./study { Study }

// The analyst's id, and the study's.
pub type StudyKey = (Text, Text)

// Every `Private` row is owned by the study's analyst, and is read through access.stet.
pub type State { pub studies: store.Table<StudyKey, Private<Study>> = store.Table() }
pub State is store.Tables

pub const database = saved_state.Database<State>.new()

// Deletes a removed analyst's rows. The library calls it as that analyst.
pub fn State.remove_member(edit self, edit tx: Tx, _member_id: Str) {
  State { studies: _ } = self  // A new table won't compile until it's listed here.
  _ = @studies.remove_range(:under(tx.user_id))
}

pub State is saved_state.Stored {
  keeps_members = true

  // This runs after every change, whichever route or job made it. If a rule is broken, nothing is
  // saved.
  fn rules(before: State, after: State, edit tx: Tx) {
    State { studies } = after  // A new table won't compile until it's listed here.

    only_own_studies = studies.all_changes(before.studies, ((analyst, _), _, row) => {
      analyst == tx.user_id and (row is none or row?.owner == analyst)
    })

    tx.guard_rule("only its analyst can change a study", only_own_studies)

    study_count = studies.count_under(tx.user_id)
    tx.guard_rule(
      "an analyst has at most 100 studies",
      study_count <= 100 or study_count <= before.studies.count_under(tx.user_id),
      message: "You have too many studies.",
    )
  }
}

// The stored data, and the rules that every change to it has to follow.
import server/private_rows { Private }
import server/saved_state { Tx }
import server/store
import ./study { Study }

// The analyst's id, and the study's.
pub type StudyKey = (Text, Text)

// Every `Private` row is owned by the study's analyst, and is read through access.stet.
pub type State { pub studies: store.Table<StudyKey, Private<Study>> = store.Table() }
pub State is store.Tables

pub const database = saved_state.Database<State>.new()

pub fn State.remove_study(edit self, key: StudyKey) {
  State { studies: _ } = self  // A new table won't compile until it's listed here.
  @studies.remove(key)
}

// Deletes one of a removed analyst's studies, and returns whether there was one. The library calls
// it as that analyst until there are none.
pub fn State.remove_member(edit self, edit tx: Tx, _member_id: Str) -> Bool {
  [key] = @studies.all().under(tx.user_id).limit(1).keys() else return false
  @remove_study(key)
  true
}

pub State is saved_state.Stored {
  keeps_members = true

  // This runs after every change, whichever route or job made it. If a rule is broken, nothing is
  // saved.
  fn rules(before: State, after: State, edit tx: Tx) {
    State { studies } = after  // A new table won't compile until it's listed here.

    only_own_studies = studies.all_changes(before.studies, ((analyst, _), _, row) => {
      analyst == tx.user_id and (row is none or row?.owner == analyst)
    })

    tx.guard_rule("only its analyst can change a study", only_own_studies)

    stays_fixed = studies.all_changes(before.studies, (_, old_row, new_row) => {
      was = old_row else return true
      now = new_row else return true
      is_next_version(peek(was), peek(now))
    })

    tx.guard_rule("once a study opens, all that can change is that it closes", stays_fixed)

    study_count = studies.count_under(tx.user_id)
    tx.guard_rule(
      "an analyst has at most 100 studies",
      study_count <= 100 or study_count <= before.studies.count_under(tx.user_id),
      message: "You have too many studies.",
    )
  }
}

fn is_next_version(was: Study, now: Study) -> Bool {
  match was.status {
    :draft => now.status is not :closed
    :open => now == was or now == Study { ..was, status: :closed }
    :closed => now == was
  }
}

// The rules look inside any analyst's rows. Nothing else may call this, which main.stet claims.
fn peek<T: Copy>(row: Private<T>) -> T {
  row.read(private_rows.read_as(row.owner)) else panic("a row's owner can read it")
}

// The stored data, and the rules that every change to it has to follow.
import error
import server/private_rows { Private }
import server/saved_state { Tx }
import server/store
import ./analysis { Results }
import ./exclusions { Verdict }
import ./questionnaire { Questionnaire }
import ./response { Response }
import ./study { Study }

// The analyst's id, and the study's.
pub type StudyKey = (Text, Text)

// The same, and then the panelist's id.
pub type PanelistKey = (Text, Text, Text)

// `label` is the analyst's own name for the panelist.
pub data Invitation { label: Text, token_hash: Text, questionnaire: Questionnaire }

// Analysts and panelists share one set of callers' ids, so a panelist's has a prefix.
pub fn caller_id_of(panelist: PanelistKey) -> Text { "panelist:{panelist.2}" }

pub data InvitationIndexes { token_hash: store.Index<Text>, caller_id: store.Index<Text> }

pub InvitationIndexes is store.Indexes<PanelistKey, Private<Invitation>> {
  fn add_keys(edit self, key: PanelistKey, row: Private<Invitation>) {
    @token_hash.add_unique(row.read_for_index(@token_hash).token_hash)
    @caller_id.add_unique(caller_id_of(key))
  }
}

// Every `Private` row is owned by the study's analyst, and is read through access.stet.
pub type State {
  pub studies: store.Table<StudyKey, Private<Study>> = store.Table(),
  pub invitations: store.Table<PanelistKey, Private<Invitation>, store.InMemory, InvitationIndexes> =
    store.Table(),
  pub responses: store.Table<PanelistKey, Private<Response>> = store.Table(),
  pub verdicts: store.Table<PanelistKey, Private<Verdict>> = store.Table(),
  pub results: store.Table<StudyKey, Private<Results>> = store.Table(),
}

pub State is store.Tables

pub const database = saved_state.Database<State>.new()

pub fn State.panelist_key(self, caller_id: Str) -> PanelistKey? {
  (key, _) = try @invitations.find(it => it.caller_id, caller_id)
  key
}

pub fn State.remove_study(edit self, key: StudyKey) {
  // A new table won't compile until it's listed here.
  State { studies: _, invitations: _, responses: _, verdicts: _, results: _ } = self
  @studies.remove(key)
  _ = @invitations.remove_range(:under(key))
  _ = @responses.remove_range(:under(key))
  _ = @verdicts.remove_range(:under(key))
  @results.remove(key)
}

// Deletes one of a removed analyst's studies, and returns whether there was one. The library calls
// it as that analyst until there are none.
pub fn State.remove_member(edit self, edit tx: Tx, _member_id: Str) -> Bool {
  [key] = @studies.all().under(tx.user_id).limit(1).keys() else return false
  @remove_study(key)
  true
}

pub State is saved_state.Stored {
  keeps_members = true
  keeps_jobs = true

  // A panelist's study may be deleted while their request is running.
  fn check_caller(self, user: saved_state.AppUser, _now: Moment) {
    if user.id.starts_with("panelist:") and @panelist_key(user.id) is none {
      fail error.new(401, code: "key_revoked")
    }
  }

  // This runs after every change, whichever route or job made it. If a rule is broken, nothing is
  // saved.
  fn rules(before: State, after: State, edit tx: Tx) {
    // A new table won't compile until it's listed here.
    State { studies: _, invitations: _, responses: _, verdicts: _, results: _ } = after

    guard_studies(before, after, edit tx)
    guard_invitations(before, after, edit tx)
    guard_responses(before, after, edit tx)
    guard_results(before, after, edit tx)
    guard_quotas(before, after, edit tx)
  }
}

fn guard_studies(before: State, after: State, edit tx: Tx) {
  only_own_studies = after.studies.all_changes(before.studies, ((analyst, _), _, row) => {
    analyst == tx.user_id and (row is none or row?.owner == analyst)
  })

  tx.guard_rule("only its analyst can change a study", only_own_studies)

  stays_fixed = after.studies.all_changes(before.studies, (_, old_row, new_row) => {
    was = old_row else return true
    now = new_row else return true
    is_next_version(peek(was), peek(now))
  })

  tx.guard_rule("once a study opens, all that can change is that it closes", stays_fixed)

  leaves_nothing = after.studies.all_changes(before.studies, (key, _, row) => {
    row is not none or not after.has_rows_under(key)
  })

  tx.guard_rule("a study's rows are deleted with it", leaves_nothing)
}

fn State.has_rows_under(self, key: StudyKey) -> Bool {
  @results.has(key)
    or @invitations.count_under(key) > 0
    or @responses.count_under(key) > 0
    or @verdicts.count_under(key) > 0
}

fn is_next_version(was: Study, now: Study) -> Bool {
  match was.status {
    :draft => now.status is not :closed
    :open => now == was or now == Study { ..was, status: :closed }
    :closed => now == was
  }
}

fn guard_invitations(before: State, after: State, edit tx: Tx) {
  made_once = after.invitations.all_changes(before.invitations, ((analyst, id, _), was, now) => {
    study = after.peek_study((analyst, id)) else return now is none
    was is none and study.status is :open and now?.owner == analyst and tx.user_id == analyst
  })

  tx.guard_rule("an analyst invites to their own open study, and that's final", made_once)

  fits_design = after.invitations.all_changes(before.invitations, ((analyst, id, _), _, now) => {
    row = now else return true
    study = after.peek_study((analyst, id)) else return false
    peek(row).questionnaire.sets.all(set => study.design.permits(set))
  })

  tx.guard_rule("a panelist is given only sets that the design permits", fits_design)
}

fn guard_responses(before: State, after: State, edit tx: Tx) {
  only_grows = after.responses.all_changes(before.responses, (key, old_row, new_row) => {
    study = after.peek_study((key.0, key.1)) else return new_row is none
    now = new_row else return false
    study.status is :open
      and after.invitations.has(key)
      and tx.user_id == caller_id_of(key)
      and now.owner == key.0
      and if old_row is some(was) { peek(now).continues(peek(was)) } else { true }
  })

  tx.guard_rule("a response is only added to, by its panelist, while the study is open", only_grows)
}

fn guard_results(before: State, after: State, edit tx: Tx) {
  counts_everyone = after.results.all_changes(before.results, (key, was, now) => {
    study = after.peek_study(key) else return now is none
    row = now else return false
    counts = peek(row).counts
    response_count = after.responses.count_under(key)
    was is none
      and study.status is :closed
      and counts.used + counts.excluded() == response_count
      and after.verdicts.count_under(key) == response_count
  })

  tx.guard_rule("a closed study gets results once, which count every response", counts_everyone)

  come_with_results = after.verdicts.all_changes(before.verdicts, (key, _, now) => {
    study = (key.0, key.1)
    if not after.studies.has(study) { return now is none }
    after.responses.has(key) and after.results.has(study) and not before.results.has(study)
  })

  tx.guard_rule("a response gets its verdict along with the results", come_with_results)
}

// A request may break these. They have messages, so it gets 409 and that text.
fn guard_quotas(before: State, after: State, edit tx: Tx) {
  study_count = after.studies.count_under(tx.user_id)
  tx.guard_rule(
    "an analyst has at most 100 studies",
    study_count <= 100 or study_count <= before.studies.count_under(tx.user_id),
    message: "You have too many studies.",
  )

  within_quota = after.invitations.all_changes(before.invitations, ((analyst, id, _), _, now) => {
    now is none
      or (after.invitations.count_under((analyst, id)) <= 5_000
        and after.invitations.count_under(analyst) <= 50_000)
  })

  tx.guard_rule(
    "a study has at most 5,000 panelists, and an analyst 50,000",
    within_quota,
    message: "You have too many panelists.",
  )
}

fn State.peek_study(self, key: StudyKey) -> Study? { peek(try @studies.get(key)) }

// The rules look inside any analyst's rows. Nothing else may call this, which main.stet claims.
fn peek<T: Copy>(row: Private<T>) -> T {
  row.read(private_rows.read_as(row.owner)) else panic("a row's owner can read it")
}

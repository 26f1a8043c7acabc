// The stored data, and the rules that every change to it has to follow.
part changes

import error
import server/private_rows { Private }
import server/saved_state { Tx }
import server/store
import ./analysis { Results }
import ./counts { Counts }
import ./exclusions { Verdict }
import ./questionnaire { Questionnaire }
import ./response { Response }
import ./response_views { Unsealed }
import ./split { Split }
import ./study { Study }
import ./ties { Ties }

// The analyst's id, and the study's.
pub type StudyKey = (Text, Text)

// The same, and then the panelist's id.
pub type PanelistKey = (Text, Text, Text)

// A study's key, and then a count of segments.
pub type SplitKey = (Text, Text, Int)

// What has come of asking for a split.
pub type SplitOutcome = pending | too_small | found(Split)

// `label` is the analyst's own name for the panelist.
pub data Invitation { label: Text, token_hash: Text, questionnaire: Questionnaire }

// Analysts and panelists share one set of callers' ids, so a panelist's has a prefix.
pub fn caller_id_of(panelist: PanelistKey) -> Text { "panelist:{panelist.2}" }

pub data InvitationIndexes { token_hash: store.Index<Text>, caller_id: store.Index<Text> }

pub InvitationIndexes is store.Indexes<PanelistKey, Private<Invitation>> {
  fn add_keys(edit self, key: PanelistKey, row: Private<Invitation>) {
    @token_hash.add_unique(row.read_for_index(@token_hash).token_hash)
    @caller_id.add_unique(caller_id_of(key))
  }
}

// Every `Private` row is owned by the study's analyst, and is read through access.stet.
pub type State {
  pub studies: store.Table<StudyKey, Private<Study>> = store.Table(),
  pub invitations: store.Table<PanelistKey, Private<Invitation>, store.InMemory, InvitationIndexes> =
    store.Table(),
  pub responses: store.Table<PanelistKey, Private<Response>> = store.Table(),
  pub verdicts: store.Table<PanelistKey, Private<Verdict>> = store.Table(),
  pub results: store.Table<StudyKey, Private<Results>> = store.Table(),
  pub splits: store.Table<SplitKey, Private<SplitOutcome>> = store.Table(),
}

pub State is store.Tables

pub const database = saved_state.Database<State>.new()

pub fn State.panelist_key(self, caller_id: Str) -> PanelistKey? {
  (key, _) = try @invitations.find(it => it.caller_id, caller_id)
  key
}

pub fn State.panelists_who_started(self, study: StudyKey) -> List<PanelistKey> {
  @responses.all().under(study).keys()
}

pub fn State.remove_study(edit self, key: StudyKey) {
  // A new table won't compile until it's listed here.
  State { studies: _, invitations: _, responses: _, verdicts: _, results: _, splits: _ } = self
  @studies.remove(key)
  _ = @invitations.remove_range(:under(key))
  _ = @responses.remove_range(:under(key))
  _ = @verdicts.remove_range(:under(key))
  @results.remove(key)
  _ = @splits.remove_range(:under(key))
}

// Deletes one of a removed analyst's studies, and returns whether there was one. The library calls
// it as that analyst until there are none.
pub fn State.remove_member(edit self, edit tx: Tx, _member_id: Str) -> Bool {
  [key] = @studies.all().under(tx.user_id).limit(1).keys() else return false
  @remove_study(key)
  true
}

pub State is saved_state.Stored {
  keeps_members = true
  keeps_jobs = true

  // A panelist's study may be deleted while their request is running.
  fn check_caller(self, user: saved_state.AppUser, _now: Moment) {
    if user.id.starts_with("panelist:") and @panelist_key(user.id) is none {
      fail error.new(401, code: "key_revoked")
    }
  }

  // This runs after every change, whichever route or job made it. If a rule is broken, nothing is
  // saved.
  fn rules(before: State, after: State, edit tx: Tx) {
    // A new table won't compile until it's listed here.
    State { studies: _, invitations: _, responses: _, verdicts: _, results: _, splits: _ } = after

    kept_own_studies = tx.keeps_rule(
      "only its analyst can change a study",
      changes_only_own_studies(before, after, tx.user_id),
    )
    proved require kept_own_studies

    kept_opened_studies = tx.keeps_rule(
      "once a study opens, all that can change is that it closes",
      keeps_opened_studies(before, after),
    )
    proved require kept_opened_studies

    // This one is only proved, since looking for ties would hold up every other change.
    proved require opens_only_without_ties(before, after)

    // This is only proved too, so that a test can save a study as an earlier release opened it.
    proved require opens_without_fitting_the_check(before, after)

    kept_choices = tx.keeps_rule(
      "a response is only added to, by its panelist, while the study is open",
      only_adds_choices(before, after, tx.user_id),
    )
    proved require kept_choices

    kept_times = tx.keeps_rule(
      "a response is timed from its start to its last choice",
      times_responses_truly(before, after, tx.now),
    )
    proved require kept_times

    kept_positions = tx.keeps_rule(
      "each choice is one of the offers in its set",
      chooses_from_own_sets(before, after),
    )
    proved require kept_positions

    kept_whole =
      tx.keeps_rule("a study's rows are deleted with it", deletes_studies_whole(before, after))
    proved require kept_whole

    kept_invitations = tx.keeps_rule(
      "an analyst invites to their own open study, and that's final",
      only_adds_invitations(before, after, tx.user_id),
    )
    proved require kept_invitations

    tx.guard_rule(
      "a panelist is given the sets that the design asks for, and a repeat",
      gives_permitted_sets(before, after),
    )

    tx.guard_rule(
      "a closed study gets results once, which count every response",
      counts_every_response(before, after),
    )

    tx.guard_rule(
      "a response gets its verdict along with the results",
      adds_verdicts_with_results(before, after),
    )

    tx.guard_rule(
      "each verdict is the one that its own response earned, and the results add those up",
      judges_each_response(before, after),
    )

    kept_splits = tx.keeps_rule(
      "an analyst splits their own closed study, and a count's outcome is final",
      keeps_split_outcomes(before, after, tx.user_id),
    )
    proved require kept_splits

    tx.guard_rule(
      "a split has each used response in one segment, and no other response in any",
      segments_used_responses(before, after),
    )

    // A request may break these two. They have messages, so it gets 409 and that text.
    tx.guard_rule(
      "an analyst has at most 100 studies",
      is_within_study_quota(before, after, tx.user_id),
      message: "You have too many studies.",
    )

    tx.guard_rule(
      "a study has at most 5,000 panelists, and an analyst 50,000",
      is_within_panelist_quota(before, after),
      message: "You have too many panelists.",
    )
  }
}

// What each rule in `State.rules` tests. These read only the rows that a change touched.
part of state

fn changes_only_own_studies(before: State, after: State, user_id: Str) -> Bool {
  after.studies.all_changes(before.studies, ((analyst, _), _, row) => {
    analyst == user_id and (row is none or row?.owner == analyst)
  })
}

fn keeps_opened_studies(before: State, after: State) -> Bool {
  after.studies.all_changes(before.studies, (_, old_row, new_row) => {
    was = peek(old_row else return true)
    now = peek(new_row else return true)
    match was.status {
      :draft => now.status is not :closed
      :open => now == was or now == Study { ..was, status: :closed }
      :closed => now == was
    }
  })
}

// A study that had opened already may have ties.
spec fn opens_only_without_ties(before: State, after: State) -> Bool {
  every key: StudyKey {
    if after.opened_study(key) is some(study) and before.opened_study(key) is none {
      if Ties.of(study.design) returns found { found.are_absent() }
    }
  }
}

// A study that had opened already may fit the first of the two answers that decide its check.
spec fn opens_without_fitting_the_check(before: State, after: State) -> Bool {
  every key: StudyKey {
    if after.opened_study(key) is some(study) and before.opened_study(key) is none {
      (study.repeated_set is :left_out) == study.exclusions.failed_attention
    }
  }
}

spec fn State.opened_study(self, key: StudyKey) -> Study? {
  study = peek(try @studies.row(key))
  if study.status is :draft { none } else { study }
}

fn deletes_studies_whole(before: State, after: State) -> Bool {
  after.studies.all_changes(before.studies, (key, _, row) => {
    row is not none or not after.has_rows_under(key)
  })
}

fn State.has_rows_under(self, key: StudyKey) -> Bool {
  @results.has(key)
    or @invitations.count_under(key) > 0
    or @responses.count_under(key) > 0
    or @verdicts.count_under(key) > 0
    or @splits.count_under(key) > 0
}

fn only_adds_invitations(before: State, after: State, user_id: Str) -> Bool {
  after.invitations.all_changes(before.invitations, ((analyst, id, _), was, now) => {
    study = after.peek_study((analyst, id)) else return now is none
    was is none and study.status is :open and now?.owner == analyst and user_id == analyst
  })
}

fn gives_permitted_sets(before: State, after: State) -> Bool {
  after.invitations.all_changes(before.invitations, ((analyst, id, _), _, now) => {
    row = now else return true
    study = after.peek_study((analyst, id)) else return false
    peek(row).questionnaire.suits(study.design)
  })
}

fn only_adds_choices(before: State, after: State, user_id: Str) -> Bool {
  after.responses.all_changes(before.responses, (key, old_row, new_row) => {
    study = after.peek_study((key.0, key.1)) else return new_row is none
    now = new_row else return false
    study.status is :open
      and after.invitations.has(key)
      and user_id == caller_id_of(key)
      and now.owner == key.0
      and peek(now).read_choices().starts_with(choices_in(old_row))
  })
}

// The time that a response took decides whether it was too fast.
fn times_responses_truly(before: State, after: State, time: Moment) -> Bool {
  after.responses.all_changes(before.responses, (_, old_row, new_row) => {
    now = peek(new_row else return true)
    was = peek(old_row else return now.started_at == time and now.last_active_at == time)
    has_chosen = now.choice_count() > was.choice_count()
    now.started_at == was.started_at
      and now.last_active_at == if has_chosen { time } else { was.last_active_at }
  })
}

// The earlier choices were tested when they were made, and neither they nor the sets can change.
fn chooses_from_own_sets(before: State, after: State) -> Bool {
  after.responses.all_changes(before.responses, (key, old_row, new_row) => {
    now = peek(new_row else return true)
    invitation = peek(after.invitations.get(key) else return false)
    are_positions(now.read_choices(), invitation.questionnaire, from: choices_in(old_row).size)
  })
}

fn are_positions(choices: [u8], questionnaire: Questionnaire, from: Size) -> Bool {
  choices.size <= questionnaire.sets.size
    and every at in from..choices.size { choices[at] < questionnaire.sets[at].size }
}

fn choices_in(row: Private<Response>?) -> List<u8> { peek(row else return []).read_choices() }

fn counts_every_response(before: State, after: State) -> Bool {
  after.results.all_changes(before.results, (key, was, now) => {
    study = after.peek_study(key) else return now is none
    counts = peek(now else return false).counts
    response_count = after.responses.count_under(key)
    was is none
      and study.status is :closed
      and counts.used + counts.excluded() == response_count
      and after.verdicts.count_under(key) == response_count
  })
}

// Verdicts are only saved along with results, so this looks at each of them once.
fn judges_each_response(before: State, after: State) -> Bool {
  after.results.all_changes(before.results, (key, _, now) => {
    row = now else return true
    study = after.peek_study(key) else return false
    var verdicts = List<Verdict>()
    for panelist in after.responses.all().under(key).keys() {
      saved = after.verdicts.get(panelist) else return false
      verdict = study.exclusions.judge(after.peek_response(panelist) else return false)
      if saved != Private(key.0, verdict) { return false }
      verdicts.push(verdict)
    }

    Results { counts, model } = peek(row)
    row.owner == key.0
      and counts == Counts.of(verdicts)
      and model.choice_count == counts.used * study.fitted_set_count()
  })
}

fn adds_verdicts_with_results(before: State, after: State) -> Bool {
  after.verdicts.all_changes(before.verdicts, (key, _, now) => {
    study = (key.0, key.1)
    if not after.studies.has(study) { return now is none }
    after.responses.has(key) and after.results.has(study) and not before.results.has(study)
  })
}

fn keeps_split_outcomes(before: State, after: State, user_id: Str) -> Bool {
  after.splits.all_changes(before.splits, ((analyst, id, _), old_row, new_row) => {
    study = after.peek_study((analyst, id)) else return new_row is none
    if new_row?.owner != analyst { return false }
    was = old_row else return study.status is :closed and user_id == analyst
    peek(was) is :pending
  })
}

fn segments_used_responses(before: State, after: State) -> Bool {
  after.splits.all_changes(before.splits, ((analyst, id, count), _, now) => {
    :found(Split { segments, .. }) = peek(now else return true) else return true
    study = after.peek_study((analyst, id)) else return false
    used =
      after.verdicts.all().under((analyst, id)).to_list().filter(((_, row)) => peek(row) is :used)
    segments.size == count
      and segments.flat_map(segment => segment.members).sorted() == used.map(((key, _)) => key.2)
      and segments.all(
        each => each.model.choice_count == each.members.size * study.fitted_set_count()
      )
  })
}

fn is_within_study_quota(before: State, after: State, user_id: Str) -> Bool {
  not after.has_too_many_studies(user_id)
    or after.studies.count_under(user_id) <= before.studies.count_under(user_id)
}

pub fn State.has_too_many_studies(self, analyst: Str) -> Bool {
  @studies.count_under(analyst) > 100
}

fn is_within_panelist_quota(before: State, after: State) -> Bool {
  after.invitations.all_changes(before.invitations, ((analyst, id, _), _, now) => {
    now is none
      or (after.invitations.count_under((analyst, id)) <= 5_000
        and after.invitations.count_under(analyst) <= 50_000)
  })
}

fn State.peek_study(self, key: StudyKey) -> Study? { peek(try @studies.get(key)) }

// This doesn't share code with `access.unseal`, whose work it's there to check.
fn State.peek_response(self, key: PanelistKey) -> Unsealed? {
  response = peek(try @responses.get(key))
  Unsealed {
    questionnaire: peek(try @invitations.get(key)).questionnaire,
    choices: response.read_choices(),
    time_taken: response.last_active_at - response.started_at,
  }
}

// The rules look inside any analyst's rows. Nothing else may call this, which main.stet claims.
fn peek<T: Copy>(row: Private<T>) -> T {
  row.read(private_rows.read_as(row.owner)) else panic("a row's owner can read it")
}

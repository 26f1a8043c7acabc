// The route by which an analyst sees how many usable responses a study has so far.
import json { Json }
import server/http { Request, SignedIn }
import server/verbs { Verbs }
import ./access { Analyst }
import ./exclusions { KnownCounts, Sealed }
import ./results
import ./state { database, PanelistKey, State }
import ./response

pub fn add_routes(edit router: http.Router<Text>) { router.read("GET /studies/:id/tally", show) }

// A count is null while it depends on the attention check, since it would tell of sealed choices.
pub data Reasons { incomplete: Int, failed_attention: Int?, too_fast: Int? }
Reasons is Json { writes_null = true }

pub data TallyView {
  invited: Int,
  responses: Int,
  used: Int?,
  excluded: Int?,
  excluded_for: Reasons,
}

TallyView is Json { writes_null = true }

fn show(caller: SignedIn<Text>, request: Request, id: Str) -> TallyView {
  results.wait_for_fit(access.analyst_reading(caller), id)
  database.read(request, state => view(state, access.analyst_reading(caller), id))
}

pub fn view(state: State, analyst: Analyst, id: Str) -> TallyView {
  KnownCounts { used, incomplete, failed_attention, too_fast } = counts(state, analyst, id)
  responses = state.responses.count_under(analyst.key(id))
  TallyView {
    invited: state.invitations.count_under(analyst.key(id)),
    responses,
    used,
    excluded: used.map(count => responses - count),
    excluded_for: Reasons { incomplete, failed_attention, too_fast },
  }
}

fn counts(state: State, analyst: Analyst, id: Str) -> KnownCounts {
  study = analyst.study(state, id)
  if study.status is :closed {
    (_, saved) = analyst.results(state, id)
    return saved.counts.all_known()
  }

  study.check_is(:open)
  panelists = state.responses.all().under(analyst.key(id)).keys()
  study.exclusions.count_sealed(panelists.map(key => sealed_response(state, analyst, key)))
}

fn sealed_response(state: State, analyst: Analyst, key: PanelistKey) -> Sealed {
  set_count = analyst.read(state.invitations.get(key)).questionnaire.sets.size
  so_far = analyst.read(state.responses.get(key))
  Sealed {
    is_finished: response.progress(so_far, set_count) is :finished,
    time_taken: so_far.last_active_at - so_far.started_at,
  }
}

// The route by which an analyst sees how many usable responses a study has so far.
import json { Json }
import server/http { Request, SignedIn }
import server/verbs { Verbs }
import ./access { Analyst }
import ./counts { KnownCounts }
import ./state { database, State }
import ./waiting { wait_for_fit }

pub fn add_routes(edit router: http.Router<Text>) { router.read("GET /studies/:id/tally", show) }

// A count is null while it depends on the attention check, since it would tell of sealed choices.
pub data KnownReasons { incomplete: Int, failed_attention: Int?, too_fast: Int? }
KnownReasons is Json { writes_null = true }

pub data TallyView {
  invited: Int,
  responses: Int,
  used: Int?,
  excluded: Int?,
  excluded_for: KnownReasons,
}

TallyView is Json { writes_null = true }

fn show(caller: SignedIn<Text>, request: Request, id: Str) -> TallyView {
  wait_for_fit(access.analyst_reading(caller), id)
  database.read(request, state => view(state, access.analyst_reading(caller), id))
}

pub fn view(state: State, analyst: Analyst, id: Str) -> TallyView {
  KnownCounts { used, excluded, incomplete, failed_attention, too_fast } =
    known_counts(state, analyst, id)
  TallyView {
    invited: state.invitations.count_under(analyst.key(id)),
    responses: state.responses.count_under(analyst.key(id)),
    used,
    excluded,
    excluded_for: KnownReasons { incomplete, failed_attention, too_fast },
  }
}

fn known_counts(state: State, analyst: Analyst, id: Str) -> KnownCounts {
  study = analyst.study(state, id)
  if study.status is :closed {
    (_, saved) = analyst.results(state, id)
    return saved.counts.all_known()
  }

  study.check_is(:open)
  KnownCounts.of(study.exclusions, analyst.sealed_responses(state, id))
}

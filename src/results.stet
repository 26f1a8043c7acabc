// The routes by which an analyst learns from a closed study.
import error
import json { Json }
import server/http { Request, SignedIn }
import server/verbs { Verbs }
import ./access { Analyst }
import ./fitting
import ./model { FeatureReport, NotShown }
import ./offers { Named }
import ./state { database, State }

pub fn add_routes(edit router: http.Router<Text>) {
  router.read("GET /studies/:id/results", show)
  router.read("POST /studies/:id/predictions", predict)
}

fn wait_for_fit(analyst: Analyst, id: Str) {
  fitting.wait_while(state => {
    analyst.study(state, id).status is :closed and not state.results.has(analyst.key(id))
  })
}

pub data Reasons { incomplete: Int, failed_attention: Int, too_fast: Int }

pub data ResultsView is Json {
  invited: Int,
  responses: Int,
  used: Int,
  excluded: Int,
  excluded_for: Reasons,
  choices_fitted: Int,
  log_likelihood: F64,
  features: List<FeatureReport>,
}

fn show(caller: SignedIn<Text>, request: Request, id: Str) -> ResultsView {
  wait_for_fit(access.analyst_reading(caller), id)
  database.read(request, state => view(state, access.analyst_reading(caller), id))
}

pub fn view(state: State, analyst: Analyst, id: Str) -> ResultsView {
  (study, results) = analyst.results(state, id)
  counts = results.counts
  ResultsView {
    invited: state.invitations.count_under(analyst.key(id)),
    responses: state.responses.count_under(analyst.key(id)),
    used: counts.used,
    excluded: counts.excluded(),
    excluded_for: Reasons {
      incomplete: counts.incomplete,
      failed_attention: counts.failed_attention,
      too_fast: counts.too_fast,
    },
    choices_fitted: results.model.choice_count,
    log_likelihood: results.model.fit.log_likelihood,
    features: results.model.report(study.design.features),
  }
}

pub type Competitors = List<Named> where 2 <= it.size <= 100
pub data Market is Json { offers: Competitors }

pub data ShareView { offer: Named, share: F64, standard_error: F64 }
pub data PredictionsView is Json { shares: List<ShareView> }

fn predict(caller: SignedIn<Text>, request: Request, id: Str, market: Market) -> PredictionsView {
  wait_for_fit(access.analyst_reading(caller), id)
  database.read(request, state => shares(state, access.analyst_reading(caller), id, market))
}

pub fn shares(state: State, analyst: Analyst, id: Str, market: Market) -> PredictionsView {
  (study, results) = analyst.results(state, id)
  features = study.design.features
  competing = List.filled_by(market.offers.size, at => {
    offers.parse_offer(features, market.offers[at], "offers[{at}]")
  })

  predictions = results.model.predict(features, competing) catch NotShown(at) {
    refusal = error.new(422, "no used response was shown this level", code: "level_not_shown")
    fail error.with_field(refusal, "offers[{at.offer}].{features[at.feature].name}")
  }

  PredictionsView {
    shares: List.filled_by(competing.size, at => ShareView {
      offer: offers.name_offer(features, competing[at]),
      share: predictions[at].share,
      standard_error: predictions[at].standard_error,
    }),
  }
}

// The routes by which an analyst learns from a closed study.
import error
import json { Json }
import server/http { Request, SignedIn }
import server/verbs { Verbs }
import ./access { Analyst }
import ./features { Feature }
import ./model { FeatureReport, Model, NotShown, Prediction }
import ./offers { Named, Offer }
import ./split { NotShownTo, SegmentCount, Split }
import ./state { database, State }
import ./waiting { wait_for_fit }

pub fn add_routes(edit router: http.Router<Text>) {
  router.read("GET /studies/:id/results", show)
  router.read("POST /studies/:id/predictions", predict)
}

pub data Reasons { incomplete: Int, failed_attention: Int, too_fast: Int }

pub data ResultsView is Json {
  invited: Int,
  responses: Int,
  used: Int,
  excluded: Int,
  excluded_for: Reasons,
  choices_fitted: Int,
  log_likelihood: F64,
  features: List<FeatureReport>,
}

fn show(caller: SignedIn<Text>, request: Request, id: Str) -> ResultsView {
  wait_for_fit(access.analyst_reading(caller), id)
  database.read(request, state => view(state, access.analyst_reading(caller), id))
}

pub fn view(state: State, analyst: Analyst, id: Str) -> ResultsView {
  (study, results) = analyst.results(state, id)
  counts = results.counts
  ResultsView {
    invited: state.invitations.count_under(analyst.key(id)),
    responses: state.responses.count_under(analyst.key(id)),
    used: counts.used,
    excluded: counts.excluded(),
    excluded_for: Reasons {
      incomplete: counts.incomplete,
      failed_attention: counts.failed_attention,
      too_fast: counts.too_fast,
    },
    choices_fitted: results.model.choice_count,
    log_likelihood: results.model.fit.log_likelihood,
    features: results.model.report(study.design.features),
  }
}

pub type Competitors = List<Named> where 2 <= it.size <= 100
pub data Market is Json { offers: Competitors, segments: SegmentCount? = none }

pub data ShareView { offer: Named, share: F64, standard_error: F64, by_segment: List<F64>? }
pub data PredictionsView is Json { shares: List<ShareView> }

fn predict(caller: SignedIn<Text>, request: Request, id: Str, market: Market) -> PredictionsView {
  if market.segments is none { wait_for_fit(access.analyst_reading(caller), id) }
  database.read(request, state => shares(state, access.analyst_reading(caller), id, market))
}

pub fn shares(state: State, analyst: Analyst, id: Str, market: Market) -> PredictionsView {
  features = analyst.study(state, id).design.features
  PredictionsView {
    shares: if market.segments is some(count) {
      split_shares(analyst.split(state, id, count), features, market)
    } else {
      (_, results) = analyst.results(state, id)
      pooled_shares(results.model, features, market)
    },
  }
}

fn pooled_shares(model: Model, features: [Feature], market: Market) -> List<ShareView> {
  competing = market.parse(features)
  predictions = model.predict(features, competing) catch NotShown(at) {
    fail level_not_shown(at.offer, features[at.feature], "no used response was shown this level")
  }

  List.filled_by(competing.size, at => share_view(features, competing[at], predictions[at], none))
}

fn split_shares(found: Split, features: [Feature], market: Market) -> List<ShareView> {
  competing = market.parse(features)
  predictions = found.predict(features, competing) catch NotShownTo(at) {
    reason: error.Sentence = "no member of segment {at.segment} was shown this level"
    fail level_not_shown(at.offer, features[at.feature], reason)
  }

  List.filled_by(competing.size, at => {
    share_view(features, competing[at], predictions[at].overall, predictions[at].by_segment)
  })
}

fn Market.parse(self, features: [Feature]) -> List<Offer> {
  List.filled_by(@offers.size, at => offers.parse_offer(features, @offers[at], "offers[{at}]"))
}

fn level_not_shown(offer: Int, feature: Feature, reason: error.Sentence) -> error.Error {
  refusal = error.new(422, reason, code: "level_not_shown")
  error.with_field(refusal, "offers[{offer}].{feature.name}")
}

fn share_view(
  features: [Feature],
  offer: Offer,
  overall: Prediction,
  by_segment: List<F64>?,
) -> ShareView {
  Prediction { share, standard_error } = overall
  ShareView { offer: offers.name_offer(features, offer), share, standard_error, by_segment }
}

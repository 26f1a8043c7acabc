// The route by which an analyst splits a closed study's panel into segments.
import error
import json { Json }
import server/http { Request, SignedIn }
import server/private_rows { Private }
import server/verbs { Verbs }
import ./access { Analyst }
import ./model { FeatureReport }
import ./split { bic, min_members, SegmentCount }
import ./split_job
import ./state { database, SplitOutcome, State }
import ./waiting { wait_while }

pub fn add_routes(edit router: http.Router<Text>) {
  router.write("POST /studies/:id/segments", split_panel)
}

data SplitForm is Json { count: SegmentCount }

pub data SegmentView { number: Int, members: Int, size: F64, features: List<FeatureReport> }

pub data SplitView is Json {
  used: Int,
  log_likelihood: F64,
  bic: F64,
  pooled_bic: F64,
  segments: List<SegmentView>,
}

fn split_panel(caller: SignedIn<Text>, request: Request, id: Str, form: SplitForm) -> SplitView {
  (analyst, count) = (access.analyst_reading(caller), form.count)
  if analyst.split_outcome(database.state(), id, count) is none { start(caller, id, count) }
  wait_while(state => analyst.split_outcome(state, id, count) is some(:pending))
  database.read(request, state => view(state, analyst, id, count))
}

fn start(caller: SignedIn<Text>, id: Str, count: SegmentCount) {
  database.change(caller, (state, tx) => {
    analyst = access.analyst_writing(tx)
    if analyst.split_outcome(state, id, count) is not none { return }  // Another request just did.

    state.splits.insert((analyst.id(), id, count), Private(tx.user_id, SplitOutcome.pending))
    split_job.add(edit tx, analyst.key(id), count)
  })
}

pub fn view(state: State, analyst: Analyst, id: Str, count: SegmentCount) -> SplitView {
  found = match error.found(analyst.split_outcome(state, id, count)) {
    :found(found) => found
    :pending =>
      fail error.conflict("the panel is still being split, so try again soon", code: "fitting")
    :too_small => fail too_small()
  }

  (study, results) = analyst.results(state, id)
  (features, used) = (study.design.features, found.used())
  SplitView {
    used,
    log_likelihood: found.log_likelihood,
    bic: bic(features, count, used, found.log_likelihood),
    pooled_bic: bic(features, 1, used, results.model.fit.log_likelihood),
    segments: List.filled_by(found.segments.size, at => {
      segment = found.segments[at]
      SegmentView {
        number: at + 1,
        members: segment.members.size,
        size: segment.size(used),
        features: segment.model.report(features),
      }
    }),
  }
}

fn too_small() -> error.Error {
  refusal = error.new(
    422,
    "no split was found in which every segment has {min_members} members",
    code: "segment_too_small",
  )

  error.with_field(refusal, "count")
}

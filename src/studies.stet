// The routes by which an analyst sets up a study, opens it and closes it.
import error
import json { Json }
import server/http { Created, Reply, Request, Response, SignedIn }
import server/private_rows { Private }
import server/verbs { Verbs }
import ./access
import ./design { Design, OffersPerSet, SetCount }
import ./exclusions { ExclusionRules }
import ./features { Features, FeaturesOf, VisibleName }
import ./fit_job
import ./offers { Named }
import ./state { database }
import ./study { Status, Study }
import ./ties { KnownTies, Ties }

pub fn add_routes(edit router: http.Router<Text>) {
  router.write("POST /studies", create)
  router.read("GET /studies", list)
  router.read("GET /studies/:id", show)
  router.write("PUT /studies/:id", replace_draft)
  router.write("POST /studies/:id/open", open)
  router.write("POST /studies/:id/close", close)
  router.write("DELETE /studies/:id", delete)
}

type ForbiddenList = List<Named> where it.size <= 1_000

data StudyForm is Json {
  title: VisibleName,
  features: FeaturesOf<VisibleName>,
  forbidden: ForbiddenList = [],
  offers_per_set: OffersPerSet = 3,
  sets: SetCount = 8,
  exclusions: ExclusionRules = ExclusionRules {},
}

fn StudyForm.to_study(self) -> Study {
  claim if succeeds {
    result.design.features == features.to_saved(@features)
      and result.exclusions == @exclusions
      and features.have_distinct_names(result.design.features)
      and result.design.encodes(@forbidden)
  }

  listed = features.to_saved(@features)
  features.check_names(listed)
  forbidden = List.filled_by(@forbidden.size, at => {
    offers.parse_combination(listed, @forbidden[at], "forbidden[{at}]")
  })

  design = Design(listed, forbidden, @offers_per_set, @sets)
  Study { title: @title, design, exclusions: @exclusions }
}

data StudyView is Json {
  id: Text,
  title: Text,
  status: Status,
  features: Features,
  forbidden: List<Named>,
  offers_per_set: Int,
  sets: Int,
  exclusions: ExclusionRules,
}

fn view(id: Str, study: Study) -> StudyView {
  design = study.design
  StudyView {
    id,
    title: study.title,
    status: study.status,
    features: design.features,
    forbidden: design.forbidden.map(each => offers.name_combination(design.features, each)),
    offers_per_set: design.offers_per_set,
    sets: design.set_count,
    exclusions: study.exclusions,
  }
}

fn create(caller: SignedIn<Text>, request: Request, form: StudyForm) -> Response {
  sent = request.compute(() => form.to_study())
  ties = request.compute(() => Ties.of(sent.design))
  database.write(request, caller, (state, tx) => {
    id = tx.new_id()
    study = Study { ..sent, status: :draft }
    state.studies.insert(access.analyst_writing(tx).key(id), Private(tx.user_id, study))

    // Every other refusal comes before one for ties, and the quota's is left to `State.rules`.
    if not state.has_too_many_studies(tx.user_id) { ties.check() }
    Created(view(id, study)).respond()
  })
}

data Summary { id: Text, title: Text, status: Status }
data StudyList is Json { studies: List<Summary> }

// An analyst's quota of studies fits in one reply.
fn list(caller: SignedIn<Text>, request: Request) -> StudyList {
  database.read(request, state => {
    analyst = access.analyst_reading(caller)
    studies = state.studies.all().under(analyst.id()).keys().map(((_, id)) => {
      study = analyst.study(state, id)
      Summary { id, title: study.title, status: study.status }
    })

    StudyList { studies }
  })
}

fn show(caller: SignedIn<Text>, request: Request, id: Str) -> StudyView {
  database.read(request, state => view(id, access.analyst_reading(caller).study(state, id)))
}

fn replace_draft(caller: SignedIn<Text>, request: Request, id: Str, form: StudyForm) -> Response {
  edited = request.compute(() => form.to_study())
  ties = request.compute(() => Ties.of(edited.design))
  database.write(request, caller, (state, tx) => {
    analyst = access.analyst_writing(tx)
    analyst.study(state, id).check_is(:draft)
    ties.check()
    study = Study { ..edited, status: :draft }
    state.studies.put(analyst.key(id), Private(tx.user_id, study))
    http.json_of(200, view(id, study))
  })
}

fn open(caller: SignedIn<Text>, request: Request, id: Str) -> Response {
  known = ties_of_draft(caller, request, id)
  database.write(request, caller, (state, tx) => {
    analyst = access.analyst_writing(tx)
    var study = analyst.study(state, id)
    study.open(known)
    state.studies.put(analyst.key(id), Private(tx.user_id, study))
    http.json_of(200, view(id, study))
  })
}

// Returns none if there's no such draft. Refusing is left to the write, which may have a reply to
// repeat under an idempotency key.
fn ties_of_draft(caller: SignedIn<Text>, request: Request, id: Str) -> KnownTies? {
  study = database.read(
    request,
    state => access.analyst_reading(caller).study(state, id),
  ) catch error.Error { status: 404, .. } {
    return none
  }

  if study.status is not :draft { return none }
  request.compute(() => KnownTies(study.design))
}

fn close(caller: SignedIn<Text>, request: Request, id: Str) -> Response {
  database.write(request, caller, (state, tx) => {
    analyst = access.analyst_writing(tx)
    var study = analyst.study(state, id)
    study.check_is(:open)
    study.status = :closed
    fit_job.add(edit tx, analyst.key(id))
    state.studies.put(analyst.key(id), Private(tx.user_id, study))
    http.json_of(200, view(id, study))
  })
}

fn delete(caller: SignedIn<Text>, request: Request, id: Str) -> Response {
  database.write(request, caller, (state, tx) => {
    analyst = access.analyst_writing(tx)
    if analyst.study(state, id).status is :open {
      fail error.conflict("close the study before deleting it", code: "still_open")
    }

    state.remove_study(analyst.key(id))
    http.empty(204)
  })
}

// The routes by which an analyst sets up a study.
import json { Json }
import server/http { Created, Reply, Request, Response, SignedIn }
import server/private_rows { Private }
import server/verbs { Verbs }
import ./access
import ./design { Design, OffersPerSet, SetCount }
import ./features { Features, Name }
import ./offers { Named }
import ./state { database }
import ./study { Study }

pub fn add_routes(edit router: http.Router<Text>) {
  router.write("POST /studies", create)
  router.read("GET /studies/:id", show)
}

type ForbiddenList = List<Named> where it.size <= 1_000

data StudyForm is Json {
  title: Name,
  features: Features,
  forbidden: ForbiddenList = [],
  offers_per_set: OffersPerSet = 3,
  sets: SetCount = 8,
}

fn StudyForm.to_study(self) -> Study {
  features.check_names(@features)
  forbidden = List.filled_by(@forbidden.size, at => {
    offers.parse_combination(@features, @forbidden[at], "forbidden[{at}]")
  })

  Study { title: @title, design: Design(@features, forbidden, @offers_per_set, @sets) }
}

data StudyView is Json {
  id: Text,
  title: Text,
  features: Features,
  forbidden: List<Named>,
  offers_per_set: Int,
  sets: Int,
}

fn view(id: Str, study: Study) -> StudyView {
  design = study.design
  StudyView {
    id,
    title: study.title,
    features: design.features,
    forbidden: design.forbidden.map(each => offers.name_combination(design.features, each)),
    offers_per_set: design.offers_per_set,
    sets: design.set_count,
  }
}

fn create(caller: SignedIn<Text>, request: Request, form: StudyForm) -> Response {
  study = request.compute(() => form.to_study())
  database.write(request, caller, (state, tx) => {
    id = tx.new_id()
    state.studies.insert(access.analyst_writing(tx).key(id), Private(tx.user_id, study))
    Created(view(id, study)).respond()
  })
}

fn show(caller: SignedIn<Text>, request: Request, id: Str) -> StudyView {
  database.read(request, state => view(id, access.analyst_reading(caller).study(state, id)))
}

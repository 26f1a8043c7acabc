// The routes by which an analyst sets up a study.
import json { Json }
import server/http { Created, Reply, Request, Response, SignedIn }
import server/private_rows { Private }
import server/verbs { Verbs }
import ./access
import ./features { Features, Name }
import ./state { database }
import ./study { Study }

pub fn add_routes(edit router: http.Router<Text>) {
  router.write("POST /studies", create)
  router.read("GET /studies/:id", show)
}

data StudyForm is Json { title: Name, features: Features }
data StudyView is Json { id: Text, title: Text, features: Features }

fn view(id: Str, study: Study) -> StudyView {
  StudyView { id, title: study.title, features: study.features }
}

fn create(caller: SignedIn<Text>, request: Request, form: StudyForm) -> Response {
  features.check_names(form.features)
  study = Study { title: form.title, features: form.features }
  database.write(request, caller, (state, tx) => {
    id = tx.new_id()
    state.studies.insert(access.analyst_writing(tx).key(id), Private(tx.user_id, study))
    Created(view(id, study)).respond()
  })
}

fn show(caller: SignedIn<Text>, request: Request, id: Str) -> StudyView {
  database.read(request, state => view(id, access.analyst_reading(caller).study(state, id)))
}

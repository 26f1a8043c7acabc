// The routes by which an analyst invites panelists, and follows them.
import codec
import json { Json }
import random
import server/auth
import server/http { Created, Reply, Request, Response, SignedIn }
import server/private_rows { Private }
import server/verbs { Verbs }
import ./access { Analyst }
import ./exclusions { Verdict }
import ./questionnaire
import ./response { Progress }
import ./split { SegmentCount, Split }
import ./state { database, Invitation, PanelistKey, State }

pub fn add_routes(edit router: http.Router<Text>) {
  router.write("POST /studies/:id/panelists", invite)
  router.read("GET /studies/:id/panelists", list)
}

type Label = Text where it.char_count() <= 200
data InvitationForm is Json { label: Label = "" }

// A panelist who started has a verdict once the study has its results.
pub data PanelistView is Json {
  id: Text,
  label: Text,
  progress: Progress,
  verdict: Verdict? = none,
  segment: Int? = none,
}

// The reply has the panelist's token, and that's the only time it's shown.
fn invite(caller: SignedIn<Text>, request: Request, id: Str, form: InvitationForm) -> Response {
  study = database.read(request, state => access.analyst_reading(caller).study(state, id))
  study.check_is(:open)

  // An open study's design can't change, so this can be done before the write.
  seed = Random.below(Int.max_value())
  sets = request.compute(() => {
    var rng = random.new(seed)
    questionnaire.build(study.design, edit rng)
  })

  token = auth.new_token()
  invitation = Invitation {
    label: form.label,
    token_hash: codec.hex(token.hash),
    questionnaire: sets,
  }

  reply = database.write(request, caller, (state, tx) => {
    analyst = access.analyst_writing(tx)
    analyst.study(state, id).check_is(:open)
    panelist_id = tx.new_id()
    state.invitations.insert((analyst.id(), id, panelist_id), Private(tx.user_id, invitation))
    Created(PanelistView { id: panelist_id, label: form.label, progress: :invited }).respond()
  })

  reply.with_token("token", token)
}

pub type PageSize = Int where 1 <= it <= 200

pub data PageQuery is http.Query {
  from: Text = "",
  limit: PageSize = 50,
  segments: SegmentCount? = none,
}

pub data PanelistPage { panelists: List<PanelistView>, next: Text? }
PanelistPage is Json { writes_null = true }

fn list(caller: SignedIn<Text>, request: Request, id: Str, query: PageQuery) -> PanelistPage {
  database.read(request, state => page_of(state, access.analyst_reading(caller), id, query))
}

pub fn page_of(state: State, analyst: Analyst, id: Str, query: PageQuery) -> PanelistPage {
  _ = analyst.study(state, id)
  found = query.segments.map(count => analyst.split(state, id, count))
  rows = state.invitations.all().under(analyst.key(id))
  page = rows.page(query.from, query.limit, (key, _) => key)
  PanelistPage {
    panelists: page.items.map(key => view(state, analyst, key, found)),
    next: page.next,
  }
}

fn view(state: State, analyst: Analyst, key: PanelistKey, found: Split?) -> PanelistView {
  invitation = analyst.read(state.invitations.get(key))
  so_far = state.responses.get(key).map(row => analyst.read(some(row)))
  progress = response.progress(so_far, invitation.questionnaire.sets.size)
  verdict = state.verdicts.get(key).map(row => analyst.read(some(row)))
  segment = found?.number_of(key.2)
  PanelistView { id: key.2, label: invitation.label, progress, verdict, segment }
}

import tasks
import server/scenarios
import ./sample_forms { kettles }
import ./scenes {
  ask_close, ask_open, close_study, create_draft, open_study, refusal, sign_up, with_server,
}

test "panelists are invited only while the study is open" with scenarios {
  with_server(() => {
    ann = sign_up("ann")
    path = create_draft(ann, kettles)
    expect refusal(ann.post("{path}/panelists", `{}`)) == "409 not_open"

    _ = ask_open(ann, path)
    invited = ann.post("{path}/panelists", `{"label":"pat"}`)
    expect invited.status() == 201
    listed = ann.get("{path}/panelists")
    expect listed.text_at("panelists.0.label") == "pat"
    expect not listed.contains(invited.text_at("token"))

    close_study(ann, path)
    expect refusal(ann.post("{path}/panelists", `{}`)) == "409 not_open"
  })
}

test "a study's panelists are listed in pages" with scenarios {
  with_server(() => {
    ann = sign_up("ann")
    (path, other) = (open_study(ann), open_study(ann))
    for study in [path, other, path, path] { _ = ann.post("{study}/panelists", `{}`) }

    first = ann.get("{path}/panelists?limit=2")
    second = ann.get("{path}/panelists?limit=2&from={first.text_at("next")}")
    expect first.int_at("panelists.size") == 2 and second.int_at("panelists.size") == 1
    expect second.json_at("next") == "null"
  })
}

test "panelists can share a label, and a page has 50 of them by default" with scenarios {
  with_server(() => {
    ann = sign_up("ann")
    path = "{open_study(ann)}/panelists"
    invited = List.filled_by(51, _ => ann.post(path, `{"label":"pat"}`))
    for field in ["id", "token"] {
      expect Set.of(invited.map(reply => reply.text_at(field))).size == 51
    }

    first = ann.get(path)
    second = ann.get("{path}?from={first.text_at("next")}")
    expect first.int_at("panelists.size") == 50 and second.int_at("panelists.size") == 1
    expect second.json_at("next") == "null"
    for limit in [0, 201] { expect ann.get("{path}?limit={limit}").status() == 400 }
  })
}

test "an invitation that races with closing is either listed or refused" with scenarios {
  with_server(() => {
    ann = sign_up("ann")
    study = open_study(ann)
    statuses = simulate(only: [], () => tasks.map_index(2, i => {
      (if i == 0 { ann.post("{study}/panelists", `{}`) } else { ask_close(ann, study) }).status()
    }))

    expect statuses[1] == 200
    expect (statuses[0], ann.get("{study}/results").int_at("invited")) is (201, 1) | (409, 0)
  })
}

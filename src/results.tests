import json
import tasks
import server/scenarios { wait }
import ./scenes {
  answer_all, invite, kettles_with_exclusions, open_study, pick, refusal, sign_up, with_server,
}

test "every response is counted as used or excluded, once the study closes" with scenarios {
  with_server(() => {
    ann = sign_up("ann")
    study = open_study(ann, kettles_with_exclusions(`{"min_seconds": 20}`))
    answer_all(invite(ann, study, "used"), pause: 5s)
    answer_all(invite(ann, study, "used"), pause: 5s)
    _ = invite(ann, study, "absent")
    _ = invite(ann, study, "incomplete").post("/survey/start", "")

    // The time runs from the start, and not from the invitation.
    hasty = invite(ann, study, "too_fast")
    wait(1h)
    answer_all(hasty, pause: 3s)

    careless = invite(ann, study, "failed_attention")
    _ = careless.post("/survey/start", "")
    for set in 1..=5 { _ = pick(careless, set, 1) }

    expect refusal(ann.get("{study}/results")) == "409 not_closed"
    expect not ann.get("{study}/panelists").contains("verdict")

    _ = ann.post("{study}/close", "")
    results = ann.get("{study}/results")
    expect ["invited", "responses", "used", "excluded", "choices_fitted"].map(
      name => results.int_at(name)
    ) == [6, 5, 2, 3, 8]
    expect results.json_at("excluded_for") == `{"incomplete":1,"failed_attention":1,"too_fast":1}`

    for panelist in json.parse(ann.get("{study}/panelists").body).at("panelists").items() {
      expect (panelist.at("verdict").opt_text() else "absent") == panelist.at("label").text()
    }
  })
}

test "the feature that decides every choice matters most" with scenarios {
  with_server(() => {
    ann = sign_up("ann")
    study = open_study(ann)
    for _ in 0..10 { answer_all(invite(ann, study)) }
    _ = ann.post("{study}/close", "")

    warranty = json.parse(ann.get("{study}/results").json_at("features.1"))
    expect warranty.at("importance").float() > 0.7
    scores = [0, 1, 2].map(level => warranty.at("levels").item(level).at("score").float())

    // Every set has the longest warranty, so the choices don't rank the other two.
    expect scores[0] < 0.0 and scores[1] < 0.0 and scores[2] > 2.0
  })
}

test "a study with no responses has results, but no scores" with scenarios {
  with_server(() => {
    ann = sign_up("ann")
    study = open_study(ann)
    _ = ann.post("{study}/close", "")
    results = ann.get("{study}/results")
    expect results.int_at("responses") == 0 and results.json_at("features.0.importance") == "null"
    expect results.json_at("features.0.levels.0")
      == `{"name":"free","times_shown":0,"score":null,"standard_error":null}`
  })
}

test "a last choice that races with closing is used exactly if it was accepted" with scenarios {
  with_server(() => {
    ann = sign_up("ann")
    study = open_study(ann, kettles_with_exclusions(`{"failed_attention": false}`))
    pat = invite(ann, study)
    _ = pat.post("/survey/start", "")
    for set in 1..=4 { _ = pick(pat, set, 1) }
    replies = simulate(only: [], () => tasks.map_index(2, i => {
      if i == 0 { pick(pat, 5, 1) } else { ann.post("{study}/close", "") }
    }))

    results = ann.get("{study}/results")
    expect (replies[0].status(), results.int_at("used"), results.int_at("excluded")) is (200, 1, 0)
      | (409, 0, 1)
  })
}

test "whatever fails, an accepted choice is kept and a closed study gets results" with scenarios {
  with_server(() => {
    ann = sign_up("ann")
    study = open_study(ann, kettles_with_exclusions(`{"failed_attention": false}`))
    pat = invite(ann, study)
    _ = pat.post("/survey/start", "")
    for set in 1..=4 { _ = pick(pat, set, 1) }
    last_choice = simulate(() => {
      reply = pick(pat, 5, 1)
      _ = ann.post("{study}/close", "")
      wait(1s)
      reply
    })

    if ann.get(study).text_at("status") == "open" { _ = ann.post("{study}/close", "") }
    results = ann.get("{study}/results")
    expect results.int_at("used") + results.int_at("excluded") == 1
    if last_choice.end is :status(200) { expect results.int_at("used") == 1 }
  })
}

test "a study can be deleted while it's being fitted" with scenarios {
  with_server(() => {
    ann = sign_up("ann")
    (study, next) = (open_study(ann), open_study(ann))
    answer_all(invite(ann, study))
    simulate(only: [], () => {
      _ = ann.post("{study}/close", "")
      expect ann.delete(study).status() == 204
    })

    expect ann.get("{study}/results").status() == 404
    _ = ann.post("{next}/close", "")
    expect ann.get("{next}/results").status() == 200
  })
}

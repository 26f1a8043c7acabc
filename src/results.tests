import json
import tasks
import server/scenarios { wait }
import ./forms { FeatureForm, Form, named, RulesForm }
import ./sample_forms { kettles, shop, two_kettles, with_check, without_check }
import ./scenes {
  answer, ask_close, ask_create, ask_shares, close_study, first_offer, invite, longest_warranty,
  number_at, open_study, pick, refusal, sign_up, with_server,
}

test "every response is counted as used or excluded, once the study closes" with scenarios {
  with_server(() => {
    ann = sign_up("ann")
    study = open_study(ann, Form { ..kettles, exclusions: RulesForm { min_seconds: 20 } })
    answer(invite(ann, study, "used"), longest_warranty, pause: 5s)
    answer(invite(ann, study, "used"), longest_warranty, pause: 5s)
    _ = invite(ann, study, "absent")
    _ = invite(ann, study, "incomplete").post("/survey/start", "")

    // The time runs from the start, and not from the invitation.
    hasty = invite(ann, study, "too_fast")
    wait(1h)
    answer(hasty, longest_warranty, pause: 3s)

    // It ends at the last choice, whatever the panelist sends afterward.
    wait(1h)
    expect hasty.post("/survey/start", "").status() == 200 and pick(hasty, 5, 1).status() == 409

    answer(invite(ann, study, "failed_attention"), first_offer)

    expect refusal(ann.get("{study}/results")) == "409 not_closed"
    expect not ann.get("{study}/panelists").contains("verdict")

    close_study(ann, study)
    results = ann.get("{study}/results")
    expect ["invited", "responses", "used", "excluded", "choices_fitted"].map(
      name => results.int_at(name)
    ) == [6, 5, 2, 3, 6]
    expect results.json_at("excluded_for") == `{"incomplete":1,"failed_attention":1,"too_fast":1}`

    for panelist in json.parse(ann.get("{study}/panelists").body).at("panelists").items() {
      expect (panelist.at("verdict").opt_text() else "absent") == panelist.at("label").text()
    }
  })
}

test "the feature that decides every choice matters most" with scenarios {
  with_server(() => {
    ann = sign_up("ann")

    // With nothing forbidden, a set has each warranty once, so there's never a tie to break.
    study = open_study(ann, Form { ..kettles, forbidden: [] })
    for _ in 0..10 { answer(invite(ann, study), longest_warranty) }
    close_study(ann, study)

    warranty = json.parse(ann.get("{study}/results").json_at("features.1"))
    expect warranty.at("importance").float() > 0.7
    scores = [0, 1, 2].map(level => warranty.at("levels").item(level).at("score").float())

    // Every set has the longest warranty, so the choices don't rank the other two.
    expect scores[0] < 0.0 and scores[1] < 0.0 and scores[2] > 2.0
  })
}

test "features that only break ties matter less" with scenarios {
  with_server(() => {
    ann = sign_up("ann")
    study = open_study(ann)
    for _ in 0..10 { answer(invite(ann, study), longest_warranty) }
    close_study(ann, study)

    features = json.parse(ann.get("{study}/results").body).at("features")
    expect [0, 1, 2].find_max_by(at => features.item(at).at("importance").float()) == 1
    scores = [0, 1, 2].map(level => features.item(1).at("levels").item(level).at("score").float())
    expect scores[0] < 0.0 and scores[1] < 0.0 and scores[2] > 2.0
  })
}

test "a study with no responses has results, but no scores" with scenarios {
  with_server(() => {
    ann = sign_up("ann")
    study = open_study(ann)
    close_study(ann, study)
    results = ann.get("{study}/results")
    expect results.int_at("responses") == 0 and results.json_at("features.0.importance") == "null"
    expect results.json_at("features.0.levels.0")
      == `{"name":"free","times_shown":0,"score":null,"standard_error":null}`
  })
}

test "a last choice that races with closing is used exactly if it was accepted" with scenarios {
  with_server(() => {
    ann = sign_up("ann")
    study = open_study(ann, Form { ..kettles, exclusions: without_check })
    pat = invite(ann, study)
    answer(pat, first_offer, through: 4)
    replies = simulate(only: [], () => tasks.map_index(2, i => {
      if i == 0 { pick(pat, 5, 1) } else { ask_close(ann, study) }
    }))

    results = ann.get("{study}/results")
    expect (replies[0].status(), results.int_at("used"), results.int_at("excluded")) is (200, 1, 0)
      | (409, 0, 1)
  })
}

test "a request for results waits for the fit, whatever else is being saved" with scenarios {
  with_server(() => {
    ann = sign_up("ann")
    (study, other) = (open_study(ann), open_study(ann))
    answer(invite(ann, study), longest_warranty)
    statuses = simulate(only: [], () => tasks.map_index(3, i => match i {
      0 => {
        close_study(ann, study)
        ann.get("{study}/results").status()
      }
      1 => ask_close(ann, other).status()
      else => {
        for _ in 0..3 { _ = ask_create(ann, kettles) }
        200
      }
    }))

    expect statuses == [200, 200, 200]
  })
}

test "whatever fails, an accepted choice is kept and a closed study gets results" with scenarios {
  with_server(() => {
    ann = sign_up("ann")
    study = open_study(ann, Form { ..kettles, exclusions: without_check })
    pat = invite(ann, study)
    answer(pat, first_offer, through: 4)
    last_choice = simulate(() => {
      reply = pick(pat, 5, 1)
      _ = ask_close(ann, study)
      wait(1s)
      reply
    })

    if ann.get(study).text_at("status") == "open" { close_study(ann, study) }
    results = ann.get("{study}/results")
    expect results.int_at("used") + results.int_at("excluded") == 1
    if last_choice.end is :status(200) { expect results.int_at("used") == 1 }
  })
}

test "a study can be deleted while it's being fitted" with scenarios {
  with_server(() => {
    ann = sign_up("ann")
    (study, next) = (open_study(ann), open_study(ann))
    answer(invite(ann, study), longest_warranty)
    simulate(only: [], () => {
      close_study(ann, study)
      expect ann.delete(study).status() == 204
    })

    expect ann.get("{study}/results").status() == 404
    close_study(ann, next)
    expect ann.get("{next}/results").status() == 200
  })
}

test "competing offers get shares once the study has closed" with scenarios {
  with_server(() => {
    ann = sign_up("ann")
    study = open_study(ann)
    for _ in 0..5 { answer(invite(ann, study), longest_warranty) }
    expect refusal(ask_shares(ann, study, two_kettles)) == "409 not_closed"

    close_study(ann, study)
    longer = json.parse(ask_shares(ann, study, two_kettles).json_at("shares.1"))
    expect longer.at("offer").at("warranty").text() == "5 years"
      and longer.at("share").float() > 0.9

    var market = copy two_kettles
    for level in ["9 years", "", "9".repeat(201)] {
      market[1]["warranty"] = level
      expect refusal(ask_shares(ann, study, market)) == "422 unknown_name"
    }

    no_delivery = named([("price", "$40"), ("warranty", "5 years")])
    partial = ask_shares(ann, study, [two_kettles[0], no_delivery])
    expect refusal(partial) == "422 missing_feature"
    expect partial.text_at("field") == "offers[1].delivery"
    expect ask_shares(ann, study, []).status() == 400
  })
}

test "a study of three sets repeats the first, and predicts for an offer that it forbids"
    with scenarios {
  with_server(() => {
    ann = sign_up("ann")
    form = Form { ..shop, sets: 3, exclusions: with_check }
    study = open_study(ann, form.forbidding([("warranty", "5y"), ("price", "$30")]))
    for _ in 0..50 {
      var sets = List<List<Named>>()
      answer(invite(ann, study), set => {
        sets.push(set.offers)
        longest_warranty(set)
      })

      for at, offer in sets[3] { expect sets[0].has(offer) and sets[0][at] != offer }
    }

    close_study(ann, study)
    expect ann.get("{study}/results").int_at("choices_fitted") == 100
    forbidden =
      named([("brand", "Acme"), ("delivery", "free"), ("warranty", "5y"), ("price", "$30")])
    reply = ask_shares(ann, study, [forbidden, forbidden])
    for at in 0..2 {
      expect number_at(reply, "shares.{at}.share") == 0.5
      expect number_at(reply, "shares.{at}.standard_error") == 0.0
    }
  })
}

test "a prediction is refused for each level that no used response was shown" with scenarios {
  with_server(() => {
    // Two sets of two can only show four of these levels.
    ann = sign_up("ann")
    features = [FeatureForm { name: "size", levels: List.filled_by(9, size => "{size}") }]
    study =
      open_study(ann, Form { features, offers_per_set: 2, sets: 2, exclusions: without_check })
    var seen = List<Text>()
    answer(invite(ann, study), set => {
      for offer in set.offers { seen.push(offer["size"]) }
      first_offer(set)
    })

    // These see other levels, but are excluded.
    for _ in 0..5 { answer(invite(ann, study), first_offer, through: 1) }

    close_study(ann, study)
    for size in 0..9 {
      market = [seen[0], "{size}"].map(level => named([("size", level)]))
      reply = ask_shares(ann, study, market)
      if seen.has("{size}") {
        expect reply.status() == 200
      } else {
        expect refusal(reply) == "422 level_not_shown"
          and reply.text_at("field") == "offers[1].size"
      }
    }
  })
}

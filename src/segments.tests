import json
import tasks
import server/scenarios { Reply, TestClient, kill, stored_rows, wait }
import ./fans { fans_choice, study_of_fans }
import ./forms { Form, Named, named }
import ./sample_forms { colors, shop, shop_market, short_shop, with_check }
import ./scenes {
  answer, ask_close, ask_shares, ask_split, close_study, first_offer, invite, number_at, refusal,
  sign_up, with_server,
}

// An open study with 60 Acme fans and 40 Bolt fans, and 13 others who won't be used.
fn mixed_study(analyst: TestClient) -> Text {
  study = study_of_fans(analyst, 40, 60, Form { ..shop, exclusions: with_check })
  for _ in 0..5 {
    answer(invite(analyst, study, "careless"), first_offer)
    answer(invite(analyst, study, "quitter"), first_offer, through: 5)
  }

  for _ in 0..3 { _ = invite(analyst, study, "absent") }
  study
}

test "the used responses are split into their camps, and no other answer changes" with scenarios {
  with_server(() => {
    ann = sign_up("ann")
    study = mixed_study(ann)
    close_study(ann, study)
    before = plain_answers(ann, study)
    expect not before.any(answer => answer.contains("segment"))

    reply = ask_split(ann, study, 2)
    expect reply.status() == 200
    expect reply.int_at("used") == 100 and reply.int_at("segments.size") == 2
    expect (number_at(reply, "bic") - 214.0).abs() < 2.0 and number_at(reply, "pooled_bic") > 1170.0
    for at, members in [60, 40] {
      expect reply.int_at("segments.{at}.number") == at + 1
      expect reply.int_at("segments.{at}.members") == members
      expect number_at(reply, "segments.{at}.size") == F64(members) / 100.0
      expect number_at(reply, "segments.{at}.features.0.levels.{at}.score") > 3.0
    }

    shares = ask_shares(ann, study, shop_market, segments: 2)
    bolts = [("share", 0.4), ("standard_error", 0.05), ("by_segment.0", 0.0), ("by_segment.1", 1.0)]
    for (name, value) in bolts {
      expect (number_at(shares, "shares.1.{name}") - value).abs() < 0.01
    }

    expect (number_at(ask_shares(ann, study, shop_market), "shares.1.share") - 0.25).abs() < 0.04

    expect_fans_listed(ann, study)
    expect plain_answers(ann, study) == before
  })
}

fn expect_fans_listed(analyst: TestClient, study: Str) {
  var from: Text = "", listed = 0
  loop {
    page = json.parse(analyst.get("{study}/panelists?segments=2&limit=30&from={from}").body)
    for panelist in page.at("panelists").items() {
      camp = ["Acme", "Bolt"].find_where(brand => brand == panelist.at("label").text())
      expect panelist.at("segment").opt_int() == camp.map(at => at + 1)
      listed += 1
    }

    from = page.at("next").opt_text() else break
  }

  expect listed == 113
}

fn plain_answers(analyst: TestClient, study: Str) -> List<Text> {
  [
    analyst.get("{study}/results").body,
    ask_shares(analyst, study, shop_market).body,
    analyst.get("{study}/panelists?limit=200").body,
  ]
}

test "a segment needs ten members" with scenarios {
  (bolt, acme, count) = each((9, 60, 2), (10, 10, 3), (0, 0, 2), (0, 0, 5))
  with_server(() => {
    ann = sign_up("ann")
    study = study_of_fans(ann, bolt, acme)
    close_study(ann, study)
    for _ in 0..2 {
      reply = ask_split(ann, study, count)
      expect refusal(reply) == "422 segment_too_small" and reply.text_at("field") == "count"
      expect_not_segmented(ann, study, count)
    }
  })
}

test "of two equal camps, the first is that of the first panelist" with scenarios {
  with_server(() => {
    ann = sign_up("ann")
    study = study_of_fans(ann, 10, 10)
    close_study(ann, study)
    expect ann.get("{study}/panelists").text_at("panelists.0.label") == "Bolt"
    expect number_at(ask_split(ann, study, 2), "segments.0.features.0.levels.1.score") > 3.0
  })
}

// The replies of each route that takes a count.
fn ask_each_route(analyst: TestClient, study: Str, count: Int) -> List<Reply> {
  [
    ask_split(analyst, study, count),
    ask_shares(analyst, study, shop_market, segments: count),
    analyst.get("{study}/panelists?segments={count}"),
  ]
}

test "segments are for an analyst's own closed study, and number 2 to 5" with scenarios {
  with_server(() => {
    (ann, bo) = (sign_up("ann"), sign_up("bo"))
    study = mixed_study(ann)
    for reply in ask_each_route(ann, study, 2) { expect refusal(reply) == "409 not_closed" }

    close_study(ann, study)
    expect ask_split(ann, study, 2).status() == 200
    for reply in ask_each_route(bo, study, 2) { expect reply.status() == 404 }
    for count in [-2, 0, 1, 6] {
      for reply in ask_each_route(ann, study, count) { expect reply.status() == 400 }
    }
  })
}

fn expect_not_segmented(analyst: TestClient, study: Str, count: Int) {
  expect refusal(ask_shares(analyst, study, shop_market, segments: count)) == "409 not_segmented"
  expect refusal(analyst.get("{study}/panelists?segments={count}")) == "409 not_segmented"
}

test "using a split doesn't start one" with scenarios {
  with_server(() => {
    ann = sign_up("ann")
    study = study_of_fans(ann, 10, 10)
    close_study(ann, study)
    for _ in 0..2 {
      expect_not_segmented(ann, study, 2)
      wait(1m)
    }

    expect ask_split(ann, study, 2).status() == 200
    expect_not_segmented(ann, study, 3)
  })
}

test "a null or empty count is none, and a missing split is refused before an unknown name"
    with scenarios {
  with_server(() => {
    ann = sign_up("ann")
    study = study_of_fans(ann, 20, 20, Form { ..shop, sets: 8, exclusions: with_check })
    close_study(ann, study)
    plain = ask_shares(ann, study, shop_market)
    with_null = "\{\"segments\": null, \"offers\": {json.encode(shop_market)}}"
    expect plain.status() == 200 and ann.post("{study}/predictions", with_null).body == plain.body
    expect ann.get("{study}/panelists?segments=").body == ann.get("{study}/panelists").body

    var market = copy shop_market
    market[0]["brand"] = "Zed"
    expect refusal(ask_shares(ann, study, market, segments: 2)) == "409 not_segmented"
    expect ask_split(ann, study, 2).int_at("used") == 40
    unknown = ask_shares(ann, study, market, segments: 2)
    expect refusal(unknown) == "422 unknown_name" and unknown.text_at("field") == "offers[0].brand"
  })
}

test "a split doesn't predict for a level that one of its segments wasn't shown" with scenarios {
  with_server(() => {
    ann = sign_up("ann")
    study = study_of_fans(ann, 40, 0, colors)
    var acme_fans = 0
    while acme_fans < 30 {
      has_finished = answer(invite(ann, study), set => {
        if set.offers.any(offer => offer["color"] == "c15") {
          none
        } else {
          fans_choice("Acme", set)
        }
      })

      if has_finished { acme_fans += 1 }
    }

    close_study(ann, study)
    reply = ask_split(ann, study, 2)
    expect reply.int_at("segments.0.members") == 40 and reply.int_at("segments.1.members") == 30
    expect reply.json_at("segments.1.features.1.levels.14")
      == `{"name":"c15","times_shown":0,"score":null,"standard_error":null}`

    var market: List<Named> = [
      named([("brand", "Acme"), ("color", "c1")]),
      named([("brand", "Bolt"), ("color", "c15")]),
    ]
    refused = ask_shares(ann, study, market, segments: 2)
    expect refusal(refused) == "422 level_not_shown"
      and refused.text_at("field") == "offers[1].color"
    expect refused.text_at("message").contains("segment 2")
    expect ask_shares(ann, study, market).status() == 200
    market[1]["color"] = "c14"
    expect ask_shares(ann, study, market, segments: 2).status() == 200
  })
}

test "every request for a count gets the same split" with scenarios {
  with_server(() => {
    ann = sign_up("ann")
    study = study_of_fans(ann, 10, 10, short_shop)
    close_study(ann, study)
    replies = simulate(only: [], () => tasks.map([2, 2, 3], count => ask_split(ann, study, count)))
    expect replies.map(reply => reply.status()) == [200, 200, 422]
    expect replies[1].body == replies[0].body

    _ = ask_split(ann, study, 4)
    kill()
    scenarios.start([])
    expect ask_split(ann, study, 2).body == replies[0].body
    expect ask_split(ann, study, 3).body == replies[2].body
  })
}

test "whatever fails, asking again gives a split, and one that was given is kept" with scenarios {
  set_time_limit(120s)
  with_server(() => {
    ann = sign_up("ann")
    study = study_of_fans(ann, 10, 10, short_shop)
    first = simulate(() => {
      _ = ask_close(ann, study)
      ask_split(ann, study, 2)
    })

    if ann.get(study).text_at("status") == "open" { close_study(ann, study) }
    again = ask_split(ann, study, 2)
    expect again.status() == 200 and again.int_at("used") == 20
    if first.end is :status(200) { expect again.body == first.body }
  })
}

test "deleting a study or its analyst during a split leaves nothing of it" with scenarios {
  leaves = each(false, true)
  with_server(() => {
    ann = sign_up("ann")
    study = study_of_fans(ann, 10, 10, short_shop)
    close_study(ann, study)
    expect has_trace(study)
    statuses = simulate(only: [], () => tasks.map_index(2, i => {
      if i == 0 { return ask_split(ann, study, 2).status() }
      ann.delete(if leaves { "/me" } else { study }).status()
    }))

    expect statuses[0] is 200 | 404 or (leaves and statuses[0] == 401)
    expect statuses[1] == 204
    wait(1h)
    expect not has_trace(study)
  })
}

// With no panel, a run is short enough to try many more orders.
test "requests for a split can race with each other, the fit and a deletion" with scenarios {
  with_server(() => {
    ann = sign_up("ann")
    study = study_of_fans(ann, 0, 0, short_shop)
    statuses = simulate(only: [], () => {
      close_study(ann, study)
      tasks.map_index(
        3,
        i => (if i < 2 { ask_split(ann, study, 2) } else { ann.delete(study) }).status(),
      )
    })

    expect statuses is [404 | 422, 404 | 422, 204]
    wait(1m)
    expect not has_trace(study)
  })
}

// Whether any stored row mentions the study.
fn has_trace(study: Str) -> Bool {
  id = study.trim_prefix("/studies/")
  stored_rows().any(row => row.key.contains(id) or row.value.contains(id))
}

// Tests of the server as a whole. Most of them find each route by themselves.
import server/access_test { Customer }
import server/request_search
import server/scenarios { TestClient, anonymous, day, wait }
import server/two_worlds
import ./fans { study_of_fans }
import ./forms { Form }
import ./sample_forms { kettles, shop_market, short_shop, two_kettles }
import ./scenes {
  answer, ask_create, ask_replace, ask_shares, ask_split, close_study, create_draft, first_offer,
  invite, log_in, longest_warranty, open_study, path_of, refusal, sign_up, with_server,
}

const two_forbidden = kettles.forbidding([("delivery", "free"), ("price", "$30")])

// Creates one customer, which is an analyst and their panelists. If a test below can't make a route
// work, send that route a request here.
fn set_up_customer(name: Str) -> Customer {
  (analyst, spare) = (sign_up(name), log_in(name))
  form = Form { ..two_forbidden, title: "Kettles for {name}" }
  _ = ask_replace(analyst, create_draft(analyst, form), form)
  study = open_study(analyst, form)
  panelist = invite(analyst, study, "friend of {name}")
  answer(panelist, first_offer, through: 1)
  yet_to_start = invite(analyst, study, "cousin of {name}")

  finished = open_study(analyst, form)
  answer(invite(analyst, finished, "neighbor of {name}"), longest_warranty)
  close_study(analyst, finished)
  expect ask_shares(analyst, finished, two_kettles).status() == 200
  expect refusal(ask_split(analyst, finished, 2)) == "422 segment_too_small"
  Customer {
    people: [analyst, panelist, yet_to_start],
    refused: [(panelist, "/studies/*"), (yet_to_start, "/studies/*")],
    leavers: [(spare, spare.new_request("POST", "/logout", ""))],
  }
}

// The search for requests does without this, since so many panelists would crowd out the rest.
fn set_up_with_segments(name: Str) -> Customer {
  customer = set_up_customer(name)
  analyst = customer.people[0]
  form = short_shop.with_feature(0, "brand", ["Acme", "Bolt", "Crest of {name}"])
  study = study_of_fans(analyst, 10, 10, form)
  close_study(analyst, study)
  expect ask_split(analyst, study, 2).status() == 200
  expect analyst.get("{study}/panelists?segments=2").status() == 200
  expect ask_shares(analyst, study, shop_market, segments: 2).status() == 200
  customer
}

// This notes that no request worked with two `forbidden` or two `offers`. It fills those lists with
// names that it makes up, and not with the set-up's, so the server rightly refuses them. The next
// test tries those lists by hand.
test "each route keeps analysts apart" with scenarios {
  set_time_limit(5m)
  access_test.run(with_server, set_up_with_segments)
}

test "a list of combinations or offers is no way into another analyst's study" with scenarios {
  with_server(() => {
    (ann, bo) = (sign_up("ann"), sign_up("bo"))
    anns_draft = create_draft(ann, two_forbidden)
    anns_closed = open_study(ann, two_forbidden)
    answer(invite(ann, anns_closed), longest_warranty)
    close_study(ann, anns_closed)
    (draft, shares) = (ann.get(anns_draft), ask_shares(ann, anns_closed, two_kettles))
    expect draft.int_at("forbidden.size") == 2 and shares.int_at("shares.size") == 2

    // Requests that work for Ann get what they would if her studies didn't exist.
    missing = ask_replace(bo, "/studies/missing", two_forbidden)
    expect missing.status() == 404
    expect ask_replace(bo, anns_draft, Form { ..two_forbidden, title: "Bo's" }).body == missing.body
    expect ask_shares(bo, anns_closed, two_kettles).body == missing.body

    // In Bo's own study, a second item can't name a level that only Ann has.
    bos_kettles = Form { ..kettles, forbidden: [] }.with_feature(1, "warranty", [
      "1 year", "2 years", "9 years",
    ]).forbidding([("delivery", "free"), ("price", "$30")])
    bos_form = bos_kettles.forbidding([("warranty", "9 years"), ("price", "$30")])
    bos_draft = create_draft(bo, bos_form)
    expect ask_replace(bo, bos_draft, bos_form).int_at("forbidden.size") == 2
    borrowing = bos_kettles.forbidding([("warranty", "5 years"), ("price", "$30")])
    for reply in [ask_create(bo, borrowing), ask_replace(bo, bos_draft, borrowing)] {
      expect refusal(reply) == "422 unknown_name"
      expect reply.text_at("field") == "forbidden[1].warranty"
    }

    bos_closed = open_study(bo, bos_form)
    answer(invite(bo, bos_closed), longest_warranty)
    close_study(bo, bos_closed)
    predicted = ask_shares(bo, bos_closed, two_kettles)
    expect refusal(predicted) == "422 unknown_name"
    expect predicted.text_at("field") == "offers[1].warranty"

    expect ann.get(anns_draft).body == draft.body
    expect ask_shares(ann, anns_closed, two_kettles).body == shares.body
  })
}

// This sends thousands of generated requests, and fails if one breaks a rule in state.stet, causes
// a panic or gets a 500.
test "no sequence of requests breaks a rule" (seed: request_search.Seed) with scenarios {
  set_time_limit(5m)
  request_search.run(with_server, seed, set_up_customer)
}

test "nobody else can tell that Ann has a study" with scenarios {
  two_worlds.run(with_server, worlds => {
    (ann, bo) = (sign_up("ann"), sign_up("bo"))
    created =
      worlds.secretly(owner: ann, outsiders: [bo, anonymous()], () => ask_create(ann, kettles))

    _ = ask_replace(bo, path_of(created), kettles)
    for client in [bo, anonymous()] { _ = ask_split(client, path_of(created), 2) }
  })
}

test "an old session needs the password to delete the account" with scenarios {
  with_server(() => {
    ann = sign_up("ann")
    wait(day)
    expect ann.delete("/me").status() == 403
    expect ann.call("DELETE", "/me", `{"password":"ann password"}`).status() == 204
  })
}

// Tests of the server as a whole. Most of them find each route by themselves.
import server/access_test { Customer }
import server/request_search
import server/scenarios { anonymous, day, wait }
import server/two_worlds
import ./scenes {
  answer_all, invite, kettles, kettles_with_exclusions, log_in, open_study, pick, sign_up,
  two_kettles, with_server,
}

// Creates one customer, which is an analyst and their panelist. If a test below can't make a route
// work, send that route a request here.
fn set_up_customer(name: Str) -> Customer {
  (analyst, spare) = (sign_up(name), log_in(name))
  form = kettles_with_exclusions(`{"failed_attention": true, "min_seconds": 0}`)
    .replace("Kettles", "Kettles for {name}")
    .replace(`"forbidden": [`, `"forbidden": [{"delivery": "free", "price": "$30"}, `)
  _ = analyst.put("/studies/{analyst.post("/studies", form).text_at("id")}", form)
  study = open_study(analyst, form)
  panelist = invite(analyst, study, "friend of {name}")
  _ = panelist.post("/survey/start", "")
  _ = pick(panelist, 1, 1)
  finished = open_study(analyst, form)
  answer_all(invite(analyst, finished, "neighbor of {name}"))
  _ = analyst.post("{finished}/close", "")
  expect analyst.post("{finished}/predictions", two_kettles).status() == 200
  Customer {
    people: [analyst, panelist],
    refused: [(panelist, "/studies/*")],
    leavers: [(spare, spare.new_request("POST", "/logout", ""))],
  }
}

test "each route keeps analysts apart" with scenarios {
  set_time_limit(5m)
  access_test.run(with_server, set_up_customer)
}

// This sends thousands of generated requests, and fails if one breaks a rule in state.stet, causes
// a panic or gets a 500.
test "no sequence of requests breaks a rule" (seed: request_search.Seed) with scenarios {
  set_time_limit(5m)
  request_search.run(with_server, seed, set_up_customer)
}

test "nobody else can tell that Ann has a study" with scenarios {
  two_worlds.run(with_server, worlds => {
    (ann, bo) = (sign_up("ann"), sign_up("bo"))
    created =
      worlds.secretly(owner: ann, outsiders: [bo, anonymous()], () => ann.post("/studies", kettles))

    _ = bo.put("/studies/{created.text_at("id")}", kettles)
  })
}

test "an old session needs the password to delete the account" with scenarios {
  with_server(() => {
    ann = sign_up("ann")
    wait(day)
    expect ann.delete("/me").status() == 403
    expect ann.call("DELETE", "/me", `{"password":"ann password"}`).status() == 204
  })
}

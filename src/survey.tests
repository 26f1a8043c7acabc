import json
import random
import tasks
import server/scenarios { anonymous, kill }
import ./forms { random_form }
import ./scenes {
  ask_open, ask_replace, close_study, create_draft, invite, open_study, pick, refusal, sign_up,
  with_server,
}

test "a panelist sees each set in turn, and never the forbidden combination" with scenarios {
  with_server(() => {
    ann = sign_up("ann")
    study = open_study(ann)
    pat = invite(ann, study)
    expect pat.get("/survey").body == `{"title":"Kettles","progress":"invited","set_count":5}`

    var reply = pat.post("/survey/start", ""), seen = Set<List<Text>>()
    for number in 1..=5 {
      expect reply.int_at("set.number") == number and pat.get("/survey").body == reply.body
      shown = json.decode<List<Named>>(reply.json_at("set.offers"))
      expect not shown.any(offer => offer["warranty"] == "5 years" and offer["price"] == "$30")
      texts = shown.map(offer => json.encode(offer)).sorted()
      expect Set.of(texts).size == 3
      expect seen.add(texts) == (number < 5)
      reply = pick(pat, number, 1)
    }

    expect reply.body == `{"title":"Kettles","progress":"finished","set_count":5}`
    expect ann.get("{study}/panelists").text_at("panelists.0.progress") == "finished"
  })
}

test "in any study, a panelist reads no forbidden combination, and no offer twice in a set" (
  seed: Int,
) with scenarios {
  set_time_limit(120s)
  with_server(() => {
    ann = sign_up("ann")
    var rng = random.new(seed)
    for _ in 0..5 {
      // The draft is replaced, so what's forbidden has to come from the last form.
      (first_form, form) = (random_form(edit rng), random_form(edit rng))
      study = create_draft(ann, first_form)
      expect ask_replace(ann, study, form).status() == 200
      opened = ask_open(ann, study)
      expect json.decode<List<Named>>(opened.json_at("forbidden")) == form.forbidden

      allowed = form.all_offers().filter(offer => not form.forbids(offer))
      pat = invite(ann, study)
      var reply = pat.post("/survey/start", "")
      for number in 1..=form.sets + 1 {
        shown = json.decode<List<Named>>(reply.json_at("set.offers"))
        expect shown.size == form.offers_per_set
        for at, offer in shown { expect allowed.has(offer) and not shown[..at].has(offer) }
        reply = pick(pat, number, 1)
      }

      expect reply.text_at("progress") == "finished"
    }
  })
}

test "a choice is made once, in order, while the study is open" with scenarios {
  with_server(() => {
    ann = sign_up("ann")
    study = open_study(ann)
    pat = invite(ann, study).with_header("idempotency-key", "k")
    expect refusal(pick(pat, 1, 1)) == "409 not_started"

    _ = pat.post("/survey/start", "")
    expect refusal(pick(pat, 2, 1)) == "409 out_of_order"
    for (set, offer) in [(0, 1), (6, 1), (1, 0), (1, 4)] {
      expect refusal(pick(pat, set, offer)) == "422 out_of_range"
    }

    expect pick(pat, 1, 2).status() == 200
    expect refusal(pick(pat, 1, 3)) == "409 already_chosen"
    expect pick(pat, 1, 2).body == pick(pat, 1, 3).body

    close_study(ann, study)
    expect refusal(pick(pat, 2, 1)) == "409 not_open"
    expect refusal(pat.get("/survey")) == "409 not_open"

    _ = ann.delete(study)
    expect pat.get("/survey").status() == 401
  })
}

test "starting again, even after a crash, resumes where the panelist was" with scenarios {
  with_server(() => {
    ann = sign_up("ann")
    pat = invite(ann, open_study(ann))
    _ = pat.post("/survey/start", "")
    second_set = pick(pat, 1, 2).body

    kill()
    scenarios.start([])
    expect pat.post("/survey/start", "").body == second_set
  })
}

test "starting again under the same idempotency key shows the next set" with scenarios {
  with_server(() => {
    ann = sign_up("ann")
    pat = invite(ann, open_study(ann)).with_header("idempotency-key", "k")
    _ = pat.post("/survey/start", "")
    _ = pick(pat, 1, 2)
    expect pat.post("/survey/start", "").int_at("set.number") == 2
  })
}

// No quota covers anything else, and it would outlast the study.
test "whatever a panelist sends, their response is the only row that it adds" with scenarios {
  with_server(() => {
    ann = sign_up("ann")
    pat = invite(ann, open_study(ann))
    before = scenarios.stored_rows().map(row => (row.table, row.key))
    for set in 1..=6 {
      for at, (method, path) in scenarios.served_routes() {
        body = if method == "GET" { "" } else { json.encode(ChoiceForm { set, offer: 1 }) }
        _ = pat.with_header("idempotency-key", "{set}-{at}").call(method, path, body)
      }
    }

    expect pat.get("/survey").text_at("progress") == "finished"
    added = scenarios.stored_rows().filter(row => not before.has((row.table, row.key)))
    expect added.map(row => row.table) == ["responses"]
  })
}

test "panelists and analysts can't use each other's routes" with scenarios {
  with_server(() => {
    ann = sign_up("ann")
    study = open_study(ann)
    pat = invite(ann, study)
    for reply in [
      pat.get(study),
      pat.get("/studies"),
      ann.get("/survey"),
      anonymous().get("/survey"),
    ] {
      expect reply.status() == 401
    }
  })
}

test "when two choices for one set race, just one is taken" with scenarios {
  with_server(() => {
    ann = sign_up("ann")
    pat = invite(ann, open_study(ann))
    _ = pat.post("/survey/start", "")
    statuses = simulate(only: [], () => tasks.map_index(2, i => pick(pat, 1, i + 1).status()))
    expect statuses.sorted() == [200, 409]
    expect pat.get("/survey").int_at("set.number") == 2
  })
}

test "a panelist's token stops working when their analyst leaves" with scenarios {
  with_server(() => {
    ann = sign_up("ann")
    pat = invite(ann, open_study(ann))
    _ = pat.post("/survey/start", "")
    expect ann.delete("/me").status() == 204

    scenarios.wait(1m)
    expect pick(pat, 1, 1).status() == 401
  })
}

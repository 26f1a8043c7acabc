import json
import random
import tasks
import unicode
import server/scenarios { TestClient }
import ./earlier { saved_earlier, with_either_release }
import ./forms { FeatureForm, Form, named, random_tight_form, RulesForm }
import ./sample_forms { brands_sharing_a_price, kettles, shop, tied_brands, without_check }
import ./scenes {
  answer, ask_close, ask_create, ask_open, ask_replace, ask_shares, close_study, create_draft,
  first_offer, invite, longest_warranty, open_study, path_of, pick, refusal, sign_up, with_server,
}

// Sends the required fields and one more, for a body that a `Form` can't express.
fn create_with_json(analyst: TestClient, field: Str, value: Str) -> scenarios.Reply {
  features = json.encode(kettles.features)
  analyst.post(
    "/studies",
    "\{\"title\": \"Kettles\", \"features\": {features}, \"{field}\": {value}}",
  )
}

test "an analyst lists features and their levels" with scenarios {
  with_server(() => {
    ann = sign_up("ann")
    created = ask_create(ann, kettles)
    expect created.status() == 201
    expect created.text_at("features.1.levels.2") == "5 years"
    expect ann.get(path_of(created)).body == created.body
  })
}

test "a field that's left out of a draft gets its default" with scenarios {
  with_server(() => {
    ann = sign_up("ann")
    timed = create_with_json(ann, "exclusions", `{"min_seconds": 20}`)
    expect ["forbidden", "offers_per_set", "sets"].map(name => timed.json_at(name))
      == ["[]", "3", "8"]
    expect timed.json_at("exclusions") == `{"failed_attention":true,"min_seconds":20}`
    unchecked = create_with_json(ann, "exclusions", `{"failed_attention": false}`)
    expect unchecked.json_at("exclusions") == `{"failed_attention":false,"min_seconds":0}`
    short = create_with_json(ann, "sets", "4")
    expect short.json_at("exclusions") == `{"failed_attention":true,"min_seconds":0}`
  })
}

test "names that are blank or look alike are refused" with scenarios {
  with_server(() => {
    ann = sign_up("ann")
    same_level =
      ask_create(ann, kettles.with_feature(1, "warranty", ["1 year", "2 years", "1 YEAR "]))
    expect refusal(same_level) == "422 duplicate_name"
    expect same_level.text_at("field") == "features[1].levels[2]"
    no_break_space = kettles.with_feature(1, "warranty", ["1 year", "1\u{a0}year", "5 years"])
    expect refusal(ask_create(ann, no_break_space)) == "422 duplicate_name"
    same_feature = kettles.with_feature(2, "Delivery", ["$30", "$40", "$50"])
    expect ask_create(ann, same_feature).text_at("field") == "features[2].name"
    expect ask_create(ann, kettles.with_feature(0, "delivery", ["free", " "])).status() == 400
    expect ask_create(ann, kettles.with_feature(0, "delivery", ["free"])).status() == 400
  })
}

test "a difference in case doesn't tell names apart, but one of alphabet does" with scenarios {
  with_server(() => {
    ann = sign_up("ann")
    speeds = ask_create(ann, shop.with_feature(0, "speed", ["100 Mb/s", "100 MB/s"]))
    expect refusal(speeds) == "422 duplicate_name"
    expect speeds.text_at("field") == "features[0].levels[1]"
    expect ask_create(ann, shop.with_feature(0, "brand", ["Acme", "\u{410}cme"])).status() == 201
  })
}

test "a study's forbidden combinations have to name its levels and leave each one usable"
    with scenarios {
  with_server(() => {
    ann = sign_up("ann")
    expect ask_create(ann, kettles).json_at("forbidden") == `[{"warranty":"5 years","price":"$30"}]`

    unrestricted = Form { ..kettles, forbidden: [] }
    misspelled =
      ask_create(ann, unrestricted.forbidding([("warranty", "5 years"), ("price", "$35")]))
    expect refusal(misspelled) == "422 unknown_name"
    expect misspelled.text_at("field") == "forbidden[0].price"
    no_such_feature = unrestricted.forbidding([("warranty", "5 years"), ("cost", "$30")])
    expect refusal(ask_create(ann, no_such_feature)) == "422 unknown_name"

    // Keeping just one of these would forbid something that the analyst didn't mean.
    expect create_with_json(ann, "forbidden", `[{"warranty": "5 years", "price": "$30"}]`).status()
      == 201
    twice = `[{"warranty": "5 years", "price": "$30", "price": "$40"}]`
    expect create_with_json(ann, "forbidden", twice).status() == 400

    ruled_out = ask_create(ann, unrestricted.forbidding([("warranty", "5 years")]))
    expect refusal(ruled_out) == "422 unusable_level"
    expect ruled_out.text_at("field") == "features[1].levels[2]"
  })
}

test "a study is edited, opened, closed and deleted, in that order" with scenarios {
  with_server(() => {
    ann = sign_up("ann")
    path = create_draft(ann, kettles)
    expect refusal(ask_close(ann, path)) == "409 not_open"
    expect ask_replace(ann, path, Form { ..kettles, title: "Toasters" }).text_at("status")
      == "draft"

    expect ask_open(ann, path).text_at("status") == "open"
    expect refusal(ask_replace(ann, path, kettles)) == "409 not_draft"
    expect refusal(ann.delete(path)) == "409 still_open"

    expect ask_close(ann, path).text_at("status") == "closed"
    expect refusal(ask_open(ann, path)) == "409 not_draft"
    expect refusal(ask_replace(ann, path, kettles)) == "409 not_draft"
    expect ann.get("/studies").text_at("studies.0.title") == "Toasters"

    expect ann.delete(path).status() == 204
    expect ann.get(path).status() == 404
    expect ann.get("/studies").int_at("studies.size") == 0
  })
}

test "an edit that races with opening either comes first or is refused" with scenarios {
  with_server(() => {
    ann = sign_up("ann")
    path = create_draft(ann, kettles)
    replies = simulate(only: [], () => tasks.map_index(2, i => {
      if i == 0 {
        ask_replace(ann, path, Form { ..kettles, title: "Toasters" })
      } else {
        ask_open(ann, path)
      }
    }))

    expect ann.get(path).body == replies[1].body
    expect replies[0].status() == if replies[1].text_at("title") == "Toasters" { 200 } else { 409 }
  })
}

test "the exclusion rules are fixed when the study opens" with scenarios {
  with_server(() => {
    ann = sign_up("ann")
    path = open_study(ann, Form { ..kettles, exclusions: RulesForm { min_seconds: 20 } })
    expect refusal(ask_replace(ann, path, kettles)) == "409 not_draft"
    expect ann.get(path).json_at("exclusions") == `{"failed_attention":true,"min_seconds":20}`

    // A misspelled rule would otherwise go unnoticed until it was too late to change.
    expect create_with_json(ann, "exclusions", `{"min_second": 20}`).status() == 400
  })
}

// Expects a refusal that names just these features.
fn expect_tied(reply: scenarios.Reply, tied: [Int]) {
  expect refusal(reply) == "422 tied_features"
  expect reply.text_at("field") == "features[{tied[0]}]"
  message = reply.text_at("message")
  for feature in 0..12 {
    expect message.contains("features[{feature}]") == tied.has(feature)
  }

  expect message.contains("allow more combinations") and message.contains("merge them")
}

test "brands that each have their own prices are refused" with scenarios {
  with_server(() => {
    ann = sign_up("ann")
    expect_tied(ask_create(ann, tied_brands), [0, 1])
    expect ann.get("/studies").int_at("studies.size") == 0
  })
}

test "a draft is saved exactly when it has no tied feature, and a refusal names just those" (
  seed: Int,
) with scenarios {
  set_time_limit(120s)
  with_server(() => {
    ann = sign_up("ann")
    var rng = random.new(seed), saved = ask_create(ann, kettles)
    draft = path_of(saved)
    for _ in 0..5 {
      form = random_tight_form(edit rng)
      created = ask_create(ann, form)
      replaced = ask_replace(ann, draft, form)
      tied = form.tied_features()
      if tied.is_empty() {
        expect created.status() == 201 and replaced.status() == 200
        expect ask_open(ann, path_of(created)).status() == 200
        saved = replaced
      } else {
        for reply in [created, replaced] { expect_tied(reply, tied) }
      }

      expect ann.get(draft).body == saved.body
    }
  })
}

test "a draft whose brands share a price outlasts a tied replacement, and opens" with scenarios {
  with_server(() => {
    ann = sign_up("ann")
    created = ask_create(ann, brands_sharing_a_price)
    expect created.status() == 201
    draft = path_of(created)
    expect_tied(ask_replace(ann, draft, tied_brands), [0, 1])
    expect ann.get(draft).int_at("forbidden.size") == 3
    expect ask_open(ann, draft).status() == 200
  })
}

test "every other refusal comes before one for ties" with scenarios {
  with_server(() => {
    ann = sign_up("ann")
    features = [
      FeatureForm { name: "color", levels: ["red", "blue", "green"] },
      FeatureForm { name: "delivery", levels: ["free", "paid"] },
      FeatureForm { name: "warranty", levels: ["1y", "5y"] },
    ]

    tied = Form { features, offers_per_set: 3, sets: 8 }
      .forbidding([("delivery", "free"), ("warranty", "5y")])
      .forbidding([("delivery", "paid"), ("warranty", "1y")])
    expect_tied(ask_create(ann, tied), [1, 2])
    no_color = Form { ..tied, features: tied.features[1..] }
    expect refusal(ask_create(ann, no_color)) == "422 too_few_offers"
    no_red = tied.forbidding([("color", "red")])
    expect refusal(ask_create(ann, no_red)) == "422 unusable_level"
    expect ask_replace(ann, "/studies/missing", tied).status() == 404
    expect refusal(ask_replace(ann, open_study(ann), tied)) == "409 not_draft"

    // Ann's hundredth study is within her quota, and the next isn't.
    for _ in 2..100 { _ = ask_create(ann, kettles) }
    expect_tied(ask_create(ann, tied), [1, 2])
    expect ask_create(ann, kettles).status() == 201
    expect ask_create(ann, tied).status() == 409
    expect ann.get("/studies").int_at("studies.size") == 100
  })
}

test "a tied draft from an earlier release opens only once it's mended" with scenarios {
  with_either_release(() => {
    ann = sign_up("ann")
    draft = saved_earlier(ann, tied_brands, :draft)
    expect_tied(ask_open(ann, draft), [0, 1])
    expect ann.get(draft).text_at("status") == "draft"
    expect ask_replace(ann, draft, brands_sharing_a_price).status() == 200
    expect ask_open(ann, draft).text_at("status") == "open"
  })
}

test "opening a tied draft while it's mended opens the mended one, or is refused" with scenarios {
  with_either_release(() => {
    ann = sign_up("ann")
    draft = saved_earlier(ann, tied_brands, :draft)
    replies = simulate(only: [], () => tasks.map_index(2, i => {
      if i == 0 { ask_replace(ann, draft, brands_sharing_a_price) } else { ask_open(ann, draft) }
    }))

    study = ann.get(draft)
    expect replies[0].status() == 200 and study.int_at("forbidden.size") == 3
    if study.text_at("status") == "open" {
      expect replies[1].body == study.body
    } else {
      expect_tied(replies[1], [0, 1])
    }
  })
}

test "opening again under the same idempotency key gets the first reply" with scenarios {
  with_server(() => {
    ann = sign_up("ann")
    path = create_draft(ann, kettles)
    opening = ann.with_header("idempotency-key", "k").new_request("POST", "{path}/open", "")
    first = opening.send()
    expect first.status() == 200 and opening.send().body == first.body
  })
}

test "a panelist who is halfway through a tied study finishes it, as does a new one"
    with scenarios {
  with_either_release(() => {
    ann = sign_up("ann")
    form = Form { ..tied_brands, exclusions: without_check }
    study = saved_earlier(ann, form, :open)
    pat = invite(ann, study)
    answer(pat, first_offer, through: 4)
    _ = saved_earlier(ann, tied_brands, :draft)

    expect pick(pat, 5, 1).status() == 200
    answer(pat, first_offer)
    answer(invite(ann, study, "sam"), longest_warranty)
    close_study(ann, study)
    expect ann.get("{study}/results").int_at("used") == 2
    market = [
      named([("brand", "Value"), ("price", "$20"), ("warranty", "1y")]),
      named([("brand", "Luxe"), ("price", "$60"), ("warranty", "5y")]),
    ]

    expect ask_shares(ann, study, market).int_at("shares.size") == 2
  })
}

fn named_study(title: Str = "Kettles", feature: Str = "size", level: Str = "b") -> Form {
  features = [FeatureForm { name: feature, levels: ["a", level, "c"] }]
  Form { title, features }
}

// A study for each kind of place that a name can go, and the field that has it.
fn named_studies(name: Str) -> List<(Form, Text)> {
  [
    (named_study(level: name), "features[0].levels[1]"),
    (named_study(feature: name), "features[0].name"),
    (named_study(title: name), "title"),
  ]
}

test "a name that a panelist couldn't see is refused as blank" with scenarios {
  with_server(() => {
    ann = sign_up("ann")
    heart = ask_create(ann, named_study(level: "\u{2764}\u{fe0f}"))
    expect heart.status() == 201
    draft = path_of(heart)
    for name in [" ", "\u{200b}", "\u{2800}", "\u{3164}", "\u{ad} \u{200b}"] {
      for (form, field) in named_studies(name) {
        for reply in [ask_create(ann, form), ask_replace(ann, draft, form)] {
          expect reply.status() == 400
          expect reply.text_at("error") == "bad_request" and reply.text_at("field") == field
          expect reply.text_at("message") == "{field}: can't be blank"
        }
      }
    }

    expect ann.get(draft).body == heart.body
  })
}

test "a name has at most 200 characters, but one that's also blank is refused for that"
    with scenarios {
  with_server(() => {
    ann = sign_up("ann")
    for (form, _) in named_studies("é".repeat(200)) { expect ask_create(ann, form).status() == 201 }
    for (char, problem) in [
      ("é", "can have at most 200 characters"),
      ("\u{200b}", "can't be blank"),
    ] {
      for (form, field) in named_studies(char.repeat(201)) {
        reply = ask_create(ann, form)
        expect refusal(reply) == "400 bad_request" and reply.text_at("field") == field
        expect reply.text_at("message") == "{field}: {problem}"
      }
    }
  })
}

// Every feature but the first has 15 levels.
fn sized_study(feature_count: Size, first_level_count: Size) -> Form {
  features = List.filled_by(feature_count, at => {
    level_count = if at == 0 { first_level_count } else { 15 }
    FeatureForm { name: "f{at}", levels: List.filled_by(level_count, level => "l{level}") }
  })

  Form { features }
}

test "a draft has 1 to 12 features, each with 2 to 15 levels" with scenarios {
  with_server(() => {
    ann = sign_up("ann")
    expect ask_create(ann, sized_study(12, 15)).status() == 201
    for (form, field) in [
      (sized_study(0, 15), "features"),
      (sized_study(13, 15), "features"),
      (sized_study(12, 1), "features[0].levels"),
      (sized_study(12, 16), "features[0].levels"),
    ] {
      reply = ask_create(ann, form)
      expect refusal(reply) == "400 bad_request" and reply.text_at("field") == field
    }
  })
}

test "a study or a draft that an earlier release saved with invisible names still works"
    with scenarios {
  status = each(Status.draft, Status.open)
  with_either_release(() => {
    ann = sign_up("ann")
    form = Form { ..kettles, title: "\u{3164}" }.with_feature(0, "\u{2800}", ["free", "\u{200b}"])
    study = saved_earlier(ann, form, status)
    if status is :draft { expect ask_open(ann, study).status() == 200 }
    answer(invite(ann, study), longest_warranty)
    close_study(ann, study)
    results = ann.get("{study}/results")
    expect results.int_at("used") == 1 and results.text_at("features.0.levels.1.name") == "\u{200b}"
  })
}

// Unicode's spaces, controls and characters that aren't drawn, and the Braille cell with no dots.
fn unseen_chars() -> List<Char> {
  List.filled_by(0x11_0000, code => u32(code)).filter_map(code => Char.of(code)).filter(char => {
    unicode.category(char).label is "Cc" | "Cf" | "Zs" | "Zl" | "Zp"
      or unicode.is_default_ignorable(char)
      or char == '\u{2800}'
  })
}

// Why the body of a request to save a draft is refused, if it is.
fn problem_with(form: Form) -> Text? {
  _ = json.decode<StudyForm>(json.encode(form)) catch e { return "{e.path}: {e.reason}" }
  none
}

test "any name in a draft is blank exactly when none of its characters can be seen" {
  var rng = random.new(1)
  unseen = unseen_chars()
  for char in unseen {
    others = rng.sample(unseen, rng.below(4)).map(other => "{other}").join("")
    seen = ["x", "0", "-", "é", "中", "\u{2764}", "\u{2801}"][rng.below(7)]
    for (name, is_blank) in [("{char}{others}", true), ("{char}{seen}{others}", false)] {
      for (form, field) in named_studies(name) {
        expect problem_with(form) == if is_blank { "{field}: can't be blank" } else { none }
      }
    }
  }
}

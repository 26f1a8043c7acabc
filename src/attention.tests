// The attention check keeps those who chose the same offer twice, which is usually a set's best. So
// their answers to that set overstate their tastes, and these tests see that neither is fitted.
import json
import random
import server/scenarios { Reply, TestClient, kill }
import ./analysis
import ./crowds { shopper }
import ./earlier { saved_earlier, with_either_release }
import ./exclusions { ExclusionRules }
import ./fans { add_fans, fans_choice, study_of_fans }
import ./forms { Form, Named }
import ./questionnaire
import ./sample_forms { colors, shop, with_check, without_check }
import ./samples { design_of, opened_study }
import ./scenes {
  answer, ask_open, ask_replace, ask_shares, ask_split, close_study, create_draft, first_offer,
  invite, longest_warranty, open_study, refusal, sign_up, with_server,
}

test "the attention check doesn't exaggerate the tastes of those who pass it" {
  set_time_limit(120s)
  design = design_of([3, 2, 3, 4], 3, each(2, 8))
  study = opened_study(design, ExclusionRules { failed_attention: true })
  var rng = random.new(1)
  panel = List.filled_by(5_000, _ => {
    asked = questionnaire.build(design, edit rng)
    shopper().respond(asked, edit rng)
  })

  results = analysis.analyze(study, panel).results
  expect 2_000 < results.counts.used < 3_000
  dearest = results.model.predict(design.features, [[0, 0, 1, 3], [0, 0, 1, 0]])[0]
  expect (dearest.share - 0.142).abs() < 4.0 * dearest.standard_error < 0.06
}

const checked_shop = Form { ..shop, sets: 8, exclusions: with_check }

// Every feature's `times_shown` add up to `total`, in the results or in a segment.
fn expect_showings(report: Str, total: Int) {
  for feature in json.parse(report).at("features").items() {
    var shown = 0
    for level in feature.at("levels").items() { shown += level.at("times_shown").int() }
    expect shown == total
  }
}

fn expect_two_camps(split: Reply, showings: Int) {
  for at in 0..2 {
    expect split.int_at("segments.{at}.members") == 20
    expect_showings(split.json_at("segments.{at}"), showings)
  }
}

test "with the check on, neither answer to the repeated set is counted" with scenarios {
  with_server(() => {
    ann = sign_up("ann")
    study = study_of_fans(ann, 0, 10, checked_shop)
    for _ in 0..2 { answer(invite(ann, study), first_offer) }
    close_study(ann, study)
    results = ann.get("{study}/results")
    expect results.int_at("used") == 10 and results.int_at("excluded_for.failed_attention") == 2
    expect results.int_at("choices_fitted") == 70
    expect_showings(results.body, 210)

    camps = study_of_fans(ann, 20, 20, checked_shop)
    close_study(ann, camps)
    expect_two_camps(ask_split(ann, camps, 2), 420)
  })
}

test "with the check off, the first answer to the repeated set is counted" with scenarios {
  with_server(() => {
    ann = sign_up("ann")
    study = study_of_fans(ann, 0, 10, Form { ..checked_shop, exclusions: without_check })
    close_study(ann, study)
    results = ann.get("{study}/results")
    expect results.int_at("choices_fitted") == 80
    expect_showings(results.body, 240)
  })
}

test "it's the check that a draft has when it opens that settles what's fitted" with scenarios {
  (at_first, at_last, fitted) = each((with_check, without_check, 8), (without_check, with_check, 7))
  with_server(() => {
    ann = sign_up("ann")
    study = create_draft(ann, Form { ..checked_shop, exclusions: at_first })
    expect ask_replace(ann, study, Form { ..checked_shop, exclusions: at_last }).status() == 200
    expect ask_open(ann, study).status() == 200
    answer(invite(ann, study), longest_warranty)
    close_study(ann, study)
    expect ann.get("{study}/results").int_at("choices_fitted") == fitted
  })
}

test "a level that was only in the repeated set counts as not shown" with scenarios {
  with_server(() => {
    ann = sign_up("ann")
    study = open_study(ann, Form { ..colors, sets: 2, exclusions: with_check })
    var sets = List<List<Named>>()
    answer(invite(ann, study), set => {
      sets.push(set.offers)
      fans_choice("Acme", set)
    })

    close_study(ann, study)
    results = ann.get("{study}/results")
    expect results.int_at("choices_fitted") == 1
    expect ask_shares(ann, study, sets[1]).status() == 200
    for offer in sets[2] {
      color = offer["color"]
      at = colors.features[1].levels.find(color) else panic("it's one of the colors")
      expect results.json_at("features.1.levels.{at}")
        == "\{\"name\":\"{color}\",\"times_shown\":0,\"score\":null,\"standard_error\":null}"
      reply = ask_shares(ann, study, [sets[1][0], offer])
      expect refusal(reply) == "422 level_not_shown" and reply.text_at("field") == "offers[1].color"
    }
  })
}

test "a study that an earlier release opened is fitted and split as it was, and its draft isn't"
    with scenarios {
  with_either_release(() => {
    ann = sign_up("ann")
    camps = saved_earlier(ann, checked_shop, :open)
    halfway = saved_earlier(ann, checked_shop, :open)
    for brand in ["Acme", "Bolt"] { add_fans(ann, camps, brand, 20) }
    close_study(ann, camps)
    before = ann.get("{camps}/results")
    add_fans(ann, halfway, "Acme", 5)
    draft = saved_earlier(ann, checked_shop, :draft)

    add_fans(ann, halfway, "Acme", 5)
    expect ask_open(ann, draft).status() == 200
    add_fans(ann, draft, "Acme", 10)
    for study in [halfway, draft] { close_study(ann, study) }
    for _ in 0..2 {
      expect ann.get("{camps}/results").body == before.body
      expect [camps, halfway, draft].map(
        study => ann.get("{study}/results").int_at("choices_fitted")
      ) == [320, 80, 70]
      expect_two_camps(ask_split(ann, camps, 2), 480)
      kill()
      scenarios.start(["RELEASE=current"])
    }
  })
}

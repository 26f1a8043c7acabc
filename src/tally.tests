import json
import tasks
import server/scenarios { Reply, TestClient, kill, start, wait }
import ./forms { Form, RulesForm }
import ./sample_forms { kettles }
import ./scenes {
  answer, ask_close, ask_open, close_study, create_draft, first_offer, invite, longest_warranty,
  open_study, pick, refusal, sign_up, with_server,
}

// A panelist sees 9 sets, counting the repeat.
fn form(failed_attention: Bool = false, min_seconds: Int = 0) -> Form {
  Form { ..kettles, sets: 8, exclusions: RulesForm { failed_attention, min_seconds } }
}

// The counts in a tally, or in the results.
data Seen {
  invited: Int = 0,
  responses: Int = 0,
  used: Int? = 0,
  excluded: Int? = 0,
  incomplete: Int = 0,
  failed_attention: Int? = 0,
  too_fast: Int? = 0,
}

fn seen_in(reply: Reply) -> Seen {
  expect reply.status() == 200
  Seen {
    invited: reply.int_at("invited"),
    responses: reply.int_at("responses"),
    used: json.decode<Int?>(reply.json_at("used")),
    excluded: json.decode<Int?>(reply.json_at("excluded")),
    incomplete: reply.int_at("excluded_for.incomplete"),
    failed_attention: json.decode<Int?>(reply.json_at("excluded_for.failed_attention")),
    too_fast: json.decode<Int?>(reply.json_at("excluded_for.too_fast")),
  }
}

fn tally_of(analyst: TestClient, study: Str) -> Seen { seen_in(analyst.get("{study}/tally")) }

test "a tally follows each invitation, start and choice, and ends as the results do"
    with scenarios {
  with_server(() => {
    ann = sign_up("ann")
    (study, other) = (open_study(ann, form()), open_study(ann, form()))
    expect ann.get("{study}/tally").body
      == `{"invited":0,"responses":0,"used":0,"excluded":0,`
        + `"excluded_for":{"incomplete":0,"failed_attention":0,"too_fast":0}}`

    panel = List.filled_by(10, _ => invite(ann, study))
    expect tally_of(ann, study) == Seen { invited: 10 }
    answer(panel[7], first_offer, through: 0)
    expect tally_of(ann, study) == Seen { invited: 10, responses: 1, excluded: 1, incomplete: 1 }

    for at, sets in [9, 9, 9, 9, 9, 3, 3] { answer(panel[at], first_offer, through: sets) }
    so_far = Seen { invited: 10, responses: 8, used: 5, excluded: 3, incomplete: 3 }
    for _ in 0..2 { expect tally_of(ann, study) == so_far }
    kill()
    start([])
    expect tally_of(ann, study) == so_far and tally_of(ann, other) == Seen {}

    answer(panel[5], first_offer, through: 8)
    expect tally_of(ann, study) == so_far
    _ = pick(panel[5], 9, 1)
    at_last = Seen { ..so_far, used: 6, excluded: 2, incomplete: 2 }
    expect tally_of(ann, study) == at_last

    close_study(ann, study)
    expect tally_of(ann, study) == at_last and seen_in(ann.get("{study}/results")) == at_last
  })
}

// Makes the last choice exactly this long after starting.
fn finish_in(panelist: TestClient, time: Duration) {
  _ = panelist.get("/survey")  // Straight after the invitation, the start would be saved 1 ms late.
  began_at = Clock.now()
  answer(panelist, first_offer, through: 8)
  wait(time - (Clock.now() - began_at))
  expect pick(panelist, 9, 1).status() == 200
}

test "a response is timed to its last choice, and not to the tally" with scenarios {
  with_server(() => {
    ann = sign_up("ann")
    study = open_study(ann, form(min_seconds: 60))
    finish_in(invite(ann, study), 60s)
    finish_in(invite(ann, study), 59s)
    slow = invite(ann, study)
    answer(slow, first_offer, through: 7)
    wait(10s)
    _ = pick(slow, 8, 1)

    so_far = Seen { invited: 3, responses: 3, used: 1, excluded: 2, incomplete: 1, too_fast: 1 }
    expect tally_of(ann, study) == so_far
    wait(1h)
    expect tally_of(ann, study) == so_far

    _ = pick(slow, 9, 1)
    expect tally_of(ann, study) == Seen { ..so_far, used: 2, excluded: 1, incomplete: 0 }
  })
}

test "the attention check is counted once the study closes, and not before" with scenarios {
  with_server(() => {
    ann = sign_up("ann")
    study = open_study(ann, form(failed_attention: true))
    _ = invite(ann, study)
    answer(invite(ann, study), first_offer, through: 4)
    expect tally_of(ann, study) == Seen { invited: 2, responses: 1, excluded: 1, incomplete: 1 }

    for _ in 0..4 { answer(invite(ann, study), longest_warranty) }
    for _ in 0..2 { answer(invite(ann, study), first_offer) }
    known = Seen { invited: 8, responses: 7, incomplete: 1 }
    expect tally_of(ann, study)
      == Seen { ..known, used: none, excluded: none, failed_attention: none }

    close_study(ann, study)
    expect tally_of(ann, study) == Seen { ..known, used: 4, excluded: 3, failed_attention: 2 }
  })
}

test "the count of hasty panelists doesn't tell whether one of them paid attention" with scenarios {
  with_server(() => {
    ann = sign_up("ann")
    study = open_study(ann, form(failed_attention: true, min_seconds: 60))
    pat = invite(ann, study)
    if each(false, true) { answer(pat, longest_warranty) } else { answer(pat, first_offer) }
    expect tally_of(ann, study)
      == Seen { invited: 1, responses: 1, excluded: 1, failed_attention: none, too_fast: none }
  })
}

test "a tally is only for the analyst of a study that has opened" with scenarios {
  with_server(() => {
    (ann, bo) = (sign_up("ann"), sign_up("bo"))
    study = create_draft(ann, form())
    path = "{study}/tally"
    expect refusal(ann.get(path)) == "409 not_open" and bo.get(path).status() == 404

    _ = ask_open(ann, study)
    pat = invite(ann, study)
    expect [ann, bo, pat].map(client => client.get(path).status()) == [200, 404, 401]
    close_study(ann, study)
    expect [ann, bo, pat].map(client => client.get(path).status()) == [200, 404, 401]

    expect ann.delete(study).status() == 204 and ann.get(path).status() == 404
  })
}

test "a tally that races with a last choice and with closing counts the response once"
    with scenarios {
  with_server(() => {
    ann = sign_up("ann")
    study = open_study(ann, Form { ..form(), sets: 2 })
    pat = invite(ann, study)
    answer(pat, first_offer, through: 2)
    replies = simulate(only: [], () => tasks.map_index(3, i => match i {
      0 => pick(pat, 3, 1)
      1 => ask_close(ann, study)
      else => ann.get("{study}/tally")
    }))

    unfinished = Seen { invited: 1, responses: 1, excluded: 1, incomplete: 1 }
    finished = Seen { invited: 1, responses: 1, used: 1 }
    at_last = if replies[0].status() == 200 { finished } else { unfinished }
    expect tally_of(ann, study) == at_last and seen_in(ann.get("{study}/results")) == at_last

    // If the study closes just after the request has looked for a fit, it doesn't wait for one.
    if replies[2].status() == 409 {
      expect refusal(replies[2]) == "409 fitting"
    } else {
      expect [unfinished, at_last].has(seen_in(replies[2]))
    }
  })
}

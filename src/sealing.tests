// Runs each scene in two worlds that differ in what Pat chose, and compares every reply. Ann has
// had Pat's token, so Pat's own client is among those who mustn't be able to tell.
import server/scenarios { Reply, TestClient, anonymous }
import server/two_worlds
import ./forms { Form }
import ./sample_forms { kettles, two_kettles }
import ./scenes {
  answer, ask_close, ask_create, ask_replace, ask_shares, ask_split, first_offer, invite,
  longest_warranty, open_study, pick, sign_up, with_server,
}

// two_worlds needs someone who can tell the worlds apart, and nobody may by a sealed choice. So
// another analyst saves a different title in each.
fn mark_world(witness: TestClient, title: Str) -> Reply {
  ask_create(witness, Form { ..kettles, title })
}

fn choose_secretly(
  edit worlds: two_worlds.Worlds,
  witness: TestClient,
  pat: TestClient,
  outsiders: [TestClient],
  has_finished: Bool,
) {
  _ = worlds.secretly_either(
    owner: witness,
    outsiders: outsiders,
    () => {
      if has_finished {
        answer(pat, longest_warranty)
      } else {
        answer(pat, set => [0, 1][set.number - 1], through: 2)
      }

      mark_world(witness, "One way")
    },
    () => {
      // Always taking the first offer fails the attention check, which the other world passes.
      if has_finished {
        answer(pat, first_offer)
      } else {
        answer(pat, set => [2, 0][set.number - 1], through: 2)
      }

      mark_world(witness, "The other")
    },
  )
}

test "until the study closes, no route tells what a panelist chose" with scenarios {
  set_time_limit(5m)
  has_finished = each(false, true)

  // Closing is meant to let the tally count who failed the attention check. The next test covers
  // the reply to closing.
  telling: List<Str> = if has_finished { ["POST /studies/:id/close"] } else { [] }
  two_worlds.run(with_server, worlds => {
    (ann, witness) = (sign_up("ann"), sign_up("witness"))
    study = open_study(ann)
    (pat, sam) = (invite(ann, study, "pat"), invite(ann, study, "sam"))
    _ = pat.post("/survey/start", "")
    choose_secretly(edit worlds, witness, pat, [ann, pat, sam, anonymous()], has_finished)

    // Guess at each choice, make one more, and have someone else go through the survey. Someone
    // who hadn't finished still hasn't, when two_worlds tries each route.
    for set in 1..=(if has_finished { 5 } else { 3 }) {
      for offer in 0..=4 { _ = pick(pat, set, offer) }
    }

    _ = pat.post("/survey/start", "")
    answer(sam, longest_warranty)
    _ = ask_shares(ann, study, two_kettles)
    for client in [ann, pat, sam, anonymous()] {
      _ = ask_replace(client, study, kettles)
      _ = client.delete(study)
      _ = ask_split(client, study, 2)
      _ = ask_shares(client, study, two_kettles, segments: 2)
      _ = client.get("{study}/panelists?segments=2")
    }
  }, except: telling)
}

test "the reply to closing doesn't tell what a panelist chose" with scenarios {
  two_worlds.run(with_server, worlds => {
    (ann, witness) = (sign_up("ann"), sign_up("witness"))
    study = open_study(ann)
    pat = invite(ann, study)
    _ = pat.post("/survey/start", "")
    outsiders = [pat, anonymous(), ann]
    choose_secretly(edit worlds, witness, pat, outsiders, has_finished: true)
    for client in outsiders { _ = ask_close(client, study) }
    for client in outsiders {
      for path in [study, "/studies", "/survey"] { _ = client.get(path) }
      _ = ask_replace(client, study, kettles)
    }

    // The reads at the end of the scene would otherwise get its results.
    expect ann.delete(study).status() == 204
  })
}

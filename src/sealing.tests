// Runs each scene in two worlds that differ in what Pat chose, and compares every reply. Ann has
// had Pat's token, so Pat's own client is among those who mustn't be able to tell.
import server/scenarios { Reply, TestClient, anonymous }
import server/two_worlds
import ./fans { ask_shares, ask_split }
import ./scenes { answer_all, invite, kettles, open_study, pick, sign_up, two_kettles, with_server }

fn choose_all(panelist: TestClient, offers: [Int]) {
  for at, offer in offers { expect pick(panelist, at + 1, offer).status() == 200 }
}

// two_worlds needs someone who can tell the worlds apart, and nobody may by a sealed choice. So
// another analyst saves a different title in each.
fn mark_world(witness: TestClient, title: Str) -> Reply {
  witness.post("/studies", kettles.replace("Kettles", title))
}

test "until the study closes, no route tells what a panelist chose" with scenarios {
  set_time_limit(5m)
  has_finished = each(false, true)
  two_worlds.run(with_server, worlds => {
    (ann, witness) = (sign_up("ann"), sign_up("witness"))
    study = open_study(ann)
    (pat, sam) = (invite(ann, study, "pat"), invite(ann, study, "sam"))
    _ = pat.post("/survey/start", "")
    _ = worlds.secretly_either(
      owner: witness,
      outsiders: [ann, pat, sam, anonymous()],
      () => {
        if has_finished { answer_all(pat) } else { choose_all(pat, [1, 2]) }
        mark_world(witness, "One way")
      },
      () => {
        // Always taking the first offer fails the attention check, which `answer_all` passes.
        choose_all(pat, if has_finished { [1, 1, 1, 1, 1] } else { [3, 1] })
        mark_world(witness, "The other")
      },
    )

    // Guess at each choice, make one more, and have someone else go through the survey. Someone
    // who hadn't finished still hasn't, when two_worlds tries each route.
    for set in 1..=(if has_finished { 5 } else { 3 }) {
      for offer in 0..=4 { _ = pick(pat, set, offer) }
    }

    _ = pat.post("/survey/start", "")
    answer_all(sam)
    _ = ann.post("{study}/predictions", two_kettles)
    for client in [ann, pat, sam, anonymous()] {
      _ = client.put(study, kettles)
      _ = ask_split(client, study, 2)
      _ = ask_shares(client, study, 2, two_kettles)
      _ = client.get("{study}/panelists?segments=2")
    }
  })
}

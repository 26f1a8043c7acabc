import server/scenarios
import ./scenes { kettles, refusal, sign_up, with_server }

test "an analyst lists features and their levels" with scenarios {
  with_server(() => {
    ann = sign_up("ann")
    created = ann.post("/studies", kettles)
    expect created.status() == 201
    expect created.text_at("features.1.levels.2") == "5 years"
    expect ann.get("/studies/{created.text_at("id")}").body == created.body
  })
}

test "names that are blank or look alike are refused" with scenarios {
  with_server(() => {
    ann = sign_up("ann")
    same_level = ann.post("/studies", kettles.replace("5 years", "1 YEAR "))
    expect refusal(same_level) == "422 duplicate_name"
    expect same_level.text_at("field") == "features[1].levels[2]"
    expect ann.post("/studies", kettles.replace("price", "Delivery")).text_at("field")
      == "features[2].name"
    expect ann.post("/studies", kettles.replace("paid", " ")).status() == 400
    expect ann.post("/studies", kettles.replace(`, "paid"`, "")).status() == 400
  })
}

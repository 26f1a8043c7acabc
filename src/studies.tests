import server/scenarios
import ./scenes { kettles, refusal, sign_up, with_server }

test "an analyst lists features and their levels" with scenarios {
  with_server(() => {
    ann = sign_up("ann")
    created = ann.post("/studies", kettles)
    expect created.status() == 201
    expect created.text_at("features.1.levels.2") == "5 years"
    expect ann.get("/studies/{created.text_at("id")}").body == created.body
  })
}

test "names that are blank or look alike are refused" with scenarios {
  with_server(() => {
    ann = sign_up("ann")
    same_level = ann.post("/studies", kettles.replace("5 years", "1 YEAR "))
    expect refusal(same_level) == "422 duplicate_name"
    expect same_level.text_at("field") == "features[1].levels[2]"
    expect ann.post("/studies", kettles.replace("price", "Delivery")).text_at("field")
      == "features[2].name"
    expect ann.post("/studies", kettles.replace("paid", " ")).status() == 400
    expect ann.post("/studies", kettles.replace(`, "paid"`, "")).status() == 400
  })
}

test "a study's forbidden combinations have to name its levels and leave each one usable"
    with scenarios {
  with_server(() => {
    ann = sign_up("ann")
    expect ann.post("/studies", kettles).json_at("forbidden")
      == `[{"warranty":"5 years","price":"$30"}]`

    misspelled = ann.post("/studies", kettles.replace(`"price": "$30"`, `"price": "$35"`))
    expect refusal(misspelled) == "422 unknown_name"
    expect misspelled.text_at("field") == "forbidden[0].price"
    expect refusal(ann.post("/studies", kettles.replace(`"price": "$30"`, `"cost": "$30"`)))
      == "422 unknown_name"

    // Keeping just one of these would forbid something that the analyst didn't mean.
    twice = kettles.replace(`"price": "$30"`, `"price": "$30", "price": "$40"`)
    expect ann.post("/studies", twice).status() == 400

    ruled_out = ann.post("/studies", kettles.replace(`, "price": "$30"`, ""))
    expect refusal(ruled_out) == "422 unusable_level"
    expect ruled_out.text_at("field") == "features[1].levels[2]"
  })
}

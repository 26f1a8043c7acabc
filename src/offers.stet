// Offers, and the combinations of levels that they mustn't have. Inside the program, features and
// levels go by their positions. Clients use their names.
import error
import ./features { Feature, have_distinct_names }

// One level for each feature, in the features' order.
pub type Offer = List<u8>

// One level of one feature.
pub data Pick { feature: Size, level: u8 }

// An offer has a combination if it has every one of its picks.
pub type Combination = List<Pick>

// An offer or a combination as clients write it, as in {"delivery": "free", "price": "$30"}.
pub type Named = Map<Text, Text>

// The offer has one of each feature's levels.
pub spec fn is_whole(features: [Feature], offer: [u8]) -> Bool {
  offer.size == features.size
    and every feature, level in offer { level < features[feature].levels.size }
}

pub fn has_combination(offer: [u8], combination: [Pick]) -> Bool {
  combination.all(pick => offer.get(pick.feature) == pick.level)
}

// `named` gives this feature this level.
pub spec fn names_level(features: [Feature], named: Named, feature: Int, level: u8) -> Bool {
  0 <= feature < features.size
    and level < features[feature].levels.size
    and named.get(features[feature].name) == features[feature].levels[level]
}

// `named` gives each feature the level that this offer has.
pub spec fn names_offer(features: [Feature], named: Named, offer: [u8]) -> Bool {
  every feature, level in offer { names_level(features, named, feature, level) }
}

// `field` is where `named` is in the request, for the error.
pub fn parse_combination(features: [Feature], named: Named, field: Str) -> Combination {
  claim if succeeds {
    every pick in result { names_level(features, named, pick.feature, pick.level) }
  }

  // Dropping a name would forbid more than the analyst meant.
  claim if succeeds {
    every name, _ in named {
      any pick in result { features.get(pick.feature)?.name == name }
    }
  }

  var combination = Combination()
  for feature_name, level_name in named {
    feature = features.find_where(each => each.name == feature_name)
      else fail unknown_name("{field}.{feature_name}", "isn't a feature of this study")
    level = features[feature].levels.find_where(each => each == level_name)
      else fail unknown_name("{field}.{feature_name}", "isn't a level of that feature")
    combination.push(Pick { feature, level: u8(level) })
  }

  combination
}

pub fn parse_offer(features: [Feature], named: Named, field: Str) -> Offer {
  claim if succeeds {
    is_whole(features, result) and names_offer(features, named, result)
  }

  picks = parse_combination(features, named, field)
  List.filled_by(features.size, feature => {
    pick = picks.first_where(each => each.feature == feature) else {
      refusal = error.new(422, "an offer needs a level for every feature", code: "missing_feature")
      fail error.with_field(refusal, "{field}.{features[feature].name}")
    }

    pick.level
  })
}

fn unknown_name(field: Str, reason: error.Sentence) -> error.Error {
  error.with_field(error.new(422, reason, code: "unknown_name"), field)
}

pub fn name_combination(features: [Feature], combination: [Pick]) -> Named {
  Map.of(combination, pick => {
    feature = features[pick.feature]
    (feature.name, feature.levels[pick.level])
  })
}

pub fn name_offer(features: [Feature], offer: [u8]) -> Named {
  claim if have_distinct_names(features) { names_offer(features, result, offer) }

  name_combination(features, List.filled_by(offer.size, feature => Pick {
    feature,
    level: offer[feature],
  }))
}

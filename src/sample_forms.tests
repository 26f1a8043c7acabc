// The studies that the scenes send, and offers to predict for. A scene varies a study as in
// `Form { ..shop, sets: 2 }`.
import ./forms { FeatureForm, Form, Named, named, RulesForm }

pub const with_check = RulesForm { failed_attention: true }
pub const without_check = RulesForm { failed_attention: false }

pub const kettles = Form {
  title: "Kettles",
  features: [
    FeatureForm { name: "delivery", levels: ["free", "paid"] },
    FeatureForm { name: "warranty", levels: ["1 year", "2 years", "5 years"] },
    FeatureForm { name: "price", levels: ["$30", "$40", "$50"] },
  ],
  forbidden: [named([("warranty", "5 years"), ("price", "$30")])],
  offers_per_set: 3,
  sets: 4,
  exclusions: with_check,
}

// Would shoppers give up free delivery for a longer warranty?
pub const two_kettles: List<Named> = [
  named([("delivery", "free"), ("warranty", "1 year"), ("price", "$40")]),
  named([("price", "$40"), ("delivery", "paid"), ("warranty", "5 years")]),
]

pub const shop = Form {
  title: "Shop",
  features: [
    FeatureForm { name: "brand", levels: ["Acme", "Bolt", "Crest"] },
    FeatureForm { name: "delivery", levels: ["free", "paid"] },
    FeatureForm { name: "warranty", levels: ["1y", "2y", "5y"] },
    FeatureForm { name: "price", levels: ["$30", "$40", "$50", "$60"] },
  ],
  offers_per_set: 3,
  sets: 10,
  exclusions: without_check,
}

// For scenes that are run many times over.
pub const short_shop = Form { ..shop, sets: 2 }

pub const shop_market: List<Named> = [
  named([("brand", "Acme"), ("delivery", "free"), ("warranty", "2y"), ("price", "$40")]),
  named([("brand", "Bolt"), ("delivery", "free"), ("warranty", "2y"), ("price", "$40")]),
  named([("brand", "Acme"), ("delivery", "paid"), ("warranty", "5y"), ("price", "$40")]),
]

// It has more colors than one panelist can be shown.
pub const colors = Form {
  title: "Colors",
  features: [
    FeatureForm { name: "brand", levels: ["Acme", "Bolt"] },
    FeatureForm { name: "color", levels: List.filled_by(15, at => "c{at + 1}") },
  ],
  offers_per_set: 2,
  sets: 6,
  exclusions: without_check,
}

pub const brands_sharing_a_price = Form {
  title: "Brands",
  features: [
    FeatureForm { name: "brand", levels: ["Value", "Luxe"] },
    FeatureForm { name: "price", levels: ["$20", "$30", "$50", "$60"] },
    FeatureForm { name: "warranty", levels: ["1y", "2y", "5y"] },
  ],
  forbidden: [
    named([("brand", "Value"), ("price", "$50")]),
    named([("brand", "Value"), ("price", "$60")]),
    named([("brand", "Luxe"), ("price", "$20")]),
  ],
  offers_per_set: 3,
  sets: 8,
  exclusions: with_check,
}

// Each brand has its own prices, so no choice can tell liking a brand from liking its prices.
pub const tied_brands = brands_sharing_a_price.forbidding([("brand", "Luxe"), ("price", "$30")])

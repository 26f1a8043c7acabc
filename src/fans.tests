// Panels of brand fans, for the scenes that need clear camps.
import server/scenarios { TestClient }
import ./forms { Form }
import ./sample_forms { shop }
import ./scenes { answer, invite, open_study, ShownSet }

// The first offer that has the brand, or else the first offer.
pub fn fans_choice(brand: Str, set: ShownSet) -> Int {
  set.offers.find_where(offer => offer["brand"] == brand) else 0
}

// Each one's label is their brand.
pub fn add_fans(analyst: TestClient, study: Str, brand: Str, count: Int) {
  for _ in 0..count {
    answer(invite(analyst, study, brand), set => fans_choice(brand, set))
  }
}

// Returns the path of a study that's still open. The Bolt fans are first in its list.
pub fn study_of_fans(analyst: TestClient, bolt: Int, acme: Int, form: Form = shop) -> Text {
  study = open_study(analyst, form)
  add_fans(analyst, study, "Bolt", bolt)
  add_fans(analyst, study, "Acme", acme)
  study
}

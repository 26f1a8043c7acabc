// The features that a study's offers vary in, and the levels that each can take.
import error
import json { Json }
import unicode

const max_name_chars = 200

// A name as it's saved, which may be invisible if an earlier release took it. The second condition
// only picks the message for one that's both invisible and too long.
pub type Name = Text
  where not unicode.trim(it).is_empty(), "can't be blank",
    it.char_count() <= max_name_chars or is_visible(it), "can't be blank",
    it.char_count() <= max_name_chars, "can have at most 200 characters"

// A name as an analyst has to send it.
pub type VisibleName = Name where is_visible(it), "can't be blank"

// N is either kind of name.
pub type LevelsOf<N> = List<N> where 2 <= it.size <= 15
pub data FeatureOf<N> { name: N, levels: LevelsOf<N> }
pub FeatureOf<N: Json> is Json
pub type FeaturesOf<N> = List<FeatureOf<N>> where 1 <= it.size <= 12

pub type Feature = FeatureOf<Name>
pub type Features = FeaturesOf<Name>

pub fn to_saved(sent: FeaturesOf<VisibleName>) -> Features {
  claim result.size == sent.size
  claim every at, feature in result {
    feature.name == sent[at].name and feature.levels == sent[at].levels
  }

  sent.map(feature => Feature { name: feature.name, levels: feature.levels })
}

// Numbering all of the features' levels in a row gives each a slot. Returns the slot of each
// feature's first level.
pub fn first_slots_of(features: [Feature]) -> List<Int> {
  List.filled_by(features.size, at => features[..at].sum(feature => feature.levels.size))
}

// No two features have the same name, and nor do two levels of one feature.
pub spec fn have_distinct_names(features: [Feature]) -> Bool {
  every at, feature in features {
    (every earlier in 0..at { features[earlier].name != feature.name })
      and are_distinct(feature.levels)
  }
}

spec fn are_distinct(names: [Name]) -> Bool {
  every at in 0..names.size {
    every earlier in 0..at { names[earlier] != names[at] }
  }
}

// Refuses names that a panelist couldn't tell apart, since two offers could then look identical.
pub fn check_names(features: [Feature]) {
  claim if succeeds { have_distinct_names(features) }

  if first_lookalike(features.map(feature => feature.name)) is some(at) {
    fail duplicate_name("features[{at}].name")
  }

  for index, feature in features {
    if first_lookalike(feature.levels) is some(at) {
      fail duplicate_name("features[{index}].levels[{at}]")
    }
  }
}

// Returns the position of the first name that reads the same as an earlier one.
fn first_lookalike(names: [Name]) -> Int? {
  claim if result is none { are_distinct(names) }

  var seen = Set<Text>()
  for at, name in names {
    if not seen.add(unicode.name_key(visible_part(name))) { return at }
  }

  none
}

fn is_visible(name: Str) -> Bool { name.chars.any(char => not is_invisible(char)) }

fn visible_part(name: Str) -> Text { unicode.split_where(name, is_invisible).join("") }

const braille_blank = '\u{2800}'

// Every kind of space, and the characters that aren't drawn, such as a soft hyphen.
fn is_invisible(char: Char) -> Bool {
  char.is_space()
    or char == braille_blank
    or unicode.is_default_ignorable(char)
    or unicode.category(char) is :control | :format
}

fn duplicate_name(field: Str) -> error.Error {
  error.with_field(
    error.new(422, "reads the same as an earlier one", code: "duplicate_name"),
    field,
  )
}

expect first_lookalike(["1 year", "2 years"]) is none
expect first_lookalike(["1 year", "2 years", " 1  Year"]) == 2
expect first_lookalike(["1 year", "1 year\u{7f}"]) == 1

test "spacing and invisible characters don't make a name different" {
  lookalike = each("1\u{a0}year", "1\u{2009}year", "1year", "1 ye\u{200b}ar", "1 year\u{ad}")
  expect first_lookalike(["1 year", lookalike]) == 1
}

test "no character of a kind that isn't drawn makes a name different" {
  for code in 0..0x11_0000 {
    char = Char.of(u32(code)) else continue
    kind = unicode.category(char).label
    if kind is "Cc" | "Cf" | "Zs" | "Zl" | "Zp" or char is '\u{2800}' | '\u{3164}' | '\u{fe0f}' {
      expect first_lookalike(["1 year", "1 ye{char}ar"]) == 1
    }
  }
}

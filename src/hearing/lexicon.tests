import ../helpers { simile }

test "she understands every feature compared to every thing" {
  for feature in Feature.all {
    for thing in Thing.all { expect gist(simile(feature, thing)) == (feature, thing) }
  }
}

test "she knows wolves as well as a wolf" {
  expect imagery("your feet dart like wolves") == [:wolf]
  expect imagery("your claws are like knives") == [:dagger]
}

// How English nouns end, and how their plurals do. The first that fits applies.
const plural_endings = """
  lf/lves eaf/eaves oaf/oaves arf/arves ife/ives goose/geese foot/feet tooth/teeth mouse/mice
  man/men child/children seraph/seraphim cherub/cherubim cano/canoes ado/adoes ato/atoes echo/echoes
  hero/heroes ay/ays ey/eys oy/oys y/ies s/ses x/xes z/zes ch/ches sh/shes
  """

fn english_plural(noun: Str) -> Text {
  for pair in plural_endings.words() {
    (one, some(many)) = pair.cut('/') else panic("a pair is two endings")
    if noun.strip_suffix(one) is some(stem) { return "{stem}{many}" }
  }

  "{noun}s"
}

test "she knows each of her words in its English plural" {
  for thing in Thing.all {
    expect thing_words.get(english_plural(thing.name)) == thing
    for word in thing.synonyms { expect thing_words.get(english_plural(word)) == thing }
  }

  for feature in Feature.all {
    expect feature_words.get(english_plural(feature.name)) == feature
    for word in feature.synonyms { expect feature_words.get(english_plural(word)) == feature }
  }
}

test "no word has two meanings" {
  for feature in Feature.all {
    for word in spellings(feature.name, feature.synonyms) {
      expect feature_words.get(word) == feature and not thing_words.has(word)
    }
  }

  for thing in Thing.all {
    for word in spellings(thing.name, thing.synonyms) { expect thing_words.get(word) == thing }
  }
}

fn gist(line: Str) -> (Feature, Thing) {
  compliment = parse(line)
  (compliment.feature, compliment.thing)
}

test gist {
  "your voice is like a river."                   => (:voice, :river)
  "\"YOUR EYES ARE LIKE RUBIES!\""                => (:eyes, :ruby)
  "O crow, thy plumage is the very ocean"         => (:feathers, :sea)
  "you sing like a lark"                          => (:voice, :lark)
  "you have the eyes of a hawk"                   => (:eyes, :hawk)
  "you’re a queen"                                => (:bearing, :queen)
  "like honey is your voice"                      => (:voice, :honey)
  "my angel, your silver voice is a crystal bell" => (:voice, :bell)
  "your voice is like the wings of a dove"        => (:voice, :dove)
  "your voice is a river that never ends"         => (:voice, :river)
  "your beak is like ice, fire and silk"          => (:beak, :ice)
}

test "lines that aren't compliments" {
  expect parse("") fails Muddle.nothing_known
  expect parse("nice weather") fails Muddle.nothing_known
  expect parse("Honey, your voice is like a kazoo") fails Muddle.no_thing(:voice)
  expect parse("what do you know of rivers?") fails Muddle.no_feature(:river)
  expect parse("my voice is like a river") fails Muddle.no_feature(:river)
  expect parse("your ears are like the wings of a dove") fails Muddle.no_feature(:dove)
  expect parse("your voice is honey and your eyes are stars") fails Muddle.several_features
  expect parse("your voice isn't like a river") fails Muddle.negated
  expect parse("your eyes are nothing like the sun") fails Muddle.negated
}

test "she understands every feature compared to every thing" {
  for feature in Feature.all {
    for thing in Thing.all {
      expect gist("your {feature.name} {feature.verb} like {thing.phrase()}") == (feature, thing)
    }
  }
}

test "no word has two meanings" {
  for feature in Feature.all {
    for word in spellings(feature.name, feature.synonyms) {
      expect feature_words.get(word) == feature and not thing_words.has(word)
    }
  }

  for thing in Thing.all {
    for word in spellings(thing.name, thing.synonyms) { expect thing_words.get(word) == thing }
  }
}

test "any text is a compliment or a muddle" (before: Text, after: Text) {
  _ = parse("{before} your voice {after}") catch Muddle(_) { return }
}

// The words that she knows for features, things and qualities.
part of compliments

const feature_words: Map<Text, Feature> = Map.of_pairs(
  Feature.all.flat_map(
    feature => spellings(feature.name, feature.synonyms).map(word => (word, feature))
  )
)

const thing_words: Map<Text, Thing> = Map.of_pairs(
  Thing.all.flat_map(thing => spellings(thing.name, thing.synonyms).map(word => (word, thing)))
)

const comparative_words: Map<Text, Quality> = Map.of_pairs(
  Quality.all.filter_map(quality => quality.comparative().map(word => (word, quality)))
)

fn spellings(name: Str, synonyms: [Str]) -> List<Text> {
  var words: List<Text> = [name, plural(name)]
  for synonym in synonyms {
    words.push(synonym)
    words.push(plural(synonym))
  }

  words
}

fn plural(noun: Str) -> Text {
  if ["s", "x", "ch", "sh"].any(ending => noun.ends_with(ending)) { return "{noun}es" }
  if ["ay", "ey", "oy"].any(ending => noun.ends_with(ending)) { return "{noun}s" }
  if noun.strip_suffix("y") is some(stem) { "{stem}ies" } else { "{noun}s" }
}

// Finds a denial, as in "your voice isn't like gravel", which she refuses.
part of compliments

// "t" is what's left of "isn't" and its kind.
const negations: [Str] = [
  "not", "no", "never", "nothing", "nowhere", "neither", "nor", "unlike", "cannot", "t",
  "aint", "arent", "cant", "couldnt", "darent", "didnt", "dont", "doesnt", "hadnt", "hasnt",
  "havent", "isnt", "mightnt", "mustnt", "neednt", "oughtnt", "shant", "shouldnt", "wasnt",
  "werent", "wont", "wouldnt",
]

fn has_negation_before(words: [Text], end: Size) -> Bool {
  claim result == is_negated(words, end)

  words[..end].any(word => negations.has(word))
}

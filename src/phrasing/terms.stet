// The terms that rules 7 to 9 of NOTES.md share: a link, a denial and the feature of a line.
//
// The files in this folder say exactly which lines those rules cover. Only claims use them. They
// spell out their own words, so that a slip in the lists of hearing/ can't change them. So never
// merge one of their functions with the code that it checks.
part of compliments

// `split_words` leaves an empty word for punctuation.
spec fn is_punctuation(word: Str) -> Bool { word == "" }

spec fn is_link(word: Str) -> Bool { word is "is" | "are" | "like" | "as" | "than" }

spec fn is_like(word: Str) -> Bool { word is "like" | "as" | "than" }

spec fn is_your(word: Str) -> Bool { word is "your" | "thy" | "thine" }

spec fn is_negation(word: Str) -> Bool {
  word is "not" | "no" | "never" | "nothing" | "nowhere" | "neither" | "nor" | "unlike" | "cannot"
    or word is "t" | "aint" | "arent" | "cant" | "couldnt" | "darent" | "didnt" | "dont"
    or word is "doesnt" | "hadnt" | "hasnt" | "havent" | "isnt" | "mightnt" | "mustnt" | "neednt"
    or word is "oughtnt" | "shant" | "shouldnt" | "wasnt" | "werent" | "wont" | "wouldnt"
}

spec fn is_negated(words: [Text], image: Int) -> Bool {
  image <= words.size and any at in 0..image { is_negation(words[at]) }
}

// Someone else: an owner, or a person whose verb is a feature.
spec fn is_another(words: [Text], at: Int) -> Bool {
  if at < 0 or at >= words.size { return false }
  if words[at] is "my" | "his" | "her" | "its" | "our" | "their" { return true }
  words[at] is "i" | "he" | "she" | "we" | "they"
    and at + 1 < words.size
    and feature_words.has(words[at + 1])
}

// Whether the line has turned to someone else before this position, and hasn't come back to her.
spec fn is_after_another(words: [Text], at: Int) -> Bool {
  at <= words.size and any other in 0..at {
    is_another(words, other) and every between in other + 1..at {
      not is_punctuation(words[between]) and words[between] is not "you" | "thou"
    }
  }
}

// Whether a "your" before this position is still waiting for its feature.
spec fn is_after_your(words: [Text], at: Int) -> Bool {
  at <= words.size and any your in 0..at {
    is_your(words[your]) and every between in your + 1..at {
      not is_link(words[between])
        and not is_another(words, between)
        and not feature_words.has(words[between])
    }
  }
}

// The feature at this position, if it has a "your".
spec fn owned_at(words: [Text], at: Int) -> Feature? {
  if at < 0 or at >= words.size or is_link(words[at]) or is_your(words[at]) { return none }
  if is_another(words, at) { return none }
  if is_after_your(words, at) { feature_words.get(words[at]) } else { none }
}

// The feature at this position, unless it's said to be someone else's.
spec fn mentioned_at(words: [Text], at: Int) -> Feature? {
  if at < 0 or at >= words.size or is_link(words[at]) { return none }
  if words[at..] is ["you", "are" | "re" | "look", ..] | ["thou", "art", ..] { return :bearing }
  if is_after_another(words, at) { return none }
  feature_words.get(words[at])
}

spec fn is_first_mentioned(words: [Text], subject: Subject) -> Bool {
  mentioned_at(words, subject.at) == subject.feature
    and every at in 0..subject.at { mentioned_at(words, at) is none and not is_link(words[at]) }
}

// "The feature" of a line is the first that has a "your", or else the first before any link.
spec fn is_subject(words: [Text], subject: Subject) -> Bool {
  if every at in 0..words.size { owned_at(words, at) is none } {
    return is_first_mentioned(words, subject)
  }

  owned_at(words, subject.at) == subject.feature
    and every at in 0..subject.at { owned_at(words, at) is none }
}

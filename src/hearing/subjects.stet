// Finds the feature that a line praises.
part of compliments

// A feature, and the position of the word that names it.
data Subject { feature: Feature, at: Size }

// Whether the line turns to someone else here, as in "my own voice" or "I sing". It doesn't in "I
// hear a voice like honey".
fn turns_to_another(words: [Text], at: Size) -> Bool {
  claim result == is_another(words, at)

  other_owners.has(words[at])
    or (other_people.has(words[at]) and words.get(at + 1) is some(next) and feature_words.has(next))
}

// The first feature after each "your", as in "your lovely eyes".
fn owned_subjects(words: [Text]) -> List<Subject> {
  claim every subject in result { owned_at(words, subject.at) == subject.feature }
  claim every at in 0..words.size {
    if owned_at(words, at) is not none {
      result.any(subject => subject.at == at) and result[0].at <= at
    }
  }

  var subjects = List<Subject>(), follows_your = false
  for at, word in words {
    invariant follows_your == is_after_your(words, at)
    invariant every subject in subjects {
      subject.at < at and owned_at(words, subject.at) == subject.feature
    }

    if word is "your" | "thy" | "thine" {
      follows_your = true
    } else if links.has(word) or turns_to_another(words, at) {
      follows_your = false
    } else if follows_your and feature_words.get(word) is some(feature) {
      subjects.push(Subject { feature, at })
      follows_your = false
    }
  }

  subjects
}

// The subject of "you sing like a lark", or of "you are a queen", which praises her bearing.
fn implied_subject(words: [Text]) -> Subject? {
  claim every subject: Subject { (result == subject) == is_first_mentioned(words, subject) }

  var is_hers = true
  for at, word in words {
    invariant is_hers == not is_after_another(words, at)
    invariant every earlier in 0..at {
      mentioned_at(words, earlier) is none and not is_link(words[earlier])
    }

    if links.has(word) { return none }
    if words[at..] is ["you", "are" | "look", ..] or stands_for_you_are(words, at) {
      return Subject { feature: :bearing, at }
    }

    if is_hers and feature_words.get(word) is some(feature) { return Subject { feature, at } }
    if word == punctuation or word is "you" | "thou" { is_hers = true }
    if turns_to_another(words, at) { is_hers = false }
  }

  none
}

// Finds the lines that praise two features, which she refuses by rule 8.
part of compliments

// Whether "and" or "or" joins the subject to a different feature, before any link. In "your
// feathers, wings and tail", that's the one after the comma.
fn is_joined_to_another(subject: Subject, words: [Text]) -> Bool {
  claim result == heads_list(words, subject)

  var is_list = false, is_joined = false, has_another = false
  for at in subject.at..words.size {
    invariant is_list == has_separator(words, subject.at, at)
    invariant is_joined == has_conjunction(words, subject.at, at)
    invariant has_another == lists_another(words, subject, at)
    invariant every earlier in subject.at..at {
      not cuts_list(words, earlier) and not ends_list(words, subject, earlier)
    }

    word = words[at]
    if links.has(word) or stands_for_you_are(words, at) { break }
    if word is "and" | "or" { is_joined = true }
    if word == punctuation or is_joined { is_list = true }
    feature = feature_words.get(word) else continue
    if is_list and feature != subject.feature { has_another = true }
    if is_joined and has_another { return true }
  }

  false
}

fn praises_several(subject: Subject, owned: [Subject], words: [Text]) -> Bool {
  if owned.any(other => other.feature != subject.feature) { return true }
  if is_joined_to_another(subject, words) { return true }

  // In "you sing and your eyes shine", the first feature comes before the one that has "your".
  first = implied_subject(words) else return false
  words[..first.at] is [.., "you"] and is_joined_to_another(first, words)
}

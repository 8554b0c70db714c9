// The things that she passes over: the cheese that the fox asks for, and the queen of "my queen".
part of compliments

// Whether the words from `start` to the next punctuation are like "good morning to you".
fn opens_greeting(subject: Subject, words: [Text], start: Size) -> Bool {
  proved require start < words.size
  claim result == starts_greeting(words, subject, start)

  if words[start] is not "my" | "o" | "good" { return false }
  for at in start..words.size {
    if words[at] == punctuation { break }

    // The subject may be a "you're", which isn't among the words for features.
    if at == subject.at or feature_words.has(words[at]) or links.has(words[at]) { return false }
  }

  true
}

// The thing that each word names. A thing in a greeting names none, just as an unknown word
// doesn't, and nor does cheese that isn't straight after "is" or "are".
fn things_heard(subject: Subject, words: [Text]) -> List<Thing?> {
  claim are_heard(result, words, subject, words.size)

  var heard = List<Thing?>(), is_greeting = false
  for at, word in words {
    invariant are_heard(heard, words, subject, at)
    invariant at == 0 or is_greeting == is_in_greeting(words, subject, at - 1)

    if at == 0 or words[at - 1] == punctuation { is_greeting = opens_greeting(subject, words, at) }
    thing = thing_words.get(word)
    is_asked_for = thing == :cheese and words[..at] is not [.., "is" | "are"]
    heard.push(if is_greeting or is_asked_for { none } else { thing })
  }

  heard
}

// The things that rule 7 can find: those that she heard, and the cheese of "like some cheese". It
// can't find that of "I'd like some cheese", or of "as ever, drop the cheese".
fn things_offered(subject: Subject, words: [Text], heard: [Thing?]) -> List<Thing?> {
  proved require are_heard(heard, words, subject, words.size)
  claim are_offered(result, words, subject, words.size)

  var offered = List<Thing?>(), follows_like = false
  for at, word in words {
    invariant are_offered(offered, words, subject, at)
    invariant follows_like == is_after_like(words, at)

    offered.push(if follows_like { thing_words.get(word) } else { heard[at] })
    if word == punctuation { follows_like = false }
    if comparing_words.has(word) {
      follows_like = words[..at + 1] is not [.., "would", "like"] | [.., "i", "d", "like"]
    }
  }

  offered
}

// Rule 9: which words for things are small talk, and so which things are left.
part of compliments

spec fn is_unbroken(words: [Text], from: Int, to: Int) -> Bool {
  0 <= from and to <= words.size and every at in from..to { not is_punctuation(words[at]) }
}

spec fn starts_greeting(words: [Text], subject: Subject, start: Int) -> Bool {
  0 <= start < words.size
    and words[start] is "my" | "o" | "good"
    and every at in start..words.size {
      if is_unbroken(words, start, at + 1) {
        at != subject.at and not feature_words.has(words[at]) and not is_link(words[at])
      }
    }
}

spec fn is_in_greeting(words: [Text], subject: Subject, at: Int) -> Bool {
  at < words.size and any start in 0..at + 1 {
    (start == 0 or is_punctuation(words[start - 1]))
      and starts_greeting(words, subject, start)
      and is_unbroken(words, start, at)
  }
}

// The "like" of "would like" or "I'd like".
spec fn is_wish(words: [Text], at: Int) -> Bool {
  0 < at < words.size
    and words[at] == "like"
    and (words[at - 1] == "would" or (at > 1 and words[at - 2] == "i" and words[at - 1] == "d"))
}

// Whether the last "like", "as" or "than" before this position isn't a wish, and isn't parted from
// it by punctuation.
spec fn is_after_like(words: [Text], at: Int) -> Bool {
  at <= words.size and any link in 0..at {
    is_like(words[link]) and not is_wish(words, link) and every between in link + 1..at {
      not is_punctuation(words[between]) and not is_like(words[between])
    }
  }
}

// Whether a word for a thing here would only greet her, or ask for the cheese.
spec fn is_courtesy(words: [Text], subject: Subject, at: Int) -> Bool {
  if at < 0 or at >= words.size { return false }
  is_in_greeting(words, subject, at)
    or (thing_words.get(words[at]) == :cheese
      and (at == 0 or words[at - 1] is not "is" | "are")
      and not is_after_like(words, at))
}

// The thing at this position, for rule 7.
spec fn comparable_at(words: [Text], subject: Subject, at: Int) -> Thing? {
  if at < 0 or at >= words.size or is_courtesy(words, subject, at) { return none }
  thing_words.get(words[at])
}

// The thing at this position, unless it's small talk.
spec fn noticed_at(words: [Text], subject: Subject, at: Int) -> Thing? {
  if at < 0 or at >= words.size or is_in_greeting(words, subject, at) { return none }
  thing = thing_words.get(words[at])
  if thing == :cheese and (at == 0 or words[at - 1] is not "is" | "are") { none } else { thing }
}

spec fn are_mentions(mentions: [Mention], words: [Text], subject: Subject, count: Int) -> Bool {
  mentions.size == count and every at in 0..count {
    noticed = noticed_at(words, subject, at)
    comparable = comparable_at(words, subject, at)
    match mentions[at] {
      :nothing => noticed is none and comparable is none
      :thing(thing) => noticed == thing and comparable == thing
      :cheese_after_like => noticed is none and comparable == :cheese
    }
  }
}

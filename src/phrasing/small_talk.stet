// Rule 9: which words for things are small talk, and so which things are left.
part of compliments

spec fn is_unbroken(words: [Text], from: Int, to: Int) -> Bool {
  0 <= from and to <= words.size and every at in from..to { not is_punctuation(words[at]) }
}

spec fn starts_greeting(words: [Text], subject: Subject, start: Int) -> Bool {
  0 <= start < words.size
    and words[start] is "my" | "o" | "good"
    and every at in start..words.size {
      if is_unbroken(words, start, at + 1) {
        at != subject.at and not feature_words.has(words[at]) and not is_link(words[at])
      }
    }
}

spec fn is_in_greeting(words: [Text], subject: Subject, at: Int) -> Bool {
  at < words.size and any start in 0..at + 1 {
    (start == 0 or is_punctuation(words[start - 1]))
      and starts_greeting(words, subject, start)
      and is_unbroken(words, start, at)
  }
}

// The "like" of "would like" or "I'd like".
spec fn is_wish(words: [Text], at: Int) -> Bool {
  0 < at < words.size
    and words[at] == "like"
    and (words[at - 1] == "would" or (at > 1 and words[at - 2] == "i" and words[at - 1] == "d"))
}

// Whether the last "like", "as" or "than" before this position isn't a wish, and isn't parted from
// it by punctuation.
spec fn is_after_like(words: [Text], at: Int) -> Bool {
  at <= words.size and any link in 0..at {
    is_like(words[link]) and not is_wish(words, link) and every between in link + 1..at {
      not is_punctuation(words[between]) and not is_like(words[between])
    }
  }
}

// A word for cheese that isn't straight after "is" or "are".
spec fn is_stray_cheese(words: [Text], at: Int) -> Bool {
  0 <= at < words.size
    and thing_words.get(words[at]) == :cheese
    and (at == 0 or words[at - 1] is not "is" | "are")
}

// Whether a word for a thing here is sure to be small talk. Stray cheese after a "like" isn't,
// since rule 7 may need it.
spec fn is_small_talk(words: [Text], subject: Subject, at: Int) -> Bool {
  if at < 0 or at >= words.size { return false }
  is_in_greeting(words, subject, at)
    or (is_stray_cheese(words, at) and not is_after_like(words, at))
}

// The thing that rule 7 can find at this position, which may be stray cheese after a "like".
spec fn comparable_at(words: [Text], subject: Subject, at: Int) -> Thing? {
  if at < 0 or at >= words.size or is_small_talk(words, subject, at) { return none }
  thing_words.get(words[at])
}

// The thing that she finds here when she isn't applying rule 7. It differs from `comparable_at`
// only in that it's never stray cheese, even after a "like".
spec fn noticed_at(words: [Text], subject: Subject, at: Int) -> Thing? {
  if is_stray_cheese(words, at) { none } else { comparable_at(words, subject, at) }
}

spec fn are_mentions(mentions: [Mention], words: [Text], subject: Subject, count: Int) -> Bool {
  mentions.size == count and every at in 0..count {
    noticed = noticed_at(words, subject, at)
    comparable = comparable_at(words, subject, at)
    match mentions[at] {
      :nothing => noticed is none and comparable is none
      :thing(thing) => noticed == thing and comparable == thing
      :cheese_after_like => noticed is none and comparable == :cheese
    }
  }
}

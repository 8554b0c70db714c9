// Rule 8: the lines that praise two features. `praises_two` is the whole rule.
part of compliments

spec fn has_conjunction(words: [Text], from: Int, to: Int) -> Bool {
  0 <= from and to <= words.size and any at in from..to { words[at] is "and" | "or" }
}

spec fn has_separator(words: [Text], from: Int, to: Int) -> Bool {
  0 <= from
    and to <= words.size
    and any at in from..to { is_punctuation(words[at]) or words[at] is "and" | "or" }
}

// Whether a different feature comes after the subject and a separator, and before `to`.
spec fn lists_another(words: [Text], subject: Subject, to: Int) -> Bool {
  to <= words.size and any at in subject.at..to {
    feature_words.get(words[at]) is some(feature)
      and feature != subject.feature
      and has_separator(words, subject.at, at + 1)
  }
}

spec fn ends_list(words: [Text], subject: Subject, last: Int) -> Bool {
  0 <= last < words.size
    and feature_words.has(words[last])
    and has_conjunction(words, subject.at, last + 1)
    and lists_another(words, subject, last + 1)
}

// A link, or the "you're" or "thou art" that rule 8 counts as one.
spec fn cuts_list(words: [Text], at: Int) -> Bool {
  0 <= at < words.size
    and (is_link(words[at]) or words[at..] is ["you", "re", ..] | ["thou", "art", ..])
}

spec fn heads_list(words: [Text], subject: Subject) -> Bool {
  any last in subject.at..words.size {
    ends_list(words, subject, last)
      and every at in subject.at..last + 1 { not cuts_list(words, at) }
  }
}

spec fn praises_two(words: [Text], subject: Subject) -> Bool {
  owns_another = any at in 0..words.size {
    owned_at(words, at) is some(feature) and feature != subject.feature
  }

  follows_you = any first: Subject {
    is_first_mentioned(words, first)
      and first.at > 0
      and words[first.at - 1] == "you"
      and heads_list(words, first)
  }

  owns_another or heads_list(words, subject) or follows_you
}

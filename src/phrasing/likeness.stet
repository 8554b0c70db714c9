// Rule 7: which "like", "as" or "than" counts, and which thing it gives. `likens` is the whole
// rule. It starts from `comparable_at` and `noticed_at`, which are in small_talk.stet.
part of compliments

spec fn has_comparable(words: [Text], subject: Subject, from: Int) -> Bool {
  any at in from..words.size { comparable_at(words, subject, at) is not none }
}

// A word for a thing, unless another follows at once, as in "a silver bell".
spec fn is_image(words: [Text], subject: Subject, at: Int) -> Bool {
  comparable_at(words, subject, at) is not none and comparable_at(words, subject, at + 1) is none
}

// The first "as" of "as crystal clear as a bell".
spec fn is_opening_as(words: [Text], subject: Subject, at: Int) -> Bool {
  0 < at
    and at + 3 < words.size
    and Quality.from_name(words[at - 1]) is none
    and words[at] == "as"
    and comparable_at(words, subject, at + 1) is not none
    and not is_punctuation(words[at + 2])
    and words[at + 2] is not "and" | "or" | "but" | "yet"
    and words[at + 3] == "as"
    and has_comparable(words, subject, at + 4)
}

// Whether only cheese makes it one: that straight after it, or that after the second "as".
spec fn is_opened_by_cheese(words: [Text], subject: Subject, at: Int) -> Bool {
  is_opening_as(words, subject, at)
    and (noticed_at(words, subject, at + 1) is none
      or every later in at + 4..words.size { noticed_at(words, subject, later) is none })
}

spec fn is_comparing(words: [Text], subject: Subject, at: Int) -> Bool {
  0 <= at < words.size and is_like(words[at]) and not is_opening_as(words, subject, at)
}

// Any words may stand before rule 7's link, except an article and then a thing that she notices.
spec fn is_within_reach(words: [Text], subject: Subject, link: Int) -> Bool {
  every at in subject.at..link {
    if at < words.size and words[at] is "a" | "an" | "the" {
      every later in at + 1..link { noticed_at(words, subject, later) is none }
    }
  }
}

// An "as" that counts after all, since skipping it for the sake of cheese would leave no link
// within reach.
spec fn is_last_resort(words: [Text], subject: Subject, link: Int) -> Bool {
  is_opened_by_cheese(words, subject, link) and every later in link + 1..words.size {
    if is_within_reach(words, subject, later) {
      not is_comparing(words, subject, later) and not is_opened_by_cheese(words, subject, later)
    }
  }
}

// The "like", "as" or "than" that counts for rule 7.
spec fn is_counted(words: [Text], subject: Subject, link: Int) -> Bool {
  subject.at < link
    and is_within_reach(words, subject, link)
    and (is_comparing(words, subject, link) or is_last_resort(words, subject, link))
    and every at in subject.at + 1..link { not is_comparing(words, subject, at) }
}

// Where the thing of this link may begin. That's past any cheese after an "as" that's a last
// resort.
spec fn things_start(words: [Text], subject: Subject, link: Int) -> Int {
  skips_cheese =
    is_opening_as(words, subject, link) and noticed_at(words, subject, link + 1) is none
  if skips_cheese { link + 2 } else { link + 1 }
}

// Whether the line says that the subject is like the thing at `image`, by the word at `link`.
spec fn likens(words: [Text], subject: Subject, link: Int, image: Int) -> Bool {
  start = things_start(words, subject, link)
  is_counted(words, subject, link)
    and start <= image
    and is_image(words, subject, image)
    and every at in start..image { not is_image(words, subject, at) }
}

spec fn is_likeness(words: [Text], subject: Subject, image: Int) -> Bool {
  any link in 0..image { likens(words, subject, link, image) }
}

// Whether this is the thing that rule 7 gives, if it gives one.
spec fn keeps_to_likeness(found: Image?, words: [Text], subject: Subject) -> Bool {
  every link in 0..words.size {
    every at in 0..words.size {
      if likens(words, subject, link, at) {
        found is some(image) and image.at == at and thing_words.get(words[at]) == image.thing
      }
    }
  }
}

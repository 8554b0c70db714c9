// Exactly which lines rules 7 to 9 of NOTES.md cover. Only claims use this, and it spells out its
// own words, so that a slip in the parser's lists can't change it.
part of compliments

spec fn is_link(word: Str) -> Bool { word is "is" | "are" | "like" | "as" | "than" }

spec fn is_like(word: Str) -> Bool { word is "like" | "as" | "than" }

spec fn is_your(word: Str) -> Bool { word is "your" | "thy" | "thine" }

// Someone else: an owner, or a person whose verb is a feature.
spec fn is_another(words: [Text], at: Int) -> Bool {
  if at < 0 or at >= words.size { return false }
  if words[at] is "my" | "his" | "her" | "its" | "our" | "their" { return true }
  words[at] is "i" | "he" | "she" | "we" | "they"
    and at + 1 < words.size
    and feature_words.has(words[at + 1])
}

// Whether the line has turned to someone else before this position, and hasn't come back to her.
spec fn is_after_another(words: [Text], at: Int) -> Bool {
  at <= words.size and any other in 0..at {
    is_another(words, other)
      and every between in other + 1..at { words[between] is not "" | "you" | "thou" }
  }
}

// Whether a "your" before this position is still waiting for its feature.
spec fn is_after_your(words: [Text], at: Int) -> Bool {
  at <= words.size and any your in 0..at {
    is_your(words[your]) and every between in your + 1..at {
      not is_link(words[between])
        and not is_another(words, between)
        and not feature_words.has(words[between])
    }
  }
}

// The feature at this position, if it has a "your".
spec fn owned_at(words: [Text], at: Int) -> Feature? {
  if at < 0 or at >= words.size or is_link(words[at]) or is_your(words[at]) { return none }
  if is_another(words, at) { return none }
  if is_after_your(words, at) { feature_words.get(words[at]) } else { none }
}

// The feature at this position, unless it's said to be someone else's.
spec fn mentioned_at(words: [Text], at: Int) -> Feature? {
  if at < 0 or at >= words.size or is_link(words[at]) { return none }
  if words[at..] is ["you", "are" | "re" | "look", ..] | ["thou", "art", ..] { return :bearing }
  if is_after_another(words, at) { return none }
  feature_words.get(words[at])
}

spec fn is_first_mentioned(words: [Text], subject: Subject) -> Bool {
  mentioned_at(words, subject.at) == subject.feature
    and every at in 0..subject.at { mentioned_at(words, at) is none and not is_link(words[at]) }
}

// "The feature" of a line is the first that has a "your", or else the first before any link.
spec fn is_subject(words: [Text], subject: Subject) -> Bool {
  if every at in 0..words.size { owned_at(words, at) is none } {
    return is_first_mentioned(words, subject)
  }

  owned_at(words, subject.at) == subject.feature
    and every at in 0..subject.at { owned_at(words, at) is none }
}

spec fn has_conjunction(words: [Text], from: Int, to: Int) -> Bool {
  0 <= from and to <= words.size and any at in from..to { words[at] is "and" | "or" }
}

spec fn has_separator(words: [Text], from: Int, to: Int) -> Bool {
  0 <= from and to <= words.size and any at in from..to { words[at] is "" | "and" | "or" }
}

// Whether a different feature comes after the subject and a separator, and before `to`.
spec fn lists_another(words: [Text], subject: Subject, to: Int) -> Bool {
  to <= words.size and any at in subject.at..to {
    feature_words.get(words[at]) is some(feature)
      and feature != subject.feature
      and has_separator(words, subject.at, at + 1)
  }
}

spec fn ends_list(words: [Text], subject: Subject, last: Int) -> Bool {
  0 <= last < words.size
    and feature_words.has(words[last])
    and has_conjunction(words, subject.at, last + 1)
    and lists_another(words, subject, last + 1)
}

// A link, or the "you're" or "thou art" that rule 8 counts as one.
spec fn cuts_list(words: [Text], at: Int) -> Bool {
  0 <= at < words.size
    and (is_link(words[at]) or words[at..] is ["you", "re", ..] | ["thou", "art", ..])
}

spec fn heads_list(words: [Text], subject: Subject) -> Bool {
  any last in subject.at..words.size {
    ends_list(words, subject, last)
      and every at in subject.at..last + 1 { not cuts_list(words, at) }
  }
}

spec fn praises_two(words: [Text], subject: Subject) -> Bool {
  owns_another = any at in 0..words.size {
    owned_at(words, at) is some(feature) and feature != subject.feature
  }

  follows_you = any first: Subject {
    is_first_mentioned(words, first)
      and first.at > 0
      and words[first.at - 1] == "you"
      and heads_list(words, first)
  }

  owns_another or heads_list(words, subject) or follows_you
}

// The thing at this position, for rule 7.
spec fn comparable_at(words: [Text], subject: Subject, at: Int) -> Thing? {
  if at < 0 or at >= words.size or is_courtesy(words, subject, at) { return none }
  thing_words.get(words[at])
}

spec fn has_comparable(words: [Text], subject: Subject, from: Int) -> Bool {
  any at in from..words.size { comparable_at(words, subject, at) is not none }
}

// A word for a thing, unless another follows at once, as in "a silver bell".
spec fn is_image(words: [Text], subject: Subject, at: Int) -> Bool {
  comparable_at(words, subject, at) is not none and comparable_at(words, subject, at + 1) is none
}

// The first "as" of "as crystal clear as a bell".
spec fn is_opening_as(words: [Text], subject: Subject, at: Int) -> Bool {
  0 < at
    and at + 3 < words.size
    and Quality.from_name(words[at - 1]) is none
    and words[at] == "as"
    and comparable_at(words, subject, at + 1) is not none
    and words[at + 2] is not "" | "and" | "or" | "but" | "yet"
    and words[at + 3] == "as"
    and has_comparable(words, subject, at + 4)
}

// Whether only cheese makes it one: that straight after it, or that after the second "as".
spec fn is_opened_by_cheese(words: [Text], subject: Subject, at: Int) -> Bool {
  is_opening_as(words, subject, at)
    and (noticed_at(words, subject, at + 1) is none
      or every later in at + 4..words.size { noticed_at(words, subject, later) is none })
}

spec fn is_comparing(words: [Text], subject: Subject, at: Int) -> Bool {
  0 <= at < words.size and is_like(words[at]) and not is_opening_as(words, subject, at)
}

// Any words may stand before rule 7's link, except an article and then a thing that she hears.
spec fn is_within_reach(words: [Text], subject: Subject, link: Int) -> Bool {
  every at in subject.at..link {
    if at < words.size and words[at] is "a" | "an" | "the" {
      every later in at + 1..link { noticed_at(words, subject, later) is none }
    }
  }
}

// An "as" that counts after all, since skipping it for the sake of cheese would leave no link
// within reach.
spec fn is_last_resort(words: [Text], subject: Subject, link: Int) -> Bool {
  is_opened_by_cheese(words, subject, link) and every later in link + 1..words.size {
    if is_within_reach(words, subject, later) {
      not is_comparing(words, subject, later) and not is_opened_by_cheese(words, subject, later)
    }
  }
}

// The "like", "as" or "than" that counts for rule 7.
spec fn is_counted(words: [Text], subject: Subject, link: Int) -> Bool {
  subject.at < link
    and is_within_reach(words, subject, link)
    and (is_comparing(words, subject, link) or is_last_resort(words, subject, link))
    and every at in subject.at + 1..link { not is_comparing(words, subject, at) }
}

// Where the thing of this link may begin. That's past any cheese after an "as" that's a last
// resort.
spec fn things_start(words: [Text], subject: Subject, link: Int) -> Int {
  skips_cheese =
    is_opening_as(words, subject, link) and noticed_at(words, subject, link + 1) is none
  if skips_cheese { link + 2 } else { link + 1 }
}

// Whether the line says that the subject is like the thing at `image`, by the word at `link`.
spec fn likens(words: [Text], subject: Subject, link: Int, image: Int) -> Bool {
  start = things_start(words, subject, link)
  is_counted(words, subject, link)
    and start <= image
    and is_image(words, subject, image)
    and every at in start..image { not is_image(words, subject, at) }
}

spec fn is_likeness(words: [Text], subject: Subject, image: Int) -> Bool {
  any link in 0..image { likens(words, subject, link, image) }
}

spec fn is_unbroken(words: [Text], from: Int, to: Int) -> Bool {
  0 <= from and to <= words.size and every at in from..to { words[at] != "" }
}

spec fn starts_greeting(words: [Text], subject: Subject, start: Int) -> Bool {
  0 <= start < words.size
    and words[start] is "my" | "o" | "good"
    and every at in start..words.size {
      if is_unbroken(words, start, at + 1) {
        at != subject.at and not feature_words.has(words[at]) and not is_link(words[at])
      }
    }
}

spec fn is_in_greeting(words: [Text], subject: Subject, at: Int) -> Bool {
  at < words.size and any start in 0..at + 1 {
    (start == 0 or words[start - 1] == "")
      and starts_greeting(words, subject, start)
      and is_unbroken(words, start, at)
  }
}

// The "like" of "would like" or "I'd like".
spec fn is_wish(words: [Text], at: Int) -> Bool {
  0 < at < words.size
    and words[at] == "like"
    and (words[at - 1] == "would" or (at > 1 and words[at - 2] == "i" and words[at - 1] == "d"))
}

// Whether the last "like", "as" or "than" before this position isn't a wish, and isn't parted from
// it by punctuation.
spec fn is_after_like(words: [Text], at: Int) -> Bool {
  at <= words.size and any link in 0..at {
    is_like(words[link])
      and not is_wish(words, link)
      and every between in link + 1..at { words[between] != "" and not is_like(words[between]) }
  }
}

// Whether a word for a thing here would only greet her, or ask for the cheese.
spec fn is_courtesy(words: [Text], subject: Subject, at: Int) -> Bool {
  if at < 0 or at >= words.size { return false }
  is_in_greeting(words, subject, at)
    or (thing_words.get(words[at]) == :cheese
      and (at == 0 or words[at - 1] is not "is" | "are")
      and not is_after_like(words, at))
}

// The thing at this position, unless it's small talk.
spec fn noticed_at(words: [Text], subject: Subject, at: Int) -> Thing? {
  if at < 0 or at >= words.size or is_in_greeting(words, subject, at) { return none }
  thing = thing_words.get(words[at])
  if thing == :cheese and (at == 0 or words[at - 1] is not "is" | "are") { none } else { thing }
}

spec fn are_mentions(mentions: [Mention], words: [Text], subject: Subject, count: Int) -> Bool {
  mentions.size == count and every at in 0..count {
    noticed = noticed_at(words, subject, at)
    comparable = comparable_at(words, subject, at)
    match mentions[at] {
      :nothing => noticed is none and comparable is none
      :thing(thing) => noticed == thing and comparable == thing
      :cheese_after_like => noticed is none and comparable == :cheese
    }
  }
}

spec fn is_negation(word: Str) -> Bool {
  word is "not" | "no" | "never" | "nothing" | "nowhere" | "neither" | "nor" | "unlike" | "cannot"
    or word is "t" | "aint" | "arent" | "cant" | "couldnt" | "darent" | "didnt" | "dont"
    or word is "doesnt" | "hadnt" | "hasnt" | "havent" | "isnt" | "mightnt" | "mustnt" | "neednt"
    or word is "oughtnt" | "shant" | "shouldnt" | "wasnt" | "werent" | "wont" | "wouldnt"
}

spec fn is_negated(words: [Text], image: Int) -> Bool {
  image <= words.size and any at in 0..image { is_negation(words[at]) }
}

spec fn ends_row(named: [Thing?], at: Int) -> Bool {
  0 <= at < named.size and named[at] is not none and (at + 1 == named.size or named[at + 1] is none)
}

// Whether these are all the images in a line, in order.
spec fn are_images(images: [Image], named: [Thing?]) -> Bool {
  every image in images { ends_row(named, image.at) and named[image.at] == image.thing }
    and every at in 0..named.size {
      if ends_row(named, at) { images.any(image => image.at == at) }
    }
    and every later in 0..images.size {
      every earlier in 0..later { images[earlier].at < images[later].at }
    }
}

// Whether this is the thing that rule 7 gives, if it gives one.
spec fn keeps_to_likeness(found: Image?, words: [Text], subject: Subject) -> Bool {
  every link in 0..words.size {
    every at in 0..words.size {
      if likens(words, subject, link, at) {
        found is some(image) and image.at == at and thing_words.get(words[at]) == image.thing
      }
    }
  }
}

spec fn may_read(words: [Text], subject: Subject, image: Int, thing: Thing) -> Bool {
  noticed_at(words, subject, image) == thing
    or (is_likeness(words, subject, image) and thing_words.get(words[image]) == thing)
}

spec fn has_sign_off(words: [Text], from: Int, to: Int) -> Bool {
  0 <= from
    and to <= words.size
    and any at in from..to { words[at] == "my" or is_negation(words[at]) }
}

// The thing at this position, if it can mix the metaphor of the one at `image`.
spec fn further_at(words: [Text], subject: Subject, image: Int, at: Int) -> Thing? {
  if at <= image or noticed_at(words, subject, at + 1) is not none { return none }
  if has_sign_off(words, image + 1, at) { none } else { noticed_at(words, subject, at) }
}

spec fn are_further(things: [Thing], words: [Text], subject: Subject, image: Int) -> Bool {
  every thing in things {
    any at in 0..words.size { further_at(words, subject, image, at) == thing }
  }
    and every at in 0..words.size {
      if further_at(words, subject, image, at) is some(thing) { things.has(thing) }
    }
}

// Whether this is what she should hear, if the thing that she reads is the one at `image`.
spec fn is_read_from(compliment: Compliment, words: [Text], subject: Subject, image: Int) -> Bool {
  may_read(words, subject, image, compliment.thing)
    and are_further(compliment.trimmings, words, subject, image)
}
